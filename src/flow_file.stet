// Reads the file of daily flows.
import time { Date }
import ./amount { Flow }
import ./flows { Draft, Entry, Flows }
import ./marks { Marks, is_mark_of }
import ./network { Network }
import ./sheet { Mistake, Row }

// `missing` has the file's own marks for a missing reading, such as -9999 or Ice.
pub fn parse(text: Str, net: Network, missing: [Text] = []) -> Flows {
  proved require net.has_unique_gauge_ids()

  // A stop's reading for a day is the flow in its row. With no such row, it has no reading.
  claim if succeeds {
    every stop: Size {
      every day: Date {
        every flow: Flow {
          (result.on(stop, day) == flow) == is_entered(net, result.entries, stop, day, flow)
        }
      }
    }
  }

  // No row is for a gauge that's unknown, where it would be lost.
  claim if succeeds {
    every entry in result.entries {
      any stop in net.stops { stop.kind is :gauge and stop.id == entry.gauge }
    }
  }

  claim if succeeds {
    result.unmatched_marks == unmatched_in(result.entries, missing)
  }

  stops = net.gauge_stops()
  var draft = Draft.new(), marks = Marks.new(missing)
  sheet.each_row(text, ["gauge", "date", "flow_m3s"], handle: row => {
    invariant every entry in draft.entries { stops.has(entry.gauge) }
    invariant marks.unmatched == unmatched_in(draft.entries, missing)
    invariant every stop: Size {
      every day: Date {
        every flow: Flow {
          draft.has(stop, day, flow) == is_entered(net, draft.entries, stop, day, flow)
        }
      }
    }

    id = row.filled_cell(0)
    stop = stops.get(id) else fail row.mistake("gauge {id} isn't among the gauges")
    date = row.filled_cell(1)
    day = Date.parse(date) else fail row.mistake("\"{date}\" isn't a date such as 2026-03-31")
    cell = row.cell(2)
    flow = read_flow(row, cell, edit marks)
    proof one_more_entry(draft.entries, Entry { gauge: id, day, cell, flow }, missing)
    draft.add(stop, id, day, cell, flow, row.line())
  })

  draft.finish(marks.unmatched) catch flaw {
    fail match flaw {
      :no_rows => Mistake { line: 1, message: "there are no flows" }
      :conflict(stop, day, earlier_line, line) => Mistake {
        line,
        message: "gauge {net.stops[stop].id} has a different flow for {day} on line {earlier_line}",
      }
    }
  }
}

fn read_flow(row: Row, text: Str, edit marks: Marks) -> Flow? {
  marks.read(text) catch e {
    fail row.mistake(match e {
      :not_a_number => "\"{text}\" isn't a flow (if it means no reading, use --missing)"
      :unnamed_mark => "\"{text}\" is a mark for no reading, so use --missing {text}"
    })
  }
}

// Whether a row gives this flow for that day, with the id of the gauge at `stop`.
pub spec fn is_entered(net: Network, entries: [Entry], stop: Int, day: Date, flow: Flow) -> Bool {
  0 <= stop < net.stops.size and net.stops[stop].kind is :gauge and any entry in entries {
    entry.gauge == net.stops[stop].id and entry.day == day and entry.flow == flow
  }
}

spec fn unmatched_in(entries: [Entry], marks: [Text]) -> [Text] {
  marks.filter(mark => not entries.any(entry => is_mark_of(mark, entry.cell)))
}

proof fn one_more_entry(entries: [Entry], entry: Entry, marks: [Text]) {
  claim unmatched_in(entries + [entry], marks)
    == unmatched_in(entries, marks).filter(mark => not is_mark_of(mark, entry.cell))
}
