// The gauges' daily flows.
import time { Date }
import ./amount { Flow }
import ./calendar { Calendar }
import ./marks { Marks, is_mark_of, is_usual_mark }
import ./network { Network }
import ./sheet { Mistake, Row }

// What a row of the file says.
pub data Entry { gauge: Text, day: Date, cell: Text, flow: Flow? }

type Reading { day: Date, flow: Flow, line: Size }
  // No reading is one of the usual marks for a missing one, whatever --missing names.
  claim not is_usual_mark(@flow)

pub type Flows {
  by_stop: Map<Size, List<Reading>>,
  calendar: Calendar,
  pub readonly first_day: Date,
  pub readonly last_day: Date,
  pub readonly unmatched_marks: List<Text>,  // those that were named, and that no cell has
  pub readonly entries: ProofOnly<List<Entry>>,
}
  claim every _, readings in @by_stop { is_by_day(readings) and has_no_conflict(readings) }
  claim is_calendar_of(@by_stop, @calendar)
  claim every entry in @entries { @first_day <= entry.day and entry.day <= @last_day }

// Returns none if the stop has no reading that day. A dry river's 0 is a reading.
pub fn Flows.on(self, stop: Size, day: Date) -> Flow? {
  claim every flow: Flow { (result == flow) == is_kept(@by_stop, stop, day, flow) }
  claim if result is some(flow) { not is_usual_mark(flow) }

  readings = try @by_stop.get(stop)
  reading = try readings.get(readings.partition_point(each => each.day < day))
  if reading.day == day { reading.flow } else { none }
}

// Returns the last stop before `end` that has a reading that day.
pub fn Flows.last_before(self, end: Size, day: Date) -> Size? {
  claim if result is some(stop) { stop < end and @on(stop, day) is not none }
  claim every passed in 0..end {
    (result is some(stop) and passed <= stop) or @on(passed, day) is none
  }

  @calendar.last_before(end, day)
}

// Whether a row gives this flow for that day, with the id of the gauge at `stop`.
pub spec fn is_entered(net: Network, entries: [Entry], stop: Int, day: Date, flow: Flow) -> Bool {
  0 <= stop < net.stops.size and net.stops[stop].kind is :gauge and any entry in entries {
    entry.gauge == net.stops[stop].id and entry.day == day and entry.flow == flow
  }
}

spec fn unmatched_in(entries: [Entry], marks: [Text]) -> [Text] {
  marks.filter(mark => not entries.any(entry => is_mark_of(mark, entry.cell)))
}

proof fn one_more_entry(entries: [Entry], entry: Entry, marks: [Text]) {
  claim unmatched_in(entries + [entry], marks)
    == unmatched_in(entries, marks).filter(mark => not is_mark_of(mark, entry.cell))
}

spec fn is_kept(by_stop: Map<Size, List<Reading>>, stop: Size, day: Date, flow: Flow) -> Bool {
  by_stop.get(stop) is some(readings)
    and any reading in readings { reading.day == day and reading.flow == flow }
}

spec fn has_day(by_stop: Map<Size, List<Reading>>, stop: Size, day: Date) -> Bool {
  by_stop.get(stop) is some(readings) and any reading in readings { reading.day == day }
}

spec fn is_calendar_of(by_stop: Map<Size, List<Reading>>, days: Calendar) -> Bool {
  every stop: Size {
    every day: Date { days.has(stop, day) == has_day(by_stop, stop, day) }
  }
}

spec fn is_by_day(readings: [Reading]) -> Bool {
  readings.sorted((a, b) => a.day.day_number() < b.day.day_number())
}

spec fn has_no_conflict(readings: [Reading]) -> Bool {
  every a in readings {
    every b in readings { a.day != b.day or a.flow == b.flow }
  }
}

pub fn Flows.covers(self, day: Date) -> Bool { @first_day <= day and day <= @last_day }

// `missing` has the file's own marks for a missing reading, such as -9999 or Ice.
pub fn parse(text: Str, net: Network, missing: [Text] = []) -> Flows {
  proved require net.has_unique_gauge_ids()

  // A stop's reading for a day is the flow in its row. With no such row, it has no reading.
  claim if succeeds {
    every stop: Size {
      every day: Date {
        every flow: Flow {
          (result.on(stop, day) == flow) == is_entered(net, result.entries, stop, day, flow)
        }
      }
    }
  }

  // No row is for a gauge that's unknown, where it would be lost.
  claim if succeeds {
    every entry in result.entries {
      any stop in net.stops { stop.kind is :gauge and stop.id == entry.gauge }
    }
  }

  claim if succeeds {
    result.unmatched_marks == unmatched_in(result.entries, missing)
  }

  stops = net.gauge_stops()
  var marks = Marks.new(missing)
  var by_stop = Map<Size, List<Reading>>(), span: (Date, Date)? = none
  var entries: ProofOnly<List<Entry>> = proof_only([])
  sheet.each_row(text, ["gauge", "date", "flow_m3s"], handle: row => {
    invariant every entry in entries {
      stops.has(entry.gauge)
        and span is some((first, last))
        and first <= entry.day
        and entry.day <= last
    }

    invariant every stop: Size {
      every day: Date {
        every flow: Flow {
          is_kept(by_stop, stop, day, flow) == is_entered(net, entries, stop, day, flow)
        }
      }
    }

    invariant marks.unmatched == unmatched_in(entries, missing)

    id = row.filled_cell(0)
    stop = stops.get(id) else fail row.mistake("gauge {id} isn't among the gauges")
    date = row.filled_cell(1)
    day = Date.parse(date) else fail row.mistake("\"{date}\" isn't a date such as 2026-03-31")
    cell = row.cell(2)
    given = read_flow(row, cell, edit marks)
    proof one_more_entry(entries, Entry { gauge: id, day, cell, flow: given }, missing)
    entries = with_entry(entries, id, day, cell, given)

    (first, last) = span else (day, day)
    span = (if day < first { day } else { first }, if day > last { day } else { last })
    if given is some(flow) {
      by_stop.get_or_insert(stop, []).push(Reading { day, flow, line: row.line() })
    }
  })

  (first_day, last_day) = span else fail Mistake { line: 1, message: "there are no flows" }
  sort_by_day(net, edit by_stop)
  unmatched_marks = marks.unmatched
  Flows { calendar: calendar_of(by_stop), by_stop, first_day, last_day, unmatched_marks, entries }
}

fn calendar_of(by_stop: Map<Size, List<Reading>>) -> Calendar {
  claim is_calendar_of(by_stop, result)

  stops = by_stop.keys().sorted()
  var days = Calendar.new()
  for done, stop in stops {
    invariant every other: Size {
      every day: Date {
        days.has(other, day) == (stops[..done].has(other) and has_day(by_stop, other, day))
      }
    }

    days.add(stop, by_stop[stop].map(reading => reading.day))
  }

  days
}

fn with_entry(
  entries: ProofOnly<List<Entry>>,
  gauge: Str,
  day: Date,
  cell: Str,
  flow: Flow?,
) -> ProofOnly<List<Entry>> {
  proof_only(entries + [Entry { gauge, day, cell, flow }])
}

fn sort_by_day(net: Network, edit by_stop: Map<Size, List<Reading>>) {
  claim if succeeds {
    every _, readings in by_stop { is_by_day(readings) and has_no_conflict(readings) }
  }

  claim if succeeds {
    every stop: Size {
      every day: Date {
        every flow: Flow {
          is_kept(by_stop, stop, day, flow) == is_kept(old by_stop, stop, day, flow)
        }
      }
    }
  }

  for stop, edit readings in by_stop {
    readings.sort_by_int(reading => reading.day.day_number())
    refuse_conflicts(net.stops[stop].id, readings)
  }
}

fn read_flow(row: Row, text: Str, edit marks: Marks) -> Flow? {
  marks.read(text) catch e {
    fail row.mistake(match e {
      :not_a_number => "\"{text}\" isn't a flow (if it means no reading, use --missing)"
      :unnamed_mark => "\"{text}\" is a mark for no reading, so use --missing {text}"
    })
  }
}

// A reading may be repeated, as where two downloads overlap, but only with the same flow.
fn refuse_conflicts(id: Str, readings: [Reading]) {
  proved require is_by_day(readings)
  claim succeeds == has_no_conflict(readings)

  for at in 1..readings.size {
    (earlier, later) = (readings[at - 1], readings[at])
    if earlier.day == later.day and earlier.flow != later.flow {
      fail Mistake {
        line: later.line,
        message: "gauge {id} has a different flow for {later.day} on line {earlier.line}",
      }
    }
  }
}
