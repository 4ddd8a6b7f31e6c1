// The gauges' daily flows.
import time { Date }
import ./amount { Flow }
import ./network { Network }
import ./sheet { Mistake, Row }

data Reading { day: Date, flow: Flow, line: Size }

pub type Flows {
  by_stop: Map<Size, List<Reading>>,  // each in order of day
  pub readonly first_day: Date,
  pub readonly last_day: Date,
}

// Returns none if the stop has no reading that day. A dry river's 0 is a reading.
pub fn Flows.on(self, stop: Size, day: Date) -> Flow? {
  readings = try @by_stop.get(stop)
  reading = try readings.get(readings.partition_point(each => each.day < day))
  if reading.day == day { reading.flow } else { none }
}

pub fn Flows.covers(self, day: Date) -> Bool { @first_day <= day and day <= @last_day }

// `missing` has the file's own marks for a missing reading, such as -9999 or Ice.
pub fn parse(text: Str, net: Network, missing: [Text] = []) -> Flows {
  var stops = Map<Text, Size>()
  for at, stop in net.stops {
    if stop.kind is :gauge { stops[stop.id] = at }
  }

  var by_stop = Map<Size, List<Reading>>(), span: (Date, Date)? = none
  sheet.each_row(text, ["gauge", "date", "flow_m3s"], handle: row => {
    id = row.filled_cell(0)
    stop = stops.get(id) else fail row.mistake("gauge {id} isn't among the gauges")
    date = row.filled_cell(1)
    day = Date.parse(date) else fail row.mistake("\"{date}\" isn't a date such as 2026-03-31")
    (first, last) = span else (day, day)
    span = (if day < first { day } else { first }, if day > last { day } else { last })
    if read_flow(row, missing) is some(flow) {
      by_stop.get_or_insert(stop, []).push(Reading { day, flow, line: row.line() })
    }
  })

  (first_day, last_day) = span else fail Mistake { line: 1, message: "there are no flows" }
  for stop, edit readings in by_stop {
    readings.sort_by_int(reading => reading.day.day_number())
    refuse_conflicts(net.stops[stop].id, readings)
  }

  Flows { by_stop, first_day, last_day }
}

fn read_flow(row: Row, missing: [Text]) -> Flow? {
  text = row.cell(2)
  if text.is_empty() or text.equals_no_case_ascii("NA") or text.equals_no_case_ascii("NaN") {
    return none
  }

  // A mark that's a number matches however it's written, so -9999 covers -9999.0 too.
  flow = amount.read(text)
  if missing.any(mark => mark == text or (flow is not none and amount.read(mark) == flow)) {
    return none
  }

  flow else fail row.mistake("\"{text}\" isn't a flow (if it means no reading, use --missing)")
}

// A reading may be repeated, as where two downloads overlap, but only with the same flow.
fn refuse_conflicts(id: Str, readings: [Reading]) {
  for at in 1..readings.size {
    (earlier, later) = (readings[at - 1], readings[at])
    if earlier.day == later.day and earlier.flow != later.flow {
      fail Mistake {
        line: later.line,
        message: "gauge {id} has a different flow for {later.day} on line {earlier.line}",
      }
    }
  }
}
