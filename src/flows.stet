// Keeps the gauges' daily flows, and finds them by stop and day.
import time { Date }
import ./amount { Flow }
import ./calendar { Calendar }
import ./marks { is_usual_mark }

// What a row of the file says. Entries are kept only in proofs, to compare the readings with.
pub data Entry { gauge: Text, day: Date, cell: Text, flow: Flow? }

type Reading { day: Date, flow: Flow, line: Size }
  // No reading is one of the usual marks for a missing one, whatever --missing names.
  claim not is_usual_mark(@flow)

pub type Flows {
  by_stop: Map<Size, List<Reading>>,
  calendar: Calendar,
  pub readonly first_day: Date,
  pub readonly last_day: Date,
  pub readonly unmatched_marks: List<Text>,  // those that were named, and that no cell has
  pub readonly entries: ProofOnly<List<Entry>>,
}
  claim every _, readings in @by_stop { is_by_day(readings) and has_no_conflict(readings) }
  claim is_calendar_of(@by_stop, @calendar)
  claim every entry in @entries { @first_day <= entry.day and entry.day <= @last_day }

// Returns none if the stop has no reading that day. A dry river's 0 is a reading.
pub fn Flows.on(self, stop: Size, day: Date) -> Flow? {
  claim every flow: Flow { (result == flow) == is_kept(@by_stop, stop, day, flow) }
  claim if result is some(flow) { not is_usual_mark(flow) }

  readings = try @by_stop.get(stop)
  reading = try readings.get(readings.partition_point(each => each.day < day))
  if reading.day == day { reading.flow } else { none }
}

// Returns the last stop before `end` that has a reading that day.
pub fn Flows.last_before(self, end: Size, day: Date) -> Size? {
  claim if result is some(stop) { stop < end and @on(stop, day) is not none }
  claim every passed in 0..end {
    (result is some(stop) and passed <= stop) or @on(passed, day) is none
  }

  @calendar.last_before(end, day)
}

pub fn Flows.covers(self, day: Date) -> Bool { @first_day <= day and day <= @last_day }

// The flows while their rows are being added, in any order.
pub type Draft {
  by_stop: Map<Size, List<Reading>>,
  span: (Date, Date)?,  // the first and last days so far
  pub readonly entries: ProofOnly<List<Entry>>,
}
  claim every entry in @entries {
    @span is some((first, last)) and first <= entry.day and entry.day <= last
  }

pub fn Draft.new() -> Draft {
  claim result.entries.is_empty()
  claim every stop: Size {
    every day: Date {
      every flow: Flow { not result.has(stop, day, flow) }
    }
  }

  Draft { by_stop: Map(), span: none, entries: proof_only([]) }
}

pub spec fn Draft.has(self, stop: Size, day: Date, flow: Flow) -> Bool {
  is_kept(@by_stop, stop, day, flow)
}

// A row with no flow still counts toward the span. Only the proofs keep `gauge` and `cell`.
pub fn Draft.add(edit self, stop: Size, gauge: Str, day: Date, cell: Str, flow: Flow?, line: Size) {
  proved require if flow is some(given) { not is_usual_mark(given) }
  claim @entries == old @entries + [Entry { gauge, day, cell, flow }]
  claim every any_stop: Size {
    every any_day: Date {
      every any_flow: Flow {
        @has(any_stop, any_day, any_flow)
          == ((old self).has(any_stop, any_day, any_flow)
            or (any_stop == stop and any_day == day and flow == any_flow))
      }
    }
  }

  @entries = proof_only(@entries + [Entry { gauge, day, cell, flow }])
  (first, last) = @span else (day, day)
  @span = (if day < first { day } else { first }, if day > last { day } else { last })
  if flow is some(given) {
    @by_stop.get_or_insert(stop, []).push(Reading { day, flow: given, line })
  }
}

pub type Flaw = no_rows | conflict(stop: Size, day: Date, earlier_line: Size, line: Size)

pub fn Draft.finish(take self, take unmatched_marks: List<Text>) -> Flows {
  claim if succeeds {
    result.entries == old @entries and result.unmatched_marks == old unmatched_marks
  }

  claim if succeeds {
    every stop: Size {
      every day: Date {
        every flow: Flow {
          (result.on(stop, day) == flow) == (old self).has(stop, day, flow)
        }
      }
    }
  }

  (first_day, last_day) = @span else fail Flaw.no_rows
  entries = @entries
  var by_stop = take @by_stop
  sort_by_day(edit by_stop)
  Flows { calendar: calendar_of(by_stop), by_stop, first_day, last_day, unmatched_marks, entries }
}

fn sort_by_day(edit by_stop: Map<Size, List<Reading>>) {
  claim if succeeds {
    every _, readings in by_stop { is_by_day(readings) and has_no_conflict(readings) }
  }

  claim if succeeds {
    every stop: Size {
      every day: Date {
        every flow: Flow {
          is_kept(by_stop, stop, day, flow) == is_kept(old by_stop, stop, day, flow)
        }
      }
    }
  }

  for stop, edit readings in by_stop {
    readings.sort_by_int(reading => reading.day.day_number())
    refuse_conflicts(stop, readings)
  }
}

// A reading may be repeated, as where two downloads overlap, but only with the same flow.
fn refuse_conflicts(stop: Size, readings: [Reading]) {
  proved require is_by_day(readings)
  claim succeeds == has_no_conflict(readings)

  for at in 1..readings.size {
    (earlier, later) = (readings[at - 1], readings[at])
    if earlier.day == later.day and earlier.flow != later.flow {
      fail Flaw.conflict(stop, later.day, earlier.line, later.line)
    }
  }
}

fn calendar_of(by_stop: Map<Size, List<Reading>>) -> Calendar {
  claim is_calendar_of(by_stop, result)

  stops = by_stop.keys().sorted()
  var days = Calendar.new()
  for done, stop in stops {
    invariant every other: Size {
      every day: Date {
        days.has(other, day) == (stops[..done].has(other) and has_day(by_stop, other, day))
      }
    }

    days.add(stop, by_stop[stop].map(reading => reading.day))
  }

  days
}

spec fn is_kept(by_stop: Map<Size, List<Reading>>, stop: Size, day: Date, flow: Flow) -> Bool {
  by_stop.get(stop) is some(readings)
    and any reading in readings { reading.day == day and reading.flow == flow }
}

spec fn has_day(by_stop: Map<Size, List<Reading>>, stop: Size, day: Date) -> Bool {
  by_stop.get(stop) is some(readings) and any reading in readings { reading.day == day }
}

spec fn is_calendar_of(by_stop: Map<Size, List<Reading>>, days: Calendar) -> Bool {
  every stop: Size {
    every day: Date { days.has(stop, day) == has_day(by_stop, stop, day) }
  }
}

spec fn is_by_day(readings: [Reading]) -> Bool {
  readings.sorted((a, b) => a.day.day_number() < b.day.day_number())
}

spec fn has_no_conflict(readings: [Reading]) -> Bool {
  every a in readings {
    every b in readings { a.day != b.day or a.flow == b.flow }
  }
}
