// Which stops have a reading on each day, so that the silent ones needn't be asked one by one.
//
// It's kept by the month, since a list for each day would double the time that loading takes.
import time { Date, YearMonth }

data Row { stop: Size, has_day: [Bool; 31] }

pub type Calendar { months: Map<YearMonth, List<Row>> }
  claim every _, rows in @months { rows.sorted((a, b) => a.stop < b.stop) }

pub fn Calendar.new() -> Calendar {
  claim every stop: Size {
    every day: Date { not result.has(stop, day) }
  }

  claim result.ends_by(0)

  Calendar { months: Map() }
}

pub spec fn Calendar.has(self, stop: Int, day: Date) -> Bool {
  @months.get(day.year_month()) is some(rows)
    and any row in rows { row.stop == stop and row.has_day[day.day - 1] }
}

// Whether no later stop has been added.
pub spec fn Calendar.ends_by(self, stop: Int) -> Bool {
  every _, rows in @months {
    every row in rows { row.stop <= stop }
  }
}

pub fn Calendar.add(edit self, stop: Size, days: [Date]) {
  proved require @ends_by(stop)
  claim @ends_by(stop)
  claim every other: Size {
    every day: Date {
      @has(other, day) == ((old self).has(other, day) or (other == stop and days.has(day)))
    }
  }

  for day in days {
    edit rows = @months.get_or_insert(day.year_month(), [])
    if rows.last()?.stop != stop { rows.push(Row { stop, has_day: [false; 31] }) }
    rows[rows.size - 1].has_day[day.day - 1] = true
  }
}

pub fn Calendar.last_before(self, end: Size, day: Date) -> Size? {
  claim if result is some(stop) { stop < end and @has(stop, day) }
  claim every passed in 0..end {
    (result is some(stop) and passed <= stop) or not @has(passed, day)
  }

  rows = try @months.get(day.year_month())
  before = rows[..rows.partition_point(row => row.stop < end)]
  before.last_where(row => row.has_day[day.day - 1])?.stop
}
