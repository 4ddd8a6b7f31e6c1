// A gauge's or a mouth's figures for every day, and which of those days are odd.
import time { Date }
import ./amount { Flow }
import ./balance { Balance, Missed }
import ./balance_total { balance_is_total }
import ./basins { lists_nearest }
import ./flows { Flows }
import ./network { Network }
import ./ratios { Ratio, Usual, Verdict }
import ./total { Total }

// A day's balance without its list of gauges, which would be too large to keep for every day.
pub data Day {
  date: Date,
  reading: Flow?,
  counted_flow: i128?,  // none if no gauge above is counted
  unmeasured: i128?,
  missed: Missed,
  gap_count: Int,
  ratio: Ratio?,
}

// The flow from above is the total of the nearest gauges, which takes no time for silent ones.
pub fn Day.at(net: Network, readings: Flows, date: Date, stop: Size, nearest: [Size]) -> Day {
  require stop < net.stops.size
  proved require lists_nearest(net, nearest, stop)

  // The figures are the main screen's.
  claim if Balance.at(net, readings, date, stop) returns balance {
    area = net.stops[stop].area
    result.date == date
      and result.reading == balance.reading
      and result.counted_flow == balance.counted_flow
      and result.unmeasured == balance.unmeasured
      and result.missed == Missed.of(area, balance.counted_area)
      and result.gap_count == balance.gap_count()
      and result.ratio
        == ratios.of(balance.reading, area, balance.counted_flow else 0, balance.counted_area)
  }

  (reading, basin) = (readings.on(stop, date), net.stops[stop].area)
  total = Total.at(net, readings, date, nearest)
  proof balance_is_total(net, readings, date, stop, nearest)
  counted_flow = total.counted_flow else 0
  Day {
    date,
    reading,
    counted_flow: total.counted_flow,
    unmeasured: reading.map(own => own - counted_flow),
    missed: Missed.of(basin, total.counted_area),
    gap_count: total.gap_count,
    ratio: ratios.of(reading, basin, counted_flow, total.counted_area),
  }
}

// The sums that the means come from, over just the days that have a reading.
pub data Sums {
  day_count: Int,
  reading: i128,
  counted_flow: i128,
  unmeasured: i128,
  uncounted_days: Int,  // how many of them have no flow from above, so that all is unmeasured
}

fn Sums.of(days: [Day]) -> Sums {
  claim result.day_count == days.count(day => day.reading is not none)
  claim result.uncounted_days
    == days.count(day => day.reading is not none and day.counted_flow is none)
  claim result.reading == days.sum(day => day.reading else 0)
  claim result.counted_flow
    == days.sum(day => if day.reading is none { 0 } else { day.counted_flow else 0 })
  claim result.counted_flow + result.unmeasured == result.reading

  var day_count = 0, uncounted_days = 0, reading: i128 = 0, counted_flow: i128 = 0
  for day in days {
    reading += day.reading else continue
    day_count += 1
    if day.counted_flow is some(flow) { counted_flow += flow } else { uncounted_days += 1 }
  }

  Sums { day_count, reading, counted_flow, unmeasured: reading - counted_flow, uncounted_days }
}

pub type History {
  pub readonly stop: Size,
  pub readonly days: List<Day>,
  pub readonly usual: Usual,
  pub readonly odd_count: Int,
  pub readonly sums: Sums,
}
  claim @usual == Usual.of(@days.filter_map(day => day.ratio))
  claim @odd_count == @days.count(day => @usual.judge(day.ratio).is_odd)
  claim @sums == Sums.of(@days)

pub fn History.at(net: Network, readings: Flows, stop: Size) -> History {
  require stop < net.stops.size

  // There's a day for each date from the flows' first to their last, in order.
  claim result.stop == stop
  claim result.days.size == readings.first_day.through(readings.last_day).size
  claim every at, date in readings.first_day.through(readings.last_day) {
    result.days[at] == Day.at(net, readings, date, stop, basins.nearest(net, stop))
  }

  (dates, nearest) = (readings.first_day.through(readings.last_day), basins.nearest(net, stop))
  days = dates.map(date => Day.at(net, readings, date, stop, nearest))
  usual = Usual.of(days.filter_map(day => day.ratio))
  odd_count = days.count(day => usual.judge(day.ratio).is_odd)
  sums = Sums.of(days)
  History { stop, days, usual, odd_count, sums }
}

pub fn History.verdict(self, day: Day) -> Verdict {
  claim result == Usual.of(@days.filter_map(each => each.ratio)).judge(day.ratio)

  @usual.judge(day.ratio)
}

// Silence is never taken for a fault, nor for a day that passed.
pub proof fn silence_is_not_judged(net: Network, readings: Flows, stop: Size) {
  require stop < net.stops.size
  claim if History.at(net, readings, stop) returns past {
    every day in past.days {
      if readings.on(stop, day.date) is none or day.counted_flow is none {
        past.verdict(day) is :not_judged
      }
    }
  }
}

pub type Direction = earlier | later

// Returns the nearest odd day in that direction.
pub fn History.odd_day_from(self, start: Size, direction: Direction) -> Size? {
  require start < @days.size
  claim if result is some(found) {
    found < @days.size and is_beyond(found, start, direction) and @verdict(@days[found]).is_odd
  }

  // No odd day is skipped.
  claim every at, day in @days {
    if is_beyond(at, start, direction) and @verdict(day).is_odd {
      result is some(found) and not is_beyond(found, at, direction)
    }
  }

  match direction {
    :earlier => @days[..start].find_last_where(day => @verdict(day).is_odd)
    :later => start + 1 + try @days[start + 1..].find_where(day => @verdict(day).is_odd)
  }
}

spec fn is_beyond(at: Int, start: Int, direction: Direction) -> Bool {
  if direction is :earlier { at < start } else { at > start }
}

// Returns the start and the end of at most `count` days, with `chosen` as near their middle as it
// can be.
pub fn History.window(self, chosen: Size, count: Size) -> (Size, Size) {
  size = min(count, @days.size)
  start = (chosen - size / 2).clamp(0, @days.size - size)
  (start, start + size)
}
