// A gauge's or a mouth's figures for every day, and which of those days are odd.
import time { Date }
import ./amount { Flow }
import ./balance { Balance, Missed }
import ./balance_total { balance_is_total }
import ./basins { lists_nearest }
import ./flows { Flows }
import ./network { Network }
import ./ratios { Ratio, Usual, Verdict }
import ./total { Total }

// A day's balance without its list of gauges, which would be too large to keep for every day.
pub data Day {
  date: Date,
  flow: Flow?,
  above: i128?,  // none if no gauge above is counted
  unmeasured: i128?,
  missed: Missed,
  gap_count: Int,
  ratio: Ratio?,
}

// The flow from above is the total of the nearest gauges, which takes no time for silent ones.
pub fn Day.at(net: Network, readings: Flows, date: Date, stop: Size, nearest: [Size]) -> Day {
  require stop < net.stops.size
  proved require lists_nearest(net, nearest, stop)

  // The figures are the main screen's.
  claim if Balance.at(net, readings, date, stop) returns totals {
    result.date == date
      and result.flow == totals.flow
      and result.unmeasured == totals.unmeasured
      and result.missed == balance.missed(net.stops[stop].area, totals.counted_area)
      and result.gap_count == totals.gap_count()
      and (result.above is none) == totals.sources.all(source => source.flow is none)
      and (result.above else 0) == totals.accounted
      and result.ratio
        == ratios.of(totals.flow, net.stops[stop].area, totals.accounted, totals.counted_area)
  }

  (flow, basin) = (readings.on(stop, date), net.stops[stop].area)
  above = Total.at(net, readings, date, nearest)
  proof balance_is_total(net, readings, date, stop, nearest)
  accounted = above.flow else 0
  Day {
    date,
    flow,
    above: above.flow,
    unmeasured: flow.map(own => own - accounted),
    missed: balance.missed(basin, above.area),
    gap_count: above.gap_count,
    ratio: ratios.of(flow, basin, accounted, above.area),
  }
}

// The sums that the means come from, over just the days that have a reading.
pub data Sums {
  day_count: Int,
  flow: i128,
  above: i128,
  unmeasured: i128,
  uncounted_days: Int,  // how many of them have no flow from above, so that all is unmeasured
}

fn Sums.of(days: [Day]) -> Sums {
  claim result.day_count == days.count(day => day.flow is not none)
  claim result.uncounted_days == days.count(day => day.flow is not none and day.above is none)
  claim result.flow == days.sum(day => day.flow else 0)
  claim result.above == days.sum(day => if day.flow is none { 0 } else { day.above else 0 })
  claim result.above + result.unmeasured == result.flow

  var day_count = 0, uncounted_days = 0, flow: i128 = 0, above: i128 = 0
  for day in days {
    flow += day.flow else continue
    day_count += 1
    if day.above is some(counted) { above += counted } else { uncounted_days += 1 }
  }

  Sums { day_count, flow, above, unmeasured: flow - above, uncounted_days }
}

pub type History {
  pub readonly stop: Size,
  pub readonly days: List<Day>,
  pub readonly usual: Usual,
  pub readonly odd_count: Int,
  pub readonly sums: Sums,
}
  claim @usual == Usual.of(@days.filter_map(day => day.ratio))
  claim @odd_count == @days.count(day => @usual.judge(day.ratio).is_odd)
  claim @sums == Sums.of(@days)

pub fn History.at(net: Network, readings: Flows, stop: Size) -> History {
  require stop < net.stops.size

  // There's a day for each date from the flows' first to their last, in order.
  claim result.stop == stop
  claim result.days.size == readings.first_day.through(readings.last_day).size
  claim every at, date in readings.first_day.through(readings.last_day) {
    result.days[at] == Day.at(net, readings, date, stop, basins.nearest(net, stop))
  }

  (dates, nearest) = (readings.first_day.through(readings.last_day), basins.nearest(net, stop))
  days = dates.map(date => Day.at(net, readings, date, stop, nearest))
  usual = Usual.of(days.filter_map(day => day.ratio))
  odd_count = days.count(day => usual.judge(day.ratio).is_odd)
  sums = Sums.of(days)
  History { stop, days, usual, odd_count, sums }
}

pub fn History.verdict(self, day: Day) -> Verdict {
  claim result == Usual.of(@days.filter_map(each => each.ratio)).judge(day.ratio)

  @usual.judge(day.ratio)
}

// Silence is never taken for a fault, nor for a day that passed.
pub proof fn silence_is_not_judged(net: Network, readings: Flows, stop: Size) {
  require stop < net.stops.size
  claim if History.at(net, readings, stop) returns past {
    every day in past.days {
      if readings.on(stop, day.date) is none or day.above is none {
        past.verdict(day) is :not_judged
      }
    }
  }
}

pub type Direction = earlier | later

// Returns the nearest odd day in that direction.
pub fn History.odd_day_from(self, start: Size, direction: Direction) -> Size? {
  require start < @days.size
  claim if result is some(found) {
    found < @days.size and is_beyond(found, start, direction) and @verdict(@days[found]).is_odd
  }

  // No odd day is skipped.
  claim every at, day in @days {
    if is_beyond(at, start, direction) and @verdict(day).is_odd {
      result is some(found) and not is_beyond(found, at, direction)
    }
  }

  match direction {
    :earlier => @days[..start].find_last_where(day => @verdict(day).is_odd)
    :later => start + 1 + try @days[start + 1..].find_where(day => @verdict(day).is_odd)
  }
}

spec fn is_beyond(at: Int, start: Int, direction: Direction) -> Bool {
  if direction is :earlier { at < start } else { at > start }
}

// Returns the start and the end of at most `count` days, with `chosen` as near their middle as it
// can be.
pub fn History.window(self, chosen: Size, count: Size) -> (Size, Size) {
  size = min(count, @days.size)
  start = (chosen - size / 2).clamp(0, @days.size - size)
  (start, start + size)
}
