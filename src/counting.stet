// Proofs about the gauges that are counted above a stop, whichever way they're found.
import time { Date }
import ./balance { Balance }
import ./basins { area_if_nearest, has_nearest, is_above, is_gauge, is_nearest, lists_nearest }
import ./doubts { is_small_gauge }
import ./flows { Flows }
import ./gauges { Gauge }
import ./network { Network }
import ./reaches { Reach }
import ./sources { Source, area_if_counted }
import ./sums { just_within, split_sum, sum_of_listed }
import ./total { Total, counts_once, covers }

// Whether `gauge` has a reading, and its water isn't measured again on its way to `stop`.
spec fn is_counted(net: Network, readings: Flows, day: Date, gauge: Int, stop: Int) -> Bool {
  is_gauge(net, gauge)
    and is_above(net, gauge, stop)
    and readings.on(gauge, day) is not none
    and every between in 0..net.stops.size {
      if is_gauge(net, between) and is_above(net, gauge, between) and is_above(net, between, stop) {
        readings.on(between, day) is none
      }
    }
}

// Whether the list has each counted gauge once, and otherwise only silent ones.
spec fn lists_counted(net: Network, readings: Flows, day: Date, list: [Source], stop: Int) -> Bool {
  (every i, a in list {
    is_gauge(net, a.stop)
      and a.flow == readings.on(a.stop, day)
      and (a.flow is none or is_counted(net, readings, day, a.stop, stop))
      and every j, b in list { i == j or a.stop != b.stop }
  })
    and every gauge in 0..net.stops.size {
      if is_counted(net, readings, day, gauge, stop) {
        any source in list { source.stop == gauge }
      }
    }
}

spec fn counted_flow(net: Network, readings: Flows, day: Date, gauge: Int, stop: Int) -> Int {
  if is_counted(net, readings, day, gauge, stop) { readings.on(gauge, day) else 0 } else { 0 }
}

spec fn counted_area(net: Network, readings: Flows, day: Date, gauge: Int, stop: Int) -> Int {
  if is_counted(net, readings, day, gauge, stop) { net.stops[gauge].area } else { 0 }
}

spec fn one_if_gap(net: Network, readings: Flows, day: Date, gauge: Int, stop: Int) -> Int {
  if is_nearest(net, gauge, stop) and readings.on(gauge, day) is none { 1 } else { 0 }
}

proof fn counted_sums(net: Network, readings: Flows, day: Date, list: [Source], stop: Size) {
  require lists_counted(net, readings, day, list, stop)
  claim list.sum(source => source.flow else 0)
    == range_list(0, net.stops.size).sum(gauge => counted_flow(net, readings, day, gauge, stop))
  claim list.sum(source => area_if_counted(net, source))
    == range_list(0, net.stops.size).sum(gauge => counted_area(net, readings, day, gauge, stop))

  size = net.stops.size
  sum_of_listed(list, each => each.stop, size, at => counted_flow(net, readings, day, at, stop))
  sum_of_listed(list, each => each.stop, size, at => counted_area(net, readings, day, at, stop))
}

proof fn balance_lists_counted(net: Network, readings: Flows, day: Date, stop: Size) {
  require stop < net.stops.size
  claim if sources.find(net, readings, day, stop) returns found {
    lists_counted(net, readings, day, found, stop)
  }
}

proof fn total_lists_counted(
  net: Network,
  readings: Flows,
  day: Date,
  stop: Size,
  nearest: [Size],
  counted: [Source],
) {
  require stop < net.stops.size, lists_nearest(net, nearest, stop), counts_once(net, counted)
  require every source in counted { total.is_explained(net, readings, day, nearest, source) }
  require every gauge in nearest { covers(net, readings, day, counted, gauge) }
  claim lists_counted(net, readings, day, counted, stop)

  prove every upper in 0..net.stops.size {
    if is_gauge(net, upper) and is_above(net, upper, stop) {
      any gauge in nearest { upper == gauge or is_above(net, upper, gauge) }
    }
  } by {
    has_nearest(net, upper, stop)
  }
}

proof fn same_gaps(
  net: Network,
  readings: Flows,
  day: Date,
  stop: Size,
  nearest: [Size],
  found: [Source],
) {
  require lists_nearest(net, nearest, stop), lists_counted(net, readings, day, found, stop)
  require every gauge in nearest {
    any source in found { source.stop == gauge }
  }

  claim found.count(source => source.flow is none and is_nearest(net, source.stop, stop))
    == nearest.count(gauge => readings.on(gauge, day) is none)

  size = net.stops.size
  sum_of_listed(found, each => each.stop, size, at => one_if_gap(net, readings, day, at, stop))
  sum_of_listed(nearest, each => each, size, at => one_if_gap(net, readings, day, at, stop))
}

// A stop's balance has the same figures as the total of its nearest gauges.
pub proof fn balance_is_total(
  net: Network,
  readings: Flows,
  day: Date,
  stop: Size,
  nearest: [Size],
) {
  require stop < net.stops.size, lists_nearest(net, nearest, stop)
  claim if Balance.at(net, readings, day, stop) returns totals {
    if Total.at(net, readings, day, nearest) returns above {
      (above.flow is none) == totals.sources.all(source => source.flow is none)
        and (above.flow else 0) == totals.accounted
        and above.area == totals.counted_area
        and above.gap_count == totals.gap_count()
    }
  }

  if Balance.at(net, readings, day, stop) returns totals {
    if Total.at(net, readings, day, nearest) returns above {
      balance_lists_counted(net, readings, day, stop)
      total_lists_counted(net, readings, day, stop, nearest, above.counted)
      counted_sums(net, readings, day, totals.sources, stop)
      counted_sums(net, readings, day, above.counted, stop)
      same_gaps(net, readings, day, stop, nearest, totals.sources)
    }
  }
}

// If the gauges counted above a gauge ever drain more than it does, there's a doubt.
pub proof fn excess_is_doubted(
  all: [Reach],
  stations: [Gauge],
  net: Network,
  readings: Flows,
  day: Date,
  stop: Size,
) {
  require is_gauge(net, stop)
  claim if Balance.at(net, readings, day, stop) returns totals {
    if doubts.find(all, stations, net, readings) returns doubted {
      totals.counted_area <= net.stops[stop].area
        or (doubted is some(found) and found.small_gauges is not none)
    }
  }

  if any at in 0..net.stops.size { is_small_gauge(net, at) } { return }
  if Balance.at(net, readings, day, stop) returns totals {
    balance_lists_counted(net, readings, day, stop)
    counted_sums(net, readings, day, totals.sources, stop)
    counted_fit(net, at => counted_area(net, readings, day, at, stop), stop, stop)
    just_within(net, at => counted_area(net, readings, day, at, stop), stop)
    just_within(net, at => area_if_nearest(net, at, stop), stop)
  }
}

// Where no gauge is too small, gauges that don't overlap drain no more than the nearest ones do.
// This is about the stops of `lower`'s basin before `end`, and `area_at` is 0 for other gauges.
proof fn counted_fit(net: Network, area_at: fn(Int) -> Int, lower: Size, end: Size) {
  require lower < net.stops.size, net.drainage.first[lower] <= end <= lower
  require every at in 0..net.stops.size { not is_small_gauge(net, at) }
  require every at in end..lower { not is_gauge(net, at) or end <= net.drainage.first[at] }
  require every at in 0..net.stops.size {
    area_at(at) == 0
      or (is_gauge(net, at)
        and area_at(at) == net.stops[at].area
        and every upper in net.drainage.first[at]..at { area_at(upper) == 0 })
  }

  claim range_list(net.drainage.first[lower], end).sum(area_at)
    <= range_list(net.drainage.first[lower], end).sum(at => area_if_nearest(net, at, lower))
  decreases end

  start = net.drainage.first[lower]
  if end == start { return }
  last = end - 1
  if not is_gauge(net, last) {
    counted_fit(net, area_at, lower, last)
    return
  }

  top = net.drainage.first[last]
  prove is_nearest(net, last, lower)
  counted_fit(net, area_at, lower, top)
  counted_fit(net, area_at, last, last)
  just_within(net, at => area_if_nearest(net, at, last), last)
  prove range_list(top, last).sum(area_at) + area_at(last) <= net.stops[last].area
  split_sum(area_at, start, top, last)
  split_sum(at => area_if_nearest(net, at, lower), start, top, last)
}
