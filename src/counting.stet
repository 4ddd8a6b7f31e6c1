// Proofs about the gauges that are counted above a stop, whichever way they're found.
import time { Date }
import ./balance { Balance, area_if_counted, sum_of_listed }
import ./flows { Flows }
import ./named { are_apart }
import ./network { Network }
import ./sources { Source, is_above, is_gauge, is_nearest, lists_nearest }
import ./total { Total, counts_once, covers }

// Whether `gauge` has a reading, and its water isn't measured again on its way to `stop`.
spec fn is_counted(net: Network, readings: Flows, day: Date, gauge: Int, stop: Int) -> Bool {
  is_gauge(net, gauge)
    and is_above(net, gauge, stop)
    and readings.on(gauge, day) is not none
    and every between in 0..net.stops.size {
      if is_gauge(net, between) and is_above(net, gauge, between) and is_above(net, between, stop) {
        readings.on(between, day) is none
      }
    }
}

// Whether the list has each counted gauge once, and otherwise only silent ones.
spec fn lists_counted(net: Network, readings: Flows, day: Date, list: [Source], stop: Int) -> Bool {
  (every i, a in list {
    is_gauge(net, a.stop)
      and a.flow == readings.on(a.stop, day)
      and (a.flow is none or is_counted(net, readings, day, a.stop, stop))
      and every j, b in list { i == j or a.stop != b.stop }
  })
    and every gauge in 0..net.stops.size {
      if is_counted(net, readings, day, gauge, stop) {
        any source in list { source.stop == gauge }
      }
    }
}

spec fn counted_flow(net: Network, readings: Flows, day: Date, gauge: Int, stop: Int) -> Int {
  if is_counted(net, readings, day, gauge, stop) { readings.on(gauge, day) else 0 } else { 0 }
}

spec fn counted_area(net: Network, readings: Flows, day: Date, gauge: Int, stop: Int) -> Int {
  if is_counted(net, readings, day, gauge, stop) { net.stops[gauge].area } else { 0 }
}

spec fn one_if_gap(net: Network, readings: Flows, day: Date, gauge: Int, stop: Int) -> Int {
  if is_nearest(net, gauge, stop) and readings.on(gauge, day) is none { 1 } else { 0 }
}

proof fn counted_sums(net: Network, readings: Flows, day: Date, list: [Source], stop: Size) {
  require lists_counted(net, readings, day, list, stop)
  claim list.sum(source => source.flow else 0)
    == range_list(0, net.stops.size).sum(gauge => counted_flow(net, readings, day, gauge, stop))
  claim list.sum(source => area_if_counted(net, source))
    == range_list(0, net.stops.size).sum(gauge => counted_area(net, readings, day, gauge, stop))

  size = net.stops.size
  sum_of_listed(list, each => each.stop, size, at => counted_flow(net, readings, day, at, stop))
  sum_of_listed(list, each => each.stop, size, at => counted_area(net, readings, day, at, stop))
}

proof fn balance_lists_counted(net: Network, readings: Flows, day: Date, stop: Size) {
  require stop < net.stops.size
  claim if sources.find(net, readings, day, stop) returns found {
    lists_counted(net, readings, day, found, stop)
  }
}

proof fn total_lists_counted(
  net: Network,
  readings: Flows,
  day: Date,
  stop: Size,
  nearest: [Size],
  counted: [Source],
) {
  require stop < net.stops.size, lists_nearest(net, nearest, stop), counts_once(net, counted)
  require every source in counted { total.is_explained(net, readings, day, nearest, source) }
  require every gauge in nearest { covers(net, readings, day, counted, gauge) }
  claim lists_counted(net, readings, day, counted, stop)

  prove every upper in 0..net.stops.size {
    if is_gauge(net, upper) and is_above(net, upper, stop) {
      any gauge in nearest { upper == gauge or is_above(net, upper, gauge) }
    }
  } by {
    has_nearest(net, upper, stop)
  }
}

// Each gauge above a stop is one of its nearest, or drains through one.
proof fn has_nearest(net: Network, upper: Int, stop: Int) {
  require is_gauge(net, upper), is_above(net, upper, stop)
  claim any gauge in 0..net.stops.size {
    is_nearest(net, gauge, stop) and (upper == gauge or is_above(net, upper, gauge))
  }

  decreases stop - upper

  lower = range_list(0, net.stops.size)
    .find_where(at => is_gauge(net, at) and is_above(net, upper, at) and is_above(net, at, stop))
  if lower is some(between) { has_nearest(net, between, stop) }
}

proof fn same_gaps(
  net: Network,
  readings: Flows,
  day: Date,
  stop: Size,
  nearest: [Size],
  found: [Source],
) {
  require lists_nearest(net, nearest, stop), lists_counted(net, readings, day, found, stop)
  require every gauge in nearest {
    any source in found { source.stop == gauge }
  }

  claim found.count(source => source.flow is none and is_nearest(net, source.stop, stop))
    == nearest.count(gauge => readings.on(gauge, day) is none)

  size = net.stops.size
  sum_of_listed(found, each => each.stop, size, at => one_if_gap(net, readings, day, at, stop))
  sum_of_listed(nearest, each => each, size, at => one_if_gap(net, readings, day, at, stop))
}

// A stop's balance has the same figures as the total of its nearest gauges.
pub proof fn balance_is_total(
  net: Network,
  readings: Flows,
  day: Date,
  stop: Size,
  nearest: [Size],
) {
  require stop < net.stops.size, lists_nearest(net, nearest, stop)
  claim if Balance.at(net, readings, day, stop) returns totals {
    if Total.at(net, readings, day, nearest) returns above {
      (above.flow is none) == totals.sources.all(source => source.flow is none)
        and (above.flow else 0) == totals.accounted
        and above.area == totals.counted_area
        and above.gap_count == totals.gap_count()
    }
  }

  if Balance.at(net, readings, day, stop) returns totals {
    if Total.at(net, readings, day, nearest) returns above {
      balance_lists_counted(net, readings, day, stop)
      total_lists_counted(net, readings, day, stop, nearest, above.counted)
      counted_sums(net, readings, day, totals.sources, stop)
      counted_sums(net, readings, day, above.counted, stop)
      same_gaps(net, readings, day, stop, nearest, totals.sources)
    }
  }
}
