// Proves that a stop's balance is the total of its nearest gauges, which is how a history gets it.
import time { Date }
import ./balance { Balance }
import ./basins { has_nearest, is_above, is_gauge, is_nearest, lists_nearest }
import ./counting { balance_lists_counted, counted_sums, lists_counted }
import ./flows { Flows }
import ./network { Network }
import ./sources { Source }
import ./sums { sum_of_listed }
import ./total { Total, counts_once, covers, is_named_or_stands_in }

// A stop's balance has the same figures as the total of its nearest gauges.
pub proof fn balance_is_total(
  net: Network,
  readings: Flows,
  day: Date,
  stop: Size,
  nearest: [Size],
) {
  require stop < net.stops.size, lists_nearest(net, nearest, stop)
  claim if Balance.at(net, readings, day, stop) returns balance {
    if Total.at(net, readings, day, nearest) returns total {
      total.counted_flow == balance.counted_flow
        and total.counted_area == balance.counted_area
        and total.gap_count == balance.gap_count()
    }
  }

  if Balance.at(net, readings, day, stop) returns balance {
    if Total.at(net, readings, day, nearest) returns total {
      balance_lists_counted(net, readings, day, stop)
      total_lists_counted(net, readings, day, stop, nearest, total.counted)
      counted_sums(net, readings, day, balance.sources, stop)
      counted_sums(net, readings, day, total.counted, stop)
      same_gaps(net, readings, day, stop, nearest, balance.sources)
    }
  }
}

proof fn total_lists_counted(
  net: Network,
  readings: Flows,
  day: Date,
  stop: Size,
  nearest: [Size],
  counted: [Source],
) {
  require stop < net.stops.size, lists_nearest(net, nearest, stop), counts_once(net, counted)
  require every source in counted { is_named_or_stands_in(net, readings, day, nearest, source) }
  require every gauge in nearest { covers(net, readings, day, counted, gauge) }
  claim lists_counted(net, readings, day, counted, stop)

  prove every upper in 0..net.stops.size {
    if is_gauge(net, upper) and is_above(net, upper, stop) {
      any gauge in nearest { upper == gauge or is_above(net, upper, gauge) }
    }
  } by {
    has_nearest(net, upper, stop)
  }
}

spec fn one_if_gap(net: Network, readings: Flows, day: Date, gauge: Int, stop: Int) -> Int {
  if is_nearest(net, gauge, stop) and readings.on(gauge, day) is none { 1 } else { 0 }
}

proof fn same_gaps(
  net: Network,
  readings: Flows,
  day: Date,
  stop: Size,
  nearest: [Size],
  found: [Source],
) {
  require lists_nearest(net, nearest, stop), lists_counted(net, readings, day, found, stop)
  require every gauge in nearest {
    any source in found { source.stop == gauge }
  }

  claim found.count(source => source.flow is none and is_nearest(net, source.stop, stop))
    == nearest.count(gauge => readings.on(gauge, day) is none)

  size = net.stops.size
  sum_of_listed(found, each => each.stop, size, at => one_if_gap(net, readings, day, at, stop))
  sum_of_listed(nearest, each => each, size, at => one_if_gap(net, readings, day, at, stop))
}
