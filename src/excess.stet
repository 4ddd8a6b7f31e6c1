// Proves that the doubts leave no day on which the counted gauges drain too much without a warning.
import time { Date }
import ./balance { Balance }
import ./basins { area_if_nearest, is_gauge, is_nearest }
import ./counting { balance_lists_counted, area_added, counted_sums }
import ./doubts { is_small_gauge }
import ./flows { Flows }
import ./gauges { Gauge }
import ./network { Network }
import ./reaches { Reach }
import ./sums { just_within, split_sum }

// If the gauges counted above a gauge ever drain more than it does, there's a doubt.
pub proof fn excess_is_doubted(
  all: [Reach],
  stations: [Gauge],
  net: Network,
  readings: Flows,
  day: Date,
  stop: Size,
) {
  require is_gauge(net, stop)
  claim if Balance.at(net, readings, day, stop) returns balance {
    if doubts.find(all, stations, net, readings) returns doubted {
      balance.counted_area <= net.stops[stop].area
        or (doubted is some(found) and found.small_gauges is not none)
    }
  }

  if any at in 0..net.stops.size { is_small_gauge(net, at) } { return }
  if Balance.at(net, readings, day, stop) returns balance {
    balance_lists_counted(net, readings, day, stop)
    counted_sums(net, readings, day, balance.sources, stop)
    counted_fit(net, at => area_added(net, readings, day, at, stop), stop, stop)
    just_within(net, at => area_added(net, readings, day, at, stop), stop)
    just_within(net, at => area_if_nearest(net, at, stop), stop)
  }
}

// Where no gauge is too small, gauges that don't overlap drain no more than the nearest ones do.
// This is about the stops of `lower`'s basin before `end`, and `area_at` is 0 for other gauges.
proof fn counted_fit(net: Network, area_at: fn(Int) -> Int, lower: Size, end: Size) {
  require lower < net.stops.size, net.drainage.first[lower] <= end <= lower
  require every at in 0..net.stops.size { not is_small_gauge(net, at) }
  require every at in end..lower { not is_gauge(net, at) or end <= net.drainage.first[at] }
  require every at in 0..net.stops.size {
    area_at(at) == 0
      or (is_gauge(net, at)
        and area_at(at) == net.stops[at].area
        and every upper in net.drainage.first[at]..at { area_at(upper) == 0 })
  }

  claim range_list(net.drainage.first[lower], end).sum(area_at)
    <= range_list(net.drainage.first[lower], end).sum(at => area_if_nearest(net, at, lower))
  decreases end

  start = net.drainage.first[lower]
  if end == start { return }
  last = end - 1
  if not is_gauge(net, last) {
    counted_fit(net, area_at, lower, last)
    return
  }

  top = net.drainage.first[last]
  prove is_nearest(net, last, lower)
  counted_fit(net, area_at, lower, top)
  counted_fit(net, area_at, last, last)
  just_within(net, at => area_if_nearest(net, at, last), last)
  prove range_list(top, last).sum(area_at) + area_at(last) <= net.stops[last].area
  split_sum(area_at, start, top, last)
  split_sum(at => area_if_nearest(net, at, lower), start, top, last)
}
