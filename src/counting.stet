// Which gauges are counted above a stop, whichever way they're found. The proofs in
// balance_total.stet and excess.stet both start from this.
import time { Date }
import ./basins { is_above, is_gauge }
import ./flows { Flows }
import ./network { Network }
import ./sources { Source, area_if_counted }
import ./sums { sum_of_listed }

// Whether `gauge` has a reading, and its water isn't measured again on its way to `stop`.
pub spec fn is_counted(net: Network, readings: Flows, day: Date, gauge: Int, stop: Int) -> Bool {
  is_gauge(net, gauge)
    and is_above(net, gauge, stop)
    and readings.on(gauge, day) is not none
    and every between in 0..net.stops.size {
      if is_gauge(net, between) and is_above(net, gauge, between) and is_above(net, between, stop) {
        readings.on(between, day) is none
      }
    }
}

// Whether the list has each counted gauge once, and otherwise only silent ones.
pub spec fn lists_counted(
  net: Network,
  readings: Flows,
  day: Date,
  list: [Source],
  stop: Int,
) -> Bool {
  (every i, a in list {
    is_gauge(net, a.stop)
      and a.flow == readings.on(a.stop, day)
      and (a.flow is none or is_counted(net, readings, day, a.stop, stop))
      and every j, b in list { i == j or a.stop != b.stop }
  })
    and every gauge in 0..net.stops.size {
      if is_counted(net, readings, day, gauge, stop) {
        any source in list { source.stop == gauge }
      }
    }
}

pub spec fn flow_added(net: Network, readings: Flows, day: Date, gauge: Int, stop: Int) -> Int {
  if is_counted(net, readings, day, gauge, stop) { readings.on(gauge, day) else 0 } else { 0 }
}

pub spec fn area_added(net: Network, readings: Flows, day: Date, gauge: Int, stop: Int) -> Int {
  if is_counted(net, readings, day, gauge, stop) { net.stops[gauge].area } else { 0 }
}

pub proof fn counted_sums(net: Network, readings: Flows, day: Date, list: [Source], stop: Size) {
  require lists_counted(net, readings, day, list, stop)
  claim list.sum(source => source.flow else 0)
    == range_list(0, net.stops.size).sum(gauge => flow_added(net, readings, day, gauge, stop))
  claim list.sum(source => area_if_counted(net, source))
    == range_list(0, net.stops.size).sum(gauge => area_added(net, readings, day, gauge, stop))

  size = net.stops.size
  sum_of_listed(list, each => each.stop, size, at => flow_added(net, readings, day, at, stop))
  sum_of_listed(list, each => each.stop, size, at => area_added(net, readings, day, at, stop))
}

pub proof fn balance_lists_counted(net: Network, readings: Flows, day: Date, stop: Size) {
  require stop < net.stops.size
  claim if sources.find(net, readings, day, stop) returns found {
    lists_counted(net, readings, day, found, stop)
  }
}
