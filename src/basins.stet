// What lies above a stop. This follows from the network alone, whatever the day's readings.
import ./drainage { drains_through }
import ./network { Network }
import ./sums { sum_of_listed }

pub spec fn is_above(net: Network, upper: Int, lower: Int) -> Bool {
  drains_through(net.drainage.next, upper, lower)
}

pub spec fn is_gauge(net: Network, stop: Int) -> Bool {
  0 <= stop < net.stops.size and net.stops[stop].kind is :gauge
}

// Whether they're all gauges, and none is repeated or drains through another.
pub spec fn are_apart(net: Network, stops: [Size]) -> Bool {
  every i, a in stops {
    is_gauge(net, a) and every j, b in stops { (i == j or a != b) and not is_above(net, a, b) }
  }
}

// Whether water from `upper` gets to `lower` without passing a gauge on the way.
pub spec fn is_straight_above(net: Network, upper: Int, lower: Int) -> Bool {
  is_above(net, upper, lower) and every between in 0..net.stops.size {
    not (is_gauge(net, between) and is_above(net, upper, between) and is_above(net, between, lower))
  }
}

pub spec fn is_nearest(net: Network, gauge: Int, stop: Int) -> Bool {
  is_gauge(net, gauge) and is_straight_above(net, gauge, stop)
}

pub spec fn lists_nearest(net: Network, gauges: [Size], stop: Int) -> Bool {
  (every i, gauge in gauges {
    is_nearest(net, gauge, stop) and every j in 0..i { gauges[j] < gauge }
  })
    and every gauge in 0..net.stops.size {
      if is_nearest(net, gauge, stop) { gauges.has(gauge) }
    }
}

// Returns the nearest gauges above `stop`, from the diagram's top down.
pub fn nearest(net: Network, stop: Size) -> List<Size> {
  require stop < net.stops.size
  claim lists_nearest(net, result, stop)

  first = net.drainage.first
  var found = List<Size>(), end = stop
  while net.gauge_ends[end] > first[stop] {
    invariant first[stop] <= end <= stop
    invariant every i, gauge in found {
      end <= first[gauge] and is_nearest(net, gauge, stop) and every j in 0..i { gauge < found[j] }
    }

    // Each gauge that's been passed was found, or is in the basin of one that was.
    invariant every passed in end..stop {
      if is_gauge(net, passed) {
        any gauge in found { first[gauge] <= passed <= gauge }
      }
    }

    gauge = net.gauge_ends[end] - 1
    found.push(gauge)
    end = first[gauge]
  }

  found.reversed()
}

// Each gauge above a stop is one of its nearest, or drains through one.
pub proof fn has_nearest(net: Network, upper: Int, stop: Int) {
  require is_gauge(net, upper), is_above(net, upper, stop)
  claim any gauge in 0..net.stops.size {
    is_nearest(net, gauge, stop) and (upper == gauge or is_above(net, upper, gauge))
  }

  decreases stop - upper

  lower = range_list(0, net.stops.size)
    .find_where(at => is_gauge(net, at) and is_above(net, upper, at) and is_above(net, at, stop))
  if lower is some(between) { has_nearest(net, between, stop) }
}

pub spec fn area_of_nearest(net: Network, stop: Int) -> Int {
  range_list(0, net.stops.size).sum(gauge => area_if_nearest(net, gauge, stop))
}

pub spec fn area_if_nearest(net: Network, gauge: Int, stop: Int) -> Int {
  if is_nearest(net, gauge, stop) { net.stops[gauge].area } else { 0 }
}

// Returns the area that a stop's nearest gauges drain together.
pub fn nearest_area(net: Network, stop: Size) -> i128 {
  require stop < net.stops.size
  claim result == area_of_nearest(net, stop)

  gauges = nearest(net, stop)
  var area: i128 = 0
  for gauge in gauges { area += net.stops[gauge].area }
  proof sum_of_listed(gauges, at => at, net.stops.size, at => area_if_nearest(net, at, stop))
  area
}
