// Finds the gauges that feed a stop on a given day.
import time { Date }
import ./amount { Flow }
import ./basins { is_above, is_gauge, is_nearest, is_straight_above }
import ./flows { Flows }
import ./network { Network }

// A gauge above the stop. It's counted if it has a flow.
pub data Source {
  stop: Size,
  flow: Flow?,
  stands_in_for: Size?,  // none if it's one of the stop's nearest gauges
}

// In a total of named gauges, those gauges take the part of the nearest ones.
pub type Role =
  | measured      // a nearest gauge that has a reading
  | gap           // a nearest gauge that has none
  | stand_in      // a gauge that's above a gap, and has a reading
  | silent_above  // a gauge that's above a gap, and has none

pub fn Source.role(self) -> Role {
  match (@stands_in_for, @flow) {
    (none, some(_)) => :measured
    (none, none) => :gap
    (some(_), some(_)) => :stand_in
    (some(_), none) => :silent_above
  }
}

pub fn Source.is_counted(self) -> Bool { @flow is not none }

// Returns the gauge whose water it accounts for: the gap that it's above, or else itself.
pub fn Source.counts_for(self) -> Size { @stands_in_for else @stop }

// Returns the nearest gauges above `stop`. Each that has no reading is followed by the gauges above
// it, as far up each branch as the first that has one.
pub fn find(net: Network, readings: Flows, day: Date, stop: Size) -> List<Source> {
  require stop < net.stops.size

  // Each is a gauge above the stop, with its own reading for the day.
  claim every source in result {
    is_gauge(net, source.stop)
      and is_above(net, source.stop, stop)
      and source.flow == readings.on(source.stop, day)
  }

  // No water is counted twice: no gauge is repeated, and none drains through one that's counted.
  claim every i, a in result {
    every j, b in result {
      (i == j or a.stop != b.stop) and not (b.flow is not none and is_above(net, a.stop, b.stop))
    }
  }

  // No water is left out: each gauge above is listed, or drains through one that's counted.
  claim every upper in 0..net.stops.size {
    if is_gauge(net, upper) and is_above(net, upper, stop) { is_covered(net, result, upper) }
  }

  // A gauge is a stand-in just if there's another between it and the stop. It then names the
  // nearest gauge that it drains through, which is listed as having no reading.
  claim every source in result { names_its_gap(net, result, source, stop) }

  // Every nearest gauge is listed, and they're just the ones that stand in for none.
  claim every gauge in 0..net.stops.size {
    if is_nearest(net, gauge, stop) {
      any source in result { source.stop == gauge }
    }
  }

  claim every source in result {
    (source.stands_in_for is none) == is_nearest(net, source.stop, stop)
  }

  claim every source in result {
    source.role() == role_of(net, readings, day, source.stop, stop)
  }

  first = net.drainage.first
  var found = List<Source>(), silent: Size? = none, end = stop
  while end > first[stop] {
    invariant every source in found {
      end <= source.stop and (source.flow is none or end <= first[source.stop])
    }

    // So far, no gauge is repeated or is in the basin of one that's counted.
    invariant every i, a in found {
      every j, b in found {
        (i == j or a.stop != b.stop)
          and not (b.flow is not none and first[b.stop] <= a.stop < b.stop)
      }
    }

    invariant if silent is some(gauge) {
      end <= gauge < stop and found.has(Source { stop: gauge, flow: none, stands_in_for: none })
    }

    // Any gauge that's been passed, and has more of its basin to come, is in the silent one's.
    invariant every passed in end..stop {
      if is_gauge(net, passed) and first[passed] < end {
        silent is some(gauge) and first[gauge] <= first[passed]
      }
    }

    at = end - 1
    end = at
    if net.stops[at].kind is not :gauge {
      // Most of a large basin's stops are mouths.
      end = max(net.gauge_ends[at], first[stop])
      continue
    }

    if silent is some(gauge) and at < first[gauge] { silent = none }
    flow = readings.on(at, day)
    found.push(Source { stop: at, flow, stands_in_for: silent })
    if flow is not none {
      end = first[at]  // Its reading includes all the water from above it.
    } else if silent is none {
      silent = at
    }
  }

  found
}

// Puts sources in the list's order: the gaps and then the measured gauges, each from the largest
// basin down. They may be all that `find` returned, or only a total's stand-ins. The sort is
// stable, and the gauges above a gap share its key, so they stay together and directly under it.
pub fn gaps_first(net: Network, found: [Source]) -> List<Source> {
  require every source in found { source.counts_for() < net.stops.size }
  claim is_permutation(result, found)

  // No gap or stand-in is ever pushed down by a nearest gauge that has its reading.
  claim every j, later in result {
    every i in 0..j {
      if result[i].role() is :measured { later.role() is :measured }
    }
  }

  // Of two nearest gauges that both have a reading, or both have none, the larger is first.
  claim every j, later in result {
    every i in 0..j {
      earlier = result[i]
      if earlier.role() is :measured | :gap and later.role() == earlier.role() {
        net.stops[earlier.stop].area >= net.stops[later.stop].area
      }
    }
  }

  found.sorted_by(source => (source.role() is :measured, -net.stops[source.counts_for()].area))
}

// Returns how many of these sources are counted and drain through `stop`.
pub fn counted_above(net: Network, found: [Source], stop: Size) -> Int {
  claim result == count_above(net, found, stop)

  found.count(source => source.is_counted() and net.drainage.is_above(source.stop, stop))
}

// What the list says of a gauge that has no reading.
pub proof fn replacements(net: Network, readings: Flows, day: Date, stop: Size) {
  require stop < net.stops.size

  // It has "no stand-in" just if no gauge above it has a reading.
  claim if find(net, readings, day, stop) returns found {
    every silent in found {
      if silent.flow is none {
        (count_above(net, found, silent.stop) == 0) == every upper in 0..net.stops.size {
          if is_gauge(net, upper) and is_above(net, upper, silent.stop) {
            readings.on(upper, day) is none
          }
        }
      }
    }
  }

  // A nearest gauge is "replaced by" as many as say that they stand in for it.
  claim if find(net, readings, day, stop) returns found {
    every silent in found {
      if silent.stands_in_for is none {
        count_above(net, found, silent.stop)
          == found.count(source => source.flow is not none and source.stands_in_for == silent.stop)
      }
    }
  }
}

// The role of a gauge that's listed above `stop`, by the network and the readings themselves.
pub spec fn role_of(net: Network, readings: Flows, day: Date, gauge: Size, stop: Int) -> Role {
  if is_nearest(net, gauge, stop) {
    if readings.on(gauge, day) is none { :gap } else { :measured }
  } else {
    if readings.on(gauge, day) is none { :silent_above } else { :stand_in }
  }
}

pub spec fn count_above(net: Network, found: [Source], stop: Int) -> Int {
  found.count(source => source.flow is not none and is_above(net, source.stop, stop))
}

pub spec fn area_if_counted(net: Network, source: Source) -> Int {
  if source.flow is not none and source.stop < net.stops.size {
    net.stops[source.stop].area
  } else {
    0
  }
}

pub spec fn is_covered(net: Network, found: [Source], gauge: Int) -> Bool {
  any source in found {
    source.stop == gauge or (source.flow is not none and is_above(net, gauge, source.stop))
  }
}

// Whether a source that's above a gap names it. One that names none must have no gauge below it on
// its way to `stop`.
pub spec fn names_its_gap(net: Network, found: [Source], source: Source, stop: Int) -> Bool {
  match source.stands_in_for {
    some(silent) => is_above(net, source.stop, silent)
      and found.has(Source { stop: silent, flow: none, stands_in_for: none })
    none => is_straight_above(net, source.stop, stop)
  }
}
