// Signs that the files' areas, or the marks that were named, are wrong. They change no figure, but
// the user is told of them.
import ./amount { Area }
import ./basins { area_of_nearest, is_gauge }
import ./flows { Flows }
import ./gauges { Gauge }
import ./network { Network, Stop }
import ./reaches { Reach }
import ./rivers { is_larger }

// How many reaches are smaller than one that flows in, and the first, with its largest inflow.
pub data SmallReaches { count: Int, first: Reach, inflow: Reach }

// How many reaches have gauges that only the file's order tells apart, and one, with two of them.
pub data TiedGauges { count: Int, reach: Reach, earlier: Gauge, later: Gauge }

// How many gauges drain less than their nearest gauges together, and the first, with that sum.
pub data SmallGauges { count: Int, first: Stop, above: i128 }

pub data Doubts {
  small_reaches: SmallReaches?,
  tied_gauges: TiedGauges?,
  small_gauges: SmallGauges?,
  unmatched_marks: List<Text>,
}

pub fn Doubts.is_about_areas(self) -> Bool {
  @small_reaches is not none or @tied_gauges is not none or @small_gauges is not none
}

pub spec fn is_small_reach(all: [Reach], at: Int) -> Bool {
  0 <= at < all.size and any inflow in all { inflow.into == at and all[at].area < inflow.area }
}

pub spec fn are_tied(stations: [Gauge], earlier: Int, later: Int) -> Bool {
  0 <= earlier < later < stations.size
    and stations[earlier].reach == stations[later].reach
    and stations[earlier].area == stations[later].area
}

pub spec fn has_tie(stations: [Gauge], reach: Int) -> Bool {
  any later, gauge in stations {
    gauge.reach == reach and any earlier in 0..later { are_tied(stations, earlier, later) }
  }
}

pub spec fn is_small_gauge(net: Network, stop: Int) -> Bool {
  is_gauge(net, stop) and net.stops[stop].area < area_of_nearest(net, stop)
}

// Returns none if there's no doubt.
pub fn find(all: [Reach], stations: [Gauge], net: Network, readings: Flows) -> Doubts? {
  claim (result is none)
    == (readings.unmatched_marks.is_empty()
      and (every at in 0..all.size { not is_small_reach(all, at) and not has_tie(stations, at) })
      and every stop in 0..net.stops.size { not is_small_gauge(net, stop) })
  claim if result is some(found) {
    found.small_reaches == small_reaches(all)
      and found.tied_gauges == tied_gauges(all, stations)
      and found.small_gauges == small_gauges(stations, net)
      and found.unmatched_marks == readings.unmatched_marks
  }

  found = Doubts {
    small_reaches: small_reaches(all),
    tied_gauges: tied_gauges(all, stations),
    small_gauges: small_gauges(stations, net),
    unmatched_marks: readings.unmatched_marks,
  }

  if found.is_about_areas() or not found.unmatched_marks.is_empty() { found } else { none }
}

fn small_reaches(all: [Reach]) -> SmallReaches? {
  claim (result is none) == every at in 0..all.size { not is_small_reach(all, at) }
  claim if result is some(found) {
    found.count == range_list(0, all.size).count(at => is_small_reach(all, at))
  }

  claim if result is some(found) {
    any at, reach in all {
      reach == found.first
        and is_small_reach(all, at)
        and (every earlier in 0..at { not is_small_reach(all, earlier) })
        and any largest, inflow in all {
          inflow == found.inflow and is_largest_inflow(all, largest, at)
        }
    }
  }

  var flags = List.filled(all.size, false)
  for done, inflow in all {
    invariant flags.size == all.size and every at, flag in flags {
      flag == any i in 0..done { all[i].into == at and all[at].area < all[i].area }
    }

    if inflow.into is some(below) and all[below].area < inflow.area { flags[below] = true }
  }

  first = try flags.find(true)
  largest =
    all.find_max_by(reach => (reach.into == first, reach.area)) else panic("it has an inflow")
  SmallReaches { count: flags.count(flag => flag), first: all[first], inflow: all[largest] }
}

spec fn is_largest_inflow(all: [Reach], at: Int, reach: Int) -> Bool {
  0 <= at < all.size
    and all[at].into == reach
    and every other, each in all { not (each.into == reach and is_larger(all, other, at)) }
}

fn tied_gauges(all: [Reach], stations: [Gauge]) -> TiedGauges? {
  claim (result is none) == every at in 0..all.size { not has_tie(stations, at) }
  claim if result is some(found) {
    found.count == range_list(0, all.size).count(at => has_tie(stations, at))
  }

  claim if result is some(found) {
    any later, gauge in stations {
      gauge == found.later and all.get(gauge.reach) == found.reach and any earlier in 0..later {
        stations[earlier] == found.earlier and are_tied(stations, earlier, later)
      }
    }
  }

  var seen = Map<(Size, Area?), Size>(), flags = List.filled(all.size, false)
  var pair: (Size, Size)? = none
  for at, gauge in stations {
    invariant every key, i in seen {
      i < at and stations[i].reach == key.0 and stations[i].area == key.1
    }

    invariant every i in 0..at { seen.has((stations[i].reach, stations[i].area)) }
    invariant flags.size == all.size and every reach, flag in flags {
      flag == any j in 0..at {
        stations[j].reach == reach and any i in 0..j { are_tied(stations, i, j) }
      }
    }

    invariant match pair {
      some((i, j)) => are_tied(stations, i, j)
      none => not flags.has(true)
    }

    if seen.get((gauge.reach, gauge.area)) is some(earlier) {
      flags[gauge.reach] = true
      if pair is none { pair = (earlier, at) }
    } else {
      seen[(gauge.reach, gauge.area)] = at
    }
  }

  (earlier, later) = try pair
  prove has_tie(stations, stations[later].reach)
  TiedGauges {
    count: flags.count(flag => flag),
    reach: all[stations[later].reach],
    earlier: stations[earlier],
    later: stations[later],
  }
}

fn small_gauges(stations: [Gauge], net: Network) -> SmallGauges? {
  claim (result is none) == every stop in 0..net.stops.size { not is_small_gauge(net, stop) }
  claim if result is some(found) {
    found.count == range_list(0, net.stops.size).count(stop => is_small_gauge(net, stop))
  }

  claim if result is some(found) {
    any stop, gauge in net.stops {
      gauge == found.first
        and is_small_gauge(net, stop)
        and found.above == area_of_nearest(net, stop)
    }
  }

  // No such gauge is earlier in the file.
  claim if result is some(found) {
    any at, station in stations {
      station.id == found.first.id and every stop, gauge in net.stops {
        not (is_small_gauge(net, stop) and any i in 0..at { stations[i].id == gauge.id })
      }
    }
  }

  var small = Map<Text, Size>(), count = 0
  for stop, gauge in net.stops {
    invariant every id, at in small { is_small_gauge(net, at) and net.stops[at].id == id }
    invariant every at in 0..stop { not is_small_gauge(net, at) or small.has(net.stops[at].id) }

    if gauge.kind is :gauge and gauge.area < basins.nearest_area(net, stop) {
      small[gauge.id] = stop
      count += 1
    }
  }

  if count == 0 { return none }
  at = stations.find_where(station => small.has(station.id)) else panic("each gauge has a row")
  first = small[stations[at].id]
  SmallGauges { count, first: net.stops[first], above: basins.nearest_area(net, first) }
}
