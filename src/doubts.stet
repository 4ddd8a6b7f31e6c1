// Signs that the files' areas are wrong. They change no figure, but the user is told of them.
import ./amount { Area }
import ./gauges { Gauge }
import ./reaches { Reach }
import ./rivers { is_larger }

// How many reaches are smaller than one that flows in, and the first, with its largest inflow.
pub data SmallReaches { count: Int, first: Reach, inflow: Reach }

// How many reaches have gauges that only the file's order tells apart, and one, with two of them.
pub data TiedGauges { count: Int, reach: Reach, earlier: Gauge, later: Gauge }

pub data Doubts { small: SmallReaches?, tied: TiedGauges? }

pub spec fn is_small(all: [Reach], at: Int) -> Bool {
  0 <= at < all.size and any inflow in all { inflow.into == at and all[at].area < inflow.area }
}

pub spec fn are_tied(stations: [Gauge], earlier: Int, later: Int) -> Bool {
  0 <= earlier < later < stations.size
    and stations[earlier].reach == stations[later].reach
    and stations[earlier].area == stations[later].area
}

pub spec fn has_tie(stations: [Gauge], reach: Int) -> Bool {
  any later, gauge in stations {
    gauge.reach == reach and any earlier in 0..later { are_tied(stations, earlier, later) }
  }
}

// Returns none if the files have neither doubt.
pub fn find(all: [Reach], stations: [Gauge]) -> Doubts? {
  claim (result is none)
    == every at in 0..all.size { not is_small(all, at) and not has_tie(stations, at) }
  claim if result is some(found) {
    found.small == small_reaches(all) and found.tied == tied_gauges(all, stations)
  }

  (small, tied) = (small_reaches(all), tied_gauges(all, stations))
  if small is none and tied is none { none } else { Doubts { small, tied } }
}

fn small_reaches(all: [Reach]) -> SmallReaches? {
  claim (result is none) == every at in 0..all.size { not is_small(all, at) }
  claim if result is some(found) {
    found.count == range_list(0, all.size).count(at => is_small(all, at))
  }

  claim if result is some(found) {
    any at, reach in all {
      reach == found.first
        and is_small(all, at)
        and (every earlier in 0..at { not is_small(all, earlier) })
        and any largest, inflow in all {
          inflow == found.inflow and is_largest_inflow(all, largest, at)
        }
    }
  }

  var flags = List.filled(all.size, false)
  for done, inflow in all {
    invariant flags.size == all.size and every at, flag in flags {
      flag == any i in 0..done { all[i].into == at and all[at].area < all[i].area }
    }

    if inflow.into is some(below) and all[below].area < inflow.area { flags[below] = true }
  }

  first = try flags.find(true)
  largest =
    all.find_max_by(reach => (reach.into == first, reach.area)) else panic("it has an inflow")
  SmallReaches { count: flags.count(flag => flag), first: all[first], inflow: all[largest] }
}

spec fn is_largest_inflow(all: [Reach], at: Int, reach: Int) -> Bool {
  0 <= at < all.size
    and all[at].into == reach
    and every other, each in all { not (each.into == reach and is_larger(all, other, at)) }
}

fn tied_gauges(all: [Reach], stations: [Gauge]) -> TiedGauges? {
  claim (result is none) == every at in 0..all.size { not has_tie(stations, at) }
  claim if result is some(found) {
    found.count == range_list(0, all.size).count(at => has_tie(stations, at))
  }

  claim if result is some(found) {
    any later, gauge in stations {
      gauge == found.later and all.get(gauge.reach) == found.reach and any earlier in 0..later {
        stations[earlier] == found.earlier and are_tied(stations, earlier, later)
      }
    }
  }

  var seen = Map<(Size, Area?), Size>(), flags = List.filled(all.size, false)
  var pair: (Size, Size)? = none
  for at, gauge in stations {
    invariant every key, i in seen {
      i < at and stations[i].reach == key.0 and stations[i].area == key.1
    }

    invariant every i in 0..at { seen.has((stations[i].reach, stations[i].area)) }
    invariant flags.size == all.size and every reach, flag in flags {
      flag == any j in 0..at {
        stations[j].reach == reach and any i in 0..j { are_tied(stations, i, j) }
      }
    }

    invariant match pair {
      some((i, j)) => are_tied(stations, i, j)
      none => not flags.has(true)
    }

    if seen.get((gauge.reach, gauge.area)) is some(earlier) {
      flags[gauge.reach] = true
      if pair is none { pair = (earlier, at) }
    } else {
      seen[(gauge.reach, gauge.area)] = at
    }
  }

  (earlier, later) = try pair
  prove has_tie(stations, stations[later].reach)
  TiedGauges {
    count: flags.count(flag => flag),
    reach: all[stations[later].reach],
    earlier: stations[earlier],
    later: stations[later],
  }
}
