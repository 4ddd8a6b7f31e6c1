// Puts the gauges and the rivers' mouths in the diagram's order, and links each to the next one
// downstream.
import ./drainage { drains_through }
import ./gauges { Gauge }
import ./reach_order { goes_upstream }
import ./reaches { Reaches }
import ./rivers { Rivers, carries_on }

// Where a stop is in the files: a gauge on a reach, or else the mouth at the reach's lower end.
pub data Spot { reach: Size, gauge: Size? }

pub data Layout { spots: List<Spot>, next: List<Size?> }

// Whether the files have this spot.
pub spec fn is_spot(listed: Reaches, stations: [Gauge], spot: Spot) -> Bool {
  spot.reach < listed.all.size and match spot.gauge {
    some(at) => at < stations.size and stations[at].reach == spot.reach
    none => not carries_on(listed.all, spot.reach)
  }
}

// Whether the files say that water from one spot passes another.
pub spec fn flows_past(listed: Reaches, stations: [Gauge], upper: Spot, lower: Spot) -> Bool {
  if upper.reach != lower.reach { return listed.leads_to(upper.reach, lower.reach) }
  upper.gauge is some(a) and if lower.gauge is some(b) { is_higher(stations, a, b) }
}

// On one reach, gauges go by area and then by the file's order. Those with no area are last.
pub spec fn is_higher(stations: [Gauge], a: Int, b: Int) -> Bool {
  0 <= a < stations.size and 0 <= b < stations.size and match (stations[a].area, stations[b].area) {
    (some(upper), some(lower)) => upper < lower or (upper == lower and a < b)
    (some(_), none) => true
    (none, some(_)) => false
    (none, none) => a < b
  }
}

// Whether the list has each of the files' spots once, and nothing else.
pub spec fn lists_spots(listed: Reaches, stations: [Gauge], spots: [Spot]) -> Bool {
  (every spot: Spot { spots.has(spot) == is_spot(listed, stations, spot) })
    and every j, later in spots {
      every i in 0..j { spots[i] != later }
    }
}

pub fn Layout.new(listed: Reaches, stations: [Gauge]) -> Layout {
  claim lists_spots(listed, stations, result.spots) and result.next.size == result.spots.size
  claim every i, upper in result.spots {
    every j, lower in result.spots {
      drains_through(result.next, i, j) == flows_past(listed, stations, upper, lower)
    }
  }

  joins = Rivers.new(listed.all)
  order = reach_order.upstream(listed, joins)
  spots = list_spots(listed, stations, joins, order)
  next = link(listed, order, spots)
  prove every i in 0..spots.size {
    every j in 0..spots.size {
      drains_through(next, i, j) == (i < j and listed.leads_to(spots[i].reach, spots[j].reach))
    }
  } by {
    follows_reaches(listed, spots, next, i, j)
  }

  Layout { spots, next }
}

// Whether no spot is listed after one on a reach below its own.
spec fn goes_downstream(listed: Reaches, spots: [Spot]) -> Bool {
  every j, later in spots {
    later.reach < listed.all.size and every i in 0..j {
      spots[i].reach == later.reach or not listed.leads_to(later.reach, spots[i].reach)
    }
  }
}

spec fn goes_down_each_reach(listed: Reaches, stations: [Gauge], spots: [Spot]) -> Bool {
  every j, later in spots {
    every i in 0..j {
      spots[i].reach != later.reach or flows_past(listed, stations, spots[i], later)
    }
  }
}

fn list_spots(listed: Reaches, stations: [Gauge], joins: Rivers, order: [Size]) -> List<Spot> {
  proved require joins.describes(listed.all) and goes_upstream(listed, order)
  proved require every reach in 0..listed.all.size { order.has(reach) }
  claim every spot: Spot { result.has(spot) == is_spot(listed, stations, spot) }
  claim goes_downstream(listed, result) and goes_down_each_reach(listed, stations, result)

  on_reach = gauges_by_reach(listed.all.size, stations)
  var spots = List<Spot>()
  for step, reach in reverse order {
    invariant every spot: Spot {
      spots.has(spot)
        == (is_spot(listed, stations, spot)
          and any i in step..order.size { order[i] == spot.reach })
    }

    prove every spot in spots {
      not listed.leads_to(reach, spot.reach) and spot.reach != reach
    }

    spec before = spots
    for at, gauge in on_reach[reach] {
      invariant spots.size == before.size + at
      invariant every i in 0..before.size { spots[i] == before[i] }
      invariant every i in before.size..spots.size {
        spots[i] == Spot { reach, gauge: on_reach[reach][i - before.size] }
      }

      spots.push(Spot { reach, gauge })
    }

    if joins.is_last_reach(listed.all, reach) { spots.push(Spot { reach, gauge: none }) }
  }

  spots
}

spec fn lists_gauges(stations: [Gauge], reach: Int, list: [Size]) -> Bool {
  (every at, gauge in stations {
    if gauge.reach == reach { list.has(at) }
  })
    and every j, at in list {
      at < stations.size and stations[at].reach == reach and every i in 0..j { list[i] != at }
    }
}

// Returns the gauges on each reach, going downstream. Ties keep the file's order, so that even of
// two gauges at one spot, one drains through the other.
fn gauges_by_reach(reach_count: Size, stations: [Gauge]) -> List<List<Size>> {
  claim result.size == reach_count
  claim every reach, list in result {
    lists_gauges(stations, reach, list) and every j, lower in list {
      every i in 0..j { is_higher(stations, list[i], lower) }
    }
  }

  var on_reach = List.filled(reach_count, List<Size>())
  for at, gauge in stations {
    invariant every reach, list in on_reach { lists_gauges(stations[..at], reach, list) }

    on_reach[gauge.reach].push(at)
  }

  for edit list in on_reach {
    list.sort_by(at => (stations[at].area is none, stations[at].area else 0, at))
  }

  on_reach
}

// Whether `found` is the first spot, from `start` on, that's on `reach` or downstream of it.
spec fn is_first_from(
  listed: Reaches,
  spots: [Spot],
  reach: Int,
  start: Int,
  found: Size?,
) -> Bool {
  (if found is some(at) {
    start <= at < spots.size and listed.leads_to(reach, spots[at].reach)
  })
    and every at, spot in spots {
      if start <= at and listed.leads_to(reach, spot.reach) { found is some(first) and first <= at }
    }
}

// The same, for the spots on that reach alone.
spec fn is_first_on(spots: [Spot], reach: Int, start: Int, found: Size?) -> Bool {
  (if found is some(at) { start <= at < spots.size and spots[at].reach == reach })
    and every at, spot in spots {
      if start <= at and spot.reach == reach { found is some(first) and first <= at }
    }
}

spec fn is_linked(listed: Reaches, spots: [Spot], next: [Size?]) -> Bool {
  next.size == spots.size
    and every at, spot in spots { is_first_from(listed, spots, spot.reach, at + 1, next[at]) }
}

// Returns the next spot downstream of each.
fn link(listed: Reaches, order: [Size], spots: [Spot]) -> List<Size?> {
  proved require goes_upstream(listed, order) and goes_downstream(listed, spots)
  proved require every reach in 0..listed.all.size { order.has(reach) }
  claim is_linked(listed, spots, result)

  // `tops` has the first spot that water passes once it enters each reach.
  var next = List<Size?>.filled(spots.size, none), tops = List<Size?>.filled(listed.all.size, none)
  for at, spot in reverse spots {
    invariant every reach, top in tops { is_first_on(spots, reach, at, top) }
    invariant every i in at..spots.size { is_first_on(spots, spots[i].reach, i + 1, next[i]) }

    next[at] = tops[spot.reach]
    tops[spot.reach] = at
  }

  // A reach with no spots passes its water on, and the one below it has been done already.
  for step, reach in order {
    invariant every i in 0..step { is_first_from(listed, spots, order[i], 0, tops[order[i]]) }
    invariant every i in step..order.size { is_first_on(spots, order[i], 0, tops[order[i]]) }

    prove if listed.all[reach].into is some(below) {
      listed.leads_to(below, below)
        and listed.leads_to(reach, below)
        and is_first_from(listed, spots, below, 0, tops[below])
    }

    if tops[reach] is none and listed.all[reach].into is some(below) { tops[reach] = tops[below] }
  }

  // The lowest spot on a reach leads to the first one past the reach's end.
  for at, spot in spots {
    invariant every i in 0..at { is_first_from(listed, spots, spots[i].reach, i + 1, next[i]) }

    prove if listed.all[spot.reach].into is some(below) { not listed.leads_to(below, spot.reach) }

    if next[at] is none and listed.all[spot.reach].into is some(below) { next[at] = tops[below] }
  }

  next
}

proof fn follows_reaches(listed: Reaches, spots: [Spot], next: [Size?], upper: Int, lower: Int) {
  require goes_downstream(listed, spots), is_linked(listed, spots, next)
  require 0 <= upper < spots.size, 0 <= lower < spots.size
  claim drains_through(next, upper, lower)
    == (upper < lower and listed.leads_to(spots[upper].reach, spots[lower].reach))
  decreases spots.size - upper

  middle = next[upper] else return
  (from, by_way_of, to) = (spots[upper].reach, spots[middle].reach, spots[lower].reach)
  follows_reaches(listed, spots, next, middle, lower)
  if listed.leads_to(by_way_of, to) { reaches.leads_on(listed, from, by_way_of, to) }
  if listed.leads_to(from, to) { reaches.never_forks(listed, from, by_way_of, to) }
}
