// Puts the gauges and the rivers' mouths in the diagram's order, and links each to the next one
// downstream.
import ./gauges { Gauge }
import ./reach_order
import ./reaches { Reaches }
import ./rivers { Rivers }

// Where a stop is in the files: a gauge on a reach, or else the mouth at the reach's lower end.
pub data Spot { reach: Size, gauge: Size? }

pub data Layout { spots: List<Spot>, next: List<Size?> }

pub fn Layout.new(listed: Reaches, stations: [Gauge]) -> Layout {
  joins = Rivers.new(listed.all)
  order = reach_order.upstream(listed, joins)
  spots = list_spots(listed, stations, joins, order)
  next = link(listed, order, spots)
  Layout { spots, next }
}

fn list_spots(listed: Reaches, stations: [Gauge], joins: Rivers, order: [Size]) -> List<Spot> {
  proved require joins.describes(listed.all)

  on_reach = gauges_by_reach(listed.all.size, stations)
  var spots = List<Spot>()
  for reach in reverse order {
    for gauge in on_reach[reach] { spots.push(Spot { reach, gauge }) }
    if joins.is_last_reach(listed.all, reach) { spots.push(Spot { reach, gauge: none }) }
  }

  spots
}

// Returns the gauges on each reach, going downstream. Ties keep the file's order, so that even of
// two gauges at one spot, one drains through the other.
fn gauges_by_reach(reach_count: Size, stations: [Gauge]) -> List<List<Size>> {
  var on_reach = List.filled(reach_count, List<Size>())
  for at, gauge in stations { on_reach[gauge.reach].push(at) }
  for edit list in on_reach {
    list.sort_by(at => (stations[at].area is none, stations[at].area else 0, at))
  }

  on_reach
}

// Returns the next spot downstream of each.
fn link(listed: Reaches, order: [Size], spots: [Spot]) -> List<Size?> {
  // `tops` has the first spot that water passes once it enters each reach.
  var next = List<Size?>.filled(spots.size, none), tops = List<Size?>.filled(listed.all.size, none)
  for at, spot in reverse spots {
    next[at] = tops[spot.reach]
    tops[spot.reach] = at
  }

  for reach in order {
    if tops[reach] is none and listed.all[reach].into is some(below) { tops[reach] = tops[below] }
  }

  for at, spot in spots {
    if next[at] is none and listed.all[spot.reach].into is some(below) { next[at] = tops[below] }
  }

  next
}
