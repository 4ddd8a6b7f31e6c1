// The river network, as the stops that one can visit: each gauge, and the mouth of each river.
//
// A river is an unbroken run of reaches with one name. It's known by its mouth, and never by that
// name, which others may share.
import unicode
import ./amount { Area }
import ./drainage { Drainage }
import ./gauges { Gauge }
import ./reaches { Reach, Reaches }

pub type Kind = gauge | mouth

pub data Stop {
  kind: Kind,
  id: Text,    // the gauge's, or that of the river's last reach
  name: Text,  // the gauge's or the river's, which may be blank
  area: Area,
  river: Size?,  // the mouth of the river that it's on or joins, or none for an outlet
}

// The stops are in the diagram's order. Each river runs from its source down to its mouth, with
// each tributary's stops inserted where it joins.
pub type Network {
  pub readonly stops: List<Stop>,
  pub readonly drainage: Drainage,
  gauges_before: List<Int>,  // for each stop, and then for the end
}
  claim @stops.size == @drainage.next.size

pub fn Stop.title(self) -> Str {
  if not @name.is_empty() { return @name }
  match @kind {
    :gauge => "Unnamed gauge"
    :mouth => "Unnamed stream"
  }
}

// Returns how many gauges are in a stop's basin, including the stop itself.
pub fn Network.gauge_count(self, stop: Size) -> Int {
  @gauges_before[stop + 1] - @gauges_before[@drainage.first[stop]]
}

// Returns the mouth at which a stop's water leaves the network.
pub fn Network.outlet(self, stop: Size) -> Size {
  var at = stop
  while @stops[at].river is some(mouth) { at = mouth }
  at
}

// A reach that's still to be visited, on the way upstream.
data Visit { reach: Size, next: Size?, river: Size? }

pub fn Network.new(listed: Reaches, stations: [Gauge]) -> Network {
  all = listed.all
  inflows = inflows_by_reach(all)
  stems = List.filled_by(all.size, at => main_stem(all, at, inflows[at]))
  on_reach = gauges_by_reach(all.size, stations)
  count = stations.size + all.size - stems.count(stem => stem is not none)

  var waiting = List<Visit>()
  for reach, each in all {
    if each.into is none { waiting.push(Visit { reach, next: none, river: none }) }
  }

  // This works up from the outlets, so the stops are numbered from the last to the first.
  var stops = List<Stop>(), links = List<Size?>()
  while waiting.pop() is some(visit) {
    reach = all[visit.reach]
    var next = visit.next, river = visit.river
    if not (reach.into is some(below) and stems[below] == visit.reach) {
      stops.push(Stop { kind: :mouth, id: reach.id, name: reach.river, area: reach.area, river })
      links.push(next)
      next = count - stops.size
      river = next
    }

    for at in reverse on_reach[visit.reach] {
      gauge = stations[at]
      area = gauge.area else reach.area
      stops.push(Stop { kind: :gauge, id: gauge.id, name: gauge.name, area, river })
      links.push(next)
      next = count - stops.size
    }

    // The main stem is visited last, so that it's drawn above the tributaries.
    if stems[visit.reach] is some(stem) { waiting.push(Visit { reach: stem, next, river }) }
    for inflow in inflows[visit.reach] {
      if stems[visit.reach] != inflow { waiting.push(Visit { reach: inflow, next, river }) }
    }
  }

  stops.reverse()
  links.reverse()
  drainage = Drainage.of(links) else panic("the stops are listed basin by basin")
  gauges_before = running_gauge_counts(stops)
  Network { stops, drainage, gauges_before }
}

fn running_gauge_counts(stops: [Stop]) -> List<Int> {
  var counts: List<Int> = [0]
  for at, stop in stops {
    counts.push(counts[at] + if stop.kind is :gauge { 1 } else { 0 })
  }

  counts
}

// Returns the reaches that flow into each reach, the largest first.
fn inflows_by_reach(all: [Reach]) -> List<List<Size>> {
  var inflows = List.filled(all.size, List<Size>())
  for at, reach in all {
    if reach.into is some(below) { inflows[below].push(at) }
  }

  for edit list in inflows { list.sort_by(at => -all[at].area) }
  inflows
}

// Returns the inflow by which a reach's river carries on upstream: the largest with the same name.
fn main_stem(all: [Reach], reach: Size, inflows: [Size]) -> Size? {
  inflows.first_where(inflow => is_same_name(all[inflow].river, all[reach].river))
}

fn is_same_name(a: Str, b: Str) -> Bool { a == b or unicode.name_key(a) == unicode.name_key(b) }

// Returns the gauges on each reach, going downstream. Ties keep the file's order, so that even of
// two gauges at one spot, one drains through the other.
fn gauges_by_reach(reach_count: Size, stations: [Gauge]) -> List<List<Size>> {
  var on_reach = List.filled(reach_count, List<Size>())
  for at, gauge in stations { on_reach[gauge.reach].push(at) }
  for edit list in on_reach {
    list.sort_by(at => (stations[at].area is none, stations[at].area else 0))
  }

  on_reach
}
