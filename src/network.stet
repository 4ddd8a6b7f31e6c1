// The river network, as the stops that one can visit: each gauge, and the mouth of each river.
//
// A river is an unbroken run of reaches with one name. It's known by its mouth, and never by that
// name, which others may share.
import ./amount { Area }
import ./drainage { Drainage, drains_through }
import ./gauges { Gauge }
import ./layout { Layout, Spot, flows_past, lists_spots }
import ./reaches { Reaches }

pub type Kind = gauge | mouth

pub data Stop {
  kind: Kind,
  id: Text,    // the gauge's, or that of the river's last reach
  name: Text,  // the gauge's or the river's, which may be blank
  area: Area,
  river: Size?,  // the mouth of the river that it's on or joins, or none for an outlet
}

// The stops are in the diagram's order. Each river runs from its source down to its mouth, with
// each tributary's stops inserted where it joins.
pub type Network {
  pub readonly stops: List<Stop>,
  pub readonly drainage: Drainage,
  pub readonly spots: ProofOnly<List<Spot>>,  // where each stop is in the files
  pub readonly gauge_ends: List<Size>,        // for each stop, just past the last gauge before it
  gauges_before: List<Int>,                   // for each stop, and then for the end
}
  claim @stops.size == @drainage.next.size
  claim counts_gauges(@stops, @gauges_before)
  claim skips_no_gauge(@stops, @gauge_ends)

pub fn Stop.title(self) -> Str {
  if not @name.is_empty() { return @name }
  match @kind {
    :gauge => "Unnamed gauge"
    :mouth => "Unnamed stream"
  }
}

// Returns how many gauges are in a stop's basin, including the stop itself.
pub fn Network.gauge_count(self, stop: Size) -> Int {
  require stop < @stops.size
  claim result == @stops[@drainage.first[stop]..stop + 1].count(each => each.kind is :gauge)

  @gauges_before[stop + 1] - @gauges_before[@drainage.first[stop]]
}

// Returns each gauge's stop, by its id.
pub fn Network.gauge_stops(self) -> Map<Text, Size> {
  proved require @has_unique_gauge_ids()
  claim every id, at in result {
    at < @stops.size and @stops[at].kind is :gauge and @stops[at].id == id
  }

  claim every at, stop in @stops {
    if stop.kind is :gauge { result.get(stop.id) == at }
  }

  var stops = Map<Text, Size>()
  for at, stop in @stops {
    if stop.kind is :gauge { stops[stop.id] = at }
  }

  stops
}

// Returns the mouth at which a stop's water leaves the network.
pub fn Network.outlet(self, stop: Size) -> Size {
  var at = stop
  while @stops[at].river is some(mouth) { at = mouth }
  at
}

pub fn Network.new(listed: Reaches, stations: [Gauge]) -> Network {
  // There's a stop for each gauge, and for each reach that ends a river, with its row's details.
  claim lists_spots(listed, stations, result.spots) and result.spots.size == result.stops.size
  claim every at, stop in result.stops { is_stop_for(listed, stations, result.spots[at], stop) }

  // One stop is above another just if the files' links lead from it to the other.
  claim every i, upper in result.spots {
    every j, lower in result.spots {
      drains_through(result.drainage.next, i, j) == flows_past(listed, stations, upper, lower)
    }
  }

  // A stop's river is the first whose mouth its water reaches, whatever others share that name.
  claim every at, stop in result.stops {
    is_first_mouth(result.spots, result.drainage, at, stop.river)
  }

  claim if gauges.has_unique_ids(stations) { result.has_unique_gauge_ids() }

  Layout { spots, next } = take Layout.new(listed, stations)
  drainage = Drainage.of(next) else panic("the stops are listed basin by basin")
  mouths = first_mouths(spots, drainage)
  stops = List.filled_by(spots.size, at => stop_at(listed, stations, spots[at], mouths[at]))
  gauges_before = running_gauge_counts(stops)
  gauge_ends = last_gauge_ends(stops)
  Network { stops, drainage, spots: proof_only(spots), gauge_ends, gauges_before }
}

pub spec fn is_stop_for(listed: Reaches, stations: [Gauge], spot: Spot, stop: Stop) -> Bool {
  if not layout.is_spot(listed, stations, spot) { return false }
  reach = listed.all[spot.reach]
  if spot.gauge is some(at) {
    gauge = stations[at]
    stop.kind is :gauge
      and stop.id == gauge.id
      and stop.name == gauge.name
      and stop.area == (gauge.area else reach.area)
  } else {
    stop.kind is :mouth
      and stop.id == reach.id
      and stop.name == reach.river
      and stop.area == reach.area
  }
}

pub spec fn is_first_mouth(spots: [Spot], flow: Drainage, at: Int, found: Size?) -> Bool {
  (if found is some(mouth) {
    mouth < spots.size and spots[mouth].gauge is none and drains_through(flow.next, at, mouth)
  })
    and every other, spot in spots {
      if spot.gauge is none and drains_through(flow.next, at, other) {
        found is some(mouth) and (mouth == other or drains_through(flow.next, mouth, other))
      }
    }
}

pub spec fn Network.has_unique_gauge_ids(self) -> Bool {
  every i, a in @stops {
    every j, b in @stops {
      i == j or a.kind is :mouth or b.kind is :mouth or a.id != b.id
    }
  }
}

fn stop_at(listed: Reaches, stations: [Gauge], spot: Spot, river: Size?) -> Stop {
  reach = listed.all[spot.reach]
  match spot.gauge {
    some(at) => {
      gauge = stations[at]
      Stop { kind: :gauge, id: gauge.id, name: gauge.name, area: gauge.area else reach.area, river }
    }
    none => Stop { kind: :mouth, id: reach.id, name: reach.river, area: reach.area, river }
  }
}

// Returns the first mouth downstream of each spot.
fn first_mouths(spots: [Spot], flow: Drainage) -> List<Size?> {
  require spots.size == flow.next.size
  claim result.size == spots.size
    and every at, mouth in result { is_first_mouth(spots, flow, at, mouth) }

  var mouths = List<Size?>.filled(spots.size, none)
  for at in reverse 0..spots.size {
    below = flow.next[at] else continue
    mouths[at] = if spots[below].gauge is none { below } else { mouths[below] }
  }

  mouths
}

spec fn counts_gauges(stops: [Stop], counts: [Int]) -> Bool {
  counts.size == stops.size + 1
    and every end, count in counts { count == stops[..end].count(stop => stop.kind is :gauge) }
}

fn running_gauge_counts(stops: [Stop]) -> List<Int> {
  claim counts_gauges(stops, result)

  var counts: List<Int> = [0]
  for at, stop in stops {
    counts.push(counts[at] + if stop.kind is :gauge { 1 } else { 0 })
  }

  counts
}

spec fn skips_no_gauge(stops: [Stop], ends: [Size]) -> Bool {
  ends.size == stops.size and every at, end in ends {
    end <= at
      and (end == 0 or stops[end - 1].kind is :gauge)
      and every between in end..at { stops[between].kind is not :gauge }
  }
}

fn last_gauge_ends(stops: [Stop]) -> List<Size> {
  claim skips_no_gauge(stops, result)

  var ends = List<Size>(), end: Size = 0
  for at, stop in stops {
    ends.push(end)
    if stop.kind is :gauge { end = at + 1 }
  }

  ends
}
