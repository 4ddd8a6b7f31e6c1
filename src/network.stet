// The river network, as the stops that one can visit: each gauge, and the mouth of each river.
//
// A river is an unbroken run of reaches with one name. It's known by its mouth, and never by that
// name, which others may share.
import ./amount { Area }
import ./drainage { Drainage }
import ./gauges { Gauge }
import ./layout { Layout, Spot }
import ./reaches { Reaches }

pub type Kind = gauge | mouth

pub data Stop {
  kind: Kind,
  id: Text,    // the gauge's, or that of the river's last reach
  name: Text,  // the gauge's or the river's, which may be blank
  area: Area,
  river: Size?,  // the mouth of the river that it's on or joins, or none for an outlet
}

// The stops are in the diagram's order. Each river runs from its source down to its mouth, with
// each tributary's stops inserted where it joins.
pub type Network {
  pub readonly stops: List<Stop>,
  pub readonly drainage: Drainage,
  gauges_before: List<Int>,  // for each stop, and then for the end
}
  claim @stops.size == @drainage.next.size

pub fn Stop.title(self) -> Str {
  if not @name.is_empty() { return @name }
  match @kind {
    :gauge => "Unnamed gauge"
    :mouth => "Unnamed stream"
  }
}

// Returns how many gauges are in a stop's basin, including the stop itself.
pub fn Network.gauge_count(self, stop: Size) -> Int {
  @gauges_before[stop + 1] - @gauges_before[@drainage.first[stop]]
}

// Returns the mouth at which a stop's water leaves the network.
pub fn Network.outlet(self, stop: Size) -> Size {
  var at = stop
  while @stops[at].river is some(mouth) { at = mouth }
  at
}

pub fn Network.new(listed: Reaches, stations: [Gauge]) -> Network {
  Layout { spots, next } = take Layout.new(listed, stations)
  drainage = Drainage.of(next) else panic("the stops are listed basin by basin")
  mouths = first_mouths(spots, drainage)
  stops = List.filled_by(spots.size, at => stop_at(listed, stations, spots[at], mouths[at]))
  gauges_before = running_gauge_counts(stops)
  Network { stops, drainage, gauges_before }
}

fn stop_at(listed: Reaches, stations: [Gauge], spot: Spot, river: Size?) -> Stop {
  reach = listed.all[spot.reach]
  match spot.gauge {
    some(at) => {
      gauge = stations[at]
      Stop { kind: :gauge, id: gauge.id, name: gauge.name, area: gauge.area else reach.area, river }
    }
    none => Stop { kind: :mouth, id: reach.id, name: reach.river, area: reach.area, river }
  }
}

// Returns the first mouth downstream of each spot.
fn first_mouths(spots: [Spot], flow: Drainage) -> List<Size?> {
  var mouths = List<Size?>.filled(spots.size, none)
  for at in reverse 0..spots.size {
    below = flow.next[at] else continue
    mouths[at] = if spots[below].gauge is none { below } else { mouths[below] }
  }

  mouths
}

fn running_gauge_counts(stops: [Stop]) -> List<Int> {
  var counts: List<Int> = [0]
  for at, stop in stops {
    counts.push(counts[at] + if stop.kind is :gauge { 1 } else { 0 })
  }

  counts
}
