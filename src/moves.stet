// Where each movement leads. A tributary's mouth is a stop on the river that it joins, so going
// along a river passes its gauges and its confluences. Each returns none if there's no way on.
import ./basins { is_above, is_gauge, is_nearest, is_straight_above }
import ./diagram { Viewpoint }
import ./network { Network }

// Returns the lowest stop that's shown on the river that ends at `mouth`, among those before `end`.
fn lowest_before(net: Network, viewpoint: Viewpoint, mouth: Size, end: Size) -> Size? {
  var limit = end
  while limit > net.drainage.first[mouth] {
    stop = limit - 1
    if viewpoint.shows(net, stop) { return stop }
    limit = net.drainage.first[stop]
  }

  none
}

// Returns the lowest stop inside a tributary, or none if `stop` is a gauge or there isn't one.
fn inside(net: Network, viewpoint: Viewpoint, stop: Size) -> Size? {
  if net.stops[stop].kind is :gauge { none } else { lowest_before(net, viewpoint, stop, stop) }
}

// Returns the next stop up the river that `from` is on.
fn along(net: Network, viewpoint: Viewpoint, from: Size) -> Size? {
  stop = net.stops[from]
  mouth = stop.river else return inside(net, viewpoint, from)
  end = if stop.kind is :gauge { from } else { net.drainage.first[from] }
  lowest_before(net, viewpoint, mouth, end)
}

// At a river's top confluence this carries on into the tributary, as where a river changes name.
fn upstream(net: Network, viewpoint: Viewpoint) -> Size? {
  along(net, viewpoint, viewpoint.cursor) else inside(net, viewpoint, viewpoint.cursor)
}

fn downstream(net: Network, viewpoint: Viewpoint) -> Size? {
  mouth = try net.stops[viewpoint.cursor].river
  for stop in viewpoint.cursor + 1..mouth {
    if net.stops[stop].river == mouth and viewpoint.shows(net, stop) { return stop }
  }

  mouth
}

// Enters the tributary that joins at the cursor, or else the next one to join above it. If that has
// no stops, this goes as far as its mouth.
fn into_tributary(net: Network, viewpoint: Viewpoint) -> Size? {
  var at = viewpoint.cursor
  while net.stops[at].kind is :gauge or net.stops[at].river is none {
    at = try along(net, viewpoint, at)
  }

  if inside(net, viewpoint, at) is some(stop) { return stop }
  if at == viewpoint.cursor { none } else { at }
}

fn out_to_mouth(net: Network, viewpoint: Viewpoint) -> Size? { net.stops[viewpoint.cursor].river }

// Whether `found` is the first gauge that water from `stop` passes, or none if it passes none.
pub spec fn is_first_below(net: Network, stop: Int, found: Size?) -> Bool {
  match found {
    some(gauge) => is_gauge(net, gauge) and is_straight_above(net, stop, gauge)
    none => every lower in 0..net.stops.size {
      not (is_gauge(net, lower) and is_above(net, stop, lower))
    }
  }
}

// Whether `found` is the largest of the stop's nearest gauges, or none if no gauge is above it.
pub spec fn is_largest_nearest(net: Network, stop: Int, found: Size?) -> Bool {
  match found {
    some(gauge) => is_nearest(net, gauge, stop) and every other in 0..net.stops.size {
      if is_nearest(net, other, stop) { net.stops[other].area <= net.stops[gauge].area }
    }
    none => every upper in 0..net.stops.size {
      not (is_gauge(net, upper) and is_above(net, upper, stop))
    }
  }
}

fn gauge_below(net: Network, viewpoint: Viewpoint) -> Size? {
  claim is_first_below(net, viewpoint.cursor, result)

  var at = try net.drainage.next[viewpoint.cursor]
  while net.stops[at].kind is not :gauge { at = try net.drainage.next[at] }
  at
}

// Returns the largest of the nearest gauges upstream. Of two as large, it's the one drawn lower.
fn gauge_above(net: Network, viewpoint: Viewpoint) -> Size? {
  claim is_largest_nearest(net, viewpoint.cursor, result)

  nearest = basins.nearest(net, viewpoint.cursor)
  nearest.max_by(gauge => (net.stops[gauge].area, gauge))
}

pub table Move   | dead_end: Str {
  upstream       | "There's nothing further up this river."
  downstream     | "This is the outlet."
  into_tributary | "There's nothing to turn into here."
  out_to_mouth   | "This is the outlet."
  gauge_above    | "There's no gauge upstream."
  gauge_below    | "There's no gauge downstream."
}

pub fn Move.target(self, net: Network, viewpoint: Viewpoint) -> Size? {
  require viewpoint.cursor < net.stops.size
  claim if self is :gauge_above { is_largest_nearest(net, viewpoint.cursor, result) }
  claim if self is :gauge_below { is_first_below(net, viewpoint.cursor, result) }

  match self {
    :upstream => upstream(net, viewpoint)
    :downstream => downstream(net, viewpoint)
    :into_tributary => into_tributary(net, viewpoint)
    :out_to_mouth => out_to_mouth(net, viewpoint)
    :gauge_above => gauge_above(net, viewpoint)
    :gauge_below => gauge_below(net, viewpoint)
  }
}
