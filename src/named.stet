// Finds the gauges that the command line names, and refuses any that share their water.
import ./network { Network }
import ./sources { is_above, is_gauge }

pub type Refusal = unknown(Text) | repeated(Text) | nested(upper: Text, lower: Text)

pub fn Refusal.message(self) -> Text {
  match self {
    :unknown(id) => "gauge {id} isn't among the gauges"
    :repeated(id) => "gauge {id} is named twice, so its water would be counted twice"
    :nested(upper, lower) =>
      "gauge {upper} drains through gauge {lower}, so its water would be counted twice"
  }
}

// Whether they're all gauges, and none is repeated or drains through another.
pub spec fn are_apart(net: Network, stops: [Size]) -> Bool {
  every i, a in stops {
    is_gauge(net, a) and every j, b in stops { (i == j or a != b) and not is_above(net, a, b) }
  }
}

// Returns each id's stop, in the same order.
pub fn find(net: Network, ids: [Text]) -> List<Size> {
  proved require net.has_unique_gauge_ids()

  known = net.gauge_stops()
  var stops = List<Size>()
  for id in ids { stops.push(known.get(id) else fail Refusal.unknown(id)) }
  if overlap(net, stops) is some((upper, lower)) {
    (upper_id, lower_id) = (net.stops[upper].id, net.stops[lower].id)
    fail if upper == lower {
      Refusal.repeated(upper_id)
    } else {
      Refusal.nested(upper_id, lower_id)
    }
  }

  stops
}

// Returns a stop, and one that it repeats or drains through. A basin is the range of stops just
// before its lowest, so if any two overlap, then so do two that are neighbors once they're sorted.
fn overlap(net: Network, stops: [Size]) -> (Size, Size)? {
  in_order = stops.sorted()
  for at in 1..in_order.size {
    (upper, lower) = (in_order[at - 1], in_order[at])
    if upper == lower or net.drainage.is_above(upper, lower) { return (upper, lower) }
  }

  none
}
