// Finds the gauges that the command line names, and refuses any that share their water.
import ./basins { are_apart, is_above, is_gauge }
import ./network { Network }

pub type Refusal = unknown(Text) | repeated(Text) | nested(upper: Text, lower: Text)

pub fn Refusal.message(self) -> Text {
  match self {
    :unknown(id) => "gauge {id} isn't among the gauges"
    :repeated(id) => "gauge {id} is named twice, so its water would be counted twice"
    :nested(upper, lower) =>
      "gauge {upper} drains through gauge {lower}, so its water would be counted twice"
  }
}

pub spec fn has_id(net: Network, stop: Int, id: Str) -> Bool {
  is_gauge(net, stop) and net.stops[stop].id == id
}

// Returns each id's stop, in the same order.
pub fn find(net: Network, ids: [Text]) -> List<Size> {
  proved require net.has_unique_gauge_ids()
  claim if succeeds {
    result.size == ids.size
      and are_apart(net, result)
      and every at, stop in result { has_id(net, stop, ids[at]) }
  }

  // Nothing is refused but an unknown id, a repeated one, or a gauge above another that's named.
  claim if fails {
    (any id in ids {
      every stop in 0..net.stops.size { not has_id(net, stop, id) }
    })
      or (any j, id in ids { ids[..j].has(id) })
      or any upper in 0..net.stops.size {
        any lower in 0..net.stops.size {
          is_above(net, upper, lower)
            and (any id in ids { has_id(net, upper, id) })
            and any id in ids { has_id(net, lower, id) }
        }
      }
  }

  known = net.gauge_stops()
  var stops = List<Size>()
  for id in ids { stops.push(known.get(id) else fail Refusal.unknown(id)) }
  if overlap(net, stops) is some((upper, lower)) {
    (upper_id, lower_id) = (net.stops[upper].id, net.stops[lower].id)
    fail if upper == lower {
      Refusal.repeated(upper_id)
    } else {
      Refusal.nested(upper_id, lower_id)
    }
  }

  stops
}

// Returns a stop, and one that it repeats or drains through. A basin is the range of stops just
// before its lowest, so if any two overlap, then so do two that are neighbors once they're sorted.
fn overlap(net: Network, stops: [Size]) -> (Size, Size)? {
  proved require every stop in stops { is_gauge(net, stop) }
  claim match result {
    some((upper, lower)) => stops.has(upper)
      and stops.has(lower)
      and (is_above(net, upper, lower)
        or (upper == lower and stops.count(stop => stop == upper) > 1))
    none => are_apart(net, stops)
  }

  in_order = stops.sorted()
  for at in 1..in_order.size {
    (upper, lower) = (in_order[at - 1], in_order[at])
    if upper == lower or net.drainage.is_above(upper, lower) { return (upper, lower) }
  }

  none
}
