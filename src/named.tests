import random
import ./fixtures { sample_network, stop_of }
import ./model { Place, model_from }

test "gauges on separate branches or in different basins are found, in the order given" {
  net = sample_network()
  ids: List<Text> = ["2030", "3010", "1020", "1010", "1025"]
  expect find(net, ids) == ids.map(id => stop_of(net, id))
}

test "an unknown gauge or a mouth is refused, before any overlap" {
  id = each("9999", "01040", "B3", "")
  expect find(sample_network(), ["1040", "1040", id, "8888"]) fails :unknown(refused)
    and refused == id
}

test "a gauge that's named twice is refused" {
  expect find(sample_network(), ["1040", "2030", "1040"]) fails :repeated("1040")
}

test "a gauge that drains through another is refused, however far above and in either order" {
  (upper, lower) = each(("1030", "1040"), ("1020", "1060"), ("1050", "1060"), ("2020", "1050"))
  ids: List<Text> = if each(true, false) { [upper, "3010", lower] } else { [lower, "3010", upper] }
  expect find(sample_network(), ids) fails :nested(first, second)
    and (first, second) == (upper, lower)
}

test "gauges are refused just if the model says that they share water" (seed: u64) {
  model = model_from(seed)
  if model.gauges.is_empty() { return }
  net = model.network()
  var rng = random.new(seed)
  places = List.filled_by(1 + rng.below(4), _ => Place.gauge(rng.below(model.gauges.size)))
  var reasons = List<Refusal>()
  for upper in places {
    if places.count(other => other == upper) > 1 { reasons.push(:repeated(model.id(upper))) }
    for lower in places.filter(other => model.drains_through(upper, other)) {
      reasons.push(:nested(model.id(upper), model.id(lower)))
    }
  }

  stops = find(net, places.map(place => model.id(place))) catch refusal {
    expect reasons.has(refusal)
    return
  }

  expect reasons.is_empty() and stops == places.map(place => model.stop(net, place))
}
