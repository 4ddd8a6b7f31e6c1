import ./fixtures { network_from, sample_network, stop_of }
import ./model { model_from }

fn ids(net: Network) -> Text { net.stops.map(stop => stop.id).join(" ") }

fn river_of(net: Network, id: Str) -> Text {
  mouth = net.stops[stop_of(net, id)].river else return "the sea"
  net.stops[mouth].id
}

test "each river runs from its source to its mouth, with its tributaries where they join" {
  expect ids(sample_network())
    == "1010 1020 1025 F1 1030 M2 D1 1040 2010 2020 K1 L1 T2 U1 2030 B3 1050 1060 R1 A5 S1 3010 C2"
}

test "rivers that share a name are kept apart" {
  net = sample_network()
  expect net.stops.filter(stop => stop.name == "Mill Creek").map(stop => river_of(net, stop.id))
    == ["A5", "B3", "C2"]
  expect river_of(net, "1020") == "M2" and river_of(net, "2020") == "K1"
}

test "where two rivers of one name meet, the larger carries on" {
  net = network_from(
    "small,Mill,low,1\nlarge,MILL,low,2\nother,Alder,low,9\nlow,Mill,,20",
    "s,,small,\nl,,large,",
  )
  expect river_of(net, "l") == "low" and river_of(net, "s") == "small"
}

test "gauges on one reach are ordered by area, and then as they're listed" {
  net = network_from("a,Alder,,10", "end,,a,\nlow,,a,11\nold,,a,5\nnew,,a,5\ntop,,a,2")
  expect ids(net) == "top old new low end a"
}

test "a stop is above just the stops that the files' links lead to" (seed: u64) {
  model = model_from(seed)
  net = model.network()
  places = model.places()
  for upper in places {
    for lower in places {
      expect net.drainage.is_above(model.stop(net, upper), model.stop(net, lower))
        == model.drains_through(upper, lower)
    }
  }
}

test "a gauge's river runs from it to the mouth under one name" (seed: u64) {
  model = model_from(seed)
  net = model.network()
  for at, gauge in model.gauges {
    mouth = river_of(net, "g{at}")
    var reach = gauge.reach
    while "r{reach}" != mouth {
      reach = model.reaches[reach].into else panic("{mouth} isn't downstream")
      expect model.reaches[reach].name.equals_no_case_ascii(model.reaches[gauge.reach].name)
    }
  }
}

test "a river ends just where its name does, or where a larger one of its name joins" (seed: u64) {
  model = model_from(seed)
  net = model.network()
  places = model.places()
  expect net.stops.map(stop => stop.id).sorted() == places.map(place => model.id(place)).sorted()
  for place in places {
    expect net.stops[model.stop(net, place)].river
      == model.river_of(place).map(mouth => model.stop(net, mouth))
  }
}

test "a name's case doesn't break a river, but an accent or a lake does" {
  net = network_from("a,Rhône,b,1\nb,,c,2\nc,Rhône,d,3\nd,RHÔNE,e,4\ne,Rhone,,5", "")
  expect ids(net) == "a b d e"
}
