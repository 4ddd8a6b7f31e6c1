import ./diagram
import ./fixtures { network_from, sample_network, stop_of }
import ./model { model_from }

// Returns the stops that one move visits, if it's repeated for as long as it can be.
fn trail(id: Str, move: Move, hides_ungauged: Bool = false) -> Text {
  trail_in(sample_network(), id, move, hides_ungauged)
}

fn trail_in(net: Network, id: Str, move: Move, hides_ungauged: Bool = false) -> Text {
  var viewpoint = Viewpoint { cursor: stop_of(net, id), hides_ungauged }, visited = List<Text>()
  while move.target(net, viewpoint) is some(stop) {
    visited.push(net.stops[stop].id)
    viewpoint.cursor = stop
  }

  visited.join(" ")
}

test "upstream stays on the river, past its gauges and confluences" {
  expect trail("A5", :upstream) == "R1 1060 1050 B3 1040 D1 M2 1010"
  expect trail("A5", :upstream, hides_ungauged: true) == "1060 1050 B3 1040 M2 1010"
  expect trail("1030", :upstream) == "F1 1020"
}

test "upstream carries on where a river changes its name" {
  net = network_from("a,A,,2\nb,B,a,1", "1,,b,")
  expect trail_in(net, "a", :upstream) == "b 1"
}

test "downstream leads from a tributary to the outlet" {
  expect trail("2020", :downstream) == "K1 T2 U1 2030 B3 1050 1060 R1 A5"
  expect trail("2020", :downstream, hides_ungauged: true) == "K1 2030 B3 1050 1060 A5"
}

test "a tributary is entered from its mouth or from below, and left at its mouth" {
  expect trail("B3", :into_tributary) == "2030 U1"
  expect trail("1050", :into_tributary, hides_ungauged: true) == "2030 2020"
  expect trail("1010", :into_tributary) == ""
  expect trail("1025", :out_to_mouth) == "F1 M2 A5"
}

test "the gauges can be followed alone" {
  expect trail("A5", :gauge_above) == "1060 1050 1040 1010"
  expect trail("1025", :gauge_below) == "1030 1040 1050 1060"
}

test "moves keep their direction, and the arrows reach every stop" (
  seed: u64,
  hides_ungauged: Bool,
) {
  net = model_from(seed).network()
  var reached = List.filled(net.stops.size, false)
  for cursor in reverse 0..net.stops.size {
    viewpoint = Viewpoint { cursor, hides_ungauged }
    is_outlet = net.stops[cursor].river is none
    is_hidden = hides_ungauged and net.gauge_count(cursor) == 0
    expect reached[cursor] or is_outlet or is_hidden

    for move in Move.all {
      target = move.target(net, viewpoint) else continue
      expect net.outlet(target) == net.outlet(cursor)
      expect (target < cursor) == (move is :upstream | :into_tributary | :gauge_above)
      if move is :upstream | :into_tributary { reached[target] = true }
      if move is :upstream {
        back = Move.downstream.target(net, Viewpoint { ..viewpoint, cursor: target })
        expect back == cursor or is_hidden
      }
    }
  }
}

test "PgUp leads to the largest nearest gauge, and PgDn to the first one below" (
  seed: u64,
  hides_ungauged: Bool,
) {
  model = model_from(seed)
  net = model.network()
  for place in model.places() {
    viewpoint = Viewpoint { cursor: model.stop(net, place), hides_ungauged }
    expect Move.gauge_below.target(net, viewpoint)
      == model.gauge_below(place).map(gauge => model.stop(net, gauge))

    // Of two as large, it's the one that's drawn lower.
    largest = model.nearest(place).max_by(gauge => (model.area(gauge), model.stop(net, gauge)))
    expect Move.gauge_above.target(net, viewpoint) == largest.map(gauge => model.stop(net, gauge))
  }
}

test "the arrows go to the next stop on the river that the files give" (seed: u64) {
  model = model_from(seed)
  net = model.network()
  places = model.places()
  for place in places {
    viewpoint = Viewpoint { cursor: model.stop(net, place) }
    river = model.river_of(place)
    expect Move.out_to_mouth.target(net, viewpoint) == river.map(mouth => model.stop(net, mouth))

    // No key that leads down or up a river goes against the flow, or skips a gauge.
    stop = Move.downstream.target(net, viewpoint) else continue
    next = places.first_where(each => model.stop(net, each) == stop) else panic("it's no place")
    expect next == river or model.river_of(next) == river
    expect not model.drains_through(next, place)
    expect model.gauge_below(place)
      == if next is :gauge(_) { next } else { model.gauge_below(next) }
  }
}
