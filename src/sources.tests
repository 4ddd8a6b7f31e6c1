import random
import ./fixtures { march, sample_flows, sample_network, stop_of }
import ./flows
import ./model { model_from }

// Lists the sources by id. One with no reading has a ?, and a stand-in says whom it replaces.
fn listed(id: Str, day: Int) -> Text {
  net = sample_network()
  find(net, sample_flows(net), march(day), stop_of(net, id))
    .map(source => {
      mark = if source.flow is none { "?" } else { "" }
      replaced = if source.stands_in_for is some(silent) {
        " for {net.stops[silent].id}"
      } else {
        ""
      }

      "{net.stops[source.stop].id}{mark}{replaced}"
    })
    .join(", ")
}

test "only the nearest gauge up each branch is counted" {
  expect listed("1040", 1) == "1030, 1010"
  expect listed("1050", 1) == "2030, 1040"
  expect listed("1060", 1) == "1050"
  expect listed("1010", 1) == ""
}

test "a gauge on another river of the same name isn't counted" {
  expect listed("1030", 1) == "1025, 1020"
  expect listed("K1", 1) == "2020" and listed("S1", 1) == ""
}

test "the next gauges up stand in for one with no reading" {
  expect listed("1040", 6) == "1030?, 1025 for 1030, 1020 for 1030, 1010"
  expect listed("2030", 3) == "2020, 2010?"
}

test "a stand-in that has no reading is replaced in turn" {
  expect listed("1050", 4)
    == "2030, 1040?, 1030? for 1040, 1025 for 1040, 1020? for 1040, 1010 for 1040"
}

test "the sources of each gauge and mouth are those that the files' links give" (seed: u64) {
  model = model_from(seed)
  net = model.network()
  all = List.filled_by(model.gauges.size, at => at)
  if all.is_empty() { return }

  var rng = random.new(~seed), text = "gauge,date,flow_m3s\n", is_read = List<Bool>()
  for gauge in all {
    is_read.push(rng.below(2) == 0)
    text.add(
      if is_read[gauge] { "g{gauge},2026-03-01,{gauge}\n" } else { "g{gauge},2026-03-01,\n" }
    )
  }

  readings = flows.parse(text, net)
  for lower in model.places() {
    var expected = List<Source>()
    for upper in all {
      between = model.gauges_between(:gauge(upper), lower)
      if not model.drains_through(:gauge(upper), lower) { continue }
      if between.any(place => place is :gauge(at) and is_read[at]) { continue }
      nearest = between.first_where(a => not between.any(b => model.drains_through(a, b)))
      expected.push(Source {
        stop: stop_of(net, "g{upper}"),
        flow: if is_read[upper] { upper * 1_000_000 } else { none },
        stands_in_for: nearest.map(place => model.stop(net, place)),
      })
    }

    expect find(net, readings, march(1), model.stop(net, lower))
      == expected.sorted_by(source => -source.stop)
  }
}
