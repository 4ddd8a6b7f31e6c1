import ./fixtures { march, sample_flows, sample_network, stop_of }
import ./model { day_count, model_from }

// Lists the sources by id. One with no reading has a ?, and a stand-in says whom it replaces.
fn listed(id: Str, day: Int) -> Text {
  net = sample_network()
  find(net, sample_flows(net), march(day), stop_of(net, id))
    .map(source => {
      mark = if source.flow is none { "?" } else { "" }
      replaced = if source.stands_in_for is some(silent) {
        " for {net.stops[silent].id}"
      } else {
        ""
      }

      "{net.stops[source.stop].id}{mark}{replaced}"
    })
    .join(", ")
}

test "only the nearest gauge up each branch is counted" {
  expect listed("1040", 1) == "1030, 1010"
  expect listed("1050", 1) == "2030, 1040"
  expect listed("1060", 1) == "1050"
  expect listed("1010", 1) == ""
}

test "a gauge on another river of the same name isn't counted" {
  expect listed("1030", 1) == "1025, 1020"
  expect listed("K1", 1) == "2020" and listed("S1", 1) == ""
}

test "the next gauges up stand in for one with no reading" {
  expect listed("1040", 6) == "1030?, 1025 for 1030, 1020 for 1030, 1010"
  expect listed("2030", 3) == "2020, 2010?"
}

test "a stand-in that has no reading is replaced in turn" {
  expect listed("1050", 4)
    == "2030, 1040?, 1030? for 1040, 1025 for 1040, 1020? for 1040, 1010 for 1040"
}

test "each gauge that's listed has its role" {
  net = sample_network()
  found = find(net, sample_flows(net), march(4), stop_of(net, "1050"))
  expect found.map(source => "{net.stops[source.stop].id} {source.role().name}").join(", ")
    == "2030 measured, 1040 gap, 1030 silent_above, 1025 stand_in, 1020 silent_above, 1010 stand_in"
}

test "the sources of each gauge and mouth are those that the files' links give" (seed: u64) {
  model = model_from(seed)
  net = model.network()
  if model.gauges.is_empty() { return }

  readings = model.readings(net, seed)
  for place in model.places() {
    for day in 0..day_count {
      expected = model.listed(place, day).map(gauge => Source {
        stop: model.stop(net, gauge),
        flow: model.flow(gauge, day).map(litres => litres * 1_000),
        stands_in_for: model.replaced_by(gauge, place).map(silent => model.stop(net, silent)),
      })

      expect find(net, readings, march(day + 1), model.stop(net, place))
        == expected.sorted_by(source => -source.stop)
    }
  }
}
