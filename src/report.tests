import random
import ./fixtures { flows_from, march, network_from, stop_of, two_gauges }
import ./model { Place, model_from, oddness }
import ./named

fn rows_of(net: Network, readings: Flows, id: Str) -> List<Text> {
  var out = List<u8>()
  write_history(net, readings, stop_of(net, id), line => out.extend(line))
  out.utf8_lossy().lines()[1..].map(line => "{line}")
}

test "no reading is blank, and 0 is 0" {
  (net, readings) = two_gauges()
  expect rows_of(net, readings, "D")[7..10] == [
    "2026-01-08,0,2,-2,50.0,0,,0.000,low",
    "2026-01-09,,,,100.0,1,,,",
    "2026-01-10,6,0,6,50.0,0,,,",
  ]
}

test "flows are exact, and ids are quoted if they need it" {
  net = network_from("a,Alder,,100", "\"a,b\",,a,50\n\"c\"\"\",,a,60\nD,,a,")
  readings = flows_from(net, "\"a,b\",2028-02-29,1e-6\nD,2028-02-29,12000")
  expect rows_of(net, readings, "D")
    == ["2028-02-29,12000,0.000001,11999.999999,50.0,1,\"a,b for c\"\"\",6000000000.000,"]
}

fn thousandths_cell(count: Int?) -> Text { count.map(known => "{F64(known) / 1000.0}") else "" }

const model_days = 16

test "each row has the model's figures and stand-ins" (seed: u64) {
  model = model_from(seed, days: model_days)
  if model.gauges.is_empty() { return }
  net = model.network()
  readings = model.readings(net, seed)
  upward = model.places().sorted_by(place => -model.stop(net, place))
  for place in model.gauge_places() {
    daily = List.filled_by(model_days, day => model.ratio(place, day))
    words = oddness(daily)
    expect rows_of(net, readings, model.id(place)) == List.filled_by(model_days, day => {
      (own, above) = (model.flow(place, day), model.above(place, day))
      (basin, gauged) = (model.area(place), model.counted_area(place, day))
      missed = (1000.0 * F64(basin - gauged) / F64(basin)).round() / 10.0
      row: List<Text> = [
        "{march(day + 1)}",
        thousandths_cell(own),
        thousandths_cell(above),
        thousandths_cell(own.map(flow => flow - (above else 0))),
        if basin == 0 or gauged > basin { "" } else { missed.to_fixed(1) },
        "{model.nearest(place).count(gauge => model.flow(gauge, day) is none)}",
        model.stand_in_names(place, day, model.list_order(place, day, upward)).join("; "),
        daily[day].map(ratio => (F64(ratio) / 1000.0).to_fixed(3)) else "",
        words[day],
      ]
      row.join(",")
    })
  }
}

fn total_rows(net: Network, readings: Flows, ids: [Text]) -> List<Text> {
  var out = List<u8>()
  write_total(net, readings, named.find(net, ids), line => out.extend(line))
  out.utf8_lossy().lines()[1..].map(line => "{line}")
}

test "a total has a row for a date that the flows skip" {
  (net, readings) = two_gauges()
  expect total_rows(net, readings, ["D"])[7..10]
    == ["2026-01-08,0,100,0,", "2026-01-09,,0,1,", "2026-01-10,6,100,0,"]
}

test "a total's figures are exact, flows that cancel are 0, and ids are quoted if they need it" {
  net = network_from("a,Alder,,100\nb,Birch,,12000", "\"a,b\",,a,0.000001\n\"c\"\"\",,a,\nD,,b,")
  readings = flows_from(
    net,
    "\"a,b\",2028-02-29,1e-6\nD,2028-02-29,12000\n" + "\"c\"\"\",2028-03-01,-2.5\nD,2028-03-01,2.5",
  )
  expect total_rows(net, readings, ["c\"", "D"])
    == ["2028-02-29,12000.000001,12000.000001,1,\"a,b for c\"\"\"", "2028-03-01,0,12100,0,"]
}

test "each row of a total has the model's figures and stand-ins" (seed: u64) {
  model = model_from(seed, days: model_days)
  if model.gauges.is_empty() { return }
  net = model.network()
  upward = model.places().sorted_by(place => -model.stop(net, place))

  // The gauges are named in any order. Lists that overlap are refused, which named.tests covers.
  var shuffled = model.gauge_places(), chosen = List<Place>(), rng = random.new(seed)
  rng.shuffle(edit shuffled)
  for gauge in shuffled[..1 + rng.below(shuffled.size)] {
    if chosen.any(other => model.drains_through(gauge, other)) { continue }
    if not chosen.any(other => model.drains_through(other, gauge)) { chosen.push(gauge) }
  }

  rows = total_rows(net, model.readings(net, seed), chosen.map(gauge => model.id(gauge)))
  expect rows == List.filled_by(model_days, day => {
    counted = chosen.flat_map(gauge => model.counted_for(gauge, day, upward))
    silent = chosen.filter(gauge => model.flow(gauge, day) is none)
    stand_ins = silent.flat_map(gauge => {
      model.counted_for(gauge, day, upward).map(each => "{model.id(each)} for {model.id(gauge)}")
    })

    litres = counted.filter_map(gauge => model.flow(gauge, day))
    row: List<Text> = [
      "{march(day + 1)}",
      if litres.is_empty() { "" } else { thousandths_cell(litres.sum()) },
      "{counted.sum(gauge => model.area(gauge))}",
      "{silent.size}",
      stand_ins.join("; "),
    ]
    row.join(",")
  })
}
