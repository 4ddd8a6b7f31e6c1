import ./fixtures { flows_from, march, network_from, sample_flows, sample_network, stop_of }

fn sample(id: Str, day: Int) -> (Stop, Balance) {
  net = sample_network()
  at = stop_of(net, id)
  (net.stops[at], Balance.at(net, sample_flows(net), march(day), at))
}

fn flow_at(id: Str, day: Int) -> Text {
  (stop, balance) = sample(id, day)
  flow(stop, balance)
}

test "a stop's river is told from others of its name" {
  net = sample_network()
  ids = ["1020", "2020", "1060", "S1", "A5"]
  expect ids.map(id => whereabouts(net, net.stops[stop_of(net, id)])) == [
    "on Mill Creek (M2, joins Alder River)",
    "on Mill Creek (K1, joins Birch River)",
    "on Alder River (A5, outlet)",
    "joins Cormorant River",
    "ends at an outlet",
  ]
}

test "a flow is split into what's accounted for and what isn't" {
  expect flow_at("1040", 1) == "5.920 m³/s = 3.670 from gauges above + 2.250 unmeasured"
  expect flow_at("1010", 1) == "2.310 m³/s, none of it measured above"
  expect flow_at("1040", 5) == "4.100 m³/s, which is 2.860 less than the 6.960 from gauges above"
}

test "a missing reading is never written as zero" {
  expect flow_at("2030", 7) == "no reading; 2.230 m³/s from gauges above"
  expect flow_at("2020", 7) == "no reading"
  expect flow_at("M2", 1) == "not measured at the mouth; 1.360 m³/s from gauges above"
  expect flow_at("K1", 7) == "not measured at the mouth"
}

test "the share missed is that day's, and the usual one is given with the gaps" {
  (stop, complete) = sample("1040", 1)
  expect basin(stop, complete) == "300.0 km²; gauges above miss 40.0% of it, or 120.0 km²"
  expect gaps(stop, complete) is none

  (_, patched) = sample("1040", 6)
  expect basin(stop, patched) == "300.0 km²; gauges above miss 47.3% of it, or 142.0 km²"
  expect gaps(stop, patched) == "1 with no reading, 2 stand-ins; with no gaps they'd miss 40.0%"
}

test "areas that can't be right are pointed out, and no share is given" {
  net = network_from("a,A,b,9\nb,A,,2", "1,,a,\n2,,b,")
  balance = Balance.at(net, flows_from(net, "1,2026-03-01,1"), march(1), 1)
  expect basin(net.stops[1], balance) == "2.0 km², but gauges above drain 9.0, so check the areas"
}
