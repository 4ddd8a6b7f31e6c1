import ./fixtures { flows_from, march, network_from, sample_flows, sample_network, stop_of }

const million = 1_000_000

fn sample_balance(id: Str, day: Int) -> Balance {
  net = sample_network()
  Balance.at(net, sample_flows(net), march(day), stop_of(net, id))
}

test "what the gauges above don't account for is unmeasured" {
  crossing = sample_balance("1040", 1)
  expect crossing.reading == 5_920_000 and crossing.counted_flow == 2_310_000 + 1_360_000
  expect crossing.unmeasured == 2_250_000
  expect crossing.counted_area == (110 + 70) * million and crossing.nearest_area == 180 * million
}

test "stand-ins cover less of the basin than the gauge that they replace" {
  crossing = sample_balance("1040", 6)
  expect crossing.counted_area == (110 + 30 + 18) * million
  expect crossing.nearest_area == 180 * million
}

test "a gauge with no reading has a total above it, but nothing unmeasured" {
  crossing = sample_balance("1040", 4)
  expect (crossing.counted_flow else 0) > 0
    and crossing.reading is none
    and crossing.unmeasured is none
}

test "a dry gauge is counted, so nothing stands in for it, and a river can lose water" {
  net = sample_network()
  readings = flows_from(net, "1020,2026-03-01,5\n1030,2026-03-01,0\n1040,2026-03-01,1")
  expect Balance.at(net, readings, march(1), stop_of(net, "1040")).counted_flow == 0
  expect Balance.at(net, readings, march(1), stop_of(net, "1030")).unmeasured == -5 * million
}

test "the largest flows and areas add up" {
  most = "9000000000000"
  net = network_from("a,A,c,{most}\nb,B,c,{most}\nc,C,,{most}", "1,,a,\n2,,b,\n3,,c,")
  readings = flows_from(net, "1,2026-03-01,{most}\n2,2026-03-01,{most}\n3,2026-03-01,-{most}")
  lowest = Balance.at(net, readings, march(1), stop_of(net, "3"))
  expect amount.flow_text(lowest.unmeasured else 0) == "-27,000,000,000,000.000"
  expect Missed.of(net.stops[stop_of(net, "3")].area, lowest.counted_area) == :areas_disagree
}

expect Missed.of(300, 180) == :share(120, 400) and Missed.of(3, 1) == :share(2, 667)
expect Missed.of(5, 0) == :share(5, 1000) and Missed.of(5, 5) == :share(0, 0)
expect Missed.of(5, 6) == :areas_disagree and Missed.of(0, 0) == :no_area
