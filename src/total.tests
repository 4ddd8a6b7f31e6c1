import ./fixtures { flows_from, march, network_from, sample_flows, sample_network, stop_of }
import ./named
import ./summary

const million = 1_000_000

fn sample_total(ids: [Text], day: Int) -> Total {
  net = sample_network()
  Total.at(net, sample_flows(net), march(day), named.find(net, ids).sorted())
}

test "the named gauges' flows and areas are added up" {
  total = sample_total(["1040", "2030"], 1)
  expect total.counted_flow == 5_920_000 + 4_770_000 and total.counted_area == (300 + 240) * million
  expect total.gap_count == 0 and total.counted.all(source => source.role() is :measured)
}

test "stand-ins bring their own flows and areas, and are for the gauge that was named" {
  // 1030, between 1025 and 1040, is silent too, but isn't a gap.
  total = sample_total(["1040", "2030"], 4)
  expect total.counted_flow == 1_030_000 + 7_140_000 + 14_790_000
    and total.counted_area == (18 + 110 + 240) * million
  expect total.gap_count == 1
  expect summary.stand_in_names(sample_network(), total.counted)
    == ["1025 for 1040", "1010 for 1040"]
}

test "with nothing counted there's no flow, and no area" {
  expect sample_total(["1020"], 4)
    == Total { counted: [], counted_flow: none, counted_area: 0, gap_count: 1 }
}

test "a dry gauge is counted, so nothing stands in for it" {
  net = sample_network()
  readings = flows_from(net, "1020,2026-03-01,5\n1030,2026-03-01,0")
  total = Total.at(net, readings, march(1), [stop_of(net, "1030")])
  expect total.counted_flow == 0 and total.counted_area == 70 * million and total.gap_count == 0
}

test "the largest flows and areas add up" {
  most = "9000000000000"
  net = network_from("a,A,,{most}\nb,B,,{most}", "1,,a,\n2,,b,")
  readings = flows_from(net, "1,2026-03-01,-{most}\n2,2026-03-01,-{most}")
  total = Total.at(net, readings, march(1), named.find(net, ["1", "2"]).sorted())
  expect total.counted_area == 18_000_000_000_000_000_000
    and total.counted_flow == -total.counted_area
}
