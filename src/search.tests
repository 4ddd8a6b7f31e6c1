import ./fixtures { network_from, sample_network }

fn found_in(net: Network, typed: Str) -> Text {
  Index.new(net).find(net, typed).map(stop => net.stops[stop].id).join(" ")
}

fn found(typed: Str) -> Text { found_in(sample_network(), typed) }

test "rivers that share a name are each listed, ahead of their stations" {
  expect found("mill creek") == "M2 K1 S1 1030 2020 1020"
}

test "the river that one joins picks it out" {
  expect found("mill birch") == "K1" and found("cormorant mill") == "S1"
}

test "a station is found by its id or any words of its name" {
  expect found("1030") == "1030" and found("102") == "1020 1025"
  expect found("  WEIR  mill ") == "1030"
}

test "accents don't matter" { expect found(each("riviere", "RIVIÈRE b")) == "R1" }

test "an exact id comes before a larger station's that begins with it" {
  net = network_from("a,A,,9", "12,,a,1\n123,,a,2")
  expect found_in(net, "12") == "12 123"
}

test "nothing typed lists everything, and nonsense lists nothing" {
  expect found("").starts_with("A5 1060 1050") and found("").words().count() == 23
  expect found("zebra") == ""
}

test "any text can be searched for" (typed: Text) { _ = found(typed) }
