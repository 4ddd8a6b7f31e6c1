import ./fixtures { network_from, sample_network, stop_of }
import ./model { model_from }

fn drawn(net: Network, id: Str, hides_ungauged: Bool = false) -> Text {
  viewpoint = Viewpoint { cursor: stop_of(net, id), hides_ungauged }
  rows(net, viewpoint).map(row => "{row.branches()} {net.stops[row.stop].id}").join("\n")
}

test "a basin is drawn with its tributaries branching off" {
  expect drawn(sample_network(), "1060") == """
    ● 1010
    │ ● 1020
    │ │ ● 1025
    │ ├─╯ F1
    │ ● 1030
    ├─╯ M2
    ├─╴ D1
    ● 1040
    │ ● 2010
    │ │ ● 2020
    │ ├─╯ K1
    │ ├─▸ T2
    │ ├─╴ U1
    │ ● 2030
    ├─╯ B3
    ● 1050
    ● 1060
    ├─╴ R1
    ▼ A5
    """
}

test "ungauged rivers can be hidden, except where the cursor is" {
  net = sample_network()
  expect drawn(net, "3010") == "├─╴ S1\n● 3010\n▼ C2"
  expect drawn(net, "3010", hides_ungauged: true) == "● 3010\n▼ C2"
  expect drawn(net, "L1", hides_ungauged: true).contains("K1\n│ │ ├─╴ L1\n│ ├─╯ T2\n│ ● 2030")
}

test "a large tributary is folded until the cursor enters it" {
  var gauges = ""
  for id in 0..=small_tributary { gauges.add("{id},,b,\n") }
  net = network_from("a,A,,2\nb,B,a,1", gauges)
  expect drawn(net, each("a", "b")) == "├─▸ b\n▼ a"
  expect drawn(net, "0").lines().size == small_tributary + 3
}

test "a very deep branch leaves room for its name" {
  expect Row { stop: 0, lane: 5000, shape: :gauge }.branches() == "│ │ │ │ │ │ │ │ │ ⋯ ●"
}

test "the cursor is in view, and each row is in its river's lane" (
  seed: u64,
  hides_ungauged: Bool,
) {
  net = model_from(seed).network()
  for cursor in 0..net.stops.size {
    all = rows(net, Viewpoint { cursor, hides_ungauged })
    for height in 1..6 {
      expect window(all, cursor, height).any(row => row.stop == cursor)
    }

    for row in all {
      mouth = net.stops[row.stop].river else continue
      river = all.first_where(each => each.stop == mouth) else panic("its river isn't drawn")
      expect river.shape is :open | :outlet
      expect row.lane == if river.shape is :outlet { 0 } else { river.lane + 1 }
    }
  }
}
