import ./reaches

fn parse_on_reach_a(text: Str) -> List<Gauge> {
  parse(text, reaches.parse("reach,river,flows_into,area_km2\na,Alder,,10"))
}

fn refusal(rows: Str) -> Text {
  _ = parse_on_reach_a("gauge,name,reach,area_km2\n{rows}") catch e {
    return "{e.line}: {e.message}"
  }

  "accepted"
}

test "a gauge's own area is optional" {
  expect parse_on_reach_a("gauge,name,reach\n01,Weir,a")
    == [Gauge { id: "01", name: "Weir", reach: 0, area: none }]
  expect parse_on_reach_a("gauge,name,reach,area_km2\n01,,a,\n1,,a,4").map(gauge => gauge.area)
    == [none, 4_000_000]
}

test "a space that can't be seen in the header doesn't hide the gauges' areas" {
  space = each(" ", "\u{a0}", "\u{3000}", "\u{200b}")
  expect parse_on_reach_a("gauge,name,reach,{space}area_km2{space}\n1,,a,4")[0].area == 4_000_000
}

test "a gauge that can't be placed is refused" {
  expect refusal("1,,a,\n1,,a,") == "3: gauge 1 is already on line 2"
  expect refusal("1,,z,") == "2: gauge 1 is on reach z, which isn't among the reaches"
  expect refusal("1,,a,big") == `2: "big" isn't a drainage area`
}
