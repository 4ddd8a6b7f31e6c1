import ./fixtures { gauge_header, reach_header, refusal }
import ./reaches

fn parse_on_reach_a(text: Str) -> List<Gauge> {
  parse(text, reaches.parse(reach_header + "a,Alder,,10"))
}

fn parse_rows(rows: Str) -> List<Gauge> { parse_on_reach_a(gauge_header + rows) }

test "a gauge's own area is optional" {
  expect parse_on_reach_a("gauge,name,reach\n01,Weir,a")
    == [Gauge { id: "01", name: "Weir", reach: 0, area: none }]
  expect parse_rows("01,,a,\n1,,a,4").map(gauge => gauge.area) == [none, 4_000_000]
}

test "a space that can't be seen in the header doesn't hide the gauges' areas" {
  space = each(" ", "\u{a0}", "\u{3000}", "\u{200b}")
  expect parse_on_reach_a("gauge,name,reach,{space}area_km2{space}\n1,,a,4")[0].area == 4_000_000
}

test "a gauge that can't be placed is refused" {
  expect refusal("1,,a,\n1,,a,", parse_rows) == "3: gauge 1 is already on line 2"
  expect refusal("1,,z,", parse_rows) == "2: gauge 1 is on reach z, which isn't among the reaches"
  expect refusal("1,,a,big", parse_rows) == `2: "big" isn't a drainage area`
}
