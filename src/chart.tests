import time { Date }
import ./app { App }
import ./fixtures { app_from, sample_app, two_gauges }
import ./playing { screen_of, up }

// Returns the lines between the legend and the rows, on a standard screen and without its border.
fn chart_after(take start: App, keys: Str) -> List<Text> {
  lines = screen_of(start, [keys]).lines()
  top = lines.find_where(line => line.contains(legend)) else panic("there's no legend")
  end = lines.find_where(line => line.contains("flow m³/s")) else panic("there are no rows")
  lines[top + 1..end].map(line => "{line.trim_prefix("│ ").trim_suffix("│").trim_end()}")
}

test "the chart has its scale and dates, both flows, and the odd and chosen days" {
  expect chart_after(sample_app(), "1040\r=") == [
    "   14.070 ┤       █",
    "          │       █⣀",
    "          │       █⣿  ⣿  ⣤ █  ▄",
    "          │ █⣀ █⣀ █⣿  ⣿ ▄⣿ █⣤ █⣤",
    "          │ █⣿ █⣿ █⣿  ⣿ █⣿ █⣿ █⣿",
    "        0 ┼──────────×──────────",
    "            ·  ·  ·  ?  LO · [· ]",
    "            └2026-03-01 └2026-03-05",
  ]
}

test "no reading doesn't look like 0, nor a day that isn't judged like one that passed" {
  (net, readings) = two_gauges()
  expect chart_after(App.new(net, readings), "=<")[5..] == [
    "        0 ┼──────────────────────0──××──0───",
    "            ·  ·  ·  ·  HI ·  LO[LO]?  ?  ·",
    "            └2026-01-01 └2026-01-05 └2026-01-09",
  ]
}

// Gauge D below gauge U, with a day for each pair of cells, from 1 January 1970.
fn with_flows(daily: [(Str, Str)]) -> App {
  var rows = ""
  for at, (reading, above) in daily {
    rows.add("D,{Date.from_day_number(at)},{reading}\nU,{Date.from_day_number(at)},{above}\n")
  }

  app_from("a,Alder,,100", "U,,a,50\nD,,a,", rows)
}

test "negative flows hang below the line, and the smallest flows still show" {
  expect chart_after(with_flows([("6", "-4"), ("-3", "1"), ("1e-6", "-1e-6")]), "=")[..6] == [
    "    6.000 ┤ █",
    "          │ █",
    "          │ █   ⣤ ▂",
    "        0 ┼─────────",
    "          │  ⣿ █   ⠉",
    "   -4.000 ┤  ⣿ ▀",
  ]
}

test "with nothing to draw, the scale has only 0" {
  expect chart_after(with_flows([("", ""), ("0", "0")]), "=")[..6].join("").words().list()
    == ["│", "│", "│", "│", "│", "0", "┼─××─00"]
}

test "the chart follows the chosen day, and its scale fits the days around it" {
  daily = List.filled_by(100, at => (if at == 0 { "500" } else { "5" }, "1"))
  middle = chart_after(with_flows(daily), "=\{")
  expect middle[0].starts_with("    5.000 ┤") and middle[7].starts_with("            └1970-03-01")
  expect middle[6].trim() == "·  ".repeat(9) + "· [· ]" + "·  ".repeat(9) + "·"

  first = chart_after(with_flows(daily), "=\x1b[H")
  expect first[0] == "  500.000 ┤ █" and first[6].trim().starts_with("[HI]·")
}

test "a long label is given whole, and the chosen day stays in view" {
  daily = List.filled_by(40, _ => ("9000000000000", "-6000000000000"))
  lines = chart_after(with_flows(daily), each("=", "=" + up, "=\x1b[H"))
  expect lines[0].starts_with(" 9,000,000,000,000.000 ┤ █") and lines[6].contains("[? ]")
  expect lines[5].starts_with("-6,000,000,000,000.000 ┤  ⣿")
}

test "every bar fits on its side, and is right to a quarter of a row" (flows: List<Int>, more: u8) {
  date = Date.from_day_number(0)
  days = flows.map(flow => {
    Day {
      date,
      reading: flow,
      counted_flow: none,
      unmeasured: none,
      missed: :no_area,
      gap_count: 0,
      ratio: none,
    }
  })

  scale = Scale.of(days, 2 + Int(more))
  expect scale.up + scale.down == 2 + Int(more)
  for flow in flows {
    quarters = scale.quarters(flow)
    expect (quarters == 0) == (flow == 0)
    expect quarters <= 4 * if flow > 0 { scale.up } else { scale.down }
    expect (quarters * scale.row_flow - 4 * i128(flow).abs()).abs() <= scale.row_flow
  }
}
