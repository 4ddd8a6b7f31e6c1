import ./fixtures { flow_header, march, refusal, sample_network, stop_of }

fn parse_rows(rows: Str, missing: [Text] = []) -> Flows {
  parse(flow_header + rows, sample_network(), missing)
}

// Returns gauge 1010's reading for a day, if the file has this for its flow.
fn reading(cell: Str, missing: [Text] = []) -> Flow? {
  parse_rows("1010,2026-03-01,{cell}", missing).on(stop_of(sample_network(), "1010"), march(1))
}

test "zero and backward flows are readings, and gaps aren't" {
  expect reading("0") == 0 and reading("-1.5") == -1_500_000
  expect reading(each("", " ", "NA", "nan")) is none
}

test "a file's own marks for a missing reading can be named" {
  expect reading(each("Ice", "-9999", "-9999.00"), ["Ice", "-9999"]) is none
  expect reading("2", ["Ice", "-9999"]) == 2_000_000
  expect reading("Eqp", ["Ice"]) fails Mistake { line: 2, .. }
}

test "a usual mark is refused however it's written, unless it's named" {
  nines = "9".repeat(each(3..=6))
  cell = each(
    "-{nines}",
    "-{nines}.",
    "-{nines}.000",
    "-{nines}.0000000000000000000000",
    "-00{nines}",
    " -{nines}\u{a0}",
    "\"-{nines}\"",
    "-{nines}0e-1",
    "-.{nines}E+0{nines.size}",
    "-{nines}.0000001",  // Numbers are kept to a millionth.
  )

  expect reading(cell) fails Mistake { line: 2, .. }
  expect reading(cell, ["Ice", nines, "-{nines}9"]) fails Mistake { line: 2, .. }
  expect reading(cell, ["Ice", each("-{nines}", "-{nines}.00")]) is none
}

test "a number that's only like a mark is a reading" {
  whole = each(-999, -9_999, -99_999, -999_999) * 1_000_000
  flow = each(-whole, whole - 1, whole + 1, whole / 10, -99_000_000, -9_999_999_000_000)
  expect reading("{flow}e-6") == flow
}

test "columns that aren't needed are ignored, even if they share a name" {
  net = sample_network()
  flows = parse("gauge,date,flow_m3s,flag,stage_m,flag\n1010,2026-03-01,2,A,1.5,P", net)
  expect flows.on(stop_of(net, "1010"), march(1)) == 2_000_000
}

test "a flow that can't be trusted is refused" {
  expect refusal("", parse_rows) == "1: there are no flows"
  expect refusal("A5,2026-03-01,1", parse_rows) == "2: gauge A5 isn't among the gauges"
  expect refusal("1010,2026-02-30,1", parse_rows)
    == `2: "2026-02-30" isn't a date such as 2026-03-31`
  expect refusal("1010,2026-03-01,Ice", parse_rows)
    == `2: "Ice" isn't a flow (if it means no reading, use --missing)`
  expect refusal("1010,2026-03-01,1\n1010,2026-03-02,1\n1010,2026-03-01,2", parse_rows)
    == "4: gauge 1010 has a different flow for 2026-03-01 on line 2"
}

test "each reading is found, whatever the rows' order or repeats" (rows: List<(Bool, u8)>) {
  net = sample_network()
  var text = "3010,2026-03-05,\n", days: List<Int> = [5]
  for (is_first, draw) in rows {
    day = Int(draw % 9) + 1
    text.add(if is_first { "1010,{march(day)},{day}\n" } else { "1020,{march(day)},0\n" })
    days.push(day)
  }

  flows = parse_rows(text)
  expect flows.first_day.day == days.min() and flows.last_day.day == days.max()
  for day in 1..=10 {
    is_listed = rows.any(((is_first, draw)) => is_first and draw % 9 + 1 == day)
    expected: Flow? = if is_listed { day * 1_000_000 } else { none }
    expect flows.on(stop_of(net, "1010"), march(day)) == expected
    expect flows.on(stop_of(net, "3010"), march(day)) is none
  }
}

test "the last stop with a reading is found, on the same day of any month" (
  rows: List<(u8, u8, Bool)>,
) {
  net = sample_network()
  gauges = net.gauge_stops().entry_list()
  dates: [Str] = ["2026-03-01", "2026-03-31", "2026-04-01", "2026-05-31", "1026-03-01"]
  var text = "3010,2026-03-05,\n"
  for (gauge, date, is_blank) in rows {
    id = gauges[gauge % gauges.size].key
    text.add("{id},{dates[date % dates.size]},{if is_blank { "" } else { "0" }}\n")
  }

  flows = parse_rows(text)
  for day in dates.filter_map(date => Date.parse(date)) {
    var last: Size? = none
    for end in 0..=net.stops.size {
      expect flows.last_before(end, day) == last
      if flows.on(end, day) is not none { last = end }
    }
  }
}
