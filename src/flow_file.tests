import ./fixtures { flow_header, march, refusal, sample_network, stop_of }

fn parse_rows(rows: Str, missing: [Text] = []) -> Flows {
  parse(flow_header + rows, sample_network(), missing)
}

// Returns gauge 1010's reading for a day, if the file has this for its flow.
fn reading(cell: Str, missing: [Text] = []) -> Flow? {
  parse_rows("1010,2026-03-01,{cell}", missing).on(stop_of(sample_network(), "1010"), march(1))
}

test "zero and backward flows are readings, and gaps aren't" {
  expect reading("0") == 0 and reading("-1.5") == -1_500_000
  expect reading(each("", " ", "NA", "nan")) is none
}

test "a file's own marks for a missing reading can be named" {
  expect reading(each("Ice", "-9999", "-9999.00"), ["Ice", "-9999"]) is none
  expect reading("2", ["Ice", "-9999"]) == 2_000_000
  expect reading("Eqp", ["Ice"]) fails Mistake { line: 2, .. }
}

test "a usual mark is refused however it's written, unless it's named" {
  nines = "9".repeat(each(3..=6))
  cell = each(
    "-{nines}",
    "-{nines}.",
    "-{nines}.000",
    "-{nines}.0000000000000000000000",
    "-00{nines}",
    " -{nines}\u{a0}",
    "\"-{nines}\"",
    "-{nines}0e-1",
    "-.{nines}E+0{nines.size}",
    "-{nines}.0000001",  // Numbers are kept to a millionth.
  )

  expect reading(cell) fails Mistake { line: 2, .. }
  expect reading(cell, ["Ice", nines, "-{nines}9"]) fails Mistake { line: 2, .. }
  expect reading(cell, ["Ice", each("-{nines}", "-{nines}.00")]) is none
}

test "a number that's only like a mark is a reading" {
  whole = each(-999, -9_999, -99_999, -999_999) * 1_000_000
  flow = each(-whole, whole - 1, whole + 1, whole / 10, -99_000_000, -9_999_999_000_000)
  expect reading("{flow}e-6") == flow
}

test "columns that aren't needed are ignored, even if they share a name" {
  net = sample_network()
  flows = parse("gauge,date,flow_m3s,flag,stage_m,flag\n1010,2026-03-01,2,A,1.5,P", net)
  expect flows.on(stop_of(net, "1010"), march(1)) == 2_000_000
}

test "a flow that can't be trusted is refused" {
  expect refusal("", parse_rows) == "1: there are no flows"
  expect refusal("A5,2026-03-01,1", parse_rows) == "2: gauge A5 isn't among the gauges"
  expect refusal("1010,2026-02-30,1", parse_rows)
    == `2: "2026-02-30" isn't a date such as 2026-03-31`
  expect refusal("1010,2026-03-01,Ice", parse_rows)
    == `2: "Ice" isn't a flow (if it means no reading, use --missing)`
  expect refusal("1010,2026-03-01,1\n1010,2026-03-02,1\n1010,2026-03-01,2", parse_rows)
    == "4: gauge 1010 has a different flow for 2026-03-01 on line 2"
}
