// The marks for a missing reading, from --missing and the flows' file to the screen and the
// reports.
import ./main { edit_file, loaded, logged_words, name_mark, report_of, run_and_quit, use_sample }
import ./notices { closing_words, mark_words, notice_on }
import ./playing { has_words, screen_of }

with main

// Fills in line 28 of the sample's flows.
fn use_sample_with_flow(cell: Str) {
  use_sample()
  edit_file("flows.csv", "1030,2026-03-06,\n", "1030,2026-03-06,{cell}\n")
}

fn is_refused_as_mark(cell: Str) -> Bool {
  run_and_quit() == 1
    and Log.lines == [
      "upstream: flows.csv, line 28: \"{cell}\" is a mark for no reading, so use --missing {cell}",
    ]
}

const stood_in_row = "2026-03-04,8.17,128,1,1025 for 1040; 1010 for 1040"

// Puts -99 in 1040's blank for 4 March, and returns the total's row for that day.
fn marked_total(marks: [Str]) -> Text {
  use_sample()
  edit_file("flows.csv", "1040,2026-03-04,\n", "1040,2026-03-04,-99\n")
  for mark in marks { name_mark(mark) }
  (code, rows) = report_of("--total", ["1040"])
  expect code == 0
  rows.lines()[4]
}

test "--missing names a mark for no reading" {
  run_as_written()
  Env.arguments = ["reaches.csv", "gauges.csv", "flows.csv", "--missing", "-8888"]
  expect run_and_quit() == 0 and Stdout.out.contains("no reading")
}

test "a mark for no reading is refused if it isn't named" {
  run_as_written()
  cell = each("-9999", "-999.000")
  use_sample_with_flow(cell)
  expect is_refused_as_mark(cell)
}

test "naming one mark doesn't let another in" {
  run_as_written()
  use_sample_with_flow("-999.000")
  name_mark("-9999")
  expect is_refused_as_mark("-999.000")
}

test "once a mark is named, the gauges above stand in" {
  (cell, mark) = each(("-9999", "-9999"), ("-999.000", "-999"), ("-9.99e2", "-9.99e2"))
  use_sample_with_flow(cell)
  name_mark(mark)
  expect has_words(
    screen_of(loaded(), ["1040\r["]),
    "8.320 m³/s = 4.520 from gauges above + 3.800 unmeasured",
  )
}

test "any other negative flow is counted" {
  (cell, figures) = each(
    ("-99", "-95.760 from gauges above + 104.080"),
    ("-999.5", "-996.260 from gauges above + 1,004.580"),
  )
  use_sample_with_flow(cell)
  expect has_words(screen_of(loaded(), ["1040\r["]), "8.320 m³/s = {figures} unmeasured")
}

test "a flow is taken over another row's blank or mark, whichever comes first" {
  use_sample()
  edit_file("flows.csv", "1040,2026-03-04,\n", "1040,2026-03-04,\n1040,2026-03-04,18\n")
  edit_file("flows.csv", "1040,2026-03-05,4.10\n", "1040,2026-03-05,4.10\n1040,2026-03-05,Ice\n")
  name_mark("Ice")
  (code, rows) = report_of("--total", ["1040"])
  expect rows.contains("\n2026-03-04,18,300,0,\n2026-03-05,4.1,300,0,\n")
  expect code == 0 and Log.lines.is_empty()
}

test "two marks in one --missing are one mark, which is in doubt" {
  expect marked_total(["-99,-88"]) == "2026-03-04,-99,300,0,"
  expect logged_words() == mark_words(1, "-99,-88")
}

test "the marks that match nothing are counted, and the first is named" {
  expect marked_total(["-99", "-88", "Ice"]) == stood_in_row
  expect logged_words() == mark_words(2, "-88")
}

test "two marks can match the same cell" {
  expect marked_total(["-99", "-99.0"]) == stood_in_row and Log.lines.is_empty()
}

test "just the marks that match no cell are in doubt" (cells: List<u8>, marks: List<u8>) {
  run_as_written()

  // The spellings in a group are one mark.
  groups: List<List<Text>> = [
    ["-99", "-99.0", "-9.9e1"],
    ["0", "0.00"],
    ["-88"],
    ["Ice"],
    ["ice"],
    ["NA"],
    ["na"],
    [""],
  ]
  spellings = groups.flat_map(group => group)
  given = marks.first_items(4).map(draw => spellings[draw % spellings.size])

  // A word that isn't named would have the file refused. The note's column is never matched.
  written = cells.first_items(6)
    .map(draw => spellings[draw % spellings.size])
    .filter(cell => cell.lower_ascii() != "ice" or given.has(cell))
  var file = "gauge,date,flow_m3s,note\n1,2026-04-01,7,-88\n"
  for at, cell in written { file.add("1,2026-03-0{at + 1},{cell},Ice\n") }
  Fs.files["flows.csv"] = copy file.bytes

  for mark in given { name_mark(mark) }
  unmatched = given.filter(mark => {
    not groups.any(group => group.has(mark) and written.any(cell => group.has(cell)))
  })

  words = unmatched.first().map(first => mark_words(unmatched.size, first))
  expect notice_on(screen_of(loaded(), [])) == words.map(all => all + closing_words)
  expect report_of("--history", ["1"]).0 == 0 and logged_words() == (words else " ")
}
