// What main prints and refuses with --total.
import ./main {
  edit_file, logged_words, name_mark, report_of, set_1040_area, set_c2_area, use_sample,
}
import ./notices { small_gauge_words, small_reach_words }

with main

const total_of_1040_and_2030 = """
  date,flow_m3s,area_km2,gaps,stand_ins
  2026-03-01,10.69,540,0,
  2026-03-02,10.36,540,0,
  2026-03-03,25.47,540,0,
  2026-03-04,22.96,368,1,1025 for 1040; 1010 for 1040
  2026-03-05,13.14,540,0,
  2026-03-06,14.98,540,0,
  2026-03-07,9.39,390,1,2010 for 2030

  """

test "--total prints a row for each date, and needs no terminal" {
  use_sample()
  expect report_of("--total", ["1040", "2030"]) == (0, total_of_1040_and_2030)
    and Log.lines.is_empty()
}

test "--total adds gauges in different basins" {
  use_sample()
  daily: [Str] = ["13.56", "13.2", "32.33", "42.33", "25.98", "19.11", "16.28"]
  expect report_of("--total", ["1060", "3010"]).1.lines()[1..].map(line => "{line}")
    == List.filled_by(7, at => "2026-03-0{at + 1},{daily[at]},715,0,")
}

test "--total names stand-ins in the order that their gauges were named" {
  use_sample()
  edit_file("flows.csv", "2030,2026-03-06,6.66", "2030,2026-03-06,")
  (first, second, stand_ins) = each(
    ("2030", "1030", "2020 for 2030; 2010 for 2030; 1025 for 1030; 1020 for 1030"),
    ("1030", "2030", "1025 for 1030; 1020 for 1030; 2020 for 2030; 2010 for 2030"),
  )
  expect report_of("--total", [first, second]).1.contains("\n2026-03-06,4.85,178,2,{stand_ins}\n")
}

test "--total leaves the flow blank if nothing is counted" {
  use_sample()
  expect report_of("--total", ["1020"]).1.contains("\n2026-03-03,1.4,30,0,\n2026-03-04,,0,1,\n")
}

test "--total counts a flow of 0 or less, and not one that --missing names" {
  use_sample()
  (cell, figures) =
    each(("1.69", "1.69,40,1"), ("0", "0,40,1"), ("-0.25", "-0.25,40,1"), ("-9999", ",0,2"))
  edit_file("flows.csv", "2020,2026-03-03,1.69", "2020,2026-03-03,{cell}")
  if cell == "-9999" { name_mark(cell) }
  expect report_of("--total", ["2010", "2020"]).1.contains("\n2026-03-03,{figures},\n")
}

test "--total refuses an unknown gauge, and a mouth" {
  use_sample()
  id = each("9999", "B3")
  expect report_of("--total", ["1040", id]) == (1, "")
  expect Log.lines == ["upstream: gauge {id} isn't among the gauges"]
}

test "--total refuses to count water twice" {
  use_sample()
  (id, reason) = each(
    ("1040", "gauge 1040 is named twice"),
    ("1020", "gauge 1020 drains through gauge 1040"),
    ("1060", "gauge 1040 drains through gauge 1060"),
  )
  expect report_of("--total", ["1040", "3010", id]) == (1, "")
  expect Log.lines == ["upstream: {reason}, so its water would be counted twice"]
}

test "--total sends doubts to standard error, and prints the same rows" {
  use_sample()
  set_c2_area("20")
  expect report_of("--total", ["1040", "2030"]) == (0, total_of_1040_and_2030)
  expect logged_words() == small_reach_words(1, "C2, 20.0", "C1, 60.0")
}

test "--total tells of a gauge that's too large for the one below it" {
  use_sample()
  edit_file("gauges.csv", "Eastwick,B3,240", "Eastwick,B3,2400")
  (code, rows) = report_of("--total", ["1040", "2030"])
  expect code == 0 and rows.contains("\n2026-03-01,10.69,2700,0,\n")
  expect logged_words() == small_gauge_words(1, "1050, 600.0", "2,700.0")
}

test "of two gauges that are too small, the first in the file is named" {
  use_sample()
  edit_file("gauges.csv", "Eastwick,B3,240", "Eastwick,B3,2400")
  set_1040_area("150")
  expect report_of("--total", ["1040", "2030"]).0 == 0
  expect logged_words() == small_gauge_words(2, "1040, 150.0", "180.0")
}
