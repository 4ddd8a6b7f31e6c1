// What main prints and refuses with --history.
import ./main {
  logged_words, report_of, set_1040_area, set_1060_area, set_c2_area, use_rows, use_sample,
}
import ./notices { small_gauge_words, small_reach_words, tie_words }

with main

const history_of_1040 = """
  date,flow_m3s,above_m3s,unmeasured_m3s,missed_percent,gaps,stand_ins,ratio,odd
  2026-03-01,5.92,3.67,2.25,40.0,0,,0.968,no
  2026-03-02,5.72,3.55,2.17,40.0,0,,0.967,no
  2026-03-03,14.07,8.83,5.24,40.0,0,,0.956,no
  2026-03-04,,8.17,,57.3,1,1025 for 1030,,
  2026-03-05,4.1,6.96,-2.86,40.0,0,,0.353,low
  2026-03-06,8.32,4.52,3.8,47.3,1,1025 for 1030; 1020 for 1030,0.969,no
  2026-03-07,7.16,4.38,2.78,40.0,0,,0.981,no

  """

test "--history prints a gauge's rows, and needs no terminal" {
  use_sample()
  expect report_of("--history", ["1040"]) == (0, history_of_1040) and Log.lines.is_empty()
}

test "--history refuses an unknown gauge, and a mouth" {
  use_sample()
  id = each("9999", "01040", "B3")
  expect report_of("--history", [id]) == (1, "")
  expect Log.lines == ["upstream: gauge {id} isn't among the gauges"]
}

test "--history is refused if it's given twice, before the files are read" {
  if each(true, false) { use_sample() } else { Fs.files.clear() }
  expect report_of("--history", ["1040", each("1050", "1040")]) == (2, "")
  expect Log.lines.any(line => line.contains("--history was given twice"))
}

test "--history takes the gauge, where a mouth above it has the same id" {
  use_rows("1,Mill,2,4\n2,Alder,,9", "1,,2,", "1")
  expect report_of("--history", ["1"]).1.ends_with("\n2026-03-01,1,,1,100.0,0,,,\n")
}

test "--history sends doubts to standard error, and prints the same rows" {
  use_sample()
  set_c2_area("20")
  set_1060_area("600")
  expect report_of("--history", ["1040"]) == (0, history_of_1040)
  expect logged_words()
    == small_reach_words(1, "C2, 20.0", "C1, 60.0") + tie_words(1, "A4", "1060", "1050")
}

test "--history says why a gauge that's too small has no odd days" {
  use_sample()
  set_1040_area("150")
  (code, rows) = report_of("--history", ["1040"])
  expect code == 0 and rows.contains("\n2026-03-05,4.1,6.96,-2.86,,0,,,\n")
  expect logged_words() == small_gauge_words(1, "1040, 150.0", "180.0")
}
