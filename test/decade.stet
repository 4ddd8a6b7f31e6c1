// Runs the built program, PROGRAM, on ten years of a large river: its history on the screen, and
// both reports.
import exec
import io
import ./running { check, command, dates, play, report, run, save_files }

const creek_count = 1_000

// The gauge `last` has 1,000 nearest gauges and 200,000 ungauged creeks above it. On each day four
// of those gauges are silent, and a spring gauge above each stands in. It reads too little on
// 2016-04-10, and no gauge has a row for 29 February.
fn save_river() {
  var reaches = "", gauges = "last,Estuary,main{creek_count},\n", flows = ""
  for at in 1..=creek_count {
    below = if at == creek_count { "" } else { "main{at + 1}" }
    reaches.add("main{at},Long River,{below},{4 * at}\ncreek{at},Mill Creek,main{at},2\n")
    for dry in 0..200 { reaches.add("dry{at}-{dry},Dry Creek,main{at},0.01\n") }
    gauges.add("g{at},Creek gauge,creek{at},\ns{at},Spring gauge,creek{at},0.5\n")
  }

  for day, date in dates("2016-01-01", "2025-12-31") {
    if date.ends_with("02-29") { continue }
    flows.add("last,{date},{if date == "2016-04-10" { 100 } else { 4_000 }}\n")
    for at in 1..=creek_count {
      flows.add(if at % 250 == day % 250 { "s{at},{date},0.1\n" } else { "g{at},{date},2\n" })
    }
  }

  save_files(reaches, gauges, flows)
}

const odd_day_stand_ins = "s850 for g850; s600 for g600; s350 for g350; s100 for g100"

fn show_history() {
  play([
    ("", "4,000.000 m³/s = 1,992.400 from gauges above"),
    ("=", "Usual ratio 1.001; 1 odd day of 3,650 judged."),
    ("<", odd_day_stand_ins),
    // This would run out of time if each key worked the history out again.
    ("]".repeat(365), "> 2017-04-10"),
    ("\r", "2017-04-10 · Long River basin"),
  ])
}

fn print_history() {
  rows = report("--history", ["last"])
  check(rows.size == 3_653, "the number of days")
  check(rows.count(row => row.ends_with(",1.001,no")) == 3_649, "the number of usual days")
  check(
    rows.has("2016-04-10,100,1992.4,-1892.4,50.2,4,{odd_day_stand_ins},0.025,low"),
    "the odd day",
  )
  check(rows.has("2020-02-29,,,,100.0,1000,,,"), "a silent day's history")
  check_redirected("--history", ["last"], rows, "history")
}

fn print_total() {
  check(exec.output(command(["--help"])).contains("--total GAUGE"), "the help")

  ids = List.filled_by(creek_count, at => "g{at + 1}")
  rows = report("--total", ids)
  stand_ins = "s100 for g100; s350 for g350; s600 for g600; s850 for g850"
  check(rows.size == 3_653, "the number of days")
  check(rows.count(row => row[10..].starts_with(",1992.4,1994,4,")) == 3_650, "a day's total")
  check(rows.has("2016-04-10,1992.4,1994,4,{stand_ins}"), "the stand-ins' order")
  check(rows.has("2020-02-29,,0,1000,"), "a silent day's total")
  check_redirected("--total", ids, rows, "total")
}

// A file gets the same rows as a pipe did, and a full disk is reported.
fn check_redirected(option: Str, ids: [Text], rows: [Text], name: Str) {
  saved = run(option, ids, :file("rows.csv", :truncate))
  check(saved.code() == 0 and saved.error.is_empty(), "how {option} ended")
  check(io.read_text("rows.csv").cut('\n').1 == rows.join("\n") + "\n", "the saved {name}")

  lost = run(option, ids, :file("/dev/full", :append))
  is_reported = lost.error.starts_with("upstream: can't print the {name}:")
  check(lost.code() == 1 and is_reported, "how {option} ended on a full disk")
}

fn main() {
  save_river()
  show_history()
  print_history()
  print_total()
}
