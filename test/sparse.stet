// Times the built program, PROGRAM, on records in which most gauges are silent on most days.
import random
import tasks
import ./running { check, dates, play, report, save_files }

const time_limit = 10s  // with loading

// Tributaries of 5 km² flow into the outlet, which has the gauge `end`. Each has a gauge g at its
// lower end, and a gauge s of 2 km².
fn save_tributaries(count: Int, flows: Str) {
  var reaches = "m,Main,,{9 * count}\n", gauges = "end,,m,\n"
  for at in 0..count {
    reaches.add("t{at},Creek,m,5\n")
    gauges.add("g{at},,t{at},\ns{at},,t{at},2\n")
  }

  save_files(reaches, gauges, flows)
}

fn add_readings(edit flows: Text, gauge: Str, days: [Text]) {
  for day in days { flows.add("{gauge},{day},1\n") }
}

fn open_history(chosen_day: Str) {
  tasks.limit_waits(time_limit, () => play([("", "● end"), ("=", "> {chosen_day}")]))
}

// 2,000 gauges read on every day for ten years, and one row has 1025 for 2025.
fn mistyped_year() {
  var flows = ""
  days = dates("2016-01-01", "2025-12-31")
  for at in 0..1_000 {
    add_readings(edit flows, "g{at}", days)
    add_readings(edit flows, "s{at}", days)
  }

  flows.add("g1,1025-03-04,1\n")
  save_tributaries(1_000, flows)

  total = report("--total", List.filled_by(1_000, at => "g{at}"), time_limit)
  check(total.size == 365_546 and total[0] == "1025-03-04,1,5,999,", "the total's start")
  silent = dates("1025-03-05", "2015-12-31").map(day => "{day},,0,1000,")
  check(total[1..361_893] == silent, "a silent day's total")
  check(total.last() == "2025-12-31,1000,5000,0,", "the total's end")

  past = report("--history", ["end"], time_limit)
  check(past.size == 365_546 and past[0] == "1025-03-04,,1,,99.9,999,,,", "the history's start")
  check(past[1] == "1025-03-05,,,,100.0,1000,,,", "a silent day's history")
  check(past.last() == "2025-12-31,,1000,,44.4,0,,,", "the history's end")
  open_history("2025-12-31")
}

// Of 8,000 gauges, 600 read for 6,000 days each, at different times in one century.
fn sparse_century() {
  var flows = "end,2025-12-31,1\n"
  days = dates("1926-01-01", "2025-12-31")
  for at in 0..300 {
    add_readings(edit flows, "g{at}", days[100 * at..][..6_000])
    add_readings(edit flows, "s{at}", days[100 * at + 500..][..6_000])
  }

  save_tributaries(4_000, flows)

  total = report("--total", ["end"], time_limit)
  check(total.size == 36_525 and total[0] == "1926-01-01,1,5,1,g0 for end", "the total's start")
  check(total.any(row => row.starts_with("1976-01-01,65,310,")), "the total for 1976")
  check(total.last() == "2025-12-31,1,36000,0,", "the total's end")

  stand_ins = "s122 for g122; s121 for g121; s120 for g120; s119 for g119; s118 for g118"
  past = report("--history", ["end"], time_limit)
  check(past.has("1976-01-01,,65,,99.1,3940,{stand_ins},,"), "the history for 1976")
  open_history("2025-12-31")
}

// However the gauges are linked, silence takes no time. Each of 20,000 gauges reads on a few days
// in 500 years, and one reads on them all, so no gauge and no day can be skipped as a whole.
// `branch_size` is the usual number of gauges up each tributary.
fn scattered_readings(branch_size: Int) {
  var rng = random.new(u64(branch_size))
  var reaches = "m,Main,,90000\nsteady,,m,1\n"
  var gauges = "end,,m,\nsteady,,steady,\n", flows = ""
  var nearest: List<Text> = ["steady"]
  days = dates("1526-01-01", "2025-12-31")
  add_readings(edit flows, "steady", days)
  for at in 0..20_000 {
    is_nearest = at < 3 or rng.below(branch_size) == 0
    if is_nearest { nearest.push("g{at}") }
    reaches.add("t{at},,{if is_nearest { "m" } else { "t{at - 1 - rng.below(3)}" }},0\n")
    gauges.add("g{at},,t{at},\n")
    add_readings(edit flows, "g{at}", days[rng.below(days.size - 5)..][..1 + rng.below(5)])
  }

  save_files(reaches, gauges, flows)

  // The total of a gauge's nearest gauges is its flow from above, and has the same gaps.
  (total, past) = (report("--total", nearest, time_limit), report("--history", ["end"], time_limit))
  check(column(total, 0) == days and column(past, 0) == days, "a date")
  check(column(total, 1) == column(past, 2) and column(total, 3) == column(past, 5), "a figure")
  check(column(report("--total", ["end"], time_limit), 1) == column(past, 2), "the stand-ins' flow")
  open_history("2025-12-31")
}

fn column(rows: [Text], at: Size) -> List<Text> {
  rows.map(row => "{row.split(',').get(at) else panic("{row} is too short")}")
}

fn main() {
  for branch_size in [2, 100, 1_000_000] { scattered_readings(branch_size) }
  mistyped_year()
  sparse_century()
}
