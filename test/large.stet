// Runs the built program, PROGRAM, on a terminal of its own, with large and awkward networks.
import io
import time { Date }
import ./running { play }

const reach_header = "reach,river,flows_into,area_km2\n"
const gauge_header = "gauge,name,reach\n"
const flow_header = "gauge,date,flow_m3s\n"

// One long river, with a gauged Mill Creek joining each of its reaches. Each creek gives 1 m³/s.
fn wide_basin() {
  count = 100_000
  var reaches = copy reach_header, gauges = copy gauge_header, flows = copy flow_header
  for at in 1..=count {
    below = if at == count { "" } else { "main{at + 1}" }
    reaches.add("main{at},Long River,{below},{2 * at}\ncreek{at},Mill Creek,main{at},1\n")
    gauges.add("g{at},Creek gauge,creek{at}\n")
    for day in 1..=5 { flows.add("g{at},2026-03-0{day},1\n") }
  }

  io.save("reaches.csv", reaches)
  io.save("gauges.csv", gauges + "last,Estuary,main{count}\n")
  io.save("flows.csv", flows + "last,2026-03-05,100000.5\n")
  play([
    ("", "100,000.500 m³/s = 100,000.000 from gauges above + 0.500 unmeasured"),
    ("", "gauges above miss 50.0%"),
    ("[", "no reading; 100,000.000 m³/s from gauges above"),
    ("mill creek77777\r", "creek77777 Mill Creek ─"),
    ("\x1b[C", "on Mill Creek (creek77777, joins Long River)"),
  ])
}

// A chain in which every reach is a new river with a gauge, and only the top one has a reading.
fn deep_basin() {
  count = 100_000
  var reaches = copy reach_header, gauges = copy gauge_header
  for at in 1..=count {
    below = if at == count { "" } else { "r{at + 1}" }
    reaches.add("r{at},River {at},{below},{at}\n")
    gauges.add("g{at},Gauge,r{at}\n")
  }

  io.save("reaches.csv", reaches)
  io.save("gauges.csv", gauges)
  io.save("flows.csv", flow_header + "g1,2026-03-01,7\n")
  play([
    ("", "no reading; 7.000 m³/s from gauges above"),
    ("\t\x1b[F", "stands in for g99999"),
    ("\r", "7.000 m³/s, none of it measured above"),
    ("\x1b[6~\x1b[6~", "g3 Gauge ─"),
  ])
}

// A chain that shrinks all the way down, with two gauges at the end of each reach.
fn doubtful_basin() {
  count = 100_000
  var reaches = copy reach_header, gauges = copy gauge_header
  for at in 1..=count {
    below = if at == count { "" } else { "r{at + 1}" }
    reaches.add("r{at},River,{below},{count - at}\n")
    gauges.add("g{at},Old gauge,r{at}\nh{at},New gauge,r{at}\n")
  }

  io.save("reaches.csv", reaches)
  io.save("gauges.csv", gauges)
  io.save("flows.csv", flow_header + "g1,2026-03-01,7\n")
  play([
    ("", "99,999 reaches are smaller"),
    ("", "100,000 reaches have gauges with the same area"),
    ("", "99,999 gauges drain less than their nearest gauges"),
    ("\rh100000\r", "no reading; 7.000 m³/s from gauges above"),
  ])
}

// A gauge with 1,000 nearest gauges and 200,000 ungauged creeks above it, for ten years. On each
// day four of the gauges are silent, and one on half of each one's creek stands in.
fn long_history() {
  (count, day_count, odd_day) = (1_000, 3_653, 100)
  var reaches = copy reach_header, gauges = "gauge,name,reach,area_km2\n", flows = copy flow_header
  for at in 1..=count {
    below = if at == count { "" } else { "main{at + 1}" }
    reaches.add("main{at},Long River,{below},{4 * at}\ncreek{at},Mill Creek,main{at},2\n")
    for dry in 0..200 { reaches.add("dry{at}-{dry},Dry Creek,main{at},0.01\n") }
    gauges.add("g{at},Creek gauge,creek{at},\ns{at},Spring gauge,creek{at},1\n")
  }

  first = Date.of(2016, 1, 1) else panic("it's a date")
  for day in 0..day_count {
    date = "{Date.from_day_number(first.day_number() + day)}"
    flows.add("last,{date},{if day == odd_day { 100 } else { 4_000 }}\n")
    for at in 1..=count {
      flows.add(if at % 250 == day % 250 { "s{at},{date},1\n" } else { "g{at},{date},2\n" })
    }
  }

  io.save("reaches.csv", reaches)
  io.save("gauges.csv", gauges + "last,Estuary,main{count},\n")
  io.save("flows.csv", flows)
  play([
    ("", "4,000.000 m³/s = 1,996.000 from gauges above"),
    ("=", "Usual ratio 1.000; 1 odd day of 3,653 judged."),
    ("<", "s850 for g850; s600 for g600; s350 for g350; s100 for g100"),
    // This would run out of time if each key worked the history out again.
    ("]".repeat(365), "> 2017-04-10"),
    ("\r", "2017-04-10 · Long River basin"),
  ])
}

fn main() {
  wide_basin()
  deep_basin()
  doubtful_basin()
  long_history()
}
