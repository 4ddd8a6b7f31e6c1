// Runs the built program, PROGRAM, on a terminal of its own, with large and awkward networks.
import ./running { play, save_files }

// One long river, with a gauged Mill Creek joining each of its reaches. Each creek gives 1 m³/s.
fn wide_basin() {
  count = 100_000
  var reaches = "", gauges = "", flows = ""
  for at in 1..=count {
    below = if at == count { "" } else { "main{at + 1}" }
    reaches.add("main{at},Long River,{below},{2 * at}\ncreek{at},Mill Creek,main{at},1\n")
    gauges.add("g{at},Creek gauge,creek{at},\n")
    for day in 1..=5 { flows.add("g{at},2026-03-0{day},1\n") }
  }

  save_files(reaches, gauges + "last,Estuary,main{count},\n", flows + "last,2026-03-05,100000.5\n")
  play([
    ("", "100,000.500 m³/s = 100,000.000 from gauges above + 0.500 unmeasured"),
    ("", "gauges above miss 50.0%"),
    ("[", "no reading; 100,000.000 m³/s from gauges above"),
    ("mill creek77777\r", "creek77777 Mill Creek ─"),
    ("\x1b[C", "on Mill Creek (creek77777, joins Long River)"),
  ])
}

// A chain in which every reach is a new river with a gauge, and only the top one has a reading.
fn deep_basin() {
  count = 100_000
  var reaches = "", gauges = ""
  for at in 1..=count {
    below = if at == count { "" } else { "r{at + 1}" }
    reaches.add("r{at},River {at},{below},{at}\n")
    gauges.add("g{at},Gauge,r{at},\n")
  }

  save_files(reaches, gauges, "g1,2026-03-01,7\n")
  play([
    ("", "no reading; 7.000 m³/s from gauges above"),
    ("\t\x1b[F", "stands in for g99999"),
    ("\r", "7.000 m³/s, none of it measured above"),
    ("\x1b[6~\x1b[6~", "g3 Gauge ─"),
  ])
}

// A chain that shrinks all the way down, with two gauges at the end of each reach.
fn doubtful_basin() {
  count = 100_000
  var reaches = "", gauges = ""
  for at in 1..=count {
    below = if at == count { "" } else { "r{at + 1}" }
    reaches.add("r{at},River,{below},{count - at}\n")
    gauges.add("g{at},Old gauge,r{at},\nh{at},New gauge,r{at},\n")
  }

  save_files(reaches, gauges, "g1,2026-03-01,7\n")
  play([
    ("", "99,999 reaches are smaller"),
    ("", "100,000 reaches have gauges with the same area"),
    ("", "99,999 gauges drain less than their nearest gauges"),
    ("\rh100000\r", "no reading; 7.000 m³/s from gauges above"),
  ])
}

fn main() {
  wide_basin()
  deep_basin()
  doubtful_basin()
}
