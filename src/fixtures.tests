// Networks for the tests: the sample, and ones that are written out as files.
import time { Date }
import ./app { App }
import ./flows { Flows }
import ./gauges
import ./network { Network }
import ./reaches

pub const sample_reaches: [u8] = embed "../sample/reaches.csv"
pub const sample_gauges: [u8] = embed "../sample/gauges.csv"
pub const sample_days: [u8] = embed "../sample/flows.csv"

pub fn network_from(reach_file: Str, gauge_file: Str) -> Network {
  {
    listed = reaches.parse(reach_file)
    Network.new(listed, gauges.parse(gauge_file, listed))
  } catch e {
    panic("line {e.line}: {e.message}")
  }
}

pub fn sample_network() -> Network {
  network_from(sample_reaches.utf8_lossy(), sample_gauges.utf8_lossy())
}

pub fn sample_flows(net: Network) -> Flows {
  flows.parse(sample_days.utf8_lossy(), net) catch e { panic("line {e.line}: {e.message}") }
}

pub fn stop_of(net: Network, id: Str) -> Size {
  net.stops.find_where(stop => stop.id == id) else panic("there's no stop {id}")
}

pub fn march(day: Int) -> Date { Date.of(2026, 3, day) else panic("March has no day {day}") }

// One reach of 100 km², with gauge U above gauge D, for eleven days. Neither has a row for the 9th.
pub fn two_gauges(upper_area: Str = "50") -> (Network, Flows) {
  net = network_from(
    "reach,river,flows_into,area_km2\na,Alder,,100",
    "gauge,name,reach,area_km2\nU,Upper,a,{upper_area}\nD,Lower,a,",
  )

  var rows = "gauge,date,flow_m3s\n"
  lower: [Str] = ["6", "6", "6", "9", "9.004", "4", "3.996", "0", "", "6", "6"]
  for at, flow in lower {
    if flow.is_empty() { continue }
    date = "2026-01-{(at + 1).zero_pad(2)}"
    rows.add("D,{date},{flow}\nU,{date},{if at == 9 { 0 } else { 2 }}\n")
  }

  readings = flows.parse(rows, net) catch e { panic("line {e.line}: {e.message}") }
  (net, readings)
}

pub fn sample_app() -> App {
  net = sample_network()
  App.new(net, sample_flows(net))
}

pub fn app_from(reach_rows: Str, gauge_rows: Str, flow_rows: Str) -> App {
  net = network_from(
    "reach,river,flows_into,area_km2\n{reach_rows}",
    "gauge,name,reach,area_km2\n{gauge_rows}",
  )
  readings = flows.parse("gauge,date,flow_m3s\n{flow_rows}", net) catch e {
    panic("line {e.line}: {e.message}")
  }

  App.new(net, readings)
}
