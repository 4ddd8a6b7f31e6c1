// Networks and flows for the tests: the sample's, and others that are written out as rows.
import time { Date }
import ./app { App }
import ./flow_file
import ./flows { Flows }
import ./gauges
import ./network { Network }
import ./reaches
import ./sheet { Mistake }

pub const reach_header = "reach,river,flows_into,area_km2\n"
pub const gauge_header = "gauge,name,reach,area_km2\n"
pub const flow_header = "gauge,date,flow_m3s\n"

pub const sample_reaches: [u8] = embed "../sample/reaches.csv"
pub const sample_gauges: [u8] = embed "../sample/gauges.csv"
pub const sample_days: [u8] = embed "../sample/flows.csv"

// Returns the line and the reason for which a file is refused, or "accepted".
pub fn refusal<T: Owned>(text: Str, parse: fn(Str) -> T fails Mistake) -> Text {
  _ = parse(text) catch e { return "{e.line}: {e.message}" }
  "accepted"
}

fn accepted<T: Owned>(text: Str, parse: fn(Str) -> T fails Mistake) -> T {
  parse(text) catch e { panic("line {e.line}: {e.message}") }
}

fn read_network(reach_file: Str, gauge_file: Str) -> Network {
  listed = accepted(reach_file, text => reaches.parse(text))
  Network.new(listed, accepted(gauge_file, text => gauges.parse(text, listed)))
}

pub fn network_from(reach_rows: Str, gauge_rows: Str) -> Network {
  read_network(reach_header + reach_rows, gauge_header + gauge_rows)
}

pub fn flows_from(net: Network, rows: Str) -> Flows {
  accepted(flow_header + rows, text => flow_file.parse(text, net))
}

pub fn app_from(reach_rows: Str, gauge_rows: Str, flow_rows: Str) -> App {
  net = network_from(reach_rows, gauge_rows)
  App.new(net, flows_from(net, flow_rows))
}

pub fn sample_network() -> Network {
  read_network(sample_reaches.utf8_lossy(), sample_gauges.utf8_lossy())
}

pub fn sample_flow_rows() -> Text { sample_days.utf8_lossy().trim_prefix(flow_header) }

pub fn sample_flows(net: Network) -> Flows { flows_from(net, sample_flow_rows()) }

pub fn sample_app() -> App { sample_app_with(sample_flow_rows()) }

// The sample's network, with other flows.
pub fn sample_app_with(flow_rows: Str) -> App {
  net = sample_network()
  App.new(net, flows_from(net, flow_rows))
}

pub fn stop_of(net: Network, id: Str) -> Size {
  net.stops.find_where(stop => stop.id == id) else panic("there's no stop {id}")
}

pub fn march(day: Int) -> Date { Date.of(2026, 3, day) else panic("March has no day {day}") }

// One reach of 100 km², with gauge U above gauge D, for eleven days. Neither has a row for the 9th.
pub fn two_gauges(upper_area: Str = "50") -> (Network, Flows) {
  net = network_from("a,Alder,,100", "U,Upper,a,{upper_area}\nD,Lower,a,")
  var rows = ""
  lower: [Str] = ["6", "6", "6", "9", "9.004", "4", "3.996", "0", "", "6", "6"]
  for at, flow in lower {
    if flow.is_empty() { continue }
    date = "2026-01-{(at + 1).zero_pad(2)}"
    rows.add("D,{date},{flow}\nU,{date},{if at == 9 { 0 } else { 2 }}\n")
  }

  (net, flows_from(net, rows))
}
