// Networks for the tests: the sample, and ones that are written out as files.
import time { Date }
import ./flows { Flows }
import ./gauges
import ./network { Network }
import ./reaches

pub const sample_reaches: [u8] = embed "../sample/reaches.csv"
pub const sample_gauges: [u8] = embed "../sample/gauges.csv"
pub const sample_days: [u8] = embed "../sample/flows.csv"

pub fn network_from(reach_file: Str, gauge_file: Str) -> Network {
  {
    listed = reaches.parse(reach_file)
    Network.new(listed, gauges.parse(gauge_file, listed))
  } catch e {
    panic("line {e.line}: {e.message}")
  }
}

pub fn sample_network() -> Network {
  network_from(sample_reaches.utf8_lossy(), sample_gauges.utf8_lossy())
}

pub fn sample_flows(net: Network) -> Flows {
  flows.parse(sample_days.utf8_lossy(), net) catch e { panic("line {e.line}: {e.message}") }
}

pub fn stop_of(net: Network, id: Str) -> Size {
  net.stops.find_where(stop => stop.id == id) else panic("there's no stop {id}")
}

pub fn march(day: Int) -> Date { Date.of(2026, 3, day) else panic("March has no day {day}") }
