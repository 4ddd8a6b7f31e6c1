// Networks for the tests: the sample, and generated ones with a plain model of where water goes.
import random
import time { Date }
import ./flows { Flows }
import ./gauges
import ./network { Network }
import ./reaches

pub const sample_reaches: [u8] = embed "../sample/reaches.csv"
pub const sample_gauges: [u8] = embed "../sample/gauges.csv"
pub const sample_days: [u8] = embed "../sample/flows.csv"

pub fn network_from(reach_file: Str, gauge_file: Str) -> Network {
  {
    listed = reaches.parse(reach_file)
    Network.new(listed, gauges.parse(gauge_file, listed))
  } catch e {
    panic("line {e.line}: {e.message}")
  }
}

pub fn sample_network() -> Network {
  network_from(sample_reaches.utf8_lossy(), sample_gauges.utf8_lossy())
}

pub fn sample_flows(net: Network) -> Flows {
  flows.parse(sample_days.utf8_lossy(), net) catch e { panic("line {e.line}: {e.message}") }
}

pub fn stop_of(net: Network, id: Str) -> Size {
  net.stops.find_where(stop => stop.id == id) else panic("there's no stop {id}")
}

pub fn march(day: Int) -> Date { Date.of(2026, 3, day) else panic("March has no day {day}") }

pub data ModelReach { into: Size?, name: Int, area: Int }
pub data ModelGauge { reach: Size, area: Int? }

// Reach n has the id "rn", and gauge n has the id "gn".
pub data Model { reaches: List<ModelReach>, gauges: List<ModelGauge> }

// Makes a small network with many shared names, tied areas and gauges that share a reach. Areas
// needn't grow downstream, since they don't always in real files.
pub fn model_from(seed: u64) -> Model {
  var rng = random.new(seed)
  size = 1 + rng.below(14)
  var order = List.filled_by(size, at => at)
  rng.shuffle(edit order)

  var all = List.filled(size, ModelReach { into: none, name: 0, area: 0 })
  for rank, at in order {
    into: Size? = if rank == 0 or rng.below(10) == 0 { none } else { order[rng.below(rank)] }
    all[at] = ModelReach { into, name: rng.below(3), area: rng.below(5) }
  }

  var stations = List<ModelGauge>()
  for _ in 0..rng.below(14) {
    area: Int? = if rng.below(2) == 0 { none } else { rng.below(3) }
    stations.push(ModelGauge { reach: rng.below(size), area })
  }

  Model { reaches: all, gauges: stations }
}

pub fn Model.network(self) -> Network {
  var reach_file = "reach,river,flows_into,area_km2\n", gauge_file = "gauge,name,reach,area_km2\n"
  for at, reach in @reaches {
    name = ["", "Mill Creek", "Alder"][reach.name]
    into = if reach.into is some(below) { "r{below}" } else { "" }
    reach_file.add("r{at},{name},{into},{reach.area}\n")
  }

  for at, gauge in @gauges {
    area = if gauge.area is some(own) { "{own}" } else { "" }
    gauge_file.add("g{at},,r{gauge.reach},{area}\n")
  }

  network_from(reach_file, gauge_file)
}

// Whether water from one reach gets to another, which may be the same.
pub fn Model.leads_to(self, upper: Size, lower: Size) -> Bool {
  upper == lower or (@reaches[upper].into is some(below) and @leads_to(below, lower))
}

pub fn Model.drains_through(self, upper: Size, lower: Size) -> Bool {
  (a, b) = (@gauges[upper], @gauges[lower])
  if a.reach != b.reach { return @leads_to(a.reach, b.reach) }
  (a.area else 99, upper) < (b.area else 99, lower)
}
