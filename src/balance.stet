// How much of a stop's water and basin the gauges above it account for on a given day.
import time { Date }
import ./amount { Area, Flow }
import ./flows { Flows }
import ./network { Network }
import ./sources { Source }

pub data Balance {
  sources: List<Source>,
  flow: Flow?,         // the stop's own reading
  accounted: i128,     // the counted gauges' flow
  unmeasured: i128?,   // the rest of the reading, which is negative if the river loses water
  counted_area: i128,  // the counted gauges' basins
  nearest_area: i128,  // what that would be if all the nearest gauges had readings
}

pub fn Balance.at(net: Network, readings: Flows, day: Date, stop: Size) -> Balance {
  require stop < net.stops.size
  claim result.sources == sources.find(net, readings, day, stop)
  claim result.flow == readings.on(stop, day)
  claim result.accounted == result.sources.sum(source => source.flow else 0)
  claim result.counted_area == result.sources.sum(source => area_if_counted(net, source))

  // Nothing is said to be unmeasured unless the stop has a reading.
  claim match result.flow {
    some(flow) => result.unmeasured is some(rest) and result.accounted + rest == flow
    none => result.unmeasured is none
  }

  found = sources.find(net, readings, day, stop)
  var accounted: i128 = 0, counted_area: i128 = 0, nearest_area: i128 = 0
  for source in found {
    area = net.stops[source.stop].area
    if source.stands_in_for is none { nearest_area += area }
    if source.flow is some(flow) {
      accounted += flow
      counted_area += area
    }
  }

  flow = readings.on(stop, day)
  unmeasured: i128? = if flow is some(own) { own - accounted } else { none }
  Balance { sources: found, flow, accounted, unmeasured, counted_area, nearest_area }
}

pub fn Balance.has_counted(self) -> Bool { @sources.any(source => source.flow is not none) }

// Returns how many of the nearest gauges have no reading.
pub fn Balance.gap_count(self) -> Int {
  @sources.count(source => source.flow is none and source.stands_in_for is none)
}

pub spec fn area_if_counted(net: Network, source: Source) -> Int {
  if source.flow is not none and source.stop < net.stops.size {
    net.stops[source.stop].area
  } else {
    0
  }
}

pub type Missed =
  | share(area: i128, thousandths: i128)
  | areas_disagree  // The gauges above are said to drain more than the whole basin.
  | no_area

// Returns the part of a basin that lies outside the basins of gauges above it.
pub fn missed(basin: Area, gauged: i128) -> Missed {
  require gauged >= 0
  claim (result is :areas_disagree) == (gauged > basin)
  claim (result is :no_area) == (basin == 0 and gauged == 0)

  // The share is right to the nearest thousandth, and is never below 0% or above 100%.
  claim if result is :share(area, thousandths) {
    gauged + area == basin
      and -basin <= 2 * (thousandths * basin - 1000 * area) <= basin
      and 0 <= thousandths <= 1000
  }

  if gauged > basin { return :areas_disagree }
  if basin == 0 { return :no_area }
  whole = i128(basin)
  area = whole - gauged
  :share(area, (2000 * area + whole) / (2 * whole))
}
