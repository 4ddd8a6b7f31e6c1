// How much of a stop's water and basin the gauges above it account for on a given day.
import time { Date }
import ./amount { Area, Flow }
import ./basins { area_if_nearest, area_of_nearest, is_nearest }
import ./flows { Flows }
import ./network { Network }
import ./sources { Source, area_if_counted }
import ./sums { sum_of_listed }

pub data Balance {
  sources: List<Source>,
  reading: Flow?,       // the stop's own
  counted_flow: i128?,  // none if no gauge is counted
  unmeasured: i128?,    // the rest of the reading, which is negative if the river loses water
  counted_area: i128,   // the counted gauges' basins
  nearest_area: i128,   // what that would be if all the nearest gauges had readings
}

pub fn Balance.at(net: Network, readings: Flows, day: Date, stop: Size) -> Balance {
  require stop < net.stops.size
  claim result.sources == sources.find(net, readings, day, stop)
  claim result.reading == readings.on(stop, day)
  claim (result.counted_flow is none) == result.sources.all(source => source.flow is none)
  claim (result.counted_flow else 0) == result.sources.sum(source => source.flow else 0)
  claim result.counted_area == result.sources.sum(source => area_if_counted(net, source))

  // Nothing is said to be unmeasured unless the stop has a reading.
  claim match result.reading {
    some(own) => result.unmeasured is some(rest) and (result.counted_flow else 0) + rest == own
    none => result.unmeasured is none
  }

  // The area "with no gaps" is that of all the nearest gauges, whatever the day. On a day with no
  // gaps it's the area that's counted, and nothing stands in.
  claim result.nearest_area == area_of_nearest(net, stop)
  claim if not result.has_gap() {
    result.nearest_area == result.counted_area and result.stand_in_count() == 0
  }

  // A gap is a nearest gauge with no reading, and a stand-in is any other that's counted.
  claim result.has_gap() == any gauge in 0..net.stops.size {
    is_nearest(net, gauge, stop) and readings.on(gauge, day) is none
  }

  claim result.gap_count()
    == result.sources.count(source => source.flow is none and is_nearest(net, source.stop, stop))
  claim result.stand_in_count() == result.sources.count(source => {
    source.flow is not none and not is_nearest(net, source.stop, stop)
  })

  found = sources.find(net, readings, day, stop)
  var flow: i128 = 0, counted_area: i128 = 0, nearest_area: i128 = 0
  for source in found {
    area = net.stops[source.stop].area
    if source.role() is :measured | :gap { nearest_area += area }
    if source.flow is some(own) {
      flow += own
      counted_area += area
    }
  }

  prove nearest_area == found.sum(source => area_if_nearest(net, source.stop, stop))
  proof sum_of_listed(
    found,
    each => each.stop,
    net.stops.size,
    at => area_if_nearest(net, at, stop),
  )
  prove if found.all(source => source.role() is not :gap) {
    found.all(source => source.role() is :measured)
  }

  reading = readings.on(stop, day)
  counted_flow: i128? = if found.any(source => source.is_counted()) { flow } else { none }
  unmeasured = reading.map(own => own - flow)
  Balance { sources: found, reading, counted_flow, unmeasured, counted_area, nearest_area }
}

pub fn Balance.gap_count(self) -> Int { @sources.count(source => source.role() is :gap) }

pub fn Balance.has_gap(self) -> Bool { @gap_count() > 0 }

pub fn Balance.stand_in_count(self) -> Int { @sources.count(source => source.role() is :stand_in) }

pub type Missed =
  | share(area: i128, thousandths: i128)
  | areas_disagree  // The gauges above are said to drain more than the whole basin.
  | no_area

// Returns the part of a basin that lies outside the basins of gauges above it.
pub fn Missed.of(basin: Area, gauged: i128) -> Missed {
  require gauged >= 0
  claim (result is :areas_disagree) == (gauged > basin)
  claim (result is :no_area) == (basin == 0 and gauged == 0)

  // The share is right to the nearest thousandth, and is never below 0% or above 100%.
  claim if result is :share(area, thousandths) {
    gauged + area == basin
      and -basin <= 2 * (thousandths * basin - 1000 * area) <= basin
      and 0 <= thousandths <= 1000
  }

  if gauged > basin { return :areas_disagree }
  if basin == 0 { return :no_area }
  whole = i128(basin)
  area = whole - gauged
  :share(area, (2000 * area + whole) / (2 * whole))
}
