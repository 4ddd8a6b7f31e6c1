// Generated river systems, with a plain model of where their water goes. It's written from NOTES.md
// and works on the files' own rows, so it shares nothing with the code that it checks.
import random
import ./fixtures { flows_from, march, network_from, stop_of }
import ./flows { Flows }
import ./network { Network }

pub data ModelReach { into: Size?, name: Text, area: Int }

pub data ModelGauge {
  reach: Size,
  area: Int?,
  flows: List<Int?>,  // in litres a second, for each day from 1 March
}

pub const day_count = 2

// Reach n has the id "rn", and gauge n has the id "gn".
pub data Model { reaches: List<ModelReach>, gauges: List<ModelGauge> }

// Somewhere that the cursor can be. A river's mouth is known by its last reach.
pub type Place = gauge(Size) | mouth(Size)

const river_names: [Str] = ["", "Mill Creek", "MILL CREEK", "Alder"]

// Makes a small network with many shared names, tied areas and gauges that share a reach. Areas
// grow downstream in only half of them, since they don't always in real files.
pub fn model_from(seed: u64, most: Size = 14, days: Size = day_count) -> Model {
  var rng = random.new(seed)
  size = 1 + rng.below(most)
  var order = List.filled_by(size, at => at)
  rng.shuffle(edit order)

  var all = List.filled(size, ModelReach { into: none, name: "", area: 0 })
  for rank, at in order {
    into: Size? = if rank == 0 or rng.below(10) == 0 { none } else { order[rng.below(rank)] }
    all[at] = ModelReach {
      into,
      name: river_names[rng.below(river_names.size)],
      area: rng.below(5),
    }
  }

  if rng.below(2) == 0 {
    for at in reverse order {
      if all[at].into is some(below) { all[below].area += all[at].area }
    }
  }

  var stations = List<ModelGauge>()
  for _ in 0..rng.below(most) {
    area: Int? = if rng.below(2) == 0 { none } else { rng.below(3) }
    daily = List.filled_by(days, _ => random_flow(edit rng))
    stations.push(ModelGauge { reach: rng.below(size), area, flows: daily })
  }

  Model { reaches: all, gauges: stations }
}

// Gaps, dry rivers and backward flows are all common.
fn random_flow(edit rng: random.Rng) -> Int? {
  match rng.below(8) {
    0..=2 => none
    3 => 0
    4 => -rng.below(2_000)
    else => rng.below(900_000)
  }
}

// Returns the rows of the reaches' file and of the gauges'.
pub fn Model.rows(self) -> (Text, Text) {
  var reach_rows = "", gauge_rows = ""
  for at, reach in @reaches {
    into = if reach.into is some(below) { "r{below}" } else { "" }
    reach_rows.add("r{at},{reach.name},{into},{reach.area}\n")
  }

  for at, gauge in @gauges {
    area = if gauge.area is some(own) { "{own}" } else { "" }
    gauge_rows.add("g{at},,r{gauge.reach},{area}\n")
  }

  (reach_rows, gauge_rows)
}

pub fn Model.network(self) -> Network {
  (reach_rows, gauge_rows) = @rows()
  network_from(reach_rows, gauge_rows)
}

// The rows are shuffled. The first gauge's gaps are blank cells, and the others' are left out.
pub fn Model.readings(self, net: Network, seed: u64) -> Flows {
  var rows = List<Text>(), rng = random.new(seed)
  for at, gauge in @gauges {
    for day, flow in gauge.flows {
      cell = if flow is some(litres) { "{litres}e-3" } else { "" }
      if at == 0 or flow is not none { rows.push("g{at},{march(day + 1)},{cell}") }
    }
  }

  rng.shuffle(edit rows)
  flows_from(net, rows.join("\n"))
}

pub fn Model.id(self, place: Place) -> Text {
  match place {
    :gauge(at) => "g{at}"
    :mouth(at) => "r{at}"
  }
}

pub fn Model.stop(self, net: Network, place: Place) -> Size { stop_of(net, @id(place)) }

pub fn Model.reach_of(self, place: Place) -> Size {
  match place {
    :gauge(at) => @gauges[at].reach
    :mouth(at) => at
  }
}

// Whether a reach's river goes on into the reach below it.
fn Model.carries_on(self, at: Size) -> Bool {
  below = @reaches[at].into else return false
  name = @reaches[below].name.lower_ascii()
  namesakes = List
    .filled_by(@reaches.size, each => each)
    .filter(each => @reaches[each].into == below and @reaches[each].name.lower_ascii() == name)
  namesakes.max_by(each => (@reaches[each].area, -each)) == at
}

pub fn Model.gauge_places(self) -> List<Place> { List.filled_by(@gauges.size, at => :gauge(at)) }

pub fn Model.places(self) -> List<Place> {
  var places = @gauge_places()
  for at in 0..@reaches.size {
    if not @carries_on(at) { places.push(:mouth(at)) }
  }

  places
}

// Returns the mouth of the river that a gauge is on, or that a river joins.
pub fn Model.river_of(self, place: Place) -> Place? {
  var reach = @reach_of(place)
  if place is :mouth(_) { reach = try @reaches[reach].into }
  while @carries_on(reach) { reach = try @reaches[reach].into }
  :mouth(reach)
}

// Whether water from one reach gets to another, which may be the same.
pub fn Model.leads_to(self, upper: Size, lower: Size) -> Bool {
  upper == lower or (@reaches[upper].into is some(below) and @leads_to(below, lower))
}

pub fn Model.drains_through(self, upper: Place, lower: Place) -> Bool {
  (from, to) = (@reach_of(upper), @reach_of(lower))
  if from != to { return @leads_to(from, to) }
  :gauge(a) = upper else return false
  :gauge(b) = lower else return true
  (@gauges[a].area else Int.max_value(), a) < (@gauges[b].area else Int.max_value(), b)
}

// Returns the gauges that water passes on its way from one place to another.
pub fn Model.gauges_between(self, upper: Place, lower: Place) -> List<Place> {
  @gauge_places().filter(gauge => @drains_through(upper, gauge) and @drains_through(gauge, lower))
}

pub fn Model.area(self, place: Place) -> Int {
  if place is :gauge(at) and @gauges[at].area is some(own) { return own }
  @reaches[@reach_of(place)].area
}

pub fn Model.flow(self, place: Place, day: Size) -> Int? {
  if place is :gauge(at) { @gauges[at].flows[day] } else { none }
}

pub fn Model.nearest(self, place: Place) -> List<Place> {
  @gauge_places()
    .filter(gauge => @drains_through(gauge, place) and @gauges_between(gauge, place).is_empty())
}

// Returns the first gauge downstream.
pub fn Model.gauge_below(self, place: Place) -> Place? {
  @gauge_places().first_where(
    gauge => @drains_through(place, gauge) and @gauges_between(place, gauge).is_empty()
  )
}

// Returns the gauges above a place whose water gets there without being measured again.
pub fn Model.listed(self, place: Place, day: Size) -> List<Place> {
  @gauge_places().filter(gauge => {
    @drains_through(gauge, place)
      and @gauges_between(gauge, place).all(between => @flow(between, day) is none)
  })
}

pub fn Model.counted(self, place: Place, day: Size) -> List<Place> {
  @listed(place, day).filter(gauge => @flow(gauge, day) is not none)
}

// Returns the nearest gauge that `gauge` drains through on its way to `place`.
pub fn Model.replaced_by(self, gauge: Place, place: Place) -> Place? {
  @nearest(place).first_where(nearest => @drains_through(gauge, nearest))
}

// Returns the gauges above in the list's order, given all the places from the diagram's bottom up.
pub fn Model.list_order(self, place: Place, day: Size, upward: [Place]) -> List<Place> {
  (listed, nearest) = (@listed(place, day), @nearest(place))
  by_size = upward.filter(each => nearest.has(each)).sorted_by(gauge => -@area(gauge))
  var order = List<Place>()
  for silent in by_size.filter(gauge => @flow(gauge, day) is none) {
    order.push(silent)
    order.extend(upward.filter(each => listed.has(each) and @drains_through(each, silent)))
  }

  order + by_size.filter(gauge => @flow(gauge, day) is not none)
}

// Returns "g1 for g2" for each stand-in among `listed`.
pub fn Model.stand_in_names(self, place: Place, day: Size, listed: [Place]) -> List<Text> {
  listed
    .filter(gauge => @flow(gauge, day) is not none)
    .filter_map(gauge => "{@id(gauge)} for {@id(try @replaced_by(gauge, place))}")
}

// Returns the gauges that a total counts for a named one, in the order that the list has them
// under a gap.
pub fn Model.counted_for(self, gauge: Place, day: Size, upward: [Place]) -> List<Place> {
  if @flow(gauge, day) is not none { return [gauge] }
  counted = @counted(gauge, day)
  upward.filter(above => counted.has(above))
}

// Returns none if no gauge above is counted.
pub fn Model.above(self, place: Place, day: Size) -> Int? {
  counted = @counted(place, day)
  if counted.is_empty() { none } else { counted.sum(gauge => @flow(gauge, day) else 0) }
}

pub fn Model.counted_area(self, place: Place, day: Size) -> Int {
  @counted(place, day).sum(gauge => @area(gauge))
}

// In thousandths. The numbers are small enough that one division of floats finds a half exactly.
pub fn Model.ratio(self, place: Place, day: Size) -> Int? {
  (own, above) = (try @flow(place, day), try @above(place, day))
  (basin, gauged) = (@area(place), @counted_area(place, day))
  if not (above > 0 and basin > 0 and 0.25 <= F64(gauged) / F64(basin) <= 1.0) { return none }
  (F64(1000 * own * gauged) / F64(basin * above)).round().to_int()
}

// Returns the least ratio that at least half of them are at or under.
pub fn median(daily: [Int?]) -> Int? {
  known = daily.filter_map(ratio => ratio)
  known.filter(ratio => 2 * known.count(other => other <= ratio) >= known.size).min()
}

// Returns "high", "low" or "no" for each day, or nothing if it isn't judged.
pub fn oddness(daily: [Int?]) -> List<Text> {
  daily.map(ratio => {
    (some(own), some(usual)) = (ratio, median(daily)) else return ""
    if daily.count(other => other is not none) < 5 or usual <= 0 { return "" }
    if F64(own) > 1.5 * F64(usual) { return "high" }
    if 1.5 * F64(own) < F64(usual) { "low" } else { "no" }
  })
}

// Returns each reach that's smaller than one that flows into it, with its largest inflow.
pub fn Model.small_reaches(self) -> List<(Size, Size)> {
  var found = List<(Size, Size)>()
  for at, reach in @reaches {
    inflows = List.filled_by(@reaches.size, each => each).filter(each => @reaches[each].into == at)
    largest = inflows.max_by(each => (@reaches[each].area, -each)) else continue
    if reach.area < @reaches[largest].area { found.push((at, largest)) }
  }

  found
}

// Returns each pair of gauges that would change places on the river if their rows did.
pub fn Model.tied_gauges(self) -> List<(Size, Size)> {
  var found = List<(Size, Size)>()
  for later in 0..@gauges.size {
    for earlier in 0..later {
      var swapped = copy self
      swapped.gauges.swap(earlier, later)
      (first, second) = (Place.gauge(earlier), Place.gauge(later))
      if @gauges[earlier].reach == @gauges[later].reach
          and @drains_through(first, second)
          and swapped.drains_through(first, second) {
        found.push((earlier, later))
      }
    }
  }

  found
}

pub fn Model.nearest_area(self, place: Place) -> Int { @nearest(place).sum(gauge => @area(gauge)) }

// Returns each gauge whose nearest gauges together drain more than it does, in the file's order.
pub fn Model.small_gauges(self) -> List<Place> {
  @gauge_places().filter(gauge => @nearest_area(gauge) > @area(gauge))
}
