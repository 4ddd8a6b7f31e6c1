// Puts a stop's place, its balance and its history into words.
import decimal
import ./amount { area_text, flow_text, mean_flow_text }
import ./balance { Balance, Missed }
import ./history { History, Sums }
import ./network { Network, Stop }
import ./ratios { least_ratio_count }
import ./sources { Source }

// Says which river a stop belongs to, in a way that tells it from others of the same name.
pub fn whereabouts(net: Network, stop: Stop) -> Text {
  mouth = stop.river else return "ends at an outlet"
  river = net.stops[mouth]
  if stop.kind is :mouth { return "joins {river.title()}" }
  onward = if river.river is some(next) { "joins {net.stops[next].title()}" } else { "outlet" }
  "on {river.title()} ({river.id}, {onward})"
}

pub fn flow(stop: Stop, balance: Balance) -> Text {
  counted = balance.counted_flow.map(sum => flow_text(sum))
  if balance.reading is some(own) and balance.unmeasured is some(rest) {
    above = counted else return "{flow_text(own)} m³/s, none of it measured above"
    return if rest < 0 {
      "{flow_text(own)} m³/s, which is {flow_text(-rest)} less than the {above} from gauges above"
    } else {
      "{flow_text(own)} m³/s = {above} from gauges above + {flow_text(rest)} unmeasured"
    }
  }

  here = if stop.kind is :gauge { "no reading" } else { "not measured at the mouth" }
  if counted is some(above) { "{here}; {above} m³/s from gauges above" } else { here }
}

pub fn basin(stop: Stop, balance: Balance) -> Text {
  whole = "{area_text(stop.area)} km²"
  match Missed.of(stop.area, balance.counted_area) {
    :no_area => whole
    :areas_disagree => {
      (own, above) = amount.distinct_area_texts(stop.area, balance.counted_area)
      "{own} km², but gauges above drain {above}, so check the areas"
    }
    :share(area, thousandths) =>
      "{whole}; gauges above miss {percent(thousandths)} of it, or {area_text(area)} km²"
  }
}

// Returns none if each of the nearest gauges has a reading.
pub fn gaps(stop: Stop, balance: Balance) -> Text? {
  claim (result is not none) == balance.has_gap()

  if not balance.has_gap() { return none }
  (silent, standing_in) = (balance.gap_count(), balance.stand_in_count())
  var text = "{silent} with no reading, {standing_in.with_noun("stand-in", "stand-ins")}"
  if Missed.of(stop.area, balance.nearest_area) is :share(_, thousandths) {
    text.add("; with no gaps they'd miss {percent(thousandths)}")
  }

  text
}

// Names each of the nearest gauges that has no reading.
pub fn gap_names(net: Network, feeding: [Source]) -> List<Text> {
  feeding.filter(source => source.role() is :gap).map(source => net.stops[source.stop].id)
}

// Names each stand-in, and whom it stands in for.
pub fn stand_in_names(net: Network, feeding: [Source]) -> List<Text> {
  feeding.filter_map(source => {
    if source.role() is not :stand_in { return none }
    "{net.stops[source.stop].id} for {net.stops[source.counts_for()].id}"
  })
}

pub fn odd_days(past: History) -> Text {
  median = past.usual.median else return "No day is judged, since none has a ratio."
  count = past.usual.ratio_count
  "Usual ratio {ratios.text(median)}; " + match past.usual.obstacle() {
    none => "{past.odd_count.with_noun("odd day", "odd days")} of {count.with_commas()} judged."
    some(:too_few_ratios) => "no day is judged, since fewer than {least_ratio_count} have a ratio."
    some(:median_not_positive) => "no day is judged, since that's 0 or less."
  }
}

pub fn means(sums: Sums) -> Text {
  count = sums.day_count
  if count == 0 { return "No means, since no day has a reading." }
  above = if sums.uncounted_days == count {
    "no flow from above"
  } else if sums.uncounted_days > 0 {
    "{mean_flow_text(sums.counted_flow, count)} from above "
      + "(no gauge counted on {sums.uncounted_days.with_noun("day", "days")})"
  } else {
    "{mean_flow_text(sums.counted_flow, count)} from above"
  }

  "Means over {count.with_noun("day", "days")}: {mean_flow_text(sums.reading, count)} read, {above}, "
    + "{mean_flow_text(sums.unmeasured, count)} unmeasured."
}

pub fn percent(thousandths: i128) -> Text { "{decimal.text(thousandths, 1)}%" }
