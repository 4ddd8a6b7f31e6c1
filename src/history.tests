import ./fixtures {
  flows_from, march, sample_flow_rows, sample_flows, sample_network, stop_of, two_gauges,
}
import ./model { median, model_from, oddness }

fn sample_history(id: Str) -> History {
  net = sample_network()
  History.at(net, sample_flows(net), stop_of(net, id))
}

fn lower_history(upper_area: Str) -> History {
  (net, readings) = two_gauges(upper_area)
  History.at(net, readings, stop_of(net, "D"))
}

fn History.odd_days(self) -> Text {
  @days
    .filter(day => @verdict(day).is_odd)
    .map(day => "{day.date.day} {@verdict(day).name} {ratios.text(day.ratio else 0)}")
    .join(", ")
}

test "a gauge that reads too little is low" {
  past = sample_history("1040")
  expect past.days.map(day => day.ratio) == [968, 967, 956, none, 353, 969, 981]
  expect past.usual.median == 967 and past.odd_days() == "5 low 0.353"
  low = past.days[4]
  expect low.reading == 4_100_000 and low.counted_flow == 6_960_000 and low.unmeasured == -2_860_000
}

test "the next gauge down is then high, but isn't odd when that gauge is silent" {
  past = sample_history("1050")
  expect past.usual.median == 983 and past.odd_days() == "5 high 1.529"
  silent = past.days[3]
  expect silent.unmeasured == 13_290_000 and silent.gap_count == 1
  expect silent.missed is :share(_, 387) and silent.ratio == 968 and past.verdict(silent) == :passed
}

test "a day on which too much of the basin is missed isn't judged" {
  past = sample_history("2030")
  day = past.days[2]
  expect day.missed is :share(_, 833) and day.ratio is none and past.verdict(day) == :not_judged
}

test "a gauge at the top has no flow from above, and a mouth has no readings" {
  expect sample_history("1010").days.all(day => day.counted_flow is none and day.ratio is none)
  mouth = sample_history("B3").days
  expect mouth.all(day => day.reading is none and day.ratio is none)
  expect mouth[0].counted_flow == 4_770_000 and mouth[0].missed is :share(_, 40)
  expect mouth[6].counted_flow == 2_230_000 and mouth[6].missed is :share(_, 640)
}

test "five ratios are enough to judge by, and four aren't" {
  five = sample_history("1030")
  expect five.usual == Usual { median: 1_025, ratio_count: 5 }
  expect five.days.count(day => five.verdict(day) == :passed) == 5

  net = sample_network()
  rows = sample_flow_rows().replace("1030,2026-03-01,1.36", "1030,2026-03-01,")
  four = History.at(net, flows_from(net, rows), stop_of(net, "1030"))
  expect four.usual.ratio_count == 4 and four.days.all(day => four.verdict(day) == :not_judged)
}

test "a date with no rows is in the history, and a day at a limit isn't odd" {
  past = lower_history("50")
  expect past.days.size == 11 and past.days[8].reading is none and past.usual.median == 1_500
  expect past.odd_days() == "5 high 2.251, 7 low 0.999, 8 low 0.000"
  expect past.days[3].ratio == 2_250 and past.days[5].ratio == 1_000
  expect past.days[9].counted_flow == 0 and past.verdict(past.days[9]) == :not_judged
}

test "a day is judged by its rounded ratio, if a quarter of the basin is gauged" {
  past = lower_history("25")
  expect past.usual.median == 750 and past.days[6].ratio == 500
  expect past.odd_days() == "5 high 1.126, 8 low 0.000"
  expect lower_history("24.9").days.all(day => day.ratio is none)
}

const model_days = 24

// Compares each place's history with the model's, and returns the verdicts that were given.
fn check_histories(seed: u64) -> List<Verdict> {
  model = model_from(seed, days: model_days)
  var seen = List<Verdict>()
  if model.gauges.is_empty() { return seen }
  net = model.network()
  readings = model.readings(net, seed)
  for place in model.places() {
    past = History.at(net, readings, model.stop(net, place))
    daily = List.filled_by(model_days, at => model.ratio(place, at))
    words = oddness(daily)
    expect past.days.size == model_days
    expect past.usual.median == median(daily).map(ratio => i128(ratio))
    expect past.odd_count == words.count(word => word == "high" or word == "low")

    measured = List.filled_by(model_days, at => at).filter(at => model.flow(place, at) is not none)
    own = measured.sum(at => 1000 * (model.flow(place, at) else 0))
    above = measured.sum(at => 1000 * (model.above(place, at) else 0))
    uncounted_days = measured.count(at => model.above(place, at) is none)
    expect past.sums == Sums {
      day_count: measured.size,
      reading: own,
      counted_flow: above,
      unmeasured: own - above,
      uncounted_days,
    }

    for at, day in past.days {
      expect day.date == march(at + 1) and day.ratio == daily[at].map(ratio => i128(ratio))
      expect day.reading == model.flow(place, at).map(litres => 1000 * litres)
      expect day.counted_flow == model.above(place, at).map(litres => i128(1000 * litres))
      expect words[at] == match past.verdict(day) {
        :not_judged => ""
        :passed => "no"
        :high => "high"
        :low => "low"
      }

      seen.push_unique(past.verdict(day))
    }
  }

  seen
}

test "each history has the model's flows, ratios, odd days and sums" (seed: u64) {
  _ = check_histories(seed)
}

test "the generated systems have days of every kind" {
  var seen = List<Verdict>()
  for seed in 0..40 { seen.extend(check_histories(u64(seed))) }
  expect Verdict.all.all(verdict => seen.has(verdict))
}
