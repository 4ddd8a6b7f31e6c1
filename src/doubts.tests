// Which doubts the files and options raise, as the notice gives them.
import ./main {
  edit_file, loaded, name_mark, set_1040_area, set_1060_area, set_c2_area, use_rows, use_sample,
}
import ./model { model_from }
import ./notices {
  closing_words, mark_words, notice_on, small_gauge_words, small_reach_words, tie_words,
}
import ./playing { has_words, left, screen_of }

with main

// Returns the area that follows these words.
fn area_after(screen: Str, words: Str) -> Int? {
  rest = try screen.words().list().join(" ").cut_text("{words} ").1.map(text => "{text}")
  amount.read(rest.cut(' ').0.replace(",", ""))
}

test "a notice names a reach that's smaller than one that flows into it" {
  use_sample()
  set_c2_area("20")
  expect notice_on(screen_of(loaded(), []))
    == small_reach_words(1, "C2, 20.0", "C1, 60.0") + closing_words
}

test "a notice names gauges whose order is left to the file" {
  use_sample()
  if each(true, false) { edit_file("gauges.csv", "area_km2", "area") } else { set_1060_area("600") }
  expect notice_on(screen_of(loaded(), [])) == tie_words(1, "A4", "1060", "1050") + closing_words
}

test "one notice gives both doubts" {
  use_sample()
  set_c2_area("20")
  edit_file("gauges.csv", "area_km2", "area")
  expect notice_on(screen_of(loaded(), []))
    == small_reach_words(1, "C2, 20.0", "C1, 60.0")
      + tie_words(1, "A4", "1060", "1050")
      + closing_words
}

test "there's no notice without a doubt, even if a reach is smaller than its inflows together" {
  use_sample()
  set_c2_area(each("95", "60", "70"))
  set_1060_area(each("", "620"))
  screen = screen_of(loaded(), [])
  expect notice_on(screen) is none and has_words(screen, "> ● 1060")
}

test "a notice names a gauge that drains less than its nearest gauges" {
  use_sample()
  (area, own, above) = each(("150", "150.0", "180.0"), ("179.99", "179.99", "180"))
  set_1040_area(area)
  expect notice_on(screen_of(loaded(), []))
    == small_gauge_words(1, "1040, {own}", above) + closing_words
}

test "equal areas are no doubt, and nor is a mouth that drains less than its gauges" {
  use_sample()
  set_1040_area("180")
  edit_file("gauges.csv", "Ferny Ford,F1,", "Ferny Ford,F1,19")
  expect notice_on(screen_of(loaded(), [])) is none
}

test "a notice names a mark that matches nothing, and doesn't blame the areas" {
  use_sample()
  name_mark("Ice")
  screen = screen_of(loaded(), [])
  expect notice_on(screen) == mark_words(1, "Ice") + closing_words
  expect screen.contains("Check the marks")
}

test "one notice gives all four doubts, and closes on the screen that the files give" {
  use_sample()
  set_c2_area("20")
  set_1060_area("600")
  set_1040_area("150")
  name_mark("Ice")
  expect notice_on(screen_of(loaded(), []))
    == small_reach_words(1, "C2, 20.0", "C1, 60.0")
      + tie_words(1, "A4", "1060", "1050")
      + small_gauge_words(1, "1040, 150.0", "180.0")
      + mark_words(1, "Ice")
      + closing_words

  var undoubted = loaded()
  undoubted.doubts = none
  expect screen_of(loaded(), ["\r"]) == screen_of(undoubted, [])
}

test "a mouth's areas are given in full if they'd look the same" {
  use_sample()
  (area, words) = each(
    ("18.04", "18 km², but gauges above drain 18.04"),
    ("18.06", "18.0 km², but gauges above drain 18.1"),
  )
  edit_file("gauges.csv", "Ferny Ford,F1,", "Ferny Ford,F1,{area}")
  expect notice_on(screen_of(loaded(), [])) is none
  expect has_words(screen_of(loaded(), ["1025\r" + left]), "Basin {words}, so check the areas")
}

test "wherever an area is called too small, it looks smaller" (base: u32, excess: u16) {
  run_as_written()
  (low, high) = (Int(base), Int(base) + 1 + Int(excess))
  use_rows("a,Alder,b,{high}e-6\nb,Alder,,{low}e-6", "up,,a,\ndown,,b,", "up")

  (notice, screen) = (screen_of(loaded(), []), screen_of(loaded(), ["\r", "down\r"]))
  places: [(Str, Str, Str)] = [
    (notice, "First b,", "Inflow a,"),
    (notice, "First down,", "Above"),
    (screen, "Basin", "drain"),
  ]
  for (text, first, second) in places {
    expect area_after(text, first) is some(own)
      and area_after(text, second) is some(above)
      and own < above
  }
}

test "the notice gives just the doubts that the files have" (seed: u64) {
  run_as_written()
  model = model_from(seed)
  if model.gauges.is_empty() { return }
  (reach_rows, gauge_rows) = model.rows()
  use_rows(reach_rows, gauge_rows, "g0")

  var words = ""
  (small, tied) = (model.small_reaches(), model.tied_gauges())
  if small.first() is some((reach, inflow)) {
    (area, larger) = (model.reaches[reach].area, model.reaches[inflow].area)
    words.add(small_reach_words(small.size, "r{reach}, {area}.0", "r{inflow}, {larger}.0"))
  }

  if tied.first() is some((earlier, later)) {
    count = Set.of(tied.map(pair => model.gauges[pair.0].reach)).size
    words.add(tie_words(count, "r{model.gauges[earlier].reach}", "g{earlier}", "g{later}"))
  }

  if model.small_gauges().first() is some(gauge) {
    (own, above) = ("{model.id(gauge)}, {model.area(gauge)}.0", "{model.nearest_area(gauge)}.0")
    words.add(small_gauge_words(model.small_gauges().size, own, above))
  }

  expected: Text? = if words.is_empty() { none } else { words + closing_words }
  expect notice_on(screen_of(loaded(), [])) == expected
}

test "with no doubt, the gauges counted above a gauge never drain more than it does" (seed: u64) {
  run_as_written()
  model = model_from(seed, days: 8)
  if model.gauges.is_empty() { return }
  (reach_rows, gauge_rows) = model.rows()
  use_rows(reach_rows, gauge_rows, "g0")
  if loaded().doubts is not none { return }
  for gauge in model.gauge_places() {
    for day in 0..8 { expect model.counted_area(gauge, day) <= model.area(gauge) }
  }
}
