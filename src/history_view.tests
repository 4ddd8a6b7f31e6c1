import time { Date }
import extra/tui
import ./fixtures { app_from, sample_app, sample_app_with, sample_flow_rows, two_gauges }
import ./model { model_from, oddness }
import ./playing {
  down, escape, has_words, left, page_down, page_up, quit, render, right, screen_after, screen_of,
  standard, up,
}

const home = "\x1b[H"
const end = "\x1b[F"

test "= shows a row for each day, with the current one chosen" {
  screen = screen_after(["1040\r="])
  expect has_words(screen, "History of 1040 Alder at Crossing")
  expect has_words(screen, "│ date flow m³/s from above unmeasured missed ratio odd │")
  expect has_words(screen, "│ 2026-03-01 5.920 3.670 2.250 40.0% 0.968 no │")
  expect has_words(screen, "│ 2026-03-02 5.720 3.550 2.170 40.0% 0.967 no │")
  expect has_words(screen, "│ 2026-03-03 14.070 8.830 5.240 40.0% 0.956 no │")
  expect has_words(screen, "│ 2026-03-04 no reading 8.170 – 57.3% – not judged │")
  expect has_words(screen, "│ 2026-03-05 4.100 6.960 -2.860 40.0% 0.353 low │")
  expect has_words(screen, "│ 2026-03-06 8.320 4.520 3.800† 47.3% 0.969 no │")
  expect has_words(screen, "│ > 2026-03-07 7.160 4.380 2.780 40.0% 0.981 no │")
  expect has_words(screen_after(["1040\r[[="]), "> 2026-03-05")
}

test "a silent gauge above doesn't make a day odd, and a day that isn't judged says so" {
  screen = screen_after(["1050\r="])
  expect has_words(screen, "13.290† 38.7% 0.968 no │") and has_words(screen, "1.529 high │")
  expect has_words(screen_after(["2030\r="]), "83.3% – not judged │")
}

test "a gauge at the top and a mouth have histories too" {
  expect has_words(screen_after(["1010\r="]), "2026-03-01 2.310 – 2.310 100.0% – not judged")
  mouth = screen_after([up + up + "="])
  expect has_words(mouth, "History of B3 Birch River")
  expect has_words(mouth, "2026-03-01 no reading 4.770 – 4.0% – not judged")
  expect has_words(mouth, "2026-03-07 no reading 2.230 – 64.0% – not judged")
}

test "the summary has the usual ratio, the odd days, and the means over the days with a reading" {
  screen = screen_after(["1040\r="])
  expect has_words(screen, "Usual ratio 0.967; 1 odd day of 6 judged.")
  expect has_words(screen, "Means over 6 days: 7.548 read, 5.318 from above, 2.230 unmeasured.")
  expect has_words(screen_after(["1050\r="]), "Usual ratio 0.983; 1 odd day of 7 judged.")
  expect has_words(screen_after(["1030\r="]), "Usual ratio 1.025; 0 odd days of 5 judged.")

  (net, readings) = two_gauges()
  lower = screen_of(App.new(net, readings), ["="])
  expect has_words(lower, "Usual ratio 1.500; 3 odd days of 9 judged.")
  expect has_words(lower, "Means over 10 days: 5.600 read, 1.800 from above, 3.800 unmeasured.")
}

// Opens the history of D, which is below U. Each has these flows from 1 March, and "-" for none.
fn history_with(upper: Str, lower: Str) -> Text {
  var rows = ""
  for (gauge, daily) in [("U", upper), ("D", lower)] {
    for at, flow in daily.words().list() {
      rows.add("{gauge},2026-03-0{at + 1},{if flow == "-" { "" } else { flow }}\n")
    }
  }

  screen_of(app_from("a,Alder,,100", "U,,a,50\nD,,a,", rows), ["="])
}

// Returns the history's words, however they're spaced and wrapped.
fn words_in(screen: Str) -> Text { screen.replace("│", "").words().list().join(" ") }

test "the summary says why no day is judged" {
  expect has_words(screen_after(["1010\r="]), "No day is judged, since none has a ratio.")
  expect has_words(
    history_with("1 1 1 1 1", "0 0 0 2 9"),
    "Usual ratio 0.000; no day is judged, since that's 0 or less.",
  )

  rows = sample_flow_rows().replace("1030,2026-03-01,1.36", "1030,2026-03-01,")
  four = screen_of(sample_app_with(rows), ["1030\r="])
  expect has_words(four, "no day is judged, since fewer than 5 have a ratio.")
  expect four.lines().count(line => line.contains("2026-03-0") and has_words(line, "not judged │"))
    == 7
}

test "the means never pass a missing flow off as 0" {
  expect has_words(screen_after([up + up + "="]), "No means, since no day has a reading.")
  expect has_words(screen_after(["1010\r="]), "7 days: 3.946 read, no flow from above, 3.946 unm")
  expect words_in(history_with("3 - 9", "4 6 -"))
    .contains("2 days: 5.000 read, 1.500 from above (no gauge counted on 1 day), 3.500 unmeasured.")
}

test "the chosen day's gaps and stand-ins are named" {
  (typed, gaps, stand_ins) = each(
    ("1040\r=", "none", "none"),
    ("1040\r=" + up, "1030", "1025 for 1030; 1020 for 1030"),
    ("1040\r=" + up + up + up, "1030", "1025 for 1030"),
    (up + up + "=", "2030", "2010 for 2030"),
  )
  screen = screen_after([typed])
  expect has_words(screen, "│ Gaps {gaps} │") and has_words(screen, "│ Stand-ins {stand_ins} │")
}

// Opens the history below `count` silent gauges, each of which has a stand-in.
fn many_gaps(count: Int, stem: Str) -> Text {
  var reach_rows = "main,Main,,90000\n", gauge_rows = "low,,main,\n", flow_rows = ""
  for at in 0..count {
    reach_rows.add("c{at},Creek,main,{2000 - at}\n")
    gauge_rows.add("{stem}g{at},,c{at},\n{stem}s{at},,c{at},1\n")
    flow_rows.add("{stem}s{at},2026-03-01,1\n")
  }

  screen_of(app_from(reach_rows, gauge_rows, flow_rows), ["="])
}

// Returns the words that follow "Gaps" and "Stand-ins".
fn names_in(screen: Str) -> (Text, Text) {
  words = words_in(screen)
  (gaps, rest) = (words.cut_text(" Gaps ").1 else "").cut_text(" Stand-ins ")
  (gaps, (rest else "").cut_text(" ↑↓").0)
}

// Whether the text has the first of the items, and then the number of the others.
fn accounts_for(text: Str, items: [Text]) -> Bool {
  named = text.count("; ")
  text == items.join("; ")
    or text == items[..named].join("; ") + "; and {(items.size - named).with_commas()} more"
}

test "names that don't fit are counted, and none is cut" {
  (count, stem) = (each(1, 2, 3, 12, 25, 26, 27, 1_200), each("", "USGS-142", "川".repeat(17)))
  (gaps, stand_ins) = names_in(many_gaps(count, stem))
  expect accounts_for(gaps, List.filled_by(count, at => "{stem}g{at}"))
  expect accounts_for(stand_ins, List.filled_by(count, at => "{stem}s{at} for {stem}g{at}"))
  expect count > 3 or tui.display_width(stem) > 8 or not (gaps + stand_ins).contains("more")
}

test "a name that's too long for the screen is still counted" {
  expect names_in(many_gaps(2, "x".repeat(200)))
    == ("2, too long to name here", "2, too long to name here")
}

fn figure(thousandths: Int?) -> Text {
  count = thousandths else return "–"
  (F64(count) / 1000.0).to_fixed(3).with_commas()
}

const model_days = 9

test "each day shows the model's figures, gaps and stand-ins" (seed: u64, choice: u8) {
  model = model_from(seed, days: model_days)
  if model.gauges.is_empty() { return }
  net = model.network()
  upward = model.places().sorted_by(each => -model.stop(net, each))
  place = upward[choice % upward.size]
  daily = List.filled_by(model_days, day => model.ratio(place, day))

  var state = App.new(net, model.readings(net, seed)), session = ui.Session.new(standard)
  state.go_to(model.stop(net, place))
  session.send_keys("=" + home)
  for day, odd in oddness(daily) {
    screen = render(edit session, edit state)
    session.send_keys(down)

    listed = model.list_order(place, day, upward)
    gaps = listed.filter(each => model.nearest(place).has(each) and model.flow(each, day) is none)
    names = [gaps.map(gap => model.id(gap)), model.stand_in_names(place, day, listed)].map(
      all => if all.is_empty() { "none" } else { all.join("; ") }
    )
    expect names_in(screen) == (names[0], names[1])

    (own, above) = (model.flow(place, day), model.above(place, day))
    (basin, gauged) = (model.area(place), model.counted_area(place, day))
    missed = (1000.0 * F64(basin - gauged) / F64(basin)).round() / 10.0
    mark = if own is none or gaps.is_empty() { "" } else { "†" }
    row: List<Text> = [
      if own is none { "no reading" } else { figure(own) },
      figure(above),
      figure(own.map(flow => flow - (above else 0))) + mark,
      if gauged > basin { "areas?" } else if basin == 0 { "–" } else { "{missed.to_fixed(1)}%" },
      figure(daily[day]).replace(",", ""),
      if odd.is_empty() { "not judged" } else { odd },
    ]
    expect has_words(screen, "│ > 2026-03-0{day + 1} {row.join(" ")} │")
  }
}

test "< and > go to an odd day, or stay and say that there's none" {
  expect has_words(screen_after(["1040\r=", each("<", "{home}>")]), "> 2026-03-05")
  (key, word) = each(("<", "earlier"), (">", "later"))
  stuck = screen_after(["1040\r=<", key])
  expect has_words(stuck, "> 2026-03-05") and has_words(stuck, "There's no {word} odd day.")
  expect not screen_after(["1040\r=<", key, up]).contains("There's no")
  expect screen_after(["1010\r=", key]).contains("no {word} odd day, since no day is judged.")
}

test "Enter goes to the chosen day, and Esc changes nothing" {
  (start, next) = (each("1040\r", "1040\r\t{down}"), each("", down, "\r"))
  expect screen_after([start, "=<<", "\r", next]) == screen_after([start, "[[", next])
  expect screen_after([start, "=<<", escape, next]) == screen_after([start, next])
}

test "no other key does anything, in the history or behind it" {
  (start, click) = (each("1050\r[", "1050\r[\t"), "\x1b[<0;10;20M\x1b[<0;10;20m")
  paste = "\x1b[200~a\x1b[201~"
  key = each("m", "/", "?", "=", "*", " ", "\t", page_up, page_down, left, right, paste, click)
  expect screen_after([start, "=", up, key]) == screen_after([start, "=", up])
  expect screen_after([start, "=", key, escape]) == screen_after([start])
}

test "Ctrl-Q quits from the history" {
  var state = sample_app(), session = ui.Session.new(standard)
  session.send_keys("=" + quit)
  _ = render(edit session, edit state)
  expect session.has_quit()
}

// 100 days from 1 January 2028, of which 10 January and 29 February are odd.
fn hundred_days() -> App {
  first = Date.of(2028, 1, 1) else panic("it's a date")
  var rows = ""
  for at in 0..100 {
    date = Date.from_day_number(first.day_number() + at)
    rows.add("U,{date},1\nD,{date},{if at == 9 or at == 59 { 9 } else { 2 }}\n")
  }

  app_from("a,Alder,,100", "U,,a,50\nD,,a,", rows)
}

test "the keys move by a day, by 30 days, to the ends and between odd days" {
  (typed, date) = each(
    (up + "[", "04-07"),
    (home + down + "]", "01-03"),
    ("\{", "03-10"),
    (home + "}}", "03-01"),
    ("\{\{\{\{", "01-01"),
    (home + end, "04-09"),
    (up + "}", "04-09"),
    ("<", "02-29"),
    ("<<", "01-10"),
    ("<<>", "02-29"),
  )
  expect has_words(screen_of(hundred_days(), ["=", typed]), "> 2028-{date}")
  expect has_words(screen_of(hundred_days(), ["=", typed, "\r"]), "2028-{date} · Alder")
}

test "a step past either end says how far the flows run" {
  screen = screen_after(["=", each(down, home + up)])
  expect screen.contains("The flows run from 2026-03-01 to 2026-03-07.")
}

test "the keys are shown there, and = is in the help and the bottom line" {
  expect screen_after(["="]).contains(keys)
  expect has_words(screen_after(["?"]), "= the history of this gauge or mouth, and its odd days")
  expect screen_after([each("", "\t")]).contains("[ ] day  = history  ? help  ^Q quit")
}

test "= is an ordinary character in a search" {
  expect screen_after(["a="]).contains("No river or station matches.")
}

test "every figure in a row is shown whole, whatever its size" {
  number = 9 * 10.pow(each(0..=12))
  state = app_from(
    "a,Alder,,2",
    "U,,a,1\nD,,a,",
    "U,2026-03-01,{number}\nD,2026-03-01,-{number}\nU,2026-03-02,1e-6\nD,2026-03-02,{number}",
  )

  (flow, twice) = (number.with_commas(), (2 * number).with_commas())
  first = words_in(screen_of(state, ["=" + up]))
  expect first.contains("> 2026-03-01 -{flow}.000 {flow}.000 -{twice}.000 50.0% -0.500 not judged")
  second = words_in(screen_of(state, ["="]))
  expect second.contains("> 2026-03-02 {flow}.000 0.000001 {flow}.000 50.0% {number / 2}")
}

test "the history can be drawn and closed on a screen of any size" (columns: u8, rows: u8) {
  size = (Int(columns), Int(rows))
  expect screen_after(["=", up, escape], size) == screen_after([], size)
}
