// These tests run the real main on a fake terminal. Time is simulated, so waiting takes no time.
import sockets { FakeSignals }
import system { FakeDisk, FakeEnv, FakeLog, FakeStdin, FakeStdout }
import unix { FakeTerminal }
import extra/tui
import ./amount
import ./fixtures {
  flow_header, gauge_header, reach_header, sample_days, sample_gauges, sample_reaches,
}
import ./model { model_from }
import ./playing { escape, has_words, left, page_up, quit, screen_of, up }

fn disk_with_files() -> FakeDisk {
  var disk = FakeDisk.new()
  disk.files["reaches.csv"] = concat([reach_header, "a,Alder,,10\n"])
  disk.files["gauges.csv"] = concat([gauge_header, "1,Weir,a,\n"])
  disk.files["flows.csv"] = concat([flow_header, "1,2026-03-01,-8888\n"])
  disk
}

with Env = FakeEnv { vars: Map(), arguments: ["reaches.csv", "gauges.csv", "flows.csv"] },
  Fs, Disk = disk_with_files(),
  Log = FakeLog.new(),
  Signals = FakeSignals.new(),
  Stdin = FakeStdin { input: [], stays_open: true },
  Stdout, Console = FakeStdout.new(),
  Terminal = FakeTerminal.new()

test "the files are shown until Ctrl-Q, and the terminal is put back" {
  run_as_written()  // If the key were lost, the program would rightly keep running.
  Stdin.after(1s, quit)
  expect main() == 0 and Terminal.mode is :normal
  expect Stdout.out.contains("Alder") and Stdout.out.contains("Weir")
}

test "--missing names a mark for no reading" {
  run_as_written()
  Env.arguments = ["reaches.csv", "gauges.csv", "flows.csv", "--missing", "-8888"]
  Stdin.after(1s, quit)
  expect main() == 0 and Stdout.out.contains("no reading")
}

test "Ctrl-C isn't a success" {
  run_as_written()
  Stdin.after(1s, "\x03")
  expect main() == 130
}

test "the terminal is put back after SIGTERM" {
  run_as_written()
  Signals.after(1s, :term)
  _ = main()
  expect Terminal.mode is :normal and Signals.exit_signal == :term
}

test "it says so if there's no terminal" {
  Terminal.attached = false
  expect main() == 1 and Log.lines.any(line => line.contains("can't use the terminal"))
}

test "a mistake is reported with its file and line" {
  Fs.files["reaches.csv"].extend("b,Birch,b,1\n")
  expect main() == 1
  expect Log.lines == ["upstream: reaches.csv, line 3: reach b flows back into itself"]
}

test "a file that's missing is named" {
  _ = Fs.files.swap_remove("reaches.csv")
  expect main() == 1 and Log.lines == ["upstream: reaches.csv: no such file or folder"]
}

fn use_sample() {
  Fs.files["reaches.csv"] = copy sample_reaches
  Fs.files["gauges.csv"] = copy sample_gauges
  Fs.files["flows.csv"] = copy sample_days
}

fn edit_file(name: Str, before: Str, after: Str) {
  expect Fs.files[name].contains(before)
  Fs.files[name] = Fs.files[name].replace(before, after)
}

fn name_mark(mark: Str) { Env.arguments.extend(["--missing", mark]) }

// Loads the files as main does.
fn loaded() -> App { load(cli.read<Options>("upstream")) }

// Fills in line 28 of the sample's flows.
fn use_sample_with_flow(cell: Str) {
  use_sample()
  edit_file("flows.csv", "1030,2026-03-06,\n", "1030,2026-03-06,{cell}\n")
}

fn is_refused_as_mark(cell: Str) -> Bool {
  Stdin.after(1s, quit)
  main() == 1
    and Log.lines == [
      "upstream: flows.csv, line 28: \"{cell}\" is a mark for no reading, so use --missing {cell}",
    ]
}

test "a mark for no reading is refused if it isn't named" {
  run_as_written()
  cell = each("-9999", "-999.000")
  use_sample_with_flow(cell)
  expect is_refused_as_mark(cell)
}

test "naming one mark doesn't let another in" {
  run_as_written()
  use_sample_with_flow("-999.000")
  name_mark("-9999")
  expect is_refused_as_mark("-999.000")
}

test "once a mark is named, the gauges above stand in" {
  (cell, mark) = each(("-9999", "-9999"), ("-999.000", "-999"), ("-9.99e2", "-9.99e2"))
  use_sample_with_flow(cell)
  name_mark(mark)
  expect has_words(
    screen_of(loaded(), ["1040\r["]),
    "8.320 m³/s = 4.520 from gauges above + 3.800 unmeasured",
  )
}

test "any other negative flow is counted" {
  (cell, figures) = each(
    ("-99", "-95.760 from gauges above + 104.080"),
    ("-999.5", "-996.260 from gauges above + 1,004.580"),
  )
  use_sample_with_flow(cell)
  expect has_words(screen_of(loaded(), ["1040\r["]), "8.320 m³/s = {figures} unmeasured")
}

// Returns the rows in the notice of doubts, with single spaces between words, or none if it isn't
// open.
fn notice_rows(screen: Str) -> List<Text>? {
  lines = screen.lines()
  top = try lines.find_where(line => line.contains("Check the "))
  var rows = List<Text>()
  for line in lines[top + 1..] {
    // The first two columns belong to the panels behind the notice.
    inside = line.char_list()[2..].map(c => "{c}").join("")
    if inside.starts_with("╰") { return rows }
    rows.push((inside.split_text("│").get(1) else "").words().list().join(" "))
  }

  panic("the notice runs off the screen")
}

// Returns the words in the notice of doubts, or none if it isn't open.
fn notice_on(screen: Str) -> Text? {
  (try notice_rows(screen)).filter(row => not row.is_empty()).join(" ")
}

// Returns the words in each run of the notice's rows that a blank one ends.
fn paragraphs_on(screen: Str) -> List<Text> {
  (notice_rows(screen) else []).join("\n").split_text("\n\n").map(run => run.replace("\n", " "))
}

const closing_words = "Enter or Esc closes this"

fn small_reach_words(count: Int, reach: Str, inflow: Str) -> Text {
  (counted, them) = if count == 1 { ("1 reach is", "it") } else { ("{count} reaches are", "them") }
  "{counted} smaller than a reach that flows into {them}. "
    + "First {reach} km² Inflow {inflow} km² "
    + "An area must be all the land above the reach's lower end. "
}

fn tie_words(count: Int, reach: Str, earlier: Str, later: Str) -> Text {
  "{count.with_noun("reach has", "reaches have")} gauges with the same area, or with none, so the "
    + "file's order decides which is upstream. Reach {reach} Gauges {earlier} and {later} "
    + "Giving each its own area_km2 in the gauges' file settles it. "
}

fn small_gauge_words(count: Int, gauge: Str, above: Str) -> Text {
  counted = if count == 1 {
    "1 gauge drains less than its"
  } else {
    "{count} gauges drain less than their"
  }

  "{counted} nearest gauges above do together. First {gauge} km² Above {above} km² "
    + "One of those areas is wrong, or a gauge is on the wrong reach. "
}

fn mark_words(count: Int, first: Str) -> Text {
  "{count.with_noun("mark matches", "marks match")} no cell in the flows' flow_m3s column. "
    + "First \"{first}\" Each mark needs its own --missing. "
}

fn set_1040_area(area: Str) {
  edit_file("gauges.csv", "Crossing,A3,", "Crossing,A3,{area}")
}

fn set_c2_area(area: Str) {
  edit_file("reaches.csv", "C2,Cormorant River,,95", "C2,Cormorant River,,{area}")
}

fn set_1060_area(area: Str) {
  edit_file("gauges.csv", "Kingsmill,A4,", "Kingsmill,A4,{area}")
}

test "a notice names a reach that's smaller than one that flows into it" {
  use_sample()
  set_c2_area("20")
  expect notice_on(screen_of(loaded(), []))
    == small_reach_words(1, "C2, 20.0", "C1, 60.0") + closing_words
}

test "a notice names gauges whose order is left to the file" {
  use_sample()
  if each(true, false) { edit_file("gauges.csv", "area_km2", "area") } else { set_1060_area("600") }
  expect notice_on(screen_of(loaded(), [])) == tie_words(1, "A4", "1060", "1050") + closing_words
}

test "one notice gives both doubts" {
  use_sample()
  set_c2_area("20")
  edit_file("gauges.csv", "area_km2", "area")
  expect notice_on(screen_of(loaded(), []))
    == small_reach_words(1, "C2, 20.0", "C1, 60.0")
      + tie_words(1, "A4", "1060", "1050")
      + closing_words
}

test "there's no notice without a doubt, even if a reach is smaller than its inflows together" {
  use_sample()
  set_c2_area(each("95", "60", "70"))
  set_1060_area(each("", "620"))
  screen = screen_of(loaded(), [])
  expect notice_on(screen) is none and has_words(screen, "> ● 1060")
}

test "a notice names a gauge that drains less than its nearest gauges" {
  use_sample()
  (area, own, above) = each(("150", "150.0", "180.0"), ("179.99", "179.99", "180"))
  set_1040_area(area)
  expect notice_on(screen_of(loaded(), []))
    == small_gauge_words(1, "1040, {own}", above) + closing_words
}

test "equal areas are no doubt, and nor is a mouth that drains less than its gauges" {
  use_sample()
  set_1040_area("180")
  edit_file("gauges.csv", "Ferny Ford,F1,", "Ferny Ford,F1,19")
  expect notice_on(screen_of(loaded(), [])) is none
}

test "a notice names a mark that matches nothing, and doesn't blame the areas" {
  use_sample()
  name_mark("Ice")
  screen = screen_of(loaded(), [])
  expect notice_on(screen) == mark_words(1, "Ice") + closing_words
  expect screen.contains("Check the marks")
}

test "a notice about both areas and marks says so, and has a blank line after each doubt" {
  use_sample()
  set_1040_area("150")
  name_mark("Ice")
  screen = screen_of(loaded(), [])
  expect screen.contains(" Check the areas and the marks ─")
  expect paragraphs_on(screen) == [
    small_gauge_words(1, "1040, 150.0", "180.0").trim(),
    mark_words(1, "Ice").trim(),
    closing_words,
  ]
}

test "one notice gives all four doubts, and closes on the screen that the files give" {
  use_sample()
  set_c2_area("20")
  set_1060_area("600")
  set_1040_area("150")
  name_mark("Ice")
  expect notice_on(screen_of(loaded(), []))
    == small_reach_words(1, "C2, 20.0", "C1, 60.0")
      + tie_words(1, "A4", "1060", "1050")
      + small_gauge_words(1, "1040, 150.0", "180.0")
      + mark_words(1, "Ice")
      + closing_words

  var undoubted = loaded()
  undoubted.doubts = none
  expect screen_of(loaded(), ["\r"]) == screen_of(undoubted, [])
}

test "a mouth's areas are given in full if they'd look the same" {
  use_sample()
  (area, words) = each(
    ("18.04", "18 km², but gauges above drain 18.04"),
    ("18.06", "18.0 km², but gauges above drain 18.1"),
  )
  edit_file("gauges.csv", "Ferny Ford,F1,", "Ferny Ford,F1,{area}")
  expect notice_on(screen_of(loaded(), [])) is none
  expect has_words(screen_of(loaded(), ["1025\r" + left]), "Basin {words}, so check the areas")
}

// The flows have one reading, which is `gauge`'s.
fn use_rows(reach_rows: Str, gauge_rows: Str, gauge: Str) {
  Fs.files["reaches.csv"] = concat([reach_header, reach_rows])
  Fs.files["gauges.csv"] = concat([gauge_header, gauge_rows])
  Fs.files["flows.csv"] = concat([flow_header, gauge, ",2026-03-01,1"])
}

// Returns the area that follows these words.
fn area_after(screen: Str, words: Str) -> Int? {
  rest = try screen.words().list().join(" ").cut_text("{words} ").1.map(text => "{text}")
  amount.read(rest.cut(' ').0.replace(",", ""))
}

test "wherever an area is called too small, it looks smaller" (base: u32, excess: u16) {
  run_as_written()
  (low, high) = (Int(base), Int(base) + 1 + Int(excess))
  use_rows("a,Alder,b,{high}e-6\nb,Alder,,{low}e-6", "up,,a,\ndown,,b,", "up")

  (notice, screen) = (screen_of(loaded(), []), screen_of(loaded(), ["\r", "down\r"]))
  places: [(Str, Str, Str)] = [
    (notice, "First b,", "Inflow a,"),
    (notice, "First down,", "Above"),
    (screen, "Basin", "drain"),
  ]
  for (text, first, second) in places {
    expect area_after(text, first) is some(own)
      and area_after(text, second) is some(above)
      and own < above
  }
}

test "the notice gives just the doubts that the files have" (seed: u64) {
  run_as_written()
  model = model_from(seed)
  if model.gauges.is_empty() { return }
  (reach_rows, gauge_rows) = model.rows()
  use_rows(reach_rows, gauge_rows, "g0")

  var words = ""
  (small, tied) = (model.small_reaches(), model.tied_gauges())
  if small.first() is some((reach, inflow)) {
    (area, larger) = (model.reaches[reach].area, model.reaches[inflow].area)
    words.add(small_reach_words(small.size, "r{reach}, {area}.0", "r{inflow}, {larger}.0"))
  }

  if tied.first() is some((earlier, later)) {
    count = Set.of(tied.map(pair => model.gauges[pair.0].reach)).size
    words.add(tie_words(count, "r{model.gauges[earlier].reach}", "g{earlier}", "g{later}"))
  }

  if model.small_gauges().first() is some(gauge) {
    (own, above) = ("{model.id(gauge)}, {model.area(gauge)}.0", "{model.nearest_area(gauge)}.0")
    words.add(small_gauge_words(model.small_gauges().size, own, above))
  }

  expected: Text? = if words.is_empty() { none } else { words + closing_words }
  expect notice_on(screen_of(loaded(), [])) == expected
}

test "with no doubt, the gauges counted above a gauge never drain more than it does" (seed: u64) {
  run_as_written()
  model = model_from(seed, days: 8)
  if model.gauges.is_empty() { return }
  (reach_rows, gauge_rows) = model.rows()
  use_rows(reach_rows, gauge_rows, "g0")
  if loaded().doubts is not none { return }
  for gauge in model.gauge_places() {
    for day in 0..8 { expect model.counted_area(gauge, day) <= model.area(gauge) }
  }
}

test "Enter or Esc closes the notice, and leaves the screen that opens without one" {
  use_sample()
  next = each("", up, "\t\r", "[")
  usual = screen_of(loaded(), [next])
  set_c2_area("20")
  expect screen_of(loaded(), [each("\r", escape), next]) == usual
}

test "no other key closes the notice, or does anything behind it" {
  use_sample()
  usual = screen_of(loaded(), [])
  set_c2_area("20")
  click = "\x1b[<0;10;22M\x1b[<0;10;22m"
  keys = each("m", "/", "?", "=", "[", "*", " ", "\t", up, page_up, "\x1b[200~a\x1b[201~", click)
  expect screen_of(loaded(), [keys]) == screen_of(loaded(), [])
  expect screen_of(loaded(), [keys, "\r"]) == usual
}

test "Ctrl-Q quits from the notice" {
  run_as_written()
  use_sample()
  set_c2_area("20")
  Stdin.after(1s, quit)
  expect main() == 0 and Stdout.out.contains("Inflow")
}

test "the notice can be read whole, with ids and marks of 40 columns and the longest areas" {
  (doubt_count, part) = (each(2, 3, 4), each("x", "川", "a- "))
  stem = part.repeat(39 / tui.display_width(part))
  (low, high, side, one, two) = ("{stem}1", "{stem}2", "{stem}3", "{stem}4", "{stem}5")
  (small, mark) = ("{stem}6", "{stem}7")
  (area, larger) = ("9000000000000.000001", "9000000000000.000002")
  more_gauges = if doubt_count >= 3 { "{small},,{low},\nlarge,,{high}," } else { "" }
  use_rows(
    "{low},,,{area}\n{high},,{low},{larger}\n{side},,,1",
    "{one},,{side},\n{two},,{side},\n{more_gauges}",
    one,
  )
  if doubt_count == 4 { name_mark(mark) }

  (area_shown, larger_shown) = ("9,000,000,000,000.000001", "9,000,000,000,000.000002")
  all: List<Text> = [
    small_reach_words(1, "{low}, {area_shown}", "{high}, {larger_shown}"),
    tie_words(1, side, one, two),
    small_gauge_words(1, "{small}, {area_shown}", larger_shown),
    mark_words(1, mark),
  ]
  screen = screen_of(loaded(), [])
  expect [low, high, side, one, two, small, mark][..3 + doubt_count].all(id => screen.contains(id))
  expect notice_on(screen) == all[..doubt_count].join("") + closing_words

  // A blank line follows each doubt, unless there are all four.
  if doubt_count < 4 {
    expect paragraphs_on(screen)
      == all[..doubt_count].map(words => "{words.trim()}") + [closing_words]
    expect screen.contains(" Check the areas ─")
  }
}

test "the notice can be drawn and closed on a screen of any size" (columns: u8, rows: u8) {
  run_as_written()
  use_sample()
  size = (Int(columns), Int(rows))
  usual = screen_of(loaded(), [], size)
  set_c2_area("20")
  expect screen_of(loaded(), ["\r"], size) == usual
}

const history_of_1040 = """
  date,flow_m3s,above_m3s,unmeasured_m3s,missed_percent,gaps,stand_ins,ratio,odd
  2026-03-01,5.92,3.67,2.25,40.0,0,,0.968,no
  2026-03-02,5.72,3.55,2.17,40.0,0,,0.967,no
  2026-03-03,14.07,8.83,5.24,40.0,0,,0.956,no
  2026-03-04,,8.17,,57.3,1,1025 for 1030,,
  2026-03-05,4.1,6.96,-2.86,40.0,0,,0.353,low
  2026-03-06,8.32,4.52,3.8,47.3,1,1025 for 1030; 1020 for 1030,0.969,no
  2026-03-07,7.16,4.38,2.78,40.0,0,,0.981,no

  """

// Runs main with no terminal, and with the option once for each id. Returns its exit code and what
// it printed.
fn report_of(option: Str, ids: [Str]) -> (u8, Text) {
  Terminal.attached = false
  for id in ids { Env.arguments.extend([option, id]) }
  code = main()
  (code, Stdout.out.utf8_lossy())
}

test "--history prints a gauge's rows, and needs no terminal" {
  use_sample()
  expect report_of("--history", ["1040"]) == (0, history_of_1040) and Log.lines.is_empty()
}

test "--history refuses an unknown gauge, and a mouth" {
  use_sample()
  id = each("9999", "01040", "B3")
  expect report_of("--history", [id]) == (1, "")
  expect Log.lines == ["upstream: gauge {id} isn't among the gauges"]
}

test "--history is refused if it's given twice, before the files are read" {
  if each(true, false) { use_sample() } else { Fs.files.clear() }
  expect report_of("--history", ["1040", each("1050", "1040")]) == (2, "")
  expect Log.lines.any(line => line.contains("--history was given twice"))
}

test "--history takes the gauge, where a mouth above it has the same id" {
  use_rows("1,Mill,2,4\n2,Alder,,9", "1,,2,", "1")
  expect report_of("--history", ["1"]).1.ends_with("\n2026-03-01,1,,1,100.0,0,,,\n")
}

fn logged_words() -> Text {
  Log.lines.flat_map(line => line.trim_prefix("upstream:").words().list()).join(" ") + " "
}

test "--history sends doubts to standard error, and prints the same rows" {
  use_sample()
  set_c2_area("20")
  set_1060_area("600")
  expect report_of("--history", ["1040"]) == (0, history_of_1040)
  expect logged_words()
    == small_reach_words(1, "C2, 20.0", "C1, 60.0") + tie_words(1, "A4", "1060", "1050")
}

test "--history says why a gauge that's too small has no odd days" {
  use_sample()
  set_1040_area("150")
  (code, rows) = report_of("--history", ["1040"])
  expect code == 0 and rows.contains("\n2026-03-05,4.1,6.96,-2.86,,0,,,\n")
  expect logged_words() == small_gauge_words(1, "1040, 150.0", "180.0")
}

const total_of_1040_and_2030 = """
  date,flow_m3s,area_km2,gaps,stand_ins
  2026-03-01,10.69,540,0,
  2026-03-02,10.36,540,0,
  2026-03-03,25.47,540,0,
  2026-03-04,22.96,368,1,1025 for 1040; 1010 for 1040
  2026-03-05,13.14,540,0,
  2026-03-06,14.98,540,0,
  2026-03-07,9.39,390,1,2010 for 2030

  """

test "--total prints a row for each date, and needs no terminal" {
  use_sample()
  expect report_of("--total", ["1040", "2030"]) == (0, total_of_1040_and_2030)
    and Log.lines.is_empty()
}

test "--total adds gauges in different basins" {
  use_sample()
  daily: [Str] = ["13.56", "13.2", "32.33", "42.33", "25.98", "19.11", "16.28"]
  expect report_of("--total", ["1060", "3010"]).1.lines()[1..].map(line => "{line}")
    == List.filled_by(7, at => "2026-03-0{at + 1},{daily[at]},715,0,")
}

test "--total names stand-ins in the order that their gauges were named" {
  use_sample()
  edit_file("flows.csv", "2030,2026-03-06,6.66", "2030,2026-03-06,")
  (first, second, stand_ins) = each(
    ("2030", "1030", "2020 for 2030; 2010 for 2030; 1025 for 1030; 1020 for 1030"),
    ("1030", "2030", "1025 for 1030; 1020 for 1030; 2020 for 2030; 2010 for 2030"),
  )
  expect report_of("--total", [first, second]).1.contains("\n2026-03-06,4.85,178,2,{stand_ins}\n")
}

test "--total leaves the flow blank if nothing is counted" {
  use_sample()
  expect report_of("--total", ["1020"]).1.contains("\n2026-03-03,1.4,30,0,\n2026-03-04,,0,1,\n")
}

test "--total counts a flow of 0 or less, and not one that --missing names" {
  use_sample()
  (cell, figures) =
    each(("1.69", "1.69,40,1"), ("0", "0,40,1"), ("-0.25", "-0.25,40,1"), ("-9999", ",0,2"))
  edit_file("flows.csv", "2020,2026-03-03,1.69", "2020,2026-03-03,{cell}")
  if cell == "-9999" { name_mark(cell) }
  expect report_of("--total", ["2010", "2020"]).1.contains("\n2026-03-03,{figures},\n")
}

test "a flow is taken over another row's blank or mark, whichever comes first" {
  use_sample()
  edit_file("flows.csv", "1040,2026-03-04,\n", "1040,2026-03-04,\n1040,2026-03-04,18\n")
  edit_file("flows.csv", "1040,2026-03-05,4.10\n", "1040,2026-03-05,4.10\n1040,2026-03-05,Ice\n")
  name_mark("Ice")
  (code, rows) = report_of("--total", ["1040"])
  expect rows.contains("\n2026-03-04,18,300,0,\n2026-03-05,4.1,300,0,\n")
  expect code == 0 and Log.lines.is_empty()
}

test "--total refuses an unknown gauge, and a mouth" {
  use_sample()
  id = each("9999", "B3")
  expect report_of("--total", ["1040", id]) == (1, "")
  expect Log.lines == ["upstream: gauge {id} isn't among the gauges"]
}

test "--total refuses to count water twice" {
  use_sample()
  (id, reason) = each(
    ("1040", "gauge 1040 is named twice"),
    ("1020", "gauge 1020 drains through gauge 1040"),
    ("1060", "gauge 1040 drains through gauge 1060"),
  )
  expect report_of("--total", ["1040", "3010", id]) == (1, "")
  expect Log.lines == ["upstream: {reason}, so its water would be counted twice"]
}

test "a total and a history can't be asked for together" {
  use_sample()
  Env.arguments.extend(["--history", "1040"])
  expect report_of("--total", ["1040"]) == (2, "")
  expect Log.lines.any(line => line.contains("--total and --history can't be used together"))
}

test "a report that's refused gives its reason, and no doubt" {
  use_sample()
  set_1040_area("150")
  (outcome, reason) = if each(true, false) {
    (
      report_of("--total", ["1040", "1030"]),
      "gauge 1030 drains through gauge 1040, so its water would be counted twice",
    )
  } else {
    (report_of("--history", ["9999"]), "gauge 9999 isn't among the gauges")
  }

  expect outcome == (1, "") and Log.lines == ["upstream: {reason}"]
}

test "a report that can't be printed fails, and says which it was" {
  use_sample()
  Stdout.flush.answer_next(:failed(:full))
  (code, name) = if each(true, false) {
    (report_of("--history", ["1040"]).0, "history")
  } else {
    (report_of("--total", ["1040"]).0, "total")
  }

  expect code == 1
  expect Log.lines == ["upstream: can't print the {name}: standard output: the disk is full"]
}

test "--total sends doubts to standard error, and prints the same rows" {
  use_sample()
  set_c2_area("20")
  expect report_of("--total", ["1040", "2030"]) == (0, total_of_1040_and_2030)
  expect logged_words() == small_reach_words(1, "C2, 20.0", "C1, 60.0")
}

test "--total tells of a gauge that's too large for the one below it" {
  use_sample()
  edit_file("gauges.csv", "Eastwick,B3,240", "Eastwick,B3,2400")
  (code, rows) = report_of("--total", ["1040", "2030"])
  expect code == 0 and rows.contains("\n2026-03-01,10.69,2700,0,\n")
  expect logged_words() == small_gauge_words(1, "1050, 600.0", "2,700.0")
}

test "of two gauges that are too small, the first in the file is named" {
  use_sample()
  edit_file("gauges.csv", "Eastwick,B3,240", "Eastwick,B3,2400")
  set_1040_area("150")
  expect report_of("--total", ["1040", "2030"]).0 == 0
  expect logged_words() == small_gauge_words(2, "1040, 150.0", "180.0")
}

// Puts -99 in 1040's blank for 4 March, and returns the total's row for that day.
fn marked_total(marks: [Str]) -> Text {
  use_sample()
  edit_file("flows.csv", "1040,2026-03-04,\n", "1040,2026-03-04,-99\n")
  for mark in marks { name_mark(mark) }
  (code, rows) = report_of("--total", ["1040"])
  expect code == 0
  rows.lines()[4]
}

const stood_in_row = "2026-03-04,8.17,128,1,1025 for 1040; 1010 for 1040"

test "two marks in one --missing are one mark, which is in doubt" {
  expect marked_total(["-99,-88"]) == "2026-03-04,-99,300,0,"
  expect logged_words() == mark_words(1, "-99,-88")
}

test "the marks that match nothing are counted, and the first is named" {
  expect marked_total(["-99", "-88", "Ice"]) == stood_in_row
  expect logged_words() == mark_words(2, "-88")
}

test "two marks can match the same cell" {
  expect marked_total(["-99", "-99.0"]) == stood_in_row and Log.lines.is_empty()
}

test "just the marks that match no cell are in doubt" (cells: List<u8>, marks: List<u8>) {
  run_as_written()

  // The spellings in a group are one mark.
  groups: List<List<Text>> = [
    ["-99", "-99.0", "-9.9e1"],
    ["0", "0.00"],
    ["-88"],
    ["Ice"],
    ["ice"],
    ["NA"],
    ["na"],
    [""],
  ]
  spellings = groups.flat_map(group => group)
  given = marks.first_items(4).map(draw => spellings[draw % spellings.size])

  // A word that isn't named would have the file refused. The note's column is never matched.
  written = cells.first_items(6)
    .map(draw => spellings[draw % spellings.size])
    .filter(cell => cell.lower_ascii() != "ice" or given.has(cell))
  var file = "gauge,date,flow_m3s,note\n1,2026-04-01,7,-88\n"
  for at, cell in written { file.add("1,2026-03-0{at + 1},{cell},Ice\n") }
  Fs.files["flows.csv"] = copy file.bytes

  for mark in given { name_mark(mark) }
  unmatched = given.filter(mark => {
    not groups.any(group => group.has(mark) and written.any(cell => group.has(cell)))
  })

  words = unmatched.first().map(first => mark_words(unmatched.size, first))
  expect notice_on(screen_of(loaded(), [])) == words.map(all => all + closing_words)
  expect report_of("--history", ["1"]).0 == 0 and logged_words() == (words else " ")
}
