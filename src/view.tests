import ./fixtures { app_from, sample_app, sample_app_with, sample_flow_rows }
import ./playing {
  down, escape, has_words, left, page_down, page_up, quit, render, right, screen_after, screen_of,
  standard, up,
}

const tall = (80, 50)  // The whole of the sample's diagram fits.

fn bottom_line(screen: Str) -> Text { (screen.lines().last() else "").trim() }

test "it opens on the last day at the largest gauge, with the diagram around it" {
  screen = screen_after([], tall)
  expect has_words(screen, "2026-03-07 · Alder River basin")
  expect has_words(screen, "> ● 1060 Alder at Kingsmill 14.470 0.350")
  expect has_words(screen, "● 1050 Alder at Longmead 14.120 4.730† counted")
  expect has_words(screen, "│ ● 2030 Birch at Eastwick no reading")
  expect has_words(screen, "│ ├─▸ Tarn Beck (ungauged)")
}

test "the keys move along a river, into a tributary and out again" {
  expect has_words(screen_after([up, up], tall), "> ├─╯ Birch River")
  expect has_words(screen_after([up, up, right], tall), "> │ ● 2030")
  expect has_words(screen_after([up + right + up + left + down], tall), "> ● 1050")
  expect has_words(screen_after([page_up, page_up, page_up, page_down], tall), "> ● 1040")
}

test "a key that can't go on says why, until the next one" {
  expect screen_after([page_down], tall).contains("There's no gauge downstream.")
  expect not screen_after([page_down, up], tall).contains("There's no gauge")
}

test "each way that leads nowhere has its own reason, and leaves the cursor where it is" {
  (id, row, key, reason) = each(
    ("1010", "> ● 1010", up, "There's nothing further up this river."),
    ("1010", "> ● 1010", right, "There's nothing to turn into here."),
    ("1010", "> ● 1010", page_up, "There's no gauge upstream."),
    ("A5", "> ▼ Alder River (outlet)", down, "This is the outlet."),
    ("A5", "> ▼ Alder River (outlet)", left, "This is the outlet."),
  )
  screen = screen_after(["{id}\r", key])
  expect bottom_line(screen) == reason and has_words(screen, row)
}

test "the day can be changed, within those that the flows cover" {
  expect screen_after(["[[]"], tall).contains("2026-03-06 ·")
  expect has_words(screen_after(["\{"], tall), "Alder at Kingsmill 12.040 0.390")
  expect screen_after(["\{}]"], tall).contains("The flows run from 2026-03-01 to 2026-03-07.")
}

test "a step of 30 days stops at the first day, and the next says how far the flows run" {
  (typed, date) = each(
    ("", "2026-03-07"),
    ("\{", "2026-02-05"),
    ("\{\{", "2026-01-06"),
    ("\{\{\{", "2025-12-31"),
    ("\{\{\{\{", "2025-12-31"),
    ("\{\{\{\{}", "2026-01-30"),
  )
  screen = screen_of(sample_app_with(sample_flow_rows() + "1010,2025-12-31,2\n"), [typed])
  expect screen.contains("{date} · Alder River basin")
  expect (bottom_line(screen) == "The flows run from 2025-12-31 to 2026-03-07.")
    == (typed == "\{\{\{\{")
}

test "the diagram marks the gauges that are counted, and those that stand in" {
  screen = screen_after([up], tall)
  expect has_words(screen, "Alder at Crossing 7.160 2.780 counted")
  expect has_words(screen, "Birch at Stonebridge 2.230 2.230 stands in")
  expect not has_words(screen, "Alder at Highfell 2.750 2.750 counted")
}

test "* hides the ungauged rivers, and shows them again" {
  expect not screen_after(["*"], tall).contains("Dry Gulch")
    and screen_after(["**"], tall).contains("Dry Gulch")
}

test "the diagram says how many rows are out of view, and whether ungauged rivers are hidden" {
  expect has_words(screen_after([]), "│ 10 rows above, 0 below")
  hidden = screen_after(["*"])
  expect hidden.contains(" 2026-03-07 · Alder River basin · ungauged rivers hidden ─")
  expect has_words(hidden, "│ 6 rows above, 0 below")
}

test "the panels are side by side from 150 columns on" {
  (columns, corners) = each((149, "╭; ╭"), (150, "╭╭"))
  tops = screen_after([], (columns, 24)).lines().filter(line => line.contains("╭"))
  expect tops.map(line => "╭".repeat(line.count("╭"))).join("; ") == corners
}

test "a substitution is shown in full on a standard terminal" {
  screen = screen_after([up])
  expect has_words(screen, "Flow 14.120 m³/s = 9.390 from gauges above + 4.730 unmeasured")
  expect has_words(screen, "Basin 600.0 km²; gauges above miss 35.0% of it, or 210.0 km²")
  expect has_words(screen, "2030 Birch at Eastwick no reading 240.0 replaced by 1")
  expect has_words(screen, "↳ 2020 Mill Creek at Hopton no reading 40.0 no stand-in")
  expect has_words(screen, "↳ 2010 Birch at Stonebridge 2.230 90.0 stands in for 2030")
}

// Three gauges down one river, of which the middle one has no reading. It opens at the lowest.
fn substitution(stand_in: Str, silent: Str) -> App {
  app_from(
    "a,Clackamas,,2500",
    "{stand_in},Oak Grove,a,140\n{silent},Oregon City,a,2400\nlow,,a,",
    "{stand_in},2026-03-01,4",
  )
}

test "a stand-in names the gauge that it replaces in full" {
  screen = screen_of(substitution("USGS-14209000", "USGS-14211010"), [], (each(80, 150, 240), 24))
  expect has_words(screen, "stands in for USGS-14211010")
  expect has_words(screen, "↳ USGS-14209000") and has_words(screen, "replaced by 1")
}

test "ids of up to 40 columns are never cut in the list, at any size of screen" {
  size = each(standard, (149, 24), (150, 24), (240, 60))
  letter = each("x", "川")
  for count in 0..=39 / tui.display_width(letter) {
    (stand_in, silent) = (letter.repeat(count) + "1", letter.repeat(count) + "2")
    screen = screen_of(substitution(stand_in, silent), [], size)
    expect has_words(screen, "↳ {stand_in} ")
    expect has_words(screen, "stands in for {silent}")
    expect has_words(screen, "│ {silent} ") and has_words(screen, "replaced by 1")
  }
}

test "names that wrap don't crowd the stand-ins off a standard terminal" {
  (river, trunk) =
    ("North Fork of the Middle Fork Willamette River", "Middle Fork Willamette River")
  station = "MIDDLE FORK WILLAMETTE RIVER BELOW NORTH FORK, NEAR OAKRIDGE, OR"
  more = " (and more)".repeat(each(0, 6))
  state = app_from(
    "23751940,{river}{more},b,637\nb,{trunk}{more},,2400",
    "USGS-1,,23751940,\nUSGS-2,,23751940,\nUSGS-3,,23751940,\n"
      + "USGS-14148000,\"{station}{more}\",b,",
    "USGS-1,2026-03-01,4\nUSGS-3,2026-03-01,5",
  )
  screen = screen_of(state, [page_up])
  expect has_words(screen, "stands in for USGS-2") and has_words(screen, "> │ ● USGS-3")
  expect has_words(screen, "(23751940,") and has_words(screen, "with no gaps they'd miss 0.0%")
}

// The same as `substitution`, but seen from a gauge that feeds another, which takes one more row.
fn screen_above_a_gauge(stand_in: Str, silent: Str, size: (Int, Int)) -> Text {
  state = app_from(
    "a,Clackamas,,2500",
    "{stand_in},Oak Grove,a,140\n{silent},Oregon City,a,2400\nlow,,a,2450\nlowest,,a,",
    "{stand_in},2026-03-01,4",
  )
  screen_of(state, [page_up], size)
}

test "a remark on the next row is in view at a gauge that feeds another" {
  screen = screen_above_a_gauge("USGS-394220106431500", "USGS-394220106431501", standard)
  expect has_words(screen, "stands in for USGS-394220106431501")
}

test "three gauges are in view with their remarks, whatever else takes up rows" {
  size = each(standard, (149, 24), (150, 24))
  (id, river) = ("x".repeat(each(0, 13, 14, 39)), "Clackamas" + " and more".repeat(each(0, 8)))
  state = app_from(
    "a,{river},,90\nb,Side,a,10",
    "{id}1,,b,5\n{id}2,,b,7\n{id}3,,a,50\nlow,,a,60" + each("", "\nlowest,,a,"),
    "{id}1,2026-03-01,4",
  )

  screen = screen_of(state, ["low\r"], size)
  expect has_words(screen, "│ {id}3 ") and screen.count("replaced by 1") == 2
  expect has_words(screen, "↳ {id}2 ") and has_words(screen, "↳ {id}1 ")
  expect has_words(screen, "stands in for {id}3") and has_words(screen, "> ● low")
}

// Returns the rows that are in view in the list of gauges above, with single spaces between words.
fn listed_rows(screen: Str) -> List<Text> {
  (_, below) = screen.cut_text("Nearest gauges above")
  (below else "").lines()
    .filter_map(line => line.split_text("│").get(1))
    .map(row => row.words().filter(word => word != "┃").join(" "))
    .filter(row => not row.is_empty())
}

// Returns the list's ids from top to bottom, scrolling to each.
fn listed_ids(take start: App, keys: Str) -> Text {
  var state = start, session = ui.Session.new(standard), ids = List<Text>()
  session.send_keys(keys + "\t")
  for _ in 0..10 {
    for row in listed_rows(render(edit session, edit state)) {
      ids.push_unique(row.trim_prefix("↳ ").cut(' ').0)
    }

    session.send_keys(down)
  }

  ids.join(" ")
}

// Five creeks that meet. The largest gauge has no reading on 2 March, and the next none on the 1st.
fn five_creeks() -> App {
  app_from(
    "a,Ash,m,10\nb,Beech,m,40\nc,Cedar,m,20\nd,Damson,m,50\ne,Elm,m,60\nm,Main,,200",
    "A,a,a,\nB,b,b,\nC,c,c,\nD,d,d,\nE,e,e,\nM,m,m,\nE0,e0,e,25",
    "M,2026-03-02,20\nA,2026-03-02,1\nB,2026-03-02,4\nC,2026-03-02,2\nD,2026-03-02,5\n"
      + "E0,2026-03-02,2.5\nM,2026-03-01,20\nA,2026-03-01,1\nB,2026-03-01,4\nC,2026-03-01,2\n"
      + "E,2026-03-01,6\nE0,2026-03-01,2.5",
  )
}

test "a substitution is in view, however many gauges have readings" {
  screen = screen_of(five_creeks(), [])
  expect listed_rows(screen).first_items(3).join("; ")
    == "E e no reading 60.0 replaced by 1; ↳ E0 e0 2.500 25.0 stands in for E; D d 5.000 50.0"
  expect has_words(screen, "20.000 m³/s = 14.500 from gauges above + 5.500 unmeasured")
  expect listed_ids(five_creeks(), "") == "E E0 D B C A"
}

test "a gauge with no reading and no stand-in comes before a larger one with a reading" {
  expect listed_rows(screen_of(five_creeks(), ["["]))[0] == "D d no reading 50.0 no stand-in"
  expect listed_ids(five_creeks(), "[") == "D E B C A"
}

test "the list has the gaps first, with the gauges above them, and then the largest basins" {
  expect listed_ids(sample_app(), up + "[[") == "1040 2030"
  expect listed_ids(sample_app(), up) == "2030 2020 2010 1040"
  expect listed_ids(sample_app(), up + "[[[") == "1040 1030 1025 1020 1010 2030"
}

test "Enter goes to the gauge that's shown in the chosen row" {
  expect has_words(screen_after([up + "[[["]), "no reading 300.0 replaced by 2")
  expect has_words(screen_after([up + "[[[", "\t", "\r"]), "> ● 1040")
}

// A gauge below a folded tributary, which has `count` creeks with a reading each.
fn many_counted(count: Int) -> App {
  var reach_rows = "main,Main,,90000\nside,Side,main,20000\n", gauge_rows = "low,,main,\n"
  var flow_rows = ""
  for at in 0..count {
    reach_rows.add("c{at},Creek,side,1\n")
    gauge_rows.add("g{at},,c{at},\n")
    flow_rows.add("g{at},2026-03-01,1\n")
  }

  app_from(reach_rows, gauge_rows, flow_rows)
}

test "a folded tributary's count isn't cut short" {
  expect has_words(screen_of(many_counted(120), []), "Side (120 gauges) 120 counted")
}

test "a flow of -888888, which may be a mark for a gap, isn't cut short in the list" {
  state = app_from("a,Alder,,100", "1,Up,a,40\n2,Low,a,", "1,2026-03-01,-888888")
  expect has_words(screen_of(state, []), "│ 1 Up -888,888.000 40.0")
}

test "every figure is shown whole, whatever its size, and it's the name that gives way" {
  (size, sign, zeros) = (each(standard, (150, 24)), each("", "-"), each(0..=12))
  number = 9 * 10.pow(zeros)
  name = "Alder below the old mill ".repeat(4)
  state = app_from(
    "a,Alder,,{number}",
    "1,{name},a,{number}\n2,Low,a,",
    "1,2026-03-01,{sign}{number}\n2,2026-03-01,0",
  )

  (flow, area) = ("{sign}{number.with_commas()}.000", "{number.with_commas()}.0")
  screen = screen_of(state, [page_down], size)
  expect has_words(screen, "… {flow} {flow} counted")  // in the diagram
  expect has_words(screen, "… {flow} {area} ")         // in the list
  results = screen_of(state, ["/"], size).lines().filter(line => line.contains("~ a "))
  expect has_words(results.join("\n"), " {area} ")  // in the search
}

test "a count of any size is shown whole" {
  count = each(99, 100, 1_000, 10_000)
  expect has_words(screen_of(many_counted(count), []), " {count} counted")
}

test "the search shows all of a river's id, even in wide letters" {
  state =
    app_from("荒川水系一,Arakawa,,2\n荒川水系二,Arakawa,,1", "1,,荒川水系一,", "1,2026-03-01,4")
  screen = screen_of(state, ["arakawa"])
  expect has_words(screen, "~ 荒川水系一 Arakawa") and has_words(screen, "~ 荒川水系二 Arakawa")
}

test "one long id doesn't take the names out of every search" {
  address = "http://hydrology.example/id/stations/052d0819-2a32-47df-9b99-c243c9c8235b"
  state = app_from("a,Alder,,9\nm,Mill Creek,a,3", "{address},Weir,a,", "{address},2026-03-01,1")
  expect has_words(screen_of(state, ["mill"]), "~ m Mill Creek joins Alder 3.0")
}

test "stations whose names begin alike can be told apart in the search" {
  river = "MIDDLE FORK WILLAMETTE RIVER"
  state = app_from(
    "a,{river},,3500",
    "1,{river} NEAR OAKRIDGE,a,600\n2,{river} NEAR DEXTER,a,2500\n3,Springfield,a,",
    "1,2026-03-01,1",
  )
  expect has_words(screen_of(state, ["near"]), "{river} NEAR DEXTER")
  expect has_words(screen_of(state, ["near", down]), "{river} NEAR OAKRIDGE")
}

// Returns what's inside the search's dialog, with no spaces, so that it's the same however it
// wraps.
fn dialog_letters(screen: Str) -> Text {
  screen.lines().filter_map(line => line.split_text("│").get(2)).join(" ").words().list().join("")
}

test "the search's choice can be read in full, however long the ids and names" {
  size = each(standard, (150, 24))
  (id, more) = ("x".repeat(each(1, 20, 39, 80)), " and more".repeat(each(0, 3, 6)))
  state = app_from(
    "{id}0,Alder{more},,9\n{id}1,Mill{more},{id}0,3",
    "{id}2,Weir{more},{id}1,2\nlow,,{id}0,",
    "low,2026-03-01,1",
  )

  mill = ["{id}1", "Mill{more}", "joins Alder{more}"]
  weir = ["{id}2", "Weir{more}", "on Mill{more} ({id}1, joins Alder{more})"]
  (keys, parts) = each(("/{down}{down}", mill), ("weir", weir))
  screen = screen_of(state, [keys], size)
  for part in parts {
    expect dialog_letters(screen).contains(part.replace(" ", ""))
  }

  // Its row is still in the list, with the start of its name.
  expect screen.lines().any(line => {
    (line.contains("~ x") or line.contains("● x")) and line.contains(parts[1].first_bytes(4))
  })
}

test "a gauge in the list can be visited, and then the arrows follow the river again" {
  size = each(tall, (160, 40))
  expect has_words(screen_after([up, "\t", down, down, "\r"], size), "> │ ● 2010")
  expect has_words(
    screen_after([up + "\t" + down + down + "\r" + down], size),
    "> │ ├─╯ Mill Creek",
  )
}

test "Tab gives the arrows to the list, Esc gives them back, and the bottom line says so" {
  expect bottom_line(screen_after(["1040\r", "\t"])).contains("↑↓ choose  Enter go  Tab back")
  expect has_words(screen_after(["1040\r", "\t", down]), "> ● 1040")
  expect bottom_line(screen_after(["1040\r", "\t", down, escape])).contains("↑↓ along")
  expect has_words(screen_after(["1040\r", "\t", down, escape, down]), "> ├─╯ Birch River")
}

test "the list keeps up when the day changes its length" {
  expect has_words(screen_after([up + "\t" + down + down + down + "[\r"], tall), "> │ ● 2030")
}

test "typing lists each river of a name with what it joins, and Enter goes to one" {
  screen = screen_after(["mill creek"])
  expect has_words(screen, "M2 Mill Creek joins Alder River 75.0")
  expect has_words(screen, "K1 Mill Creek joins Birch River 40.0")
  expect has_words(screen, "S1 Mill Creek joins Cormorant River 15.0")

  chosen = screen_after(["mill creek" + down + down + "\r"], tall)
  expect chosen.contains("Cormorant River basin") and has_words(chosen, "> ├─╴ Mill Creek")
}

test "after a search the arrows follow the river, wherever it began" {
  expect has_words(screen_after([each("", "\t"), "1040\r", down], tall), "> ├─╯ Birch River")
}

test "a pasted name is searched for" {
  expect has_words(screen_after(["\x1b[200~Old Dam\r\x1b[201~", "\r"], tall), "> │ ● 1020")
}

test "a search that finds nothing stays open until Esc, and changes nothing" {
  expect screen_after(["zebra[*\r"], tall).contains("No river or station matches.")
  expect screen_after(["zebra[*\r", escape], tall) == screen_after([], tall)
}

test "typing a date goes to that day, if the flows cover it" {
  expect screen_after(["2026-03-04\r"], tall).contains("2026-03-04 · Alder River basin")
  expect screen_after(["2027-03-04\r"], tall)
    .contains("The flows run from 2026-03-01 to 2026-03-07.")

  // Many stations' ids have eight digits.
  expect screen_after(["20260304"], tall).contains("No river or station matches.")
}

test "a date that's pasted with a no-break space is still a date" {
  expect screen_after(["\x1b[200~2026-03-04\u{a0}\x1b[201~", "\r"], tall)
    .contains("2026-03-04 · Alder")
}

test "Ctrl-Q quits, even during a search" {
  var state = sample_app(), session = ui.Session.new(standard)
  session.send_keys(each(quit, "q" + quit))
  _ = render(edit session, edit state)
  expect session.has_quit()
}

test "? lists the keys" {
  expect has_words(screen_after(["?"]), "▼ the outlet")
  expect screen_after(["?", each("?", escape)], tall) == screen_after([], tall)
}

test "whatever is pressed, the cursor is in view once the dialogs are closed" (choices: List<u8>) {
  keys: [Str] = [
    up,
    up,
    down,
    left,
    right,
    page_up,
    page_down,
    "\t",
    "\r",
    escape,
    "\x7f",
    "[",
    "]",
    "\{",
    "*",
    "?",
    "=",
    "<",
    "/",
    "m",
    "0",
  ]
  var state = sample_app(), session = ui.Session.new(standard)
  for choice in choices.first_items(25) {
    session.send_keys(keys[choice % keys.size])
    screen = render(edit session, edit state)
    expect state.readings.covers(state.day)
    expect state.search is not none
      or state.is_showing_help
      or screen.contains(if state.history is none { "│> " } else { "│ > 2026-03-0" })
  }
}

test "a screen of any size can be drawn" (columns: u8, rows: u8) {
  _ = screen_after([up, "?", "?mill"], (Int(columns), Int(rows)))
}
