// Compares each figure and mark on the screen with the plain model, on generated river systems.
import extra/term_ui as ui
import ./app { App }
import ./diagram
import ./model { Model, Place, day_count, model_from }
import ./playing { render }

// The screen is tall enough that nothing scrolls, and wide enough that nothing wraps.
const size = (110, 100)

// Where the cursor is, and on which day.
data Scene { model: read Model, place: Place, day: Size }

// Returns the lines inside the diagram's panel and the details', with single spaces between words.
fn panels(edit session: ui.Session, edit state: App) -> (List<Text>, List<Text>) {
  var found = List<List<Text>>()
  for line in render(edit session, edit state).lines() {
    if line.starts_with("╭") { found.push([]) }
    inside = line.strip_prefix("│") else continue
    words = inside.trim_suffix("│").words().list()
    if not words.is_empty() { found[found.size - 1].push(words.join(" ")) }
  }

  (found[0], found[1])
}

fn flow_words(litres: Int) -> Text {
  sign = if litres < 0 { "-" } else { "" }
  "{sign}{(litres.abs() / 1000).with_commas()}.{(litres.abs() % 1000).zero_pad(3)}"
}

fn share_words(part: Int, whole: Int) -> Text {
  "{((1000.0 * F64(part) / F64(whole)).round() / 10.0).to_fixed(1)}%"
}

fn Scene.counted(self) -> List<Place> { @model.counted(@place, @day) }

fn Scene.accounted(self) -> Int { @counted().sum(gauge => @model.flow(gauge, @day) else 0) }

fn Scene.gap_count(self) -> Int {
  @model.nearest(@place).count(gauge => @model.flow(gauge, @day) is none)
}

fn Scene.counted_above(self, place: Place) -> Int {
  @counted().count(gauge => @model.drains_through(gauge, place))
}

fn Scene.river_name(self, mouth: Place) -> Text {
  name = @model.reaches[@model.reach_of(mouth)].name
  if name.is_empty() { "Unnamed stream" } else { name }
}

fn Scene.river_line(self) -> Text {
  river = @model.river_of(@place) else return "River ends at an outlet"
  if @place is :mouth(_) { return "River joins {@river_name(river)}" }
  onward = @model.river_of(river).map(next => "joins {@river_name(next)}") else "outlet"
  "River on {@river_name(river)} ({@model.id(river)}, {onward})"
}

fn Scene.flow_line(self) -> Text {
  above = flow_words(@accounted())
  own = @model.flow(@place, @day) else {
    here = if @place is :gauge(_) { "no reading" } else { "not measured at the mouth" }
    if @counted().is_empty() { return "Flow {here}" }
    return "Flow {here}; {above} m³/s from gauges above"
  }

  (start, rest) = ("Flow {flow_words(own)} m³/s", own - @accounted())
  if @counted().is_empty() { return "{start}, none of it measured above" }
  if rest < 0 {
    return "{start}, which is {flow_words(-rest)} less than the {above} from gauges above"
  }

  "{start} = {above} from gauges above + {flow_words(rest)} unmeasured"
}

fn Scene.basin_line(self) -> Text {
  (whole, gauged) = (@model.area(@place), @counted().sum(gauge => @model.area(gauge)))
  start = "Basin {whole}.0 km²"
  if gauged > whole {
    return "{start}, but gauges above drain {gauged}.0, so check the areas"
  }

  if whole == 0 { return start }
  "{start}; gauges above miss {share_words(whole - gauged, whole)} of it, or {whole - gauged}.0 km²"
}

fn Scene.gaps_line(self) -> Text {
  nearest = @model.nearest(@place)
  stand_ins = @counted().count(gauge => not nearest.has(gauge))
  start = "Gaps {@gap_count()} with no reading, {stand_ins.with_noun("stand-in", "stand-ins")}"
  (whole, gauged) = (@model.area(@place), nearest.sum(gauge => @model.area(gauge)))
  if whole == 0 or gauged > whole { return start }
  "{start}; with no gaps they'd miss {share_words(whole - gauged, whole)}"
}

fn Scene.source_line(self, gauge: Place) -> Text {
  replaced = @model.replaced_by(gauge, @place)
  name = "{if replaced is none { "" } else { "↳ " }}{@model.id(gauge)} Unnamed gauge"
  area = "{@model.area(gauge)}.0"
  if @model.flow(gauge, @day) is some(flow) {
    remark = replaced.map(silent => " stands in for {@model.id(silent)}") else ""
    return "{name} {flow_words(flow)} {area}{remark}"
  }

  count = @counted_above(gauge)
  "{name} no reading {area} {if count == 0 { "no stand-in" } else { "replaced by {count}" }}"
}

// `listed` has the gauges above, in the order of their list.
fn Scene.details(self, listed: [Place]) -> List<Text> {
  var lines: List<Text> = [@river_line()]
  if @model.gauge_below(@place) is some(below) {
    lines.push("Feeds {@model.id(below)} Unnamed gauge")
  }

  lines.extend([@flow_line(), @basin_line()])
  if @gap_count() > 0 { lines.push(@gaps_line()) }
  if listed.is_empty() { return lines + ["There's no gauge upstream."] }
  lines + ["Nearest gauges above m³/s km²"] + listed.map(gauge => @source_line(gauge))
}

fn Scene.gauge_row(self, gauge: Place) -> Text {
  name = "{@model.id(gauge)} Unnamed gauge"
  flow = @model.flow(gauge, @day) else return "{name} no reading"
  there = Scene { ..self, place: gauge }
  mark = if there.gap_count() > 0 { "†" } else { "" }
  role = if not @counted().has(gauge) {
    ""
  } else if @model.nearest(@place).has(gauge) {
    " counted"
  } else {
    " stands in"
  }

  "{name} {flow_words(flow)} {flow_words(flow - there.accounted())}{mark}{role}"
}

// Returns what follows a row's branches.
fn Scene.diagram_row(self, place: Place, shape: diagram.Shape) -> Text {
  if place is :gauge(_) { return @gauge_row(place) }
  name = @river_name(place)
  if @model.river_of(place) is none { return "{name} (outlet)" }
  if shape is :open { return name }

  gauges = @model.gauge_places().count(gauge => @model.drains_through(gauge, place))
  if gauges == 0 { return "{name} (ungauged)" }
  role = if @counted_above(place) == 0 { "" } else { " {@counted_above(place)} counted" }
  "{name} ({gauges.with_noun("gauge", "gauges")}){role}"
}

// Looks at the screen from each place, and returns how many folded tributaries had gauges counted.
fn check_screens(seed: u64, day: Size, hides_ungauged: Bool) -> Int {
  model = model_from(seed, most: 24)
  if model.gauges.is_empty() { return 0 }
  net = model.network()
  places = model.places().sorted_by(place => model.stop(net, place))

  var state = App.new(net, model.readings(net, seed)), session = ui.Session.new(size), folded = 0
  state.step_days(day + 1 - day_count)
  if hides_ungauged { state.toggle_ungauged() }
  for stop, place in places {
    state.go_to(stop)
    (drawn, details) = panels(edit session, edit state)
    scene = Scene { model, place, day }
    listed = model.list_order(place, day, places.reversed())
    expect listed.size == model.listed(place, day).size
    expect details == scene.details(listed)

    rows = diagram.rows(net, state.viewpoint)
    expect drawn[1..] == rows.map(row => {
      cursor = if row.stop == stop { "> " } else { "" }
      "{cursor}{row.branches()} {scene.diagram_row(places[row.stop], row.shape)}"
    })

    // Each counted gauge is drawn, or else is in the count of a folded tributary.
    within =
      rows.filter(row => row.shape is :folded).map(row => scene.counted_above(places[row.stop]))
    expect rows.count(row => scene.counted().has(places[row.stop])) + within.sum()
      == scene.counted().size
    folded += within.count(count => count > 0)
  }

  folded
}

test "the screen has the model's figures, from each gauge and mouth" (
  seed: u64,
  is_first_day: Bool,
  hides_ungauged: Bool,
) {
  _ = check_screens(seed, if is_first_day { 0 } else { day_count - 1 }, hides_ungauged)
}

// Few generated systems have a tributary that's large enough to fold.
test "a folded tributary says how many of its gauges are counted" {
  expect check_screens(each(1, 2, 16, 19), 0, false) > 0
}
