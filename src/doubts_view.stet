// The notice that the program opens with, if the files' areas or the marks are in doubt.
import extra/term_ui as ui
import extra/tui { Style }
import ./amount
import ./app { App }
import ./doubts { Doubts, SmallGauges, SmallReaches, TiedGauges }

const name_width = 8

// With more paragraphs than this, 24 rows may have no room for blank lines between them.
const most_spaced = 3

// Each id begins a named line, so that wrapping doesn't split it.
pub type Line = sentence(Text) | named(Text, Text)

pub fn Line.plain_text(self) -> Text {
  match self {
    :sentence(text) => text
    :named(name, text) => name.pad_end(name_width) + text
  }
}

pub fn show(edit state: App) {
  doubted = state.doubts else return
  all = paragraphs(doubted)
  gap: Size = if all.size <= most_spaced { 1 } else { 0 }
  ui.dialog("doubts", title(doubted), width: :fixed(76), gap: gap, () => {
    for lines in all {
      ui.column(() => for line in lines { show_line(line) })
    }

    ui.label("Enter or Esc closes this", style: Style { dim: true })

    if ui.is_pressed(:enter) or ui.is_pressed(:escape) { state.doubts = none }
  })
}

fn title(doubted: Doubts) -> Text {
  if doubted.unmatched_marks.is_empty() { return "Check the areas" }
  if doubted.is_about_areas() { "Check the areas and the marks" } else { "Check the marks" }
}

// Returns a paragraph for each doubt.
pub fn paragraphs(doubted: Doubts) -> List<List<Line>> {
  var all = List<List<Line>>()
  if doubted.small_reaches is some(small) { all.push(small_reaches(small)) }
  if doubted.tied_gauges is some(tied) { all.push(tied_gauges(tied)) }
  if doubted.small_gauges is some(small) { all.push(small_gauges(small)) }
  if not doubted.unmatched_marks.is_empty() { all.push(unmatched_marks(doubted.unmatched_marks)) }
  all
}

fn small_reaches(small: SmallReaches) -> List<Line> {
  counted = small.count.with_noun("reach is", "reaches are")
  them = if small.count == 1 { "it" } else { "them" }
  (area, larger) = amount.distinct_area_texts(small.first.area, small.inflow.area)
  [
    :sentence("{counted} smaller than a reach that flows into {them}."),
    :named("First", "{small.first.id}, {area} km²"),
    :named("Inflow", "{small.inflow.id}, {larger} km²"),
    :sentence("An area must be all the land above the reach's lower end."),
  ]
}

fn tied_gauges(tied: TiedGauges) -> List<Line> {
  counted = tied.count.with_noun("reach has", "reaches have")
  [
    :sentence(
      "{counted} gauges with the same area, or with none, "
        + "so the file's order decides which is upstream."
    ),
    :named("Reach", tied.reach.id),
    :named("Gauges", tied.earlier.id),
    :named("and", tied.later.id),
    :sentence("Giving each its own area_km2 in the gauges' file settles it."),
  ]
}

fn small_gauges(small: SmallGauges) -> List<Line> {
  counted = small.count.with_noun("gauge drains", "gauges drain")
  their = if small.count == 1 { "its" } else { "their" }
  (area, above) = amount.distinct_area_texts(small.first.area, small.above)
  [
    :sentence("{counted} less than {their} nearest gauges above do together."),
    :named("First", "{small.first.id}, {area} km²"),
    :named("Above", "{above} km²"),
    :sentence("One of those areas is wrong, or a gauge is on the wrong reach."),
  ]
}

fn unmatched_marks(marks: [Text]) -> List<Line> {
  counted = marks.size.with_noun("mark matches", "marks match")
  [
    :sentence("{counted} no cell in the flows' flow_m3s column."),
    :named("First", "\"{marks[0]}\""),  // The quotes show a stray space, or a mark that's blank.
    :sentence("Each mark needs its own --missing."),
  ]
}

fn show_line(line: Line) {
  match line {
    :sentence(text) => ui.text(text)
    :named(name, text) => ui.row(height: :fit, () => {
      ui.label(name, style: Style { dim: true }, width: :fixed(name_width))
      ui.text(text, width: :fill)
    })
  }
}
