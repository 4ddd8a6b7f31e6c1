// Puts the doubts into words, for the notice and for a report's standard error.
import ./amount
import ./doubts { Doubts, SmallGauges, SmallReaches, TiedGauges }

pub const name_width = 8

// Each id begins a named line, so that wrapping doesn't split it.
pub type Line = sentence(Text) | named(Text, Text)

pub fn Line.plain_text(self) -> Text {
  match self {
    :sentence(text) => text
    :named(name, text) => name.pad_end(name_width) + text
  }
}

pub fn title(doubted: Doubts) -> Text {
  if doubted.unmatched_marks.is_empty() { return "Check the areas" }
  if doubted.is_about_areas() { "Check the areas and the marks" } else { "Check the marks" }
}

// Returns a paragraph for each doubt.
pub fn paragraphs(doubted: Doubts) -> List<List<Line>> {
  var all = List<List<Line>>()
  if doubted.small_reaches is some(small) { all.push(small_reaches(small)) }
  if doubted.tied_gauges is some(tied) { all.push(tied_gauges(tied)) }
  if doubted.small_gauges is some(small) { all.push(small_gauges(small)) }
  if not doubted.unmatched_marks.is_empty() { all.push(unmatched_marks(doubted.unmatched_marks)) }
  all
}

fn small_reaches(small: SmallReaches) -> List<Line> {
  counted = small.count.with_noun("reach is", "reaches are")
  them = if small.count == 1 { "it" } else { "them" }
  (area, larger) = amount.distinct_area_texts(small.first.area, small.inflow.area)
  [
    :sentence("{counted} smaller than a reach that flows into {them}."),
    :named("First", "{small.first.id}, {area} km²"),
    :named("Inflow", "{small.inflow.id}, {larger} km²"),
    :sentence("An area must be all the land above the reach's lower end."),
  ]
}

fn tied_gauges(tied: TiedGauges) -> List<Line> {
  counted = tied.count.with_noun("reach has", "reaches have")
  [
    :sentence(
      "{counted} gauges with the same area, or with none, "
        + "so the file's order decides which is upstream."
    ),
    :named("Reach", tied.reach.id),
    :named("Gauges", tied.earlier.id),
    :named("and", tied.later.id),
    :sentence("Giving each its own area_km2 in the gauges' file settles it."),
  ]
}

fn small_gauges(small: SmallGauges) -> List<Line> {
  counted = small.count.with_noun("gauge drains", "gauges drain")
  their = if small.count == 1 { "its" } else { "their" }
  (area, above) = amount.distinct_area_texts(small.first.area, small.above)
  [
    :sentence("{counted} less than {their} nearest gauges above do together."),
    :named("First", "{small.first.id}, {area} km²"),
    :named("Above", "{above} km²"),
    :sentence("One of those areas is wrong, or a gauge is on the wrong reach."),
  ]
}

fn unmatched_marks(marks: [Text]) -> List<Line> {
  counted = marks.size.with_noun("mark matches", "marks match")
  [
    :sentence("{counted} no cell in the flows' flow_m3s column."),
    :named("First", "\"{marks[0]}\""),  // The quotes show a stray space, or a mark that's blank.
    :sentence("Each mark needs its own --missing."),
  ]
}
