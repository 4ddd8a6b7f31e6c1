// Reads the notice of doubts off the screen, and has the words that the tests expect in it.

pub const closing_words = "Enter or Esc closes this"

// Returns the rows in the notice of doubts, with single spaces between words, or none if it isn't
// open.
fn notice_rows(screen: Str) -> List<Text>? {
  lines = screen.lines()
  top = try lines.find_where(line => line.contains("Check the "))
  var rows = List<Text>()
  for line in lines[top + 1..] {
    // The first two columns belong to the panels behind the notice.
    inside = line.char_list()[2..].map(c => "{c}").join("")
    if inside.starts_with("╰") { return rows }
    rows.push((inside.split_text("│").get(1) else "").words().list().join(" "))
  }

  panic("the notice runs off the screen")
}

// Returns the words in the notice of doubts, or none if it isn't open.
pub fn notice_on(screen: Str) -> Text? {
  (try notice_rows(screen)).filter(row => not row.is_empty()).join(" ")
}

// Returns the words in each run of the notice's rows that a blank one ends.
pub fn paragraphs_on(screen: Str) -> List<Text> {
  (notice_rows(screen) else []).join("\n").split_text("\n\n").map(run => run.replace("\n", " "))
}

pub fn small_reach_words(count: Int, reach: Str, inflow: Str) -> Text {
  (counted, them) = if count == 1 { ("1 reach is", "it") } else { ("{count} reaches are", "them") }
  "{counted} smaller than a reach that flows into {them}. "
    + "First {reach} km² Inflow {inflow} km² "
    + "An area must be all the land above the reach's lower end. "
}

pub fn tie_words(count: Int, reach: Str, earlier: Str, later: Str) -> Text {
  "{count.with_noun("reach has", "reaches have")} gauges with the same area, or with none, so the "
    + "file's order decides which is upstream. Reach {reach} Gauges {earlier} and {later} "
    + "Giving each its own area_km2 in the gauges' file settles it. "
}

pub fn small_gauge_words(count: Int, gauge: Str, above: Str) -> Text {
  counted = if count == 1 {
    "1 gauge drains less than its"
  } else {
    "{count} gauges drain less than their"
  }

  "{counted} nearest gauges above do together. First {gauge} km² Above {above} km² "
    + "One of those areas is wrong, or a gauge is on the wrong reach. "
}

pub fn mark_words(count: Int, first: Str) -> Text {
  "{count.with_noun("mark matches", "marks match")} no cell in the flows' flow_m3s column. "
    + "First \"{first}\" Each mark needs its own --missing. "
}
