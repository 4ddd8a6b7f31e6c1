// Names the gaps and the stand-ins on the history's chosen day.
import extra/term_ui as ui
import extra/tui { Run, Style }
import ./named_row
import ./network { Network }
import ./sources { Source }
import ./summary

const name_width = 11

// `feeding` is in the list's order. This takes two rows, or up to `most_rows` if it needs them.
pub fn show(net: Network, feeding: [Source], columns: Size, most_rows: Size) {
  (gaps, stand_ins) = (summary.gap_names(net, feeding), summary.stand_in_names(net, feeding))
  (width, rows) = (max(columns - name_width, 1), max(most_rows, 2))

  // Each is sure of half the rows, and can have any that the other leaves.
  stand_in_lines = fitted(stand_ins, width, rows - fitted(gaps, width, rows / 2).size)
  gap_lines = fitted(gaps, width, rows - stand_in_lines.size)
  style = Style { color: if gaps.is_empty() { :usual } else { :yellow } }
  show_lines("Gaps", gap_lines, style)
  show_lines("Stand-ins", stand_in_lines, style)
}

fn show_lines(name: Str, lines: [Text], style: Style) {
  for at, line in lines {
    named_row.show(if at == 0 { name } else { "" }, name_width, () => ui.label(line, style: style))
  }
}

// Returns lines with as many of the items as fit whole, and then how many more there are.
fn fitted(items: [Text], width: Size, rows: Int) -> List<Text> {
  if items.is_empty() { return ["none"] }
  var lines = List<Text>(), best: List<Text> = ["{items.size.with_commas()}, too long to name here"]
  for at, item in items {
    left = items.size - at - 1
    add_item(edit lines, if left > 0 { "{item};" } else { item }, width)
    if lines.size > rows { break }

    var ended = copy lines
    if left > 0 { add_item(edit ended, "and {left.with_commas()} more", width) }
    if ended.size <= rows { best = ended }
  }

  best
}

// An item that's longer than a line is split between its words, so that its ids stay whole.
fn add_item(edit lines: List<Text>, item: Str, width: Size) {
  if tui.display_width(item) <= width { return add_piece(edit lines, item, width) }
  for word in item.words() { add_piece(edit lines, word, width) }
}

fn add_piece(edit lines: List<Text>, piece: Str, width: Size) {
  if lines.last() is some(last) and tui.display_width("{last} {piece}") <= width {
    lines[lines.size - 1].add(" {piece}")
  } else {
    for runs in tui.wrap([Run { text: piece }], width) {
      lines.push(runs.map(run => run.text).join(""))
    }
  }
}
