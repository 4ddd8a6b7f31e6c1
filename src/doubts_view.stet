// The notice that the program opens with, if the files' areas or the marks are in doubt.
import extra/term_ui as ui
import extra/tui { Style }
import ./app { App }
import ./doubt_words { Line, name_width, paragraphs, title }
import ./named_row

// With more paragraphs than this, 24 rows may have no room for blank lines between them.
const most_spaced = 3

pub fn show(edit state: App) {
  doubted = state.doubts else return
  all = paragraphs(doubted)
  gap: Size = if all.size <= most_spaced { 1 } else { 0 }
  ui.dialog("doubts", title(doubted), width: :fixed(76), gap: gap, () => {
    for lines in all {
      ui.column(() => for line in lines { show_line(line) })
    }

    ui.label("Enter or Esc closes this", style: Style { dim: true })

    if ui.is_pressed(:enter) or ui.is_pressed(:escape) { state.doubts = none }
  })
}

fn show_line(line: Line) {
  match line {
    :sentence(text) => ui.text(text)
    :named(name, text) => named_row.show(name, name_width, () => ui.text(text, width: :fill))
  }
}
