// The dialog that lists the keys and explains the diagram.
import extra/term_ui as ui
import extra/tui { Style }
import ./app { App }

const entries: [(Str, Str)] = [
  ("any text", "find a river or a station, or go to a date"),
  ("/", "list every river and station, the largest first"),
  ("↑ ↓", "upstream and downstream along the river"),
  ("→ ←", "into the next tributary, and out to the river's mouth"),
  ("PgUp PgDn", "the largest gauge above, and the next gauge below"),
  ("Tab", "choose among the gauges above, and Enter to go there"),
  ("[ ]", "a day earlier or later"),
  ("\{ }", "30 days earlier or later"),
  ("=", "the history of this gauge or mouth, and its odd days"),
  ("*", "hide or show the rivers that have no gauges"),
  ("Ctrl-Q", "quit"),
  ("", ""),
  ("●", "a gauge"),
  ("├─╯", "a tributary, drawn above its mouth"),
  ("├─▸", "a tributary that's folded until you enter it"),
  ("├─╴", "a tributary with nothing more to show"),
  ("▼", "the outlet"),
  ("†", "one of the nearest gauges above has no reading"),
]

pub fn show(edit state: App) {
  ui.dialog("help", "Keys (Esc closes this)", width: :fixed(70), () => {
    for (key, meaning) in entries {
      ui.row(() => {
        ui.label(key, style: Style { bold: true }, width: :fixed(11))
        ui.label(meaning)
      })
    }

    if ui.is_pressed(:escape) or ui.is_pressed(:char('?')) { state.is_showing_help = false }
  })
}
