// What the screen shows, and what each key does.
import extra/term_ui as ui
import ./app { App }
import ./diagram_view

pub fn show(edit state: App) {
  balance = state.balance(state.cursor())
  basin = state.net.stops[state.net.outlet(state.cursor())]
  ui.panel("{state.day} · {basin.title()} basin", height: :fill, () => {
    diagram_view.show(state, balance.sources)
  })

  if ui.is_pressed(:char('q'), mods: :ctrl, help: "quit") { ui.quit() }
  ui.key_help()
}
