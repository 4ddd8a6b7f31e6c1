// What the screen shows, and what each key does.
import extra/term_ui as ui
import extra/tui { Style }
import ./app { App, long_step_days }
import ./details_view
import ./diagram_view
import ./doubts_view
import ./help_view
import ./history_view
import ./search_view
import ./sources { Source }

// From this width on, the two panels go side by side.
const wide_screen = 150

// The diagram's border and header, and three of its rows.
const least_diagram_height = 6

pub fn show(edit state: App) {
  ui.intercept_keys(event => {
    state.message.clear()
    if event is :key(:char('q'), :ctrl) { ui.quit() }  // even in a dialog
    false
  })

  ui.with_size(children: (columns, rows) => panels(edit state, columns, rows))
  status_line(state)

  if ui.is_pressed(:char('[')) { state.step_days(-1) }
  if ui.is_pressed(:char(']')) { state.step_days(1) }
  if ui.is_pressed(:char('{')) { state.step_days(-long_step_days) }
  if ui.is_pressed(:char('}')) { state.step_days(long_step_days) }
  if ui.is_pressed(:char('*')) { state.toggle_ungauged() }
  if ui.is_pressed(:char('=')) { state.open_history() }
  if ui.is_pressed(:char('?')) { state.is_showing_help = true }

  // Any other character starts a search.
  ui.on_event(event => {
    match event {
      :key(:char('/'), :plain) => state.search_for("")
      :key(:char(first), :plain) => state.search_for("{first}")
      :paste(text) => state.search_for(text.words().list().join(" "))
      else => return false
    }

    ui.focus("diagram")  // It takes effect when the search closes.
    true
  })

  if state.search is not none { search_view.show(edit state) }
  if state.history is not none { history_view.show(edit state) }
  if state.is_showing_help { help_view.show(edit state) }
  if state.doubts is not none { doubts_view.show(edit state) }
}

fn panels(edit state: App, columns: Size, rows: Size) {
  balance = state.balance(state.cursor())
  if columns >= wide_screen {
    ui.row(height: :fill, () => {
      diagram_panel(edit state, balance.sources)
      details_view.show(edit state, balance, :fill)
    })
  } else {
    diagram_panel(edit state, balance.sources)
    usual = max(min(rows / 2, 12), rows / 3)
    needed = min(details_view.least_height(state, balance, columns), rows - least_diagram_height)
    details_view.show(edit state, balance, :fixed(max(usual, needed)))
  }
}

fn diagram_panel(edit state: App, feeding: [Source]) {
  basin = state.net.stops[state.net.outlet(state.cursor())]
  hidden = if state.viewpoint.hides_ungauged { " · ungauged rivers hidden" } else { "" }
  ui.panel("{state.day} · {basin.title()} basin{hidden}", width: :fill, height: :fill, () => {
    ui.control("diagram", width: :fill, height: :fill, _ => diagram_view.show(state, feeding))
    if ui.is_pressed(:up) { state.move(:upstream) }
    if ui.is_pressed(:down) { state.move(:downstream) }
    if ui.is_pressed(:right) { state.move(:into_tributary) }
    if ui.is_pressed(:left) { state.move(:out_to_mouth) }
    if ui.is_pressed(:page_up) { state.move(:gauge_above) }
    if ui.is_pressed(:page_down) { state.move(:gauge_below) }
  })
}

fn status_line(state: App) {
  if not state.message.is_empty() {
    return ui.label(state.message, style: Style { color: :yellow })
  }

  keys = if ui.has_focus("sources") {
    "type to find  ↑↓ choose  Enter go  Tab back  [ ] day  = history  ? help  ^Q quit"
  } else {
    "type to find  ↑↓ along  →← in/out  Tab list  [ ] day  = history  ? help  ^Q quit"
  }

  ui.label(keys, style: Style { dim: true })
}
