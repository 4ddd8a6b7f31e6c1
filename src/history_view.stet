// The history, which fills the screen while it's open, and its keys.
import extra/term_ui as ui
import extra/tui { Style }
import ./app { App, long_step_days }
import ./chart
import ./gaps_view
import ./history_table
import ./sources
import ./summary

const keys = "↑↓ [ ] day  \{ } 30 days  Home End  < > odd day  Enter go  Esc close  ^Q quit"

// As a dialog, it takes all the keys, and the screen behind it keeps its focus and its scrolling.
pub fn show(edit state: App) {
  stop = state.net.stops[state.cursor()]
  title = "History of {stop.id} {stop.title()}"
  ui.dialog("history", title, width: :percent(100), height: :percent(100), () => {
    ui.with_size(children: (columns, rows) => contents(state, columns, rows))
    if state.message.is_empty() {
      ui.label(keys, style: Style { dim: true })
    } else {
      ui.label(state.message, style: Style { color: :yellow })
    }

    handle_keys(edit state)
  })
}

fn contents(state: App, columns: Size, rows: Size) {
  open = state.history else return
  ui.text(summary.odd_days(open.past))
  ui.text(summary.means(open.past.sums))
  chart.show(open.past, open.chosen, rows / 4)
  history_table.show(open.past, open.chosen)

  found = sources.find(state.net, state.readings, open.past.days[open.chosen].date, open.past.stop)
  gaps_view.show(state.net, sources.gaps_first(state.net, found), columns, rows / 5)
}

fn handle_keys(edit state: App) {
  day_count = state.history?.past.days.size else return
  if ui.is_pressed(:up) or ui.is_pressed(:char('[')) { state.step_history(-1) }
  if ui.is_pressed(:down) or ui.is_pressed(:char(']')) { state.step_history(1) }
  if ui.is_pressed(:char('{')) { state.step_history(-long_step_days) }
  if ui.is_pressed(:char('}')) { state.step_history(long_step_days) }
  if ui.is_pressed(:home) { state.step_history(-day_count) }
  if ui.is_pressed(:end) { state.step_history(day_count) }
  if ui.is_pressed(:char('<')) { state.seek_odd_day(:earlier) }
  if ui.is_pressed(:char('>')) { state.seek_odd_day(:later) }
  if ui.is_pressed(:enter) { state.accept_history() }
  if ui.is_pressed(:escape) { state.history = none }
}
