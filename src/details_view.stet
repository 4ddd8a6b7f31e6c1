// The panel about the selected stop: its balance, and the gauges that make it up.
import extra/term_ui as ui
import extra/tui { Style }
import ./app { App }
import ./balance { Balance }
import ./moves { Move }
import ./source_view
import ./summary

pub fn show(edit state: App, totals: Balance, height: ui.Length) {
  stop = state.net.stops[state.cursor()]
  title = "{stop.id} {stop.title()}"
  ui.panel(title, width: :fill, height: height, padding: (1, 0), () => {
    fact("River", summary.whereabouts(state.net, stop))
    if Move.gauge_below.target(state.net, state.viewpoint) is some(below) {
      fact("Feeds", "{state.net.stops[below].id} {state.net.stops[below].title()}")
    }

    is_losing = totals.unmeasured is some(rest) and rest < 0
    fact("Flow", summary.flow(stop, totals), if is_losing { :red } else { :usual })
    fact("Basin", summary.basin(stop, totals))
    if summary.gaps(stop, totals) is some(gaps) { fact("Gaps", gaps, :yellow) }

    if totals.sources.is_empty() {
      ui.label("There's no gauge upstream.", style: Style { dim: true })
    } else {
      source_view.show(edit state, totals.sources)
    }
  })
}

fn fact(name: Str, text: Str, color: tui.Color = :usual) {
  ui.row(height: :fit, () => {
    ui.label(name, style: Style { dim: true }, width: :fixed(7))
    ui.text(text, style: Style { color }, width: :fill)
  })
}
