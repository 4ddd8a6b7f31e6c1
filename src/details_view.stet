// The panel about the selected stop: its balance, and the gauges that make it up.
import extra/term_ui as ui
import extra/tui { Run, Style }
import ./app { App }
import ./balance { Balance }
import ./moves { Move }
import ./named_row
import ./source_view
import ./sources
import ./summary

const name_width = 7

data Fact { name: Text, text: Text, color: tui.Color = :usual }

pub fn show(edit state: App, balance: Balance, height: ui.Length) {
  stop = state.net.stops[state.cursor()]
  title = "{stop.id} {stop.title()}"
  ui.panel(title, width: :fill, height: height, padding: (1, 0), () => {
    for fact in facts(state, balance) {
      named_row.show(fact.name, name_width, () => {
        ui.text(fact.text, style: Style { color: fact.color }, width: :fill)
      })
    }

    if balance.sources.is_empty() {
      ui.label("There's no gauge upstream.", style: Style { dim: true })
    } else {
      source_view.show(edit state, sources.gaps_first(state.net, balance.sources))
    }
  })
}

// Returns the height at which the list has room, however long names wrap in a panel this wide.
pub fn least_height(state: App, balance: Balance, columns: Size) -> Size {
  (border, padding) = (2, 2)
  inside = max(columns - border - padding, 0)
  text_width = max(inside - name_width, 1)
  rows = facts(state, balance).sum(fact => tui.wrap([Run { text: fact.text }], text_width).size)
  if balance.sources.is_empty() { return border + rows + 1 }
  border + rows + source_view.least_height(state.net, balance.sources, inside)
}

fn facts(state: App, balance: Balance) -> List<Fact> {
  net = state.net
  stop = net.stops[state.cursor()]
  var all: List<Fact> = [Fact { name: "River", text: summary.whereabouts(net, stop) }]
  if Move.gauge_below.target(net, state.viewpoint) is some(below) {
    all.push(Fact { name: "Feeds", text: "{net.stops[below].id} {net.stops[below].title()}" })
  }

  is_losing = balance.unmeasured is some(rest) and rest < 0
  color: tui.Color = if is_losing { :red } else { :usual }
  all.push(Fact { name: "Flow", text: summary.flow(stop, balance), color })
  all.push(Fact { name: "Basin", text: summary.basin(stop, balance) })
  if summary.gaps(stop, balance) is some(text) {
    all.push(Fact { name: "Gaps", text, color: :yellow })
  }

  all
}
