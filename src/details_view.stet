// The panel about the selected stop: its balance, and the gauges that make it up.
import extra/term_ui as ui
import extra/tui { Style }
import ./amount
import ./app { App }
import ./balance { Balance }
import ./moves { Move }
import ./sources { Source }
import ./summary

const columns = [
  ui.TableColumn { title: "Nearest gauges above" },
  ui.TableColumn { title: "m³/s", width: :fixed(11), align: :right },
  ui.TableColumn { title: "km²", width: :fixed(11), align: :right },
  ui.TableColumn { title: "", width: :fixed(22) },
]

pub fn show(edit state: App, totals: Balance, height: ui.Length) {
  stop = state.net.stops[state.cursor()]
  title = "{stop.id} {stop.title()}"
  ui.panel(title, width: :fill, height: height, padding: (1, 0), () => {
    fact("River", summary.whereabouts(state.net, stop))
    if Move.gauge_below.target(state.net, state.viewpoint) is some(below) {
      fact("Feeds", "{state.net.stops[below].id} {state.net.stops[below].title()}")
    }

    is_losing = totals.unmeasured is some(rest) and rest < 0
    fact("Flow", summary.flow(stop, totals), if is_losing { :red } else { :usual })
    fact("Basin", summary.basin(stop, totals))
    if summary.gaps(stop, totals) is some(gaps) { fact("Gaps", gaps, :yellow) }

    if totals.sources.is_empty() {
      ui.label("There's no gauge upstream.", style: Style { dim: true })
    } else {
      source_list(edit state, totals.sources)
    }
  })
}

fn fact(name: Str, text: Str, color: tui.Color = :usual) {
  ui.row(height: :fit, () => {
    ui.label(name, style: Style { dim: true }, width: :fixed(7))
    ui.text(text, style: Style { color }, width: :fill)
  })
}

fn source_list(edit state: App, feeding: [Source]) {
  state.chosen_source = ui.table_list(
    "sources",
    columns,
    feeding.size,
    state.chosen_source,
    cell: (row, column) => {
      source = feeding[row]
      text = cell_text(state, feeding, source, column)
      ui.label(text, style: Style { color: color_of(source) }, align: columns[column].align)
    },
  )

  if ui.is_pressed(:enter) {
    state.go_to(feeding[state.chosen_source].stop)
    ui.focus("diagram")
  }

  if ui.is_pressed(:escape) { ui.focus("diagram") }
}

pub fn color_of(source: Source) -> tui.Color {
  if source.flow is none { :red } else if source.stands_in_for is none { :green } else { :yellow }
}

fn cell_text(state: App, feeding: [Source], source: Source, column: Size) -> Text {
  gauge = state.net.stops[source.stop]
  indent = if source.stands_in_for is none { "" } else { "↳ " }
  match column {
    0 => "{indent}{gauge.id} {gauge.title()}"
    1 => if source.flow is some(flow) { amount.flow_text(flow) } else { "no reading" }
    2 => amount.area_text(gauge.area)
    else => remark(state, feeding, source)
  }
}

fn remark(state: App, feeding: [Source], source: Source) -> Text {
  if source.flow is not none {
    silent = source.stands_in_for else return ""
    return "stands in for {state.net.stops[silent].id}"
  }

  match sources.counted_above(state.net, feeding, source.stop) {
    0 => "no stand-in"
    count => "replaced by {count}"
  }
}
