// The dialog that opens when the user types.
import extra/term_ui as ui
import extra/tui { Style }
import ./amount
import ./app { App }
import ./network { Network, Stop }
import ./summary

// An id may be all that tells two rivers apart, so it's only cut where it would leave no name.
const max_id_width = 40

fn columns_for(state: App) -> [ui.TableColumn; 4] {
  id_width = min(state.search?.longest_id else 0, max_id_width)
  area_width = max(amount.area_text(state.index.largest_area).size, 11)
  [
    ui.TableColumn { title: "Id", width: :fixed(id_width + 2) },
    ui.TableColumn { title: "Name", width: :weighted(4) },
    ui.TableColumn { title: "Where", width: :weighted(5) },
    ui.TableColumn { title: "km²", width: :fixed(area_width), align: :right },
  ]
}

pub fn show(edit state: App) {
  ui.dialog(
    "search",
    "Find a river, a station or a day",
    width: :percent(96),
    height: :percent(80),
    () => {
      var typed: Text = copy (state.search?.typed else "")
      is_submitted =
        ui.text_input("query", edit typed, placeholder: "mill creek, 1030 or {state.day}")
      if state.search?.typed != typed { state.search_for(typed) }

      ui.separator()
      results(edit state)
      ui.label("↑↓ choose  Enter go there  Esc cancel", style: Style { dim: true })

      if is_submitted { state.accept_search() }
      if ui.is_pressed(:escape) { state.search = none }
    },
  )
}

fn results(edit state: App) {
  columns = columns_for(state)
  edit search = state.search else return
  if search.day is some(day) {
    ui.text(if state.readings.covers(day) { "Go to {day}." } else { app.span_text(state.readings) })
    ui.spacer()
  } else if search.found.is_empty() {
    ui.text("No river or station matches.")
    ui.spacer()
  } else {
    search.chosen = ui.table_list(
      "results",
      columns,
      search.found.size,
      search.chosen,
      takes_focus: false,
      cell: (row, column) => {
        text = cell_text(state.net, state.net.stops[search.found[row]], column)
        ui.label(text, align: columns[column].align)
      },
    )

    // The columns may cut the chosen row short, so here it is in full.
    stop = state.net.stops[search.found[search.chosen]]
    ui.separator()
    ui.text("{stop.id} {stop.title()}, {summary.whereabouts(state.net, stop)}")
  }
}

fn cell_text(net: Network, stop: Stop, column: Size) -> Text {
  match column {
    0 => if stop.kind is :gauge { "● {stop.id}" } else { "~ {stop.id}" }
    1 => stop.title()
    2 => summary.whereabouts(net, stop)
    else => amount.area_text(stop.area)
  }
}
