// Draws the diagram, with each gauge's flow and its part in the selected stop's total.
import extra/term_ui as ui
import extra/tui { Frame, Style }
import ./amount
import ./app { App }
import ./basins { is_nearest }
import ./diagram { Row }
import ./source_view
import ./sources { Role, Source }

const number_width = 11
const role_width = 10

// `feeding` has the selected stop's sources.
pub fn show(state: App, feeding: [Source]) {
  ui.canvas(draw: (edit frame) => {
    muted = Style { dim: true }
    _ = put_figures(edit frame, 0, "flow m³/s", "unmeasured ", "", muted)

    all = diagram.rows(state.net, state.viewpoint)
    shown = diagram.window(all, state.cursor(), max(frame.rows - 1, 0))
    for at, row in shown { put_row(edit frame, at + 1, state, feeding, row) }

    if shown.first() is some(top) {
      above = all.partition_point(row => row.stop < top.stop)
      below = all.size - above - shown.size
      if shown.size < all.size { frame.put(2, 0, "{above} rows above, {below} below", muted) }
    }
  })
}

fn put_row(edit frame: Frame, line: Size, state: App, feeding: [Source], row: Row) {
  is_selected = row.stop == state.cursor()
  (role, color) = remark(state, feeding, row)
  is_ungauged = state.net.gauge_count(row.stop) == 0
  style = Style { color, reverse: is_selected, dim: is_ungauged and not is_selected }

  branches = row.branches()
  frame.put(0, line, if is_selected { ">" } else { " " }, Style { bold: true })
  frame.put(2, line, branches, Style { color: :blue })

  start = 3 + tui.display_width(branches)
  frame.put(start, line, " ".repeat(frame.columns), style)
  (flow, unmeasured) = figures(state, row)
  end = put_figures(edit frame, line, flow, unmeasured, role, style)
  frame.put(start, line, tui.truncate(label(state, row), max(end - start, 0)), style)
}

// The figures are placed from the right, so that a long one moves the others and isn't cut. Returns
// the column where they begin.
fn put_figures(
  edit frame: Frame,
  line: Size,
  flow: Str,
  rest: Str,
  role: Str,
  style: Style,
) -> Int {
  var text = ""
  if not flow.is_empty() {
    text = " {flow.pad_start(number_width)} {rest.pad_start(number_width)}"
  }

  text.add(" {role.pad_end(role_width)}")

  start = frame.columns - tui.display_width(text)
  frame.put(start, line, text, style)
  start
}

fn label(state: App, row: Row) -> Text {
  stop = state.net.stops[row.stop]
  count = state.net.gauge_count(row.stop)
  match row.shape {
    :gauge => "{stop.id} {stop.title()}"
    :outlet => "{stop.title()} (outlet)"
    :open => stop.title()
    :folded | :bare if count == 0 => "{stop.title()} (ungauged)"
    :folded | :bare => "{stop.title()} ({count.with_noun("gauge", "gauges")})"
  }
}

// Returns the texts for a row's flow and for the part of it that's unmeasured.
fn figures(state: App, row: Row) -> (Text, Text) {
  claim if row.shape is :gauge and state.readings.on(row.stop, state.day) is not none {
    result.1.ends_with("†") == any gauge in 0..state.net.stops.size {
      is_nearest(state.net, gauge, row.stop) and state.readings.on(gauge, state.day) is none
    }
  }

  if row.shape is not :gauge { return ("", "") }
  flow = state.readings.on(row.stop, state.day) else return ("no reading", "")
  balance = state.balance(row.stop)
  unmeasured = balance.unmeasured else panic("it has a reading")
  gap_mark = if balance.has_gap() { "†" } else { " " }
  (amount.flow_text(flow), amount.flow_text(unmeasured) + gap_mark)
}

fn remark(state: App, feeding: [Source], row: Row) -> (Text, tui.Color) {
  if row.shape is :folded {
    count = sources.counted_above(state.net, feeding, row.stop)
    if count > 0 { return ("{count} counted", :green) }
  }

  source = feeding.first_where(each => each.stop == row.stop) else return ("", :usual)
  (role_words(source.role()), source_view.color_of(source.role()))
}

table role_words(role: Role) -> Str {
  :measured             => "counted"
  :stand_in             => "stands in"
  :gap or :silent_above => ""
}
