// The list of the gauges that feed the selected stop, which says who stands in for whom.
import extra/term_ui as ui
import extra/tui { Style }
import ./amount
import ./app { App }
import ./network { Network }
import ./sources { Role, Source }

const figure_width = 11
const least_name_width = 6
const least_remark_width = 22
const least_gauges_shown = 3
const scrollbar_width = 1
const stand_in_indent = "↳ "
const stand_in_words = "stands in for "

pub fn show(edit state: App, feeding: [Source]) {
  ui.with_size(children: (columns, _) => {
    row_width = max(columns - scrollbar_width, 0)
    beside = remark_width(state.net, feeding, row_width)
    cells(["Nearest gauges above", "m³/s", "km²", ""], Style { bold: true }, row_width, beside)
    state.chosen_source = ui.list("sources", feeding.size, state.chosen_source, item: at => {
      source_row(state.net, feeding, feeding[at], row_width, beside)
    })
  })

  if ui.is_pressed(:enter) {
    state.go_to(feeding[state.chosen_source].stop)
    ui.focus("diagram")
  }

  if ui.is_pressed(:escape) { ui.focus("diagram") }
}

// Returns the height of the header and a few gauges with their remarks, in a list this wide.
pub fn least_height(net: Network, feeding: [Source], columns: Size) -> Size {
  has_remarks = feeding.any(source => not source.is_counted())
  is_below = has_remarks and remark_width(net, feeding, max(columns - scrollbar_width, 0)) is none
  1 + least_gauges_shown * if is_below { 2 } else { 1 }
}

// Returns none if a column of remarks would cut an id short. Each then goes below its gauge.
fn remark_width(net: Network, feeding: [Source], row_width: Size) -> Size? {
  // A letter has at least as many bytes as columns, and bytes are much quicker to count.
  var id_width: Size = 0
  for source in feeding { id_width = max(id_width, net.stops[source.stop].id.size) }

  gauge_width = tui.display_width(stand_in_indent) + id_width + least_name_width
  width = max(stand_in_words.size + id_width, least_remark_width)
  if gauge_width + 2 * (figure_width + 1) + 1 + width <= row_width { width } else { none }
}

fn source_row(net: Network, feeding: [Source], source: Source, row_width: Size, beside: Size?) {
  gauge = net.stops[source.stop]
  indent = if source.role() is :measured | :gap { "" } else { stand_in_indent }
  name = "{indent}{gauge.id} {gauge.title()}"
  flow = if source.flow is some(own) { amount.flow_text(own) } else { "no reading" }
  note = remark(net, feeding, source)

  style = Style { color: color_of(source.role()) }
  cells([name, flow, amount.area_text(gauge.area), note], style, row_width, beside)
  if beside is none and not note.is_empty() {
    ui.column(padding: (2, 0), () => ui.text(note, style: style))
  }
}

// A long figure takes its room from the name.
fn cells(texts: [Str; 4], style: Style, row_width: Size, beside: Size?) {
  [name, flow, area, note] = texts
  ui.row(width: :fixed(row_width), gap: 1, style: style, () => {
    ui.label(name, width: :fill)
    ui.label(flow.pad_start(figure_width), width: :fit)
    ui.label(area.pad_start(figure_width), width: :fit)
    if beside is some(width) { ui.label(note, width: :fixed(width)) }
  })
}

pub table color_of(role: Role) -> tui.Color {
  :measured             => :green
  :stand_in             => :yellow
  :gap or :silent_above => :red
}

fn remark(net: Network, feeding: [Source], source: Source) -> Text {
  match source.role() {
    :measured => ""
    :stand_in => stand_in_words + net.stops[source.counts_for()].id
    :gap | :silent_above => match sources.counted_above(net, feeding, source.stop) {
      0 => "no stand-in"
      count => "replaced by {count}"
    }
  }
}
