// The history's chart, with a pair of bars for each day around the chosen one.
import extra/term_ui as ui
import extra/tui { Frame, Style }
import ./amount
import ./history { Day, History }
import ./ratios { Verdict }

const legend = "m³/s  █ reading  ⣿ from above  × none  [ ] chosen  · not odd  ? not judged"
const other_rows = 4  // the legend, the zero line, the marks and the dates
const day_width = 3   // a space and two bars
const days_between_dates = 4
const least_label_width = 9

// Each has the characters that fill one to four quarters of a cell.
table Series | rising: Str | hanging: Str | color: tui.Color {
  reading    | "▂▄▆█"      | "▔▀▀█"       | :blue
  above      | "⣀⣤⣶⣿"      | "⠉⠛⠿⣿"       | :green
}

fn Series.flow_on(self, day: Day) -> i128? {
  match self {
    :reading => day.reading.map(flow => i128(flow))
    :above => day.counted_flow
  }
}

table mark(verdict: Verdict) -> Str {
  :not_judged => "? "
  :passed     => "· "
  :high       => "HI"
  :low        => "LO"
}

// How many rows are above and below the zero line, and the flow that each stands for.
data Scale { up: Int, down: Int, row_flow: i128 }

fn Scale.of(days: [Day], rows: Int) -> Scale {
  require rows >= 2

  all = days.flat_map(day => Series.all.filter_map(series => series.flow_on(day)))
  (height, depth) = (max(all.max() else 0, 0), max(-(all.min() else 0), 0))
  if depth == 0 {
    return Scale { up: rows, down: 0, row_flow: share(height, rows) }
  }

  if height == 0 {
    return Scale { up: 0, down: rows, row_flow: share(depth, rows) }
  }

  // Each side has at least a row, however small its flows are.
  up = Int((2 * rows * height / (height + depth) + 1) / 2).clamp(1, rows - 1)
  Scale { up, down: rows - up, row_flow: max(share(height, up), share(depth, rows - up)) }
}

// Rounds up, so that the rows are enough for the whole flow.
fn share(flow: i128, rows: Int) -> i128 { (flow + rows - 1) / rows }

// Returns the length of a bar in quarters of a row. Only 0 has no bar.
fn Scale.quarters(self, flow: i128) -> Int {
  if flow == 0 { 0 } else { max(Int((8 * flow.abs() / @row_flow + 1) / 2), 1) }
}

// Returns the label of each row, from the top.
fn Scale.labels(self) -> List<Text> {
  List.filled_by(@up + 1 + @down, row => {
    level = @up - row
    is_end = (level == @up or level == -@down) and @row_flow > 0
    if level == 0 { "0" } else if is_end { amount.flow_text(level * @row_flow) } else { "" }
  })
}

// The bars have `bar_rows` between them, but at least one on each side of the zero line.
pub fn show(past: History, chosen: Size, bar_rows: Size) {
  rows = max(bar_rows, 2)
  ui.canvas(height: :fixed(rows + other_rows), draw: (edit frame) => {
    frame.put(0, 0, legend, Style { dim: true })

    // A long label leaves room for fewer days, which keep the same scale.
    (from, to) = past.window(chosen, days_that_fit(frame, least_label_width))
    scale = Scale.of(past.days[from..to], rows)
    labels = scale.labels()
    label_width = max(labels.map(label => label.size).max() else 0, least_label_width)
    for at, label in labels {
      axis = if at == scale.up { "┼" } else if label.is_empty() { "│" } else { "┤" }
      frame.put(0, 1 + at, "{label.pad_start(label_width)} {axis}", Style {})
    }

    (start, end) = past.window(chosen, days_that_fit(frame, label_width))
    for at in start..end {
      (day, column) = (past.days[at], label_width + 3 + day_width * (at - start))
      frame.put(column - 1, 1 + scale.up, "─", Style { dim: true })
      for series in Series.all {
        put_bar(edit frame, column + Int(series), scale, series, day)
      }

      put_mark(edit frame, column, rows + 2, past.verdict(day), at == chosen)

      date = "└{day.date}"
      if (at - start) % days_between_dates == 0 and column + date.char_count() <= frame.columns {
        frame.put(column, rows + 3, date, Style { dim: true })
      }
    }
  })
}

// The axis takes two columns, and the last day's bracket one.
fn days_that_fit(frame: Frame, label_width: Int) -> Size {
  max((frame.columns - label_width - 3) / day_width, 0)
}

fn put_bar(edit frame: Frame, column: Int, scale: Scale, series: Series, day: Day) {
  zero_row = 1 + scale.up
  flow = series.flow_on(day) else return frame.put(column, zero_row, "×", Style { bold: true })
  frame.put(column, zero_row, if flow == 0 { "0" } else { "─" }, Style { dim: flow != 0 })

  (cells, step) = if flow > 0 { (series.rising, -1) } else { (series.hanging, 1) }
  quarters = scale.quarters(flow)
  for done in 0..quarters.ceil_div(4) {
    cell = cells.char_list()[min(quarters - 4 * done, 4) - 1]
    frame.put(column, zero_row + step * (done + 1), "{cell}", Style { color: series.color })
  }
}

fn put_mark(edit frame: Frame, column: Int, row: Int, verdict: Verdict, is_chosen: Bool) {
  style = Style { color: if verdict.is_odd { :red } else { :usual }, reverse: is_chosen }
  if is_chosen {
    frame.put(column - 1, row, "[{mark(verdict)}]", style)
  } else {
    frame.put(column, row, mark(verdict), style)
  }
}
