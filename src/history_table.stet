// The history's rows around the chosen day.
import extra/term_ui as ui
import extra/tui { Style }
import ./amount { flow_text }
import ./history { Day, History }
import ./ratios { Verdict }
import ./summary

const headings: [Str] = ["date", "flow m³/s", "from above", "unmeasured ", "missed", "ratio", "odd"]
const least_widths: [Size] = [10, 10, 10, 11, 6, 6, 10]
const cursor_width = 2
const gap = 1
const no_figure = "–"

table verdict_text(verdict: Verdict) -> Str {
  :not_judged => "not judged"
  :passed     => "no"
  :high       => "high"
  :low        => "low"
}

pub fn show(past: History, chosen: Size) {
  ui.canvas(draw: (edit frame) => {
    (start, end) = past.window(chosen, frame.rows)
    rows = past.days[start..end].map(day => cells(past, day))
    widths: List<Size> = List.filled_by(headings.size, column => {
      max(least_widths[column], rows.map(row => tui.display_width(row[column])).max() else 0)
    })

    room = frame.columns - cursor_width
    header = lines(headings.map(heading => "{heading}"), widths, room)
    for at, line in header { frame.put(cursor_width, at, line, Style { dim: true }) }

    (first, after) = past.window(chosen, max(frame.rows / header.size - 1, 0))
    for at in first..after {
      top = (at - first + 1) * header.size
      is_odd = past.verdict(past.days[at]).is_odd
      style = Style { color: if is_odd { :red } else { :usual }, reverse: at == chosen }
      if at == chosen { frame.put(0, top, ">", Style { bold: true }) }
      for offset, line in lines(rows[at - start], widths, room) {
        frame.put(cursor_width, top + offset, line, style)
      }
    }
  })
}

fn cells(past: History, day: Day) -> List<Text> {
  gap_mark = if day.gap_count > 0 { "†" } else { " " }
  [
    "{day.date}",
    day.reading.map(flow => flow_text(flow)) else "no reading",
    day.counted_flow.map(flow => flow_text(flow)) else no_figure,
    day.unmeasured.map(flow => flow_text(flow) + gap_mark) else "{no_figure} ",
    match day.missed {
      :share(_, thousandths) => summary.percent(thousandths)
      :areas_disagree => "areas?"
      :no_area => no_figure
    },
    day.ratio.map(ratio => ratios.text(ratio)) else no_figure,
    verdict_text(past.verdict(day)),
  ]
}

// Lines the cells up in columns. Those that don't fit go on another line, so that none is cut.
fn lines(row: [Text], widths: [Size], room: Int) -> List<Text> {
  var done = List<Text>(), line = row[0].pad_end(widths[0])
  for column in 1..row.size {
    cell = row[column].pad_start(gap + widths[column])
    if tui.display_width(line + cell) > room { done.push(replace(edit line, "")) }
    line.add(cell)
  }

  done + [line]
}
