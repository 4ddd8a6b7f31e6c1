// The CSV that --history and --total print.
import csv
import decimal
import ./amount { exact_text }
import ./basins { are_apart }
import ./flows { Flows }
import ./history { Day, History }
import ./network { Network }
import ./ratios { Verdict }
import ./sources { Source }
import ./summary
import ./total { Total }

const history_header =
  "date,flow_m3s,above_m3s,unmeasured_m3s,missed_percent,gaps,stand_ins,ratio,odd\n"

const total_header = "date,flow_m3s,area_km2,gaps,stand_ins\n"

table odd_cell(verdict: Verdict) -> Str {
  :not_judged => ""
  :passed     => "no"
  :high       => "high"
  :low        => "low"
}

// Passes each line to `add`.
pub fn write_history<E>(net: Network, readings: Flows, stop: Size, add: fn([u8]) fails E) {
  (past, nearest) = (History.at(net, readings, stop), basins.nearest(net, stop))
  add(history_header)
  for day in past.days {
    stand_ins: List<Source> = if day.gap_count == 0 {
      []
    } else {
      sources.gaps_first(net, Total.at(net, readings, day.date, nearest).stand_ins())
    }

    add(csv_line(history_cells(past, day, summary.stand_in_names(net, stand_ins))))
  }
}

fn history_cells(past: History, day: Day, stand_ins: [Text]) -> List<Text> {
  [
    "{day.date}",
    day.reading.map(flow => exact_text(flow)) else "",
    day.counted_flow.map(flow => exact_text(flow)) else "",
    day.unmeasured.map(flow => exact_text(flow)) else "",
    if day.missed is :share(_, thousandths) { decimal.text(thousandths, 1) } else { "" },
    "{day.gap_count}",
    stand_ins.join("; "),
    day.ratio.map(ratio => ratios.text(ratio)) else "",
    odd_cell(past.verdict(day)),
  ]
}

// Passes each line to `add`.
pub fn write_total<E>(net: Network, readings: Flows, gauges: [Size], add: fn([u8]) fails E) {
  proved require are_apart(net, gauges)

  in_order = gauges.sorted()
  ranks = Map.of_pairs(List.filled_by(gauges.size, at => (gauges[at], at)))
  add(total_header)
  for date in readings.first_day.through(readings.last_day) {
    total = Total.at(net, readings, date, in_order)
    stand_ins = total.stand_ins().sorted_by(source => ranks[source.counts_for()])
    add(csv_line([
      "{date}",
      total.counted_flow.map(flow => exact_text(flow)) else "",
      exact_text(total.counted_area),
      "{total.gap_count}",
      summary.stand_in_names(net, stand_ins).join("; "),
    ]))
  }
}

fn csv_line(cells: [Text]) -> Text {
  var line = ""
  csv.add_exact_row(edit line, cells, ',', :lf)
  line
}
