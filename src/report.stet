// A history as CSV, for --history.
import csv
import decimal
import ./amount { exact_text }
import ./flows { Flows }
import ./history { Day, History }
import ./network { Network }
import ./ratios { Verdict }
import ./sources
import ./summary

const header = "date,flow_m3s,above_m3s,unmeasured_m3s,missed_percent,gaps,stand_ins,ratio,odd\n"

table odd_cell(verdict: Verdict) -> Str {
  :not_judged => ""
  :passed     => "no"
  :high       => "high"
  :low        => "low"
}

// Passes each line to `add`.
pub fn write<E>(net: Network, readings: Flows, stop: Size, add: fn([u8]) fails E) {
  past = History.at(net, readings, stop)
  add(header)
  for day in past.days {
    feeding = sources.gaps_first(net, sources.find(net, readings, day.date, stop))
    var line = ""
    csv.add_exact_row(edit line, cells(past, day, summary.stand_ins(net, feeding)), ',', :lf)
    add(line)
  }
}

fn cells(past: History, day: Day, stand_ins: [Text]) -> List<Text> {
  [
    "{day.date}",
    day.flow.map(flow => exact_text(flow)) else "",
    day.above.map(flow => exact_text(flow)) else "",
    day.unmeasured.map(flow => exact_text(flow)) else "",
    if day.missed is :share(_, thousandths) { decimal.text(thousandths, 1) } else { "" },
    "{day.gap_count}",
    stand_ins.join("; "),
    day.ratio.map(ratio => ratios.text(ratio)) else "",
    odd_cell(past.verdict(day)),
  ]
}
