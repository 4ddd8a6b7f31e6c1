// The flow past several gauges together on a given day, such as all those that feed a bay.
import time { Date }
import ./flows { Flows }
import ./named { are_apart }
import ./network { Network }
import ./sources { Source }

pub data Total {
  counted: List<Source>,  // a stand-in's `stands_in_for` is a named gauge
  flow: i128?,            // none if no gauge is counted
  area: i128,
  gap_count: Int,
}

pub fn Total.at(net: Network, readings: Flows, day: Date, gauges: [Size]) -> Total {
  proved require are_apart(net, gauges)

  var counted = List<Source>(), gap_count = 0
  for gauge in gauges {
    if readings.on(gauge, day) is some(flow) {
      counted.push(Source { stop: gauge, flow, stands_in_for: none })
    } else {
      gap_count += 1
      counted.extend(stand_ins(net, readings, day, gauge))
    }
  }

  var flow: i128 = 0, area: i128 = 0
  for source in counted {
    flow += source.flow else panic("a gauge that's counted has a reading")
    area += net.stops[source.stop].area
  }

  Total { flow: if counted.is_empty() { none } else { flow }, counted, area, gap_count }
}

// Returns the gauges that are counted above one with no reading. They go from the diagram's bottom
// up, as the list has them under a gap.
fn stand_ins(net: Network, readings: Flows, day: Date, silent: Size) -> List<Source> {
  sources.find(net, readings, day, silent)
    .filter(source => source.flow is not none)
    .map(source => Source { ..source, stands_in_for: silent })
}
