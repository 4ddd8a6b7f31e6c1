// The flow past several gauges together on a given day, such as all those that feed a bay.
import time { Date }
import ./basins { are_apart, is_above, is_gauge }
import ./flows { Flows }
import ./network { Network }
import ./sources { Source, area_if_counted, is_covered }

pub data Total {
  counted: List<Source>,  // from the diagram's bottom up; a stand-in is for a named gauge
  counted_flow: i128?,    // none if no gauge is counted
  counted_area: i128,
  gap_count: Int,
}

// A report comes here for every date, so it spends no time on gauges that are silent.
pub fn Total.at(net: Network, readings: Flows, day: Date, gauges: [Size]) -> Total {
  proved require are_apart(net, gauges) and gauges.is_sorted()

  // Each that's counted has its own reading. It's a named gauge, or else says which silent one it
  // stands in for.
  claim every source in result.counted { is_named_or_stands_in(net, readings, day, gauges, source) }

  // No water is counted twice.
  claim counts_once(net, result.counted)

  // No measured water is left out.
  claim every gauge in gauges { covers(net, readings, day, result.counted, gauge) }

  // The flow and the area are those of the same gauges. With none, there's no flow, and not 0.
  claim (result.counted_flow is none) == result.counted.is_empty()
  claim (result.counted_flow else 0) == result.counted.sum(source => source.flow else 0)
  claim result.counted_area == result.counted.sum(source => area_if_counted(net, source))

  claim result.gap_count == gauges.count(gauge => readings.on(gauge, day) is none)

  heard = without_silent_basins(net, readings, day, gauges)
  var counted = List<Source>(), gap_count = gauges.size
  for at, gauge in heard {
    // All that's counted so far is in an earlier gauge's basin, and the basins don't overlap.
    invariant counts_once(net, counted)
    invariant every source in counted {
      any i in 0..at { net.drainage.first[heard[i]] <= source.stop <= heard[i] }
    }

    invariant every i in 0..at { covers(net, readings, day, counted, heard[i]) }

    prove every source in counted {
      source.stop < net.drainage.first[gauge] or gauge < net.drainage.first[source.stop]
    }

    if readings.on(gauge, day) is some(flow) {
      gap_count -= 1
      counted.push(Source { stop: gauge, flow, stands_in_for: none })
    } else {
      counted.extend(find_stand_ins(net, readings, day, gauge))
    }
  }

  var flow: i128 = 0, area: i128 = 0
  for source in counted {
    flow += source.flow else panic("a gauge that's counted has a reading")
    area += net.stops[source.stop].area
  }

  counted_flow: i128? = if counted.is_empty() { none } else { flow }
  Total { counted, counted_flow, counted_area: area, gap_count }
}

pub fn Total.stand_ins(self) -> List<Source> {
  @counted.filter(source => source.role() is :stand_in)
}

// Returns the gauges that have a reading, or are silent below one that has, from the last back.
fn without_silent_basins(net: Network, readings: Flows, day: Date, gauges: [Size]) -> List<Size> {
  proved require are_apart(net, gauges) and gauges.is_sorted()
  claim are_apart(net, result) and every gauge in result { gauges.has(gauge) }
  claim every gauge in gauges {
    result.has(gauge) or is_silent_basin(net, readings, day, gauge)
  }

  claim result.count(gauge => readings.on(gauge, day) is not none)
    == gauges.count(gauge => readings.on(gauge, day) is not none)

  first = net.drainage.first
  var found = List<Size>(), left = gauges.size
  while left > 0 {
    invariant left <= gauges.size and every gauge in found { gauges[left..].has(gauge) }
    invariant every j, gauge in found {
      every i in 0..j { found[i] > gauge }
    }

    invariant every i in left..gauges.size {
      found.has(gauges[i]) or is_silent_basin(net, readings, day, gauges[i])
    }

    invariant found.count(gauge => readings.on(gauge, day) is not none)
      == gauges[left..].count(gauge => readings.on(gauge, day) is not none)

    gauge = gauges[left - 1]
    last = readings.last_before(gauge + 1, day) else break
    if last >= first[gauge] {
      found.push(gauge)
      left -= 1
    } else {
      prove every j in 0..left {
        every i in 0..j { gauges[i] < first[gauges[j]] }
      }

      next = gauges[..left].partition_point(each => first[each] <= last)
      prove every i in next..left { last < first[gauges[i]] and gauges[i] <= gauge }
      prove every i in next..left { is_silent_basin(net, readings, day, gauges[i]) }
      prove gauges[next..left].count(each => readings.on(each, day) is not none) == 0
      proof count_join(
        gauges[next..left],
        gauges[left..],
        each => readings.on(each, day) is not none,
      )
      prove gauges[next..] == gauges[next..left] + gauges[left..]
      left = next
    }
  }

  found
}

spec fn is_silent_basin(net: Network, readings: Flows, day: Date, gauge: Size) -> Bool {
  gauge < net.stops.size
    and every stop in net.drainage.first[gauge]..=gauge { readings.on(stop, day) is none }
}

// Returns the gauges that are counted above one with no reading. They go from the diagram's bottom
// up, as the list has them under a gap.
fn find_stand_ins(net: Network, readings: Flows, day: Date, silent: Size) -> List<Source> {
  require silent < net.stops.size
  claim every source in result {
    is_read(net, readings, day, source)
      and source.stands_in_for == silent
      and is_above(net, source.stop, silent)
  }

  claim counts_once(net, result)
  claim if readings.on(silent, day) is none { covers(net, readings, day, result, silent) }

  first = net.drainage.first
  var found = List<Source>(), end = silent
  while readings.last_before(end, day) is some(at) and at >= first[silent] {
    invariant every j, source in found {
      end <= first[source.stop] and every i in 0..j { source.stop < first[found[i].stop] }
    }

    invariant every passed in end..silent {
      readings.on(passed, day) is none
        or any source in found { first[source.stop] <= passed <= source.stop }
    }

    if net.stops[at].kind is not :gauge { panic("only a gauge has readings") }
    found.push(Source { stop: at, flow: readings.on(at, day), stands_in_for: silent })
    end = first[at]  // Its reading includes all the water from above it.
  }

  found
}

spec fn is_read(net: Network, readings: Flows, day: Date, source: Source) -> Bool {
  is_gauge(net, source.stop)
    and source.flow is not none
    and source.flow == readings.on(source.stop, day)
}

pub spec fn is_named_or_stands_in(
  net: Network,
  readings: Flows,
  day: Date,
  gauges: [Size],
  source: Source,
) -> Bool {
  is_read(net, readings, day, source) and match source.stands_in_for {
    some(silent) =>
      gauges.has(silent) and readings.on(silent, day) is none and is_above(net, source.stop, silent)
    none => gauges.has(source.stop)
  }
}

// Whether no gauge is repeated, or drains through another.
pub spec fn counts_once(net: Network, counted: [Source]) -> Bool {
  every i, a in counted {
    every j, b in counted {
      (i == j or a.stop != b.stop) and not is_above(net, a.stop, b.stop)
    }
  }
}

// Whether each gauge with a reading, from `gauge` up, is counted or drains through one that is.
pub spec fn covers(
  net: Network,
  readings: Flows,
  day: Date,
  counted: [Source],
  gauge: Int,
) -> Bool {
  every upper in 0..net.stops.size {
    if is_gauge(net, upper)
        and (upper == gauge or is_above(net, upper, gauge))
        and readings.on(upper, day) is not none {
      is_covered(net, counted, upper)
    }
  }
}
