import ./fixtures { flows_from, march, sample_network, stop_of }

test "each reading is found, whatever the rows' order or repeats" (rows: List<(Bool, u8)>) {
  net = sample_network()
  var text = "3010,2026-03-05,\n", days: List<Int> = [5]
  for (is_first, draw) in rows {
    day = Int(draw % 9) + 1
    text.add(if is_first { "1010,{march(day)},{day}\n" } else { "1020,{march(day)},0\n" })
    days.push(day)
  }

  flows = flows_from(net, text)
  expect flows.first_day.day == days.min() and flows.last_day.day == days.max()
  for day in 1..=10 {
    is_listed = rows.any(((is_first, draw)) => is_first and draw % 9 + 1 == day)
    expected: Flow? = if is_listed { day * 1_000_000 } else { none }
    expect flows.on(stop_of(net, "1010"), march(day)) == expected
    expect flows.on(stop_of(net, "3010"), march(day)) is none
  }
}

test "the last stop with a reading is found, on the same day of any month" (
  rows: List<(u8, u8, Bool)>,
) {
  net = sample_network()
  gauges = net.gauge_stops().entry_list()
  dates: [Str] = ["2026-03-01", "2026-03-31", "2026-04-01", "2026-05-31", "1026-03-01"]
  var text = "3010,2026-03-05,\n"
  for (gauge, date, is_blank) in rows {
    id = gauges[gauge % gauges.size].key
    text.add("{id},{dates[date % dates.size]},{if is_blank { "" } else { "0" }}\n")
  }

  flows = flows_from(net, text)
  for day in dates.filter_map(date => Date.parse(date)) {
    var last: Size? = none
    for end in 0..=net.stops.size {
      expect flows.last_before(end, day) == last
      if flows.on(end, day) is not none { last = end }
    }
  }
}
