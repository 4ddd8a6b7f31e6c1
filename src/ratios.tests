const million = 1_000_000

test "a ratio compares the flows per km²" {
  expect of(5_920_000, 300 * million, 3_670_000, 180 * million) == 968
  expect of(0, 100, 2, 50) == 0 and of(-6, 100, 2, 50) == -1_500
}

test "halves are rounded away from zero" {
  expect of(3_996, 100, 2_000, 25) == 500 and of(-3_996, 100, 2_000, 25) == -500
  expect of(3_995, 100, 2_000, 25) == 499 and of(-3_995, 100, 2_000, 25) == -499
  expect of(1, 1, 2_000, 1) == 1 and of(-1, 1, 2_000, 1) == -1 and of(-1, 1, 2_001, 1) == 0
}

test "a ratio needs a reading, water from above, and a quarter to all of a basin" {
  expect of(none, 100, 2, 50) is none and of(6, 100, each(0, -1), 50) is none
  expect of(6, 0, 2, 0) is none and of(6, 1_000, 2, each(0, 249, 1_001)) is none
  expect of(6, 1_000, 2, 250) == 750 and of(6, 1_000, 2, 1_000) == 3_000
}

test "the largest flows and areas have an exact ratio" {
  most = Int.max_value()
  expect of(most, most, 1, most) == 1000 * i128(most)
  expect of(-most, most, 1000 * i128(most), most) == -1
}

test "any flows and areas can be compared" (flow: Flow, basin: Area, above: i128, area: Area) {
  _ = of(flow, basin, above, area)
}

expect Usual.of([]).median is none and Usual.of([7]).median == 7
expect Usual.of([9, 1, 5]).median == 5 and Usual.of([9, 5, 1, 7]).median == 5
expect Usual.of([3, -2, 3, 3]).median == 3

test "a day is odd only beyond one and a half times the usual ratio, or two thirds" {
  usual = Usual { median: 1_500, ratio_count: 5 }
  expect usual.judge(each(1_000, 1_500, 2_250)) == :passed
  expect usual.judge(2_251) == :high and usual.judge(each(999, 0, -3_000)) == :low
  expect usual.judge(none) == :not_judged
}

test "no day is judged with fewer than five ratios, or a median of 0 or less" {
  (few, dry) = (Usual.of([1, 1, 1, 9]), Usual.of([-5, -5, each(0, -1), 9, 9]))
  expect few.obstacle() == :too_few_ratios and dry.obstacle() == :median_not_positive
  expect each(few, dry).judge(each(-5, 1, 9)) == :not_judged
}

expect text(968) == "0.968" and text(0) == "0.000" and text(-1_234_500) == "-1234.500"
