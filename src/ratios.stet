// The rules for odd days: a day's ratio, the usual one, and how far from it is odd.
import big { Integer }
import decimal
import ./amount { Area, Flow }

// In thousandths.
pub type Ratio = i128

pub const least_ratio_count = 5

pub fn text(ratio: Ratio) -> Text { decimal.text(ratio, 3) }

// Compares the reading per km² of the basin with the counted gauges' flow per km² of theirs.
pub fn of(reading: Flow?, basin: Area, above: i128, counted_area: i128) -> Ratio? {
  claim (result is not none)
    == (reading is not none and above > 0 and basin > 0 and basin <= 4 * counted_area <= 4 * basin)
  claim if result is some(ratio) and reading is some(flow) {
    is_rounded(ratio, 1000 * flow * counted_area, basin * above)
  }

  // Where all the land gives water alike, the ratio is 1 whichever gauges happen to be counted.
  claim if result is some(ratio) and reading is some(flow) {
    if flow * counted_area == above * basin { ratio == 1000 }
  }

  flow = try reading
  if above <= 0 or basin == 0 or counted_area > basin or 4 * counted_area < basin { return none }

  // The products may not fit in an i128, but the ratio is at most the reading.
  top = Integer.from_i128(counted_area).mul_int(flow).mul_int(1000)
  bottom = Integer.from_i128(above).mul_int(basin)
  rounded = top.div_rounded(bottom, :half_up) else panic("the divisor is more than 0")
  rounded.to_i128() else panic("a ratio is at most the reading")
}

// Whether `whole` is the nearest whole number to top ÷ bottom, with halves away from zero.
pub spec fn is_rounded(whole: Int, top: Int, bottom: Int) -> Bool {
  excess = 2 * (whole * bottom - top)
  if top >= 0 { -bottom < excess <= bottom } else { -bottom <= excess < bottom }
}

// What the days are judged against.
pub data Usual { median: Ratio?, ratio_count: Size }

pub fn Usual.of(all: [Ratio]) -> Usual {
  claim result.ratio_count == all.size and (result.median is none) == all.is_empty()
  claim if result.median is some(middle) { is_median(all, middle) }

  if all.is_empty() { return Usual { median: none, ratio_count: 0 } }
  in_order = all.sorted()
  Usual { median: in_order[(all.size - 1) / 2], ratio_count: all.size }
}

// Fewer than half are below it, and at most half are above, so it's the lower of two middle ones.
pub spec fn is_median(all: [Ratio], middle: Int) -> Bool {
  2 * all.count(ratio => ratio < middle) < all.size
    and 2 * all.count(ratio => ratio > middle) <= all.size
}

pub type Obstacle = too_few_ratios | median_not_positive

// Returns why no day is judged, or none if days are.
pub fn Usual.obstacle(self) -> Obstacle? {
  if @ratio_count < least_ratio_count { return :too_few_ratios }
  if @median is some(middle) and middle > 0 { none } else { :median_not_positive }
}

pub table Verdict | is_odd: Bool {
  not_judged      | false
  passed          | false
  high            | true
  low             | true
}

pub fn Usual.judge(self, ratio: Ratio?) -> Verdict {
  claim if ratio is some(own) and @ratio_count >= 5 and @median is some(middle) and middle > 0 {
    (result is :high) == (2 * own > 3 * middle)
      and (result is :low) == (3 * own < 2 * middle)
      and result is not :not_judged
  } else {
    result is :not_judged
  }

  // A day that's just as usual is never odd, and one that's dry or runs backward never passes.
  claim if ratio == @median { not result.is_odd }
  claim if ratio is some(own) and own <= 0 { result is not :passed }

  if @obstacle() is not none { return :not_judged }
  (some(own), some(middle)) = (ratio, @median) else return :not_judged
  if 2 * own > 3 * middle { :high } else if 3 * own < 2 * middle { :low } else { :passed }
}
