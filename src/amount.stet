// Flows and areas, kept as whole millionths of their unit so that they add up exactly.
import decimal

const places = 6

// Millionths of a cubic metre per second. It's negative where a river runs backward.
pub type Flow = Int

// Millionths of a square kilometre.
pub type Area = Int where it >= 0

// Reads a number such as 12.5 or 1.25e1, to the nearest millionth.
pub fn read(text: Str) -> Int? {
  if decimal.read(text, places) is some(exact) { return exact }
  number = try text.to_float()
  (number * 1e6).round().to_int()
}

pub fn read_area(text: Str) -> Area? { Area.of(try read(text)) }

// Rounds to the nearest whole number, with halves away from zero.
fn divided(amount: i128, divisor: i128) -> i128 {
  half = if amount < 0 { -divisor / 2 } else { divisor / 2 }
  (amount + half) / divisor
}

fn rounded(millionths: i128, shown: decimal.Places) -> Text {
  require shown <= places

  decimal.text(divided(millionths, 10.pow(places - shown)), shown).with_commas()
}

fn in_full(millionths: i128) -> Text { rounded(millionths, places).without_trailing_zeros() }

// An amount that would round to nothing is given in full, so that only zero looks like zero.
fn text(millionths: i128, shown: decimal.Places) -> Text {
  short = rounded(millionths, shown)
  if millionths != 0 and short == rounded(0, shown) { in_full(millionths) } else { short }
}

pub fn flow_text(flow: i128) -> Text { text(flow, 3) }
pub fn area_text(area: i128) -> Text { text(area, 1) }

// Shows a mean as `flow_text` would, but rounds it only once.
pub fn mean_flow_text(total: i128, count: Int) -> Text {
  require count > 0

  thousandths = divided(total, 1000 * count)
  millionths = divided(total, count)
  if thousandths == 0 and millionths != 0 {
    in_full(millionths)
  } else {
    flow_text(1000 * thousandths)
  }
}

// For other programs to read, so it has no commas.
pub fn exact_text(amount: i128) -> Text { decimal.text(amount, places).without_trailing_zeros() }

// Gives two different areas in full, if they'd otherwise look the same.
pub fn distinct_area_texts(a: i128, b: i128) -> (Text, Text) {
  if area_text(a) == area_text(b) { (in_full(a), in_full(b)) } else { (area_text(a), area_text(b)) }
}

expect read("12.5") == 12_500_000 and read("-1.25e1") == -12_500_000
expect read("0.30000000000000004") == 300_000 and read("0.0000006") == 1
expect read(each("", "high", "1,5", "NaN", "inf", "1e300")) is none
expect read_area("0") == 0 and read_area("-1") is none
expect flow_text(1_234_567_500) == "1,234.568" and flow_text(-1_500) == "-0.002"
expect flow_text(0) == "0.000" and flow_text(400) == "0.0004" and flow_text(-1) == "-0.000001"
expect mean_flow_text(45_290_000, 6) == "7.548" and mean_flow_text(-3_000, 2) == "-0.002"
expect mean_flow_text(2_999, 2) == "0.001" and mean_flow_text(999, 2) == "0.0005"
expect mean_flow_text(-500, 3) == "-0.000167" and mean_flow_text(0, 3) == "0.000"
expect exact_text(1_200_000_000) == "1200" and exact_text(-1_234_567_890) == "-1234.56789"
expect exact_text(0) == "0" and exact_text(1) == "0.000001"
expect area_text(99_950_000) == "100.0"
expect distinct_area_texts(19_960_000, 20_040_000) == ("19.96", "20.04")
