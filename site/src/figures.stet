// Writing a fraction in decimals. Each is rounded once, from its exact value.

// Writes `value / one` with two decimals.
pub fn plain(value: Int, one: Int) -> Text {
  require value >= 0 and one > 0
  claim never panics
  claim result == as_amount(value, one)

  two_places(round(i128(value) * 100, one))
}

// Writes `value / one` as a change, with its sign and two decimals, or four if two would make it
// look like no change. One that's too small even for those is written as 0.0001.
pub fn signed(value: i128, one: Int) -> Text {
  require one > 0 and value.abs() <= i128(min(one, 100)) * Int.max_value()
  claim never panics
  claim result == as_change(value, one)
  claim shows_direction(result, value)

  if value == 0 { return "0.00" }
  sign = if value > 0 { "+" } else { "−" }
  size = value.abs()
  hundredths = round(size * 100, one)
  if hundredths > 0 { return sign + two_places(hundredths) }
  sign + four_places(max(Int(round(size * 10_000, one)), 1))
}

fn round(top: i128, bottom: Int) -> i128 {
  require 0 <= top < 1 << 100 and bottom > 0
  claim result == nearest(top, bottom)

  (top + bottom / 2) / bottom
}

fn two_places(hundredths: i128) -> Text {
  require 0 <= hundredths <= i128(Int.max_value()) * 100
  claim result == spelled(hundredths, 100, 2)
  claim hundredths == 0 or is_not_zero(result)

  "{Int(hundredths / 100).with_commas()}.{Int(hundredths % 100).zero_pad(2)}"
}

fn four_places(count: Int) -> Text {
  require 0 < count < 10_000
  claim result == spelled(count, 10_000, 4)
  claim is_not_zero(result)

  "0.{count.zero_pad(4)}"
}

// The whole number that's nearest to `top / bottom`. A half goes up.
spec fn nearest(top: Int, bottom: Int) -> Int {
  require top >= 0 and bottom > 0
  claim -bottom < 2 * (result * bottom - top) <= bottom

  (2 * top + bottom) / (2 * bottom)
}

// `count / scale`, where `scale` has as many zeros as there are `places`.
spec fn spelled(count: Int, scale: Int, places: Int) -> [u8] {
  require scale > 0

  decimal_with_commas(count / scale) + "." + zero_padded(count % scale, places)
}

pub spec fn as_amount(value: Int, one: Int) -> [u8] {
  require value >= 0 and one > 0

  spelled(nearest(100 * value, one), 100, 2)
}

pub proof fn equal_amounts_are_alike(value: Int, one: Int, other_value: Int, other_one: Int) {
  require value >= 0 and one > 0 and other_value >= 0 and other_one > 0
  require value * other_one == other_value * one
  claim as_amount(value, one) == as_amount(other_value, other_one)

  // Both round to the same count of hundredths.
  prove nearest(100 * value, one) == nearest(100 * other_value, other_one)
}

// Two amounts that read the same are less than a hundredth apart.
pub proof fn alike_amounts_are_close(value: Int, one: Int, other_value: Int, other_one: Int) {
  require value >= 0 and one > 0 and other_value >= 0 and other_one > 0
  require as_amount(value, one) == as_amount(other_value, other_one)
  claim 100 * (value * other_one - other_value * one).abs() < one * other_one

  spelled_once(nearest(100 * value, one), nearest(100 * other_value, other_one))
}

proof fn spelled_once(count: Int, other: Int) {
  require count >= 0 and other >= 0 and spelled(count, 100, 2) == spelled(other, 100, 2)
  claim count == other

  // Without their commas, the whole parts are plain numerals, and a number has only one.
  decimal_without_commas(count / 100)
  decimal_without_commas(other / 100)
}

pub spec fn as_change(value: Int, one: Int) -> [u8] {
  require one > 0

  if value == 0 {
    "0.00"
  } else if value > 0 {
    "+" + as_size(value, one)
  } else {
    "−" + as_size(-value, one)
  }
}

spec fn as_size(value: Int, one: Int) -> [u8] {
  require value > 0 and one > 0

  if 200 * value >= one { return as_amount(value, one) }
  spelled(max(nearest(10_000 * value, one), 1), 10_000, 4)
}

// Whether a reader would take `text` to go the way that `value` does. This looks only at the text,
// and knows nothing of how it was rounded.
pub spec fn shows_direction(text: [u8], value: Int) -> Bool {
  if value > 0 {
    is_rise(text)
  } else if value < 0 {
    text.starts_with("−") and is_not_zero(text)
  } else {
    text == "0.00" or text == "0.00%"
  }
}

pub spec fn is_rise(text: [u8]) -> Bool { text.starts_with("+") and is_not_zero(text) }

spec fn is_not_zero(text: [u8]) -> Bool {
  any digit in text { '1' <= digit <= '9' }
}
