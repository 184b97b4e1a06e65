import decimal
import ./rules/samples { grams, pieces }

// How it's written when a tag goes from $10,000 to this price.
fn tag_moving_to(price: Price) -> Text {
  (before, after) = (pieces(1, 10_000.00), pieces(1, price))
  change(ratio.of_tags(Pair { item: 0, group: "Pantry", before, after, status: :replaced }))
}

expect tag_moving_to(11_333.34) == "+13.33%"
expect tag_moving_to(10_000.00) == "0.00%"
expect tag_moving_to(9_565.50) == "−4.35%"
expect [533_336_000, 0, -1_995_000_000].map(points) == ["+0.53", "0.00", "−2.00"]
expect level(100_995_000_000) == "101.00"
expect inflation(104 * one_point, 130 * one_point) == "+25.00%"

expect [10 * one_point, 37_500_000_000, 33_333_333_334, 3].map(share)
  == ["10%", "37.5%", "33.33%", "under 0.01%"]

expect pesos(4299.05) == "$4,299.05"
expect (size(grams(1200, 1.00)), size(pieces(1, 1.00))) == ("1,200 g", "1 piece")

fn priced(quote: Quote, beside: Quote) -> Text {
  "{unit_price(quote, beside)} {per(quote, beside)}"
}

test "a unit price is for the usual amount, unless that would hide a difference" {
  expect priced(grams(170, 48.00), pieces(12, 58.00)) == "$28.24 per 100 g"
  expect priced(pieces(12, 58.00), grams(170, 48.00)) == "$4.83 each"
  expect priced(grams(170, 48.00), grams(340, 96.00)) == "$28.24 per 100 g"
  expect priced(pieces(490, 25.00), pieces(500, 25.00)) == "$0.51 per 10 pieces"
  expect priced(grams(99_999, 0.01), grams(100_000, 0.01)) == "$1,000.01 per 10,000,000,000 g"
}

test "the smallest rise is never written as zero" {
  prices: List<Price> = [10_000.01, 10_000.49, 10_000.50]
  expect prices.map(tag_moving_to) == ["+0.0001%", "+0.0049%", "+0.01%"]
}

test "a move of the index is rounded once, like any other figure" {
  from = 100 * one_point
  expect inflation(from, from - 1_760_000) == "−0.0018%"
  expect inflation(from, from + 1_760_000) == "+0.0018%"
  expect inflation(from, from + 1_740_000) == "+0.0017%"
  expect inflation(from, from + 14_960_000) == "+0.01%"
  expect inflation(from, from + 15_000_000) == "+0.02%"
  expect inflation(from, from) == "0.00%"
}

test "a change that's too small for four decimals still shows in the last" {
  from = 100 * one_point
  expect [from + 1, from - 1].map(to => inflation(from, to)) == ["+0.0001%", "−0.0001%"]
  expect [1, -49_999].map(points) == ["+0.0001", "−0.0001"]
}

test "a change reads back as its value, to within its last digit" (value: i32, shift: u8) {
  billionths = Int(value) << (shift % 20)
  text = points(billionths).replace("−", "-").replace("+", "").replace(",", "")
  places = (text.cut('.').1 else "").size
  read = decimal.read(text, 9) else panic("a figure is a number")
  expect places == if 0 < billionths.abs() < 5_000_000 { 4 } else { 2 }
  if 0 < billionths.abs() < 50_000 {
    expect read == if billionths > 0 { 100_000 } else { -100_000 }
  } else {
    expect 2 * (read - billionths).abs() <= 10.pow(9 - places)
  }
}
