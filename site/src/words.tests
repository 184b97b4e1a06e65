import ./rules/samples { grams, pieces }

expect [1_133_334, 1_000_000, 956_550].map(change) == ["+13.33%", "0.00%", "−4.35%"]
expect [533_336_000, 0, -1_995_000_000].map(points) == ["+0.53", "0.00", "−2.00"]
expect level(100_995_000_000) == "101.00"
expect inflation(104 * one_point, 130 * one_point) == "+25.00%"
expect pesos(4299.05) == "$4,299.05"
expect (size(grams(1200, 1.00)), size(pieces(1, 1.00))) == ("1,200 g", "1 piece")
expect (unit_price(grams(170, 48.00)), unit_price(pieces(12, 58.00))) == ("$28.24", "$4.83")

test "the smallest rise is never written as zero" {
  expect [1_000_001, 1_000_049, 1_000_050].map(change) == ["+0.0001%", "+0.0049%", "+0.01%"]
}
