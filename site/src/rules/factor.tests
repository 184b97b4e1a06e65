import ./samples { grams, pieces }

test "the shelf price takes no account of size" {
  expect by_shelf_price(grams(200, 20.00), grams(100, 21.00)) == 1_050_000
  expect by_shelf_price(grams(200, 20.00), pieces(6, 15.00)) == 750_000
}

test "the unit price can rise while the tag falls, and fall while it rises" {
  expect by_unit_price(grams(1000, 40.00), grams(800, 36.00)) == 1_125_000
  expect by_unit_price(grams(1000, 40.00), grams(1250, 45.00)) == 900_000
}

test "one gram less in the largest package is still a rise" {
  expect by_unit_price(grams(100_000, 100_000), grams(99_999, 100_000)) == 1_000_011
}

test "the most extreme quotes still have a factor" {
  expect by_unit_price(grams(100_000, 0.01), grams(1, 100_000)) == 1_000_000_000_000_000_000
  expect by_unit_price(grams(1, 100_000), grams(100_000, 0.01)) == 1
}

test "grams can't be compared with pieces" {
  expect by_unit_price(grams(1000, 48.00), pieces(18, 56.00)) is none
}
