import ./samples { grams, kept, replaced }

fn month() -> List<Pair> {
  [
    kept(0, :pantry, 10.00, 10.20),
    kept(1, :pantry, 50.00, 53.00),
    replaced(2, :pantry, grams(100, 10.00), grams(100, 90.00)),
    kept(3, :dairy, 20.00, 19.00),
    replaced(4, :appliances, grams(100, 10.00), grams(100, 70.00)),
  ]
}

test "an estimate averages the group's observed changes, and leaves out its replacements" {
  expect donors(month(), :pantry).map(donor => donor.item) == [0, 1]
  expect for_group(month(), :pantry) == 1_040_000
  expect for_group(month(), :dairy) == 950_000
}

test "a group with nothing observed draws on the whole basket" {
  expect donors(month(), :appliances).map(donor => donor.item) == [0, 1, 3]
  expect for_group(month(), :appliances) == 1_010_000
}

test "nothing is estimated when nothing was observed" {
  expect for_group(month().filter(pair => pair.is_replaced), :pantry) is none
  expect for_group([], :pantry) is none
}
