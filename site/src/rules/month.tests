import ./link { one_point }
import ./samples { grams, kept, pieces, replaced }

// The index opens at 100. The first two items add 1 and 3 points, so their average change is 6%.
fn sample() -> Month {
  pairs: List<Pair> = [
    kept(0, "Pantry", 10.00, 10.20),
    kept(1, "Pantry", 10.00, 11.00),
    replaced(2, "Pantry", grams(100, 10.00), grams(80, 10.00)),
    replaced(3, "Pantry", grams(100, 10.00), pieces(4, 15.00)),
  ]
  Month.open(pairs, [50 * one_point, 30 * one_point, 16 * one_point, 4 * one_point])
}

test "a replacement counts as no change until it has a verdict" {
  month = sample()
  expect month.links.map(it => it.basis) == [:same_product, :same_product, :waiting, :waiting]
  expect month.waiting() == 2
  expect (month.opening(), month.index()) == (100 * one_point, 104 * one_point)
}

test "each verdict takes the place of the last, and can be withdrawn" {
  var month = sample()
  month.rule(2, :quantity)
  expect month.index() == 108 * one_point
  month.rule(2, :different)
  expect month.index() == 104_960_000_000
  month.rule(2, :comparable)
  expect month.index() == 104 * one_point and month.waiting() == 1
  month.rule(2, none)
  expect month == sample()
}

test "a verdict on one replacement doesn't feed the estimate for another" {
  var month = sample()
  month.rule(3, :comparable)
  month.rule(2, :different)
  expect month.links.map(it => it.factor) == [1_020_000, 1_100_000, 1_060_000, 1_500_000]
}

test "a verdict that makes no sense is refused" {
  var month = sample()
  expect month.rule(0, :different) fails :not_a_replacement
  expect month.rule(4, :comparable) fails :not_a_replacement
  expect month.rule(3, :quantity) fails :cannot_be_measured
  expect month == sample()
}
