import ./quote { Price, Quote }
import ./samples { basket_of, grams, pieces, two_items }
import ./survey { Series, Visit }

// The index in each month of a basket's ceiling.
fn peaks(take items: List<Series>) -> List<Int> {
  count = items[0].visits.size
  Ceiling.of(basket_of(items), count).months.map(it => it.index())
}

fn series(points: Int, first: Quote, take visits: List<Visit>) -> Series {
  Series { group: "Pantry", weight: points * one_point, first, visits }
}

test "the ceiling takes each case's highest verdict" {
  // The second item goes 50, 100 and 110: a quantity change, and then a doubled price.
  expect peaks(two_items().series) == [116 * one_point, 179_200_000_000, 189_200_000_000]
}

test "the index may reach 5,000, and not pass it" {
  expect peaks([series(100, grams(1, 1.00), [:same(50.00)])]) == [max_index]
  expect peaks([series(100, grams(1, 1.00), [:same(50.01)])]) fails TooHigh { at: 0 }
}

test "the limit is on the whole index, in every month" {
  rising = series(50, grams(1, 1.00), [:same(10.00), :same(51.00), :same(1.00)])
  expect peaks([rising, rising]) fails TooHigh { at: 1 }
}

test "an estimate can be what takes the index too high" {
  rising = series(1, grams(1, 1.00), [:same(51.00)])
  expect peaks([rising, series(99, grams(1, 1.00), [:same(1.00)])]) == [150 * one_point]
  expect peaks([rising, series(99, grams(1, 1.00), [:replaced(pieces(1, 1.00))])]) fails TooHigh {
    at: 0,
  }
}

test "the wildest change is refused without overflowing, unless its item has next to no weight" {
  wild = series(100, grams(100_000, 0.01), [:replaced(grams(1, 100_000))])
  expect peaks([wild]) fails TooHigh { at: 0 }
  expect peaks([Series { ..wild, weight: 3 }]) == [3000 * one_point]
}
