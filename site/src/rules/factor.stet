// The two ways to measure a price change from a pair of quotes, and how changes follow one another.
import big
import ./quote { Quote }

// A factor is a price as a share of last month's, in millionths. So 1_050_000 is a rise of 5%.
pub type Factor = Int where it >= 1

pub const unchanged = 1_000_000

// Whether `factor` is `after / before`, rounded up to a millionth. Rounding up means that no rise
// is ever too small to count.
pub spec fn is_ratio(factor: Int, before: Int, after: Int) -> Bool {
  (factor - 1) * before < after * unchanged <= factor * before
}

// The change in the price tag, whatever the package holds.
pub fn by_shelf_price(before: Quote, after: Quote) -> Factor {
  claim is_ratio(result, before.price.units, after.price.units)
  claim (result > unchanged) == (after.price > before.price)
  claim if after.price == before.price { result == unchanged }

  (after.price.units * unchanged).ceil_div(before.price.units)
}

// The change in the price of a gram, a milliliter or a piece. Sizes in different units have none.
pub fn by_unit_price(before: Quote, after: Quote) -> Factor? {
  claim (result is none) == (before.unit != after.unit)
  claim if result is some(factor) {
    is_ratio(factor, before.price.units * after.size, after.price.units * before.size)
  }

  claim if quote.is_shrunk(before, after) { result is some(factor) and factor > unchanged }

  if before.unit != after.unit { return none }
  (after.price.units * before.size * unchanged).ceil_div(before.price.units * after.size)
}

// Changes that follow one another, multiplied in order and rounded up at each step.
pub spec fn chained(changes: [Factor]) -> Int {
  claim result >= 1

  last = changes.last() else return unchanged
  (chained(changes[..changes.size - 1]) * last).ceil_div(unchanged)
}

// A change that's too large for a Factor is given as the largest one. Even that takes a billionth
// of a point above 5,000, so a file that has either is refused.
pub fn chain(changes: [Factor]) -> Factor {
  claim never panics
  claim result == min(chained(changes), Int.max_value())

  // Steep rises can outgrow an i128 before falls bring the change back down.
  var so_far = big.Integer.from_int(unchanged)
  for at, change in changes {
    invariant so_far.value() == chained(changes[..at])

    // Unlike the library's other divisions, this one doesn't recurse, so it's sure not to panic.
    scaled = so_far.mul_int(change).add_int(unchanged - 1).magnitude
    division = scaled.long_div_rem(big.Nat.from_u64(unchanged)) else panic("a million isn't zero")
    so_far = division.quotient.to_integer()
  }

  so_far.to_int() else Int.max_value()
}
