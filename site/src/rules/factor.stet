// The two ways to measure a price change from a pair of quotes.
import ./quote { Quote }

// A factor is a price as a share of last month's, in millionths. So 1_050_000 is a rise of 5%.
pub type Factor = Int where it >= 1

pub const unchanged = 1_000_000

// Whether `factor` is `after / before`, rounded up to a millionth. Rounding up means that no rise
// is ever too small to count.
pub spec fn is_ratio(factor: Int, before: Int, after: Int) -> Bool {
  (factor - 1) * before < after * unchanged <= factor * before
}

// The change in the price tag, whatever the package holds.
pub fn by_shelf_price(before: Quote, after: Quote) -> Factor {
  claim is_ratio(result, before.price.units, after.price.units)
  claim (result > unchanged) == (after.price > before.price)
  claim if after.price == before.price { result == unchanged }

  (after.price.units * unchanged).ceil_div(before.price.units)
}

// The change in the price of a gram, a milliliter or a piece. Sizes in different units have none.
pub fn by_unit_price(before: Quote, after: Quote) -> Factor? {
  claim (result is none) == (before.unit != after.unit)
  claim if result is some(factor) {
    is_ratio(factor, before.price.units * after.size, after.price.units * before.size)
  }

  claim if quote.is_shrunk(before, after) { result is some(factor) and factor > unchanged }

  if before.unit != after.unit { return none }
  (after.price.units * before.size * unchanged).ceil_div(before.price.units * after.size)
}
