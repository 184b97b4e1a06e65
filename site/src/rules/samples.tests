// Small made-up data for the tests of the rules.
import ./estimate { Group, Pair }
import ./quote { Amount, Price, Quote }

pub fn grams(size: Amount, price: Price) -> Quote { Quote { price, size, unit: :grams } }

pub fn pieces(size: Amount, price: Price) -> Quote { Quote { price, size, unit: :pieces } }

// An item whose product stayed on the shelf.
pub fn kept(item: Size, group: Group, before: Price, after: Price) -> Pair {
  Pair { item, group, before: grams(100, before), after: grams(100, after), is_replaced: false }
}

pub fn replaced(item: Size, group: Group, before: Quote, after: Quote) -> Pair {
  Pair { item, group, before, after, is_replaced: true }
}
