// Small made-up data for the tests of the rules.
import ./link { one_point }
import ./pair { Group, Pair }
import ./quote { Amount, Price, Quote }
import ./survey { Basket, Series }

pub fn grams(size: Amount, price: Price) -> Quote { Quote { price, size, unit: :grams } }

pub fn pieces(size: Amount, price: Price) -> Quote { Quote { price, size, unit: :pieces } }

// An item whose product stayed on the shelf.
pub fn kept(item: Size, group: Group, before: Price, after: Price) -> Pair {
  Pair { item, group, before: grams(100, before), after: grams(100, after), status: :same_product }
}

pub fn replaced(item: Size, group: Group, before: Quote, after: Quote) -> Pair {
  Pair { item, group, before, after, status: :replaced }
}

pub fn basket_of(take series: List<Series>) -> Basket { Basket { series, covers_gaps: true } }

// Two items over three months. The second shrinks in the first month, and is replaced by something
// dearer in the second.
pub fn two_items() -> Basket {
  basket_of([
    Series {
      group: "Pantry",
      weight: 60 * one_point,
      first: grams(100, 10.00),
      visits: [:same(11.00), :same(13.20), :same(13.20)],
    },
    Series {
      group: "Pantry",
      weight: 40 * one_point,
      first: grams(100, 20.00),
      visits: [:replaced(grams(80, 20.00)), :replaced(grams(80, 40.00)), :same(44.00)],
    },
  ])
}
