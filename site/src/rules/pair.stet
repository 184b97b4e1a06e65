// What a month compares for one item: its quote, and the one from the month before.
import ./factor { Factor }
import ./quote { Quote }

// A group of similar goods is known by its whole name.
pub type Group = Text

// What the collector found this month, whatever they found in the month before.
pub type Status = same_product | replaced | out_of_stock

// `item` is the item's position in the basket. A month in which it was out of stock has the quote
// that was carried forward.
pub data Pair {
  item: Size,
  group: Group,
  before: Quote,
  after: Quote,
  status: Status,
  // Whether it was out of stock last month, so that `before` is a carried quote.
  was_out_of_stock: Bool = false,
  // The estimate for each month since `before` was last on a shelf, up to the one before this. It's
  // none for a month in which nothing was observed. It's empty unless the survey covers gaps.
  gap: List<Factor?> = [],
}

pub fn Pair.is_replaced(self) -> Bool { @status == :replaced }

// A change is observed only if the very same product was priced in both months. So a replacement
// never feeds an estimate, whatever its verdict, and one verdict can't alter another's effect. Nor
// does a change to or from a carried price, which nobody saw on a shelf.
pub fn Pair.is_observed(self) -> Bool { @status == :same_product and not @was_out_of_stock }

pub fn Pair.shelf_factor(self) -> Factor {
  claim never panics
  claim factor.is_ratio(result, @before.price.units, @after.price.units)

  factor.by_shelf_price(@before, @after)
}
