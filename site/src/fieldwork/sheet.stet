// An analyst's own fieldwork, and the basket that the index is worked out from.
import json { Json }
import time { YearMonth }
import ../basket/basket { base_level }
import ../rules/headroom { Ceiling, max_items }
import ../rules/link { Points }
import ../rules/pair { Group }
import ../rules/quote { Amount, Price, Quote, Unit }
import ../rules/survey { Basket, Series, Visit }

pub const max_months = 24

pub type FourPlaces = Decimal(4)
pub type Weight = FourPlaces where 0.0001 <= it <= 10_000

// What was found for an item in one month.
pub data Row { product: Text, features: Text, quote: RowQuote, note: Text }

// The price is blank if the item was out of stock.
pub data RowQuote { price: Price?, size: Amount, unit: Unit }

pub fn Row.is_out_of_stock(self) -> Bool { @quote.price is none }

pub fn Row.priced(self) -> Quote? {
  Quote { price: try @quote.price, size: @quote.size, unit: @quote.unit }
}

pub fn Row.has_product_of(self, before: Row) -> Bool {
  @product == before.product
    and @features == before.features
    and @quote.size == before.quote.size
    and @quote.unit == before.quote.unit
}

// It has a row for the base month, and then one for each month after that.
pub data Good { name: Text, group: Group, weight: Weight, rows: List<Row> }

// All of a file's values, and none of its spelling. This is what's saved, so it has its basket's
// `covers_gaps`. The default is only for a save from before that rule, whose months must stand.
pub data Sheet { base: YearMonth, goods: List<Good>, covers_gaps: Bool = false }
pub Sheet is Json

// A sheet that's within the limits.
pub type Fieldwork { pub readonly sheet: Sheet, pub readonly ceiling: Ceiling }
  claim is_basket_of(@ceiling.basket, @sheet)

// A sheet that has a row missing, a name twice, too many or too few items or months, or a blank
// price where there can't be one.
pub data Misshapen {}

// Fails with a `headroom.TooHigh` if some verdicts would take the index above its limit.
pub fn Fieldwork.of(take sheet: Sheet) -> Fieldwork {
  claim never panics
  claim if succeeds { result.sheet == old sheet }

  row_count = sheet.goods.first()?.rows.size else 0
  is_whole = 1 <= sheet.goods.size <= max_items
    and 2 <= row_count <= max_months + 1
    and sheet.goods.all(good => good.rows.size == row_count)
    and sheet.goods.all(good => good.can_carry_prices())
    and has_a_price_each_month(sheet.goods, row_count)
    and Set.of(sheet.goods.map(good => good.name)).size == sheet.goods.size
    and sheet.base.plus_months(row_count - 1) is not none
  if not is_whole { fail Misshapen {} }

  points = shares(sheet.goods)
  series = List.filled_by(sheet.goods.size, item => sheet.goods[item].series(points[item]))
  basket = Basket { series, covers_gaps: sheet.covers_gaps }
  Fieldwork { sheet, ceiling: Ceiling.of(basket, row_count - 1) }
}

// The months after the base.
pub fn Sheet.months(self) -> List<YearMonth> {
  List.filled_by(@goods[0].rows.size - 1, at => {
    @base.plus_months(at + 1) else panic("a sheet's months are in the calendar")
  })
}

// Whether this sheet repeats an earlier one's base and `published` months, and drops none.
pub fn Sheet.continues(self, earlier: Sheet, published: Size) -> Bool {
  claim never panics
  claim result == repeats(self, earlier, published)

  if @base != earlier.base or @goods.size != earlier.goods.size { return false }
  if @covers_gaps != earlier.covers_gaps { return false }
  for item, was in earlier.goods {
    good = @goods[item]
    is_repeated = (good.name, good.group, good.weight) == (was.name, was.group, was.weight)
      and published < was.rows.size <= good.rows.size
      and good.rows[..published + 1] == was.rows[..published + 1]
    if not is_repeated { return false }
  }

  true
}

pub spec fn repeats(now: Sheet, earlier: Sheet, published: Int) -> Bool {
  now.base == earlier.base
    and now.covers_gaps == earlier.covers_gaps
    and now.goods.size == earlier.goods.size
    and every item, was in earlier.goods {
      good = now.goods[item]
      good.name == was.name
        and good.group == was.group
        and good.weight == was.weight
        and published < was.rows.size <= good.rows.size
        and every at in 0..=published { good.rows[at] == was.rows[at] }
    }
}

// Each good's part of the base month's 100 points.
fn shares(goods: [Good]) -> List<Points> {
  proved require 1 <= goods.size <= max_items
  claim never panics
  claim are_shares(result, goods)
  claim every share in result { share <= base_level }

  total = goods.sum(good => good.weight.units)
  var points: List<Points> = goods.map(good => Int(i128(base_level) * good.weight.units / total))
  prove every share in points { share <= base_level }
  proof rounds_down(points, goods, total)
  points[0] += base_level - points.sum()
  points
}

// Shares that are each rounded down leave a remainder, and never a shortfall.
proof fn rounds_down(points: [Points], goods: [Good], total: Int) {
  require points.size == goods.size
  require every item, share in points { share * total <= base_level * goods[item].weight.units }
  claim points.sum() * total <= base_level * goods.sum(good => good.weight.units)

  if points.size > 0 {
    rounds_down(points[..points.size - 1], goods[..goods.size - 1], total)
  }
}

// Whether each blank price has a price to carry, which is for the same product.
fn Good.can_carry_prices(self) -> Bool {
  for at, row in @rows {
    if row.is_out_of_stock() and (at == 0 or not row.has_product_of(@rows[at - 1])) { return false }
  }

  true
}

fn has_a_price_each_month(goods: [Good], row_count: Size) -> Bool {
  for at in 0..row_count {
    if goods.all(good => good.rows[at].is_out_of_stock()) { return false }
  }

  true
}

fn Good.series(self, weight: Points) -> Series {
  proved require @rows.size >= 1 and @can_carry_prices()
  claim never panics
  claim result.weight == weight and is_series_of(result, self)

  visits = List.filled_by(@rows.size - 1, at => visit(@rows[at], @rows[at + 1]))
  first = @rows[0].priced() else panic("a base row has a price")
  Series { group: @group, weight, first, visits }
}

fn visit(before: Row, row: Row) -> Visit {
  found = row.priced() else return :out_of_stock
  if row.has_product_of(before) { :same(found.price) } else { :replaced(found) }
}

// Sheets that agree on the months so far have baskets that do.
pub proof fn baskets_agree(
  was: Basket,
  earlier: Sheet,
  basket: Basket,
  now: Sheet,
  published: Size,
) {
  require is_basket_of(was, earlier)
    and is_basket_of(basket, now)
    and repeats(now, earlier, published)
  claim survey.agree(was, basket, published)

  shares_are_unique(
    was.series.map(it => it.weight),
    earlier.goods,
    basket.series.map(it => it.weight),
    now.goods,
  )
}

proof fn shares_are_unique(points: [Points], goods: [Good], others: [Points], other_goods: [Good]) {
  require are_shares(points, goods) and are_shares(others, other_goods)
  require goods.map(good => good.weight.units) == other_goods.map(good => good.weight.units)
  claim points == others

  // All but the first are rounded down alike.
  prove every item in 1..goods.size { points[item] == others[item] }

  // The first is what those leave.
  if points.size > 0 {
    prove points.sum() == points[0] + points[1..].sum()
      and others.sum() == others[0] + others[1..].sum()
  }
}

// Whether a basket says just what a sheet does.
pub spec fn is_basket_of(basket: Basket, sheet: Sheet) -> Bool {
  basket.series.size == sheet.goods.size
    and are_shares(basket.series.map(it => it.weight), sheet.goods)
    and basket.covers_gaps == sheet.covers_gaps
    and every item, good in sheet.goods { is_series_of(basket.series[item], good) }
}

// The points add up to 100, and all but the first are their weight's share, rounded down.
spec fn are_shares(points: [Points], goods: [Good]) -> Bool {
  total = goods.sum(good => good.weight.units)
  points.size == goods.size and points.sum() == base_level and every item in 1..goods.size {
    points[item] * total <= base_level * goods[item].weight.units < (points[item] + 1) * total
  }
}

// A product is the same just if nothing but the price and the note differ from the month before,
// and only such a product can be out of stock.
spec fn is_series_of(series: Series, good: Good) -> Bool {
  series.group == good.group
    and series.visits.size + 1 == good.rows.size
    and good.rows[0].priced() == series.first
    and every at, each_visit in series.visits {
      (before, row) = (good.rows[at], good.rows[at + 1])
      repriced = RowQuote { ..before.quote, price: row.quote.price }
      is_same = row == Row { ..before, quote: repriced, note: row.note }
      match each_visit {
        :same(price) => is_same and row.quote.price == price
        :replaced(found) => not is_same and row.priced() == found
        :out_of_stock => is_same and row.quote.price is none
      }
    }
}
