// How the page writes its figures.
import time { YearMonth }
import ./figures
import ./rules/estimate
import ./rules/link { one_point }
import ./rules/month { Month }
import ./rules/pair { Pair }
import ./rules/quote { Price, Quote, Unit }
import ./rules/ratio { Ratio }
import ./rules/factor

// A level of the index. The limit, of ten million points, keeps a change in percent within an Int.
pub type Level = Int where 1 <= it <= 10_000_000 * one_point

pub fn change(exact: Ratio) -> Text {
  claim never panics
  claim result == as_percent(exact.before, exact.after)
  claim figures.shows_direction(result, exact.after - exact.before)

  figures.signed(100 * i128(exact.after - exact.before), exact.before) + "%"
}

// The change from one level of the index to another.
pub fn inflation(from: Level, to: Level) -> Text {
  claim never panics
  claim result == as_percent(from, to)
  claim figures.shows_direction(result, to - from)

  figures.signed(100 * (to - from), from) + "%"
}

pub fn points(contribution: Int) -> Text {
  claim never panics
  claim result == figures.as_change(contribution, one_point)
  claim figures.shows_direction(result, contribution)

  figures.signed(contribution, one_point)
}

pub fn level(index: Level) -> Text {
  claim never panics
  claim result == figures.as_amount(index, one_point)

  figures.plain(index, one_point)
}

// An item's share of the basket, from its points in the base month.
pub fn share(weight: Level) -> Text {
  written = level(weight)
  if written == "0.00" { return "under 0.01%" }
  "{written.strip_suffix(".00") else written.strip_suffix("0") else written}%"
}

// The class that colors a change.
pub fn direction(change: Int) -> Literal {
  if change > 0 { "rise" } else if change < 0 { "fall" } else { "level" }
}

pub fn month_name(month: YearMonth) -> Text { time.month_names[month.month - 1] }

pub fn dated(month: YearMonth) -> Text { "{month_name(month)} {month.year}" }

pub fn pesos(price: Price) -> Text {
  claim never panics
  claim result == "$" + figures.as_amount(price.units, 100)

  "$" + figures.plain(price.units, 100)
}

pub fn size(quote: Quote) -> Text {
  claim never panics

  measured(quote.size, quote.unit)
}

fn measured(amount: Int, unit: Unit) -> Text {
  match unit {
    :grams => "{amount.with_commas()} g"
    :milliliters => "{amount.with_commas()} ml"
    :sheets => amount.with_noun("sheet", "sheets")
    :pieces => amount.with_noun("piece", "pieces")
  }
}

// The price of the amount that `per` names, for a quote that's shown beside another.
pub fn unit_price(quote: Quote, beside: Quote) -> Text {
  claim never panics
  claim result
    == "$" + figures.as_amount(quote.price.units * lot_for(quote, beside), 100 * quote.size)

  price_of(quote, lot_for(quote, beside))
}

pub fn per(quote: Quote, beside: Quote) -> Text {
  claim never panics

  lot = lot_for(quote, beside)
  if lot == 1 { "each" } else { "per {measured(lot, quote.unit)}" }
}

// An amount to give a unit price for.
type Lot = Int where 1 <= it <= largest_lot

// For this much, any two unit prices that differ are at least a centavo apart.
const largest_lot = 10_000_000_000
const lots: List<Lot> = List.filled_by(11, power => 10.pow(power))

// A unit price is for one piece, or 100 of any other unit. If that would hide a difference, it's
// for the first tenfold amount that shows it.
fn lot_for(quote: Quote, beside: Quote) -> Lot {
  spec plain_lot = if quote.unit == :pieces { 1 } else { 100 }
  claim result == plain_lot
    or (quote.unit == beside.unit and price_of(quote, plain_lot) == price_of(beside, plain_lot))

  usual = if quote.unit == :pieces { 1 } else { 100 }
  if quote.unit != beside.unit { return usual }
  lots.first_where(lot => lot >= usual and price_of(quote, lot) != price_of(beside, lot)) else usual
}

fn price_of(quote: Quote, lot: Lot) -> Text {
  "$" + figures.plain(quote.price.units * lot, 100 * quote.size)
}

// Two unit prices are for the same amount, and read the same only if they are the same.
pub proof fn unit_prices_are_told_apart(one: Quote, other: Quote) {
  require one.unit == other.unit
  claim lot_for(one, other) == lot_for(other, one)
  claim (unit_price(one, other) == unit_price(other, one))
    == (one.price.units * other.size == other.price.units * one.size)

  // Equal unit prices are equal for any lot.
  if one.price.units * other.size == other.price.units * one.size {
    lot = lot_for(one, other)
    figures.equal_amounts_are_alike(
      one.price.units * lot,
      100 * one.size,
      other.price.units * lot,
      100 * other.size,
    )
  }

  // If even the largest lot doesn't tell them apart, they're too close to differ.
  if price_of(one, largest_lot) == price_of(other, largest_lot) {
    figures.alike_amounts_are_close(
      one.price.units * largest_lot,
      100 * one.size,
      other.price.units * largest_lot,
      100 * other.size,
    )
  }
}

// Whoever works out a change from the prices and sizes on the screen gets the figure that's there.
pub proof fn changes_are_written_from_the_quotes(pair: Pair, others: [Pair]) {
  spec was = pair.before.price.units
  spec now = pair.after.price.units
  claim change(ratio.of_tags(pair)) == as_percent(was, now)
  claim ratio.under(:comparable, pair, others) is some(counted)
    and change(counted) == as_percent(was, now)
  claim if ratio.under(:quantity, pair, others) is some(counted) {
    change(counted) == as_percent(was * pair.after.size, now * pair.before.size)
  }

  // An estimate is an average of links, so it's a link itself and is written as one.
  claim if estimate.since_last_price(pair, others) is some(mean) {
    ratio.under(:different, pair, others) is some(counted)
      and change(counted) == as_percent(factor.unchanged, mean)
  }
}

// A link is written with the same figure as its tag or its verdict's button.
pub proof fn links_are_written_as_offered(month: Month, item: Size) {
  require item < month.pairs.size

  spec pair = month.pairs[item]
  spec written = change(ratio.of_link(month, item))
  claim match month.links[item].basis {
    :same_product => written == change(ratio.of_tags(pair))
    :waiting | :out_of_stock => written == "0.00%"
    :ruled(verdict) =>
      ratio.under(verdict, pair, month.pairs) is some(offered) and written == change(offered)
  }
}

spec fn as_percent(from: Int, to: Int) -> [u8] {
  require from > 0

  figures.as_change(100 * (to - from), from) + "%"
}

// A smaller package at the same price, or a higher one, is written as a rise when it's ruled a
// quantity change. This is the figure on the verdict's button, in the calculator too.
pub proof fn shrinking_is_offered_as_a_rise(pair: Pair, others: [Pair]) {
  require quote.is_shrunk(pair.before, pair.after)
  claim ratio.under(:quantity, pair, others) is some(counted) and figures.is_rise(change(counted))
}

// Once that verdict is given, its link and its contribution are written as rises too.
pub proof fn shrinking_is_written_as_a_rise(ruled: Month, item: Size) {
  require item < ruled.pairs.size
  require quote.is_shrunk(ruled.pairs[item].before, ruled.pairs[item].after)
  require ruled.links[item].basis == :ruled(:quantity)
  claim figures.is_rise(change(ratio.of_link(ruled, item)))
  claim figures.is_rise(points(ruled.links[item].contribution()))
}
