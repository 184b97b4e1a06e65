// The survey as a whole: a chain of months, of which only the newest can be open to verdicts.
import ./estimate
import ./factor { Factor }
import ./link { Points, Verdict }
import ./month { Month, Refusal }
import ./pair { Group, Pair, Status }
import ./quote { Price, Quote }

// What the collector found: the same product at this price, a substitute for it, or an empty shelf.
pub type Visit = same(Price) | replaced(Quote) | out_of_stock

// One item's fieldwork. `weight` is its part of the index in the base month, when `first` was its
// quote, and there's a visit for each month after that.
pub data Series { group: Group, weight: Points, first: Quote, visits: List<Visit> }

// All that an index is worked out from. Without `covers_gaps`, Too different counts only its own
// month, as it does in a survey that an earlier release saved.
pub data Basket { series: List<Series>, covers_gaps: Bool }

pub type Survey {
  pub readonly basket: Basket,
  pub readonly months: List<Month>,
  // This many of the months, from the first on, have been published.
  pub readonly published: Size,
}
  claim @months.size >= 1 and @published <= @months.size <= @published + 1
  // No fieldwork is left out: the survey ends only when some item has no visit left.
  claim @months.size == @published + 1
    or any series in @basket.series { series.visits.size == @published }
  // The first month starts from the basket's own quotes and weights.
  claim every item, series in @basket.series { starts_from(@months[0], item, series) }
  // Every month has each item of the basket once, and takes it up where the last month left it.
  claim every each_month in @months { has_each_item(each_month, @basket.series.size) }
  claim every at in 1..@months.size { follows(@months[at - 1], @months[at], @basket) }
  // Each pair says what the collector found, so no substitute or carried price can pass for an
  // observed one.
  claim every at, each_month in @months {
    every item, series in @basket.series {
      at < series.visits.size and is_record_of(each_month.pairs[item], series, at)
    }
  }
  // Nothing is published with a verdict missing.
  claim every at in 0..@published { @months[at].waiting() == 0 }
  // A month that has been published stays published, and never changes.
  claim every method {
    @published >= old @published
      and every at in 0..old @published { @months[at] == old @months[at] }
  }
  // The fieldwork never changes either.
  claim every method { @basket == old @basket }

pub spec fn starts_from(month: Month, item: Int, series: Series) -> Bool {
  item >= 0
    and item < month.pairs.size
    and month.pairs[item].before == series.first
    and not month.pairs[item].was_out_of_stock
    and month.pairs[item].gap.is_empty()
    and month.links[item].opening == series.weight
}

// Whether every replacement is waiting for its verdict.
pub spec fn is_unruled(month: Month) -> Bool {
  every item, pair in month.pairs {
    not pair.is_replaced() or month.links[item].basis == :waiting
  }
}

pub spec fn has_each_item(month: Month, count: Int) -> Bool {
  month.pairs.size == count and every item in 0..count { month.pairs[item].item == item }
}

pub spec fn is_record_of(pair: Pair, series: Series, at: Int) -> Bool {
  pair.group == series.group and match series.visits[at] {
    :same(price) => pair.status == :same_product
      and pair.after.price == price
      and pair.after.size == pair.before.size
      and pair.after.unit == pair.before.unit
    :replaced(substitute) => pair.is_replaced() and pair.after == substitute
    :out_of_stock => pair.status == :out_of_stock and pair.after == pair.before
  }
}

pub spec fn follows(earlier: Month, later: Month, basket: Basket) -> Bool {
  earlier.pairs.size == later.pairs.size == basket.series.size
    and every item in 0..later.pairs.size {
      later.pairs[item].before == earlier.pairs[item].after
        and later.pairs[item].was_out_of_stock == (earlier.pairs[item].status == :out_of_stock)
        and later.pairs[item].gap == gap_after(earlier, item, basket)
        and later.links[item].opening == earlier.links[item].closing
    }
}

// An item's gap grows by each month that it's out of stock, and ends with any that has its price.
spec fn gap_after(month: Month, item: Int, basket: Basket) -> [Factor?] {
  pair = month.pairs[item]
  if pair.status != :out_of_stock or not basket.covers_gaps { return [] }
  pair.gap + [estimate.for_group(month.pairs, basket.series[item].group)]
}

pub fn Survey.new(take basket: Basket) -> Survey {
  require has_visits(basket, 0)
  claim result.basket == old basket
  claim result.published == 0 and result.months.size == 1 and is_unruled(result.months[0])

  pairs = List.filled_by(basket.series.size, item => basket.pair_for(item, 0, none))
  first = Month.open(pairs, basket.series.map(series => series.weight))
  Survey { basket, months: [first], published: 0 }
}

fn has_visits(basket: Basket, at: Size) -> Bool {
  basket.series.all(series => at < series.visits.size)
}

// `last` is the month before, unless that's the base.
pub fn Basket.pair_for(self, item: Size, at: Size, last: read Month?) -> Pair {
  proved require item < @series.size and at < @series[item].visits.size
  proved require last is not some(earlier) or item < earlier.pairs.size
  claim never panics
  claim is_record_of(result, @series[item], at)
  claim last is not some(earlier) or result.before == earlier.pairs[item].after

  series = @series[item]
  before = if last is some(earlier) { earlier.pairs[item].after } else { series.first }
  (after, status) = match series.visits[at] {
    :same(price) => (Quote { ..before, price }, Status.same_product)
    :replaced(substitute) => (substitute, Status.replaced)
    :out_of_stock => (before, Status.out_of_stock)
  }

  was_out_of_stock = last is some(earlier) and earlier.pairs[item].status == :out_of_stock
  gap = if was_out_of_stock and @covers_gaps and last is some(earlier) {
    earlier.pairs[item].gap + [estimate.for_group(earlier.pairs, series.group)]
  } else {
    []
  }

  Pair { item, group: series.group, before, after, status, was_out_of_stock, gap }
}

fn month_after(last: Month, basket: Basket, at: Size) -> Month {
  require last.pairs.size == basket.series.size and has_visits(basket, at)
  claim follows(last, result, basket)
    and has_each_item(result, basket.series.size)
    and is_unruled(result)
  claim every item, series in basket.series { is_record_of(result.pairs[item], series, at) }

  pairs = List.filled_by(basket.series.size, item => basket.pair_for(item, at, last))
  Month.open(pairs, last.links.map(it => it.closing))
}

// This survey's published months, followed by those of another basket that agrees with them. The
// open month has no verdicts.
pub fn Survey.carried_to(self, take basket: Basket) -> Survey {
  proved require agree(@basket, basket, @published) and has_visits(basket, 0)
  claim result.basket == old basket and result.published == @published
  claim every at in 0..@published { result.months[at] == @months[at] }
  claim result.months.size == @published or is_unruled(result.months[@published])

  if @published == 0 { return Survey(basket) }
  var months = List<Month>()
  months.extend(@months[..@published])
  if has_visits(basket, @published) {
    months.push(month_after(@months[@published - 1], basket, @published))
  }

  Survey { basket, months, published: @published }
}

// Whether two baskets say the same of the base month, and of `count` months after it.
pub spec fn agree(one: Basket, other: Basket, count: Int) -> Bool {
  one.covers_gaps == other.covers_gaps
    and one.series.size == other.series.size
    and every item, series in one.series {
      twin = other.series[item]
      (twin.group, twin.weight, twin.first) == (series.group, series.weight, series.first)
        and count <= series.visits.size
        and count <= twin.visits.size
        and every at in 0..count { twin.visits[at] == series.visits[at] }
    }
}

pub fn Survey.is_open(self, at: Size) -> Bool { at == @published and at < @months.size }

pub fn Survey.is_finished(self) -> Bool {
  claim result == any series in @basket.series { series.visits.size <= @published }

  @published == @months.size
}

// The caller names the month that it means, so that a late click can't land on the next one.
pub fn Survey.rule(edit self, at: Size, item: Size, verdict: Verdict?) {
  claim if fails { identical(self, old self) } else { @months[at].links[item].verdict() == verdict }
  claim @published == old @published and @months.size == old @months.size
  claim succeeds == (at == @published and at < @months.size and @months[at].can_rule(item, verdict))
  claim if succeeds {
    every other, kept in old @months[at].links { other == item or @months[at].links[other] == kept }
  }

  if not @is_open(at) { fail Refusal.month_is_closed }
  @months[at].rule(item, verdict)
}

// Closes the open month just as it stands, and opens the next if there's fieldwork for it.
pub fn Survey.publish(edit self, at: Size) {
  claim succeeds
    == (at == old @published and at < old @months.size and old @months[at].waiting() == 0)
  claim if fails {
    identical(self, old self)
  } else {
    @published == at + 1 and @months[at] == old @months[at]
  }

  claim if succeeds and every series in @basket.series { at + 1 < series.visits.size } {
    @months.size == at + 2 and is_unruled(@months[at + 1])
  }

  if not @is_open(at) { fail Refusal.month_is_closed }
  if @months[at].waiting() > 0 { fail Refusal.verdicts_missing }
  if has_visits(@basket, at + 1) { @months.push(month_after(@months[at], @basket, at + 1)) }
  @published += 1
}

// Each month begins at the index that the one before ended with.
pub proof fn the_index_is_chained(survey: Survey, at: Size) {
  require at + 1 < survey.months.size
  claim if survey.months[at].index() returns index
      and survey.months[at + 1].opening() returns opening {
    opening == index
  }
}
