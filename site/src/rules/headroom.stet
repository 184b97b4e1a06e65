// Absurd prices could overflow the index. A basket has a ceiling only if no verdicts take its index
// above 5,000, and these proofs show that nothing overflows then.
import ./factor { unchanged }
import ./link { Link, Points, Verdict, one_point }
import ./month { Month }
import ./pair { Pair }
import ./survey { Basket, Survey, agree }
import ./quote

pub const max_items = 300
pub const max_index = 5000 * one_point

// A basket's months as they are when every case has the verdict that raises the index most.
pub type Ceiling { pub readonly basket: Basket, pub readonly months: List<Month> }
  claim is_whole(@basket, @months.size)
  claim is_chain(@basket, @months)
  claim every peak in @months { is_peak(peak) }

// Whether a basket has a weight for each item, and a visit to it in each of `count` months.
pub spec fn is_whole(basket: Basket, count: Int) -> Bool {
  1 <= basket.series.size <= max_items
    and count >= 1
    and every series in basket.series { series.weight <= max_index and series.visits.size == count }
}

// Whether the months follow the basket, as a survey's do.
spec fn is_chain(basket: Basket, months: [Month]) -> Bool {
  (months.is_empty()
      or every item, series in basket.series { survey.starts_from(months[0], item, series) })
    and (every each_month in months { survey.has_each_item(each_month, basket.series.size) })
    and (every at in 1..months.size { survey.follows(months[at - 1], months[at], basket) })
    and every at, each_month in months {
      every item, series in basket.series {
        at < series.visits.size and survey.is_record_of(each_month.pairs[item], series, at)
      }
    }
}

spec fn is_peak(peak: Month) -> Bool {
  peak.is_highest()
    and (every it in peak.links { it.closing <= max_index })
    and peak.links.sum(it => it.closing) <= max_index
}

// `at` is the first month in which some verdicts take the index above the limit.
pub data TooHigh { at: Size }

pub fn Ceiling.of(take basket: Basket, count: Size) -> Ceiling {
  proved require is_whole(basket, count)
  claim never panics
  claim if succeeds { result.basket == old basket }

  var months = List<Month>()
  for at in 0..count {
    invariant months.size == at and is_chain(basket, months)

    months.push(peak_after(months.last(), basket, at) else fail TooHigh { at })
  }

  Ceiling { basket, months }
}

pub fn Ceiling.new_survey(self) -> Survey {
  claim never panics
  claim result.basket == @basket
  claim result.published == 0 and result.months.size == 1 and survey.is_unruled(result.months[0])

  Survey(@basket)
}

fn peak_after(last: read Month?, basket: Basket, at: Size) -> Month? {
  proved require basket.series.size <= max_items
    and every series in basket.series { at < series.visits.size }
  proved require last is not some(earlier) or earlier.pairs.size == basket.series.size
  claim never panics
  claim if result is some(peak) {
    is_peak(peak)
      and survey.has_each_item(peak, basket.series.size)
      and (every item, series in basket.series {
        survey.is_record_of(peak.pairs[item], series, at)
      })
      and match last {
        some(earlier) => survey.follows(earlier, peak, basket)
        none => every item, series in basket.series { survey.starts_from(peak, item, series) }
      }
  }

  pairs = List.filled_by(basket.series.size, item => basket.pair_for(item, at, last))
  openings: List<Points> = match last {
    some(earlier) => earlier.links.map(it => it.closing)
    none => basket.series.map(series => series.weight)
  }

  peak = try Month.highest(pairs, openings, max_index)
  if peak.index() <= max_index { peak } else { none }
}

// Once a month has all its verdicts, whatever they are, its index is at most 5,000.
pub proof fn stays_within_the_limit(survey: Survey, ceiling: Ceiling, at: Size) {
  require survey.basket == ceiling.basket
  require at < survey.months.size and survey.months[at].waiting() == 0
  claim survey.months[at].links.sum(it => it.closing) <= max_index

  stays_below(survey, ceiling, at)
  sums_in_order(survey.months[at].links, ceiling.months[at].links)
}

proof fn sums_in_order(links: [Link], peaks: [Link]) {
  require links.size == peaks.size and every item, it in links { it.closing <= peaks[item].closing }
  claim links.sum(it => it.closing) <= peaks.sum(it => it.closing)

  if links.size > 0 {
    sums_in_order(links[..links.size - 1], peaks[..links.size - 1])
  }
}

// Whether any verdict in this month, and any total of it, is sure to fit.
pub spec fn has_room(month: Month) -> Bool {
  1 <= month.links.size <= max_items and every item, it in month.links {
    it.opening <= max_index and it.closing <= max_index and every verdict: Verdict {
      if month.pairs[item].is_replaced()
          and link.factor_if(verdict, month.pairs[item], month.pairs) is some(change) {
        it.opening * change <= max_index * unchanged
      }
    }
  }
}

pub proof fn month_has_room(survey: Survey, ceiling: Ceiling, at: Size) {
  require survey.basket == ceiling.basket and at < survey.months.size
  claim has_room(survey.months[at])

  spec month = survey.months[at]
  spec peak = ceiling.months[at]
  stays_below(survey, ceiling, at)
  prove every it in peak.links { it.opening <= max_index }
  prove every item, it in month.links {
    every verdict: Verdict {
      if month.pairs[item].is_replaced()
          and link.factor_if(verdict, month.pairs[item], month.pairs) is some(change) {
        it.opening * change <= max_index * unchanged
      }
    }
  } by {
    fits_under(peak.links[item], it.opening)
  }
}

// If an item has a visit after this month, there's room for that link too. The ceiling may be that
// of an update, which agrees with the survey only so far.
pub proof fn next_month_has_room(survey: Survey, ceiling: Ceiling, at: Size) {
  require agree(survey.basket, ceiling.basket, at + 1) and at < survey.months.size

  spec month = survey.months[at]
  claim month.waiting() > 0 or every item, series in ceiling.basket.series {
    month.links[item].closing <= max_index
      and if series.visits.get(at + 1) is some(:same(price)) {
        month.links[item].closing * factor.by_shelf_price(month.pairs[item].after, quote.Quote {
          ..month.pairs[item].after,
          price,
        }) <= max_index * unchanged
      }
  }

  stays_below(survey, ceiling, at)
  if month.waiting() == 0 and at + 1 < ceiling.months.size {
    prove every item, it in month.links {
      it.closing * ceiling.months[at + 1].links[item].factor <= max_index * unchanged
    }
  }
}

// Month by month, a survey has its ceiling's pairs, and no item has more points than it has there.
proof fn stays_below(survey: Survey, ceiling: Ceiling, at: Int) {
  require agree(survey.basket, ceiling.basket, at + 1) and 0 <= at < survey.months.size

  spec month = survey.months[at]
  claim at < ceiling.months.size
  claim month.pairs == ceiling.months[at].pairs
  claim every item, it in month.links {
    it.opening <= ceiling.months[at].links[item].opening
      and (it.basis == :waiting or it.closing <= ceiling.months[at].links[item].closing)
  }

  spec peak = ceiling.months[at]
  if at > 0 { stays_below(survey, ceiling, at - 1) }

  // Neither the points that an item opens with nor its link is above the ceiling's.
  prove month.pairs == peak.pairs
  prove every item, it in month.links { it.opening <= peak.links[item].opening }
  prove every item, it in month.links {
    it.basis == :waiting or it.factor <= peak.links[item].factor
  } by {
    changes_less(it, peak.links[item], peak.pairs[item], peak.pairs)
  }
}

proof fn changes_less(it: Link, peak: Link, pair: Pair, pairs: [Pair]) {
  require link.is_link_for(it, pair, pairs) and link.is_link_for(peak, pair, pairs)
  require link.is_highest(peak.factor, pair, pairs)
  claim it.basis == :waiting or it.factor <= peak.factor
}

proof fn fits_under(peak: Link, opening: Points) {
  require opening <= peak.opening and peak.closing <= max_index
  claim opening * peak.factor <= max_index * unchanged
  claim every change in 1..=peak.factor { opening * change <= max_index * unchanged }
}

// No part of a month's sums is too large for an Int.
pub proof fn sums_fit(month: Month) {
  require has_room(month)

  spec same = month.links.filter(it => it.basis == :same_product)
  claim every it in month.links { it.opening <= max_index and it.closing <= max_index }
  claim every n in 0..=same.size {
    -n * max_index <= same[..n].sum(it => it.contribution()) <= n * max_index
  }
}
