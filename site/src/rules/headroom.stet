// Absurd prices could overflow the index. These proofs show that moderate ones never do, whatever
// the verdicts are.
import ./estimate { Pair }
import ./factor { unchanged }
import ./link { one_point }
import ./month { Month }
import ./quote { Quote }
import ./survey { Series, Survey }

const max_items = 1000
const max_months = 6
const max_weight = 100 * one_point

// The most that an item can end a month with, and begin one with.
const max_points = max_weight << max_months
const max_opening = max_points / 2

// Whether a basket is within those limits, and no price in it more than doubles in a month.
pub spec fn is_moderate(basket: [Series]) -> Bool {
  opaque

  1 <= basket.size <= max_items and every series in basket {
    series.weight <= max_weight
      and 1 <= series.visits.size <= max_months
      and every at in 0..series.visits.size {
        is_mild(quote_after(series, at), quote_after(series, at + 1))
      }
  }
}

// Whether the tag and the unit price each at most double.
spec fn is_mild(before: Quote, after: Quote) -> Bool {
  (was, now) = (before.price.units, after.price.units)
  now <= 2 * was and (after.unit != before.unit or now * before.size <= 2 * was * after.size)
}

spec fn quote_after(series: Series, months: Int) -> Quote {
  require 0 <= months <= series.visits.size

  if months == 0 { return series.first }
  match series.visits[months - 1] {
    :same(price) => Quote { ..quote_after(series, months - 1), price }
    :replaced(substitute) => substitute
  }
}

// Whether any verdict in this month, and any total of it, is sure to fit.
pub spec fn has_room(month: Month) -> Bool {
  1 <= month.links.size <= max_items
    and (every pair in month.pairs { is_mild(pair.before, pair.after) })
    and every it in month.links { it.opening <= max_opening }
}

pub proof fn every_month_has_room(survey: Survey) {
  require is_moderate(survey.basket)
  claim every month in survey.months { has_room(month) }

  prove every at in 0..survey.months.size { has_room(survey.months[at]) } by {
    grows_slowly(survey, at)
  }
}

// If an item has a visit after this month, there's room for that link too.
pub proof fn next_month_has_room(survey: Survey, at: Size) {
  require is_moderate(survey.basket) and at < survey.months.size

  spec month = survey.months[at]
  claim every item, series in survey.basket {
    if series.visits.get(at + 1) is some(visit) {
      month.links[item].closing <= max_opening
        and (visit is not :same(price)
          or factor.by_shelf_price(month.pairs[item].after, Quote {
            ..month.pairs[item].after,
            price,
          }) <= 2 * unchanged)
    }
  }

  grows_slowly(survey, at)
}

// Month by month, the pairs are the fieldwork's own quotes, so an item's points at most double.
proof fn grows_slowly(survey: Survey, at: Int) {
  require is_moderate(survey.basket) and 0 <= at < survey.months.size

  spec month = survey.months[at]
  claim at < max_months
  claim every item, series in survey.basket {
    month.pairs[item].after == quote_after(series, at + 1)
  }

  claim every pair in month.pairs { is_mild(pair.before, pair.after) }
  claim every it in month.links {
    it.opening <= max_weight << at and it.closing <= max_weight << (at + 1)
  }

  if at > 0 { grows_slowly(survey, at - 1) }

  // Each pair is a step in its item's fieldwork.
  prove every item, series in survey.basket {
    month.pairs[item].before == quote_after(series, at)
      and month.pairs[item].after == quote_after(series, at + 1)
  }

  // So it's as mild as the fieldwork is.
  prove every pair in month.pairs { is_mild(pair.before, pair.after) }
  prove every item in 0..month.links.size {
    month.links[item].closing <= 2 * month.links[item].opening
  } by {
    at_most_doubles(month, item)
  }
}

proof fn at_most_doubles(month: Month, item: Size) {
  require every pair in month.pairs { is_mild(pair.before, pair.after) }
  require item < month.links.size
  claim month.links[item].closing <= 2 * month.links[item].opening

  any_verdict_is_mild(month.pairs, month.pairs[item])

  // Whatever its basis, the link is one of those three changes, or no change.
  prove month.links[item].factor <= 2 * unchanged
}

// An estimate is no more than the highest observed change, so no verdict more than doubles an item.
pub proof fn any_verdict_is_mild(pairs: [Pair], pair: Pair) {
  require every other in pairs { is_mild(other.before, other.after) }
  require is_mild(pair.before, pair.after)
  claim pair.shelf_factor() <= 2 * unchanged
  claim if factor.by_unit_price(pair.before, pair.after) is some(change) { change <= 2 * unchanged }
  claim if estimate.for_group(pairs, pair.group) is some(change) { change <= 2 * unchanged }

  prove every other in pairs { other.shelf_factor() <= 2 * unchanged }
}

// No part of a month's sums is too large for an Int.
pub proof fn sums_fit(month: Month) {
  require has_room(month)

  spec observed = month.links.filter(it => it.basis == :observed)
  claim every it in month.links { it.opening <= max_points and it.closing <= max_points }
  claim every n in 0..=observed.size {
    -n * max_points <= observed[..n].sum(it => it.contribution()) <= n * max_points
  }

  prove every item in 0..month.links.size {
    month.links[item].closing <= 2 * month.links[item].opening
  } by {
    at_most_doubles(month, item)
  }
}
