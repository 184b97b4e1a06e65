// Proofs that a survey's months say what the rows of its file do. None of this runs.
import ../fieldwork/sheet { Row, Sheet }
import ../rules/estimate
import ../rules/factor
import ../rules/headroom
import ../rules/pair { Group, Pair }
import ../rules/quote { Quote }
import ../work { Work }

// A month compares an item's row with its row for the month before, with the last price in place of
// a blank one. So the rules about a month's pairs are rules about the analyst's file, and a package
// that shrinks there is always a case.
pub proof fn pairs_are_the_rows(work: Work, own: Sheet, at: Int, item: Size) {
  require work.sheet == own and 0 <= at < work.survey.months.size and item < own.goods.size

  spec pair = work.survey.months[at].pairs[item]
  spec rows = own.goods[item].rows
  claim last_quote(rows, at) == pair.before and last_quote(rows, at + 1) == pair.after
  claim (pair.before.size, pair.before.unit) == (rows[at].quote.size, rows[at].quote.unit)
  claim (pair.status == :out_of_stock) == (rows[at + 1].quote.price is none)
  claim pair.was_out_of_stock == (rows[at].quote.price is none)
  claim pair.is_observed()
    == (not pair.is_replaced()
      and rows[at].quote.price is not none
      and rows[at + 1].quote.price is not none)
  claim pair.is_replaced() or rows[at + 1].product == rows[at].product
  claim if quote.is_shrunk(pair.before, pair.after) {
    work.survey.months[at].can_rule(item, :quantity)
  }

  if at > 0 { pairs_are_the_rows(work, own, at - 1, item) }
}

// An item whose price is blank has a link that moves the index by nothing, and no verdict to wait
// for.
pub proof fn a_blank_moves_nothing(work: Work, own: Sheet, at: Size, item: Size) {
  require work.sheet == own and at < work.survey.months.size and item < own.goods.size
  require own.goods[item].rows[at + 1].quote.price is none

  spec month = work.survey.months[at]
  spec link = month.links[item]
  claim link.basis == :out_of_stock and link.factor == factor.unchanged
  claim link.closing == link.opening and not month.pairs[item].is_replaced()
}

// No estimate rests on a price that the collector didn't see: the file has both of a donor's
// prices, for the same product.
pub proof fn donors_were_priced(work: Work, own: Sheet, at: Size, group: Group, donor: Pair) {
  require work.sheet == own and at < work.survey.months.size
  require estimate.donors(work.survey.months[at].pairs, group).has(donor)

  spec rows = own.goods[donor.item].rows
  claim rows[at].quote.price == donor.before.price and rows[at + 1].quote.price == donor.after.price
  claim rows[at + 1].product == rows[at].product

  pairs_are_the_rows(work, own, at, donor.item)
}

// Too different leaves out no month since the item's last price, which is `from` months after the
// base. A month that has no estimate counts as no change.
pub proof fn too_different_covers_the_gap(
  work: Work,
  own: Sheet,
  from: Size,
  at: Size,
  item: Size,
) {
  require work.sheet == own and from <= at < work.survey.months.size and item < own.goods.size
  require own.covers_gaps and is_gap(own.goods[item].rows, from, at)
  require work.survey.months[at].links[item].basis == :ruled(:different)

  spec month = work.survey.months[at]
  spec changes = work.survey.months[from..at + 1].map(
    it => estimate.for_group(it.pairs, own.goods[item].group) else factor.unchanged
  )
  claim month.links[item].factor == factor.chained(changes)

  gap_has_each_month(work, own, from, at, item)
  prove changes
    == month.pairs[item].gap.map(missed => missed else factor.unchanged) + [changes[at - from]]

  // The link is too small to have been cut down to a Factor.
  headroom.month_has_room(work.survey, work.ceiling, at)
  prove month.links[item].factor < Int.max_value()
}

proof fn gap_has_each_month(work: Work, own: Sheet, from: Size, at: Size, item: Size) {
  require work.sheet == own and from <= at < work.survey.months.size and item < own.goods.size
  require own.covers_gaps and is_gap(own.goods[item].rows, from, at)

  spec gap = work.survey.months[at].pairs[item].gap
  claim gap.size == at - from
  claim every later, missed in gap {
    missed == estimate.for_group(work.survey.months[from + later].pairs, own.goods[item].group)
  }

  if at > from { gap_has_each_month(work, own, from, at - 1, item) }
}

// A survey from before gaps were covered still gets the link that it was published with.
pub proof fn an_earlier_survey_keeps_its_rule(work: Work, own: Sheet, at: Size, item: Size) {
  require work.sheet == own and at < work.survey.months.size and item < own.goods.size
  require not own.covers_gaps and work.survey.months[at].links[item].basis == :ruled(:different)

  spec month = work.survey.months[at]
  claim estimate.for_group(month.pairs, own.goods[item].group) == month.links[item].factor
}

// Whether the row at `from` has a price, and none after it has one, up to and including `to`.
spec fn is_gap(rows: [Row], from: Int, to: Int) -> Bool {
  0 <= from <= to < rows.size
    and rows[from].quote.price is not none
    and every blank in from + 1..=to { rows[blank].quote.price is none }
}

// The newest quote that has a price, up to `at` months after the base.
spec fn last_quote(rows: [Row], at: Int) -> Quote? {
  if at < 0 or at >= rows.size { return none }
  if rows[at].priced() is some(found) { found } else { last_quote(rows, at - 1) }
}
