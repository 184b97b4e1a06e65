// The analyst's work as it's saved. Only their fieldwork and verdicts are kept, and loading gives
// the verdicts again one by one, so a saved survey that breaks the rules can't be loaded.
import json { Json }
import ./basket/basket
import ./fieldwork/sheet { Fieldwork, Row, Sheet, is_basket_of }
import ./rules/estimate
import ./rules/factor
import ./rules/headroom { Ceiling }
import ./rules/link { Verdict }
import ./rules/month { Month }
import ./rules/pair { Group, Pair }
import ./rules/quote { Quote }
import ./rules/survey { Survey }
import ./words

// Each month's verdicts are kept under the names of their items. The built-in survey has no sheet.
pub data Logbook { verdicts: List<Map<Text, Verdict>>, published: Size, sheet: Sheet? = none }
Logbook is Json

pub type Work {
  pub readonly survey: Survey,
  pub readonly ceiling: Ceiling,
  pub readonly sheet: Sheet?,
}
  claim match @sheet {
    some(own) => is_basket_of(@survey.basket, own)
    none => @survey.basket == basket.fieldwork
  }
  claim @survey.basket == @ceiling.basket

pub Work is Json

pub fn Work.fresh() -> Work {
  claim result.sheet is none
  claim result.survey.published == 0 and survey.is_unruled(result.survey.months[0])

  Work { survey: basket.new_survey(), ceiling: basket.ceiling(), sheet: none }
}

pub fn Work.on(fieldwork: Fieldwork) -> Work {
  claim never panics
  claim result.sheet == fieldwork.sheet
  claim result.survey.published == 0 and survey.is_unruled(result.survey.months[0])

  ceiling = fieldwork.ceiling
  Work { survey: ceiling.new_survey(), ceiling, sheet: fieldwork.sheet }
}

pub fn Work.has_verdicts(self) -> Bool {
  claim result == (@survey.published > 0 or not survey.is_unruled(@survey.months[0]))

  @survey.published > 0 or @survey.months[0].links.any(it => it.verdict() is not none)
}

fn Work.item_names(self) -> List<Text> {
  claim never panics
  claim result.size == @survey.basket.series.size

  if @sheet is some(own) {
    own.goods.map(it => it.name)
  } else {
    basket.items.map(it => it.name.whole)
  }
}

// All that the analyst can do to a survey. `seen` is the month as they agreed to publish it.
pub type Step =
  | rule(at: Size, item: Size, verdict: Verdict?)
  | publish(at: Size, seen: Month)
  | load(Fieldwork)

// Takes a step if the rules allow it, and says whether it did.
pub fn Work.apply(edit self, step: Step) -> Bool {
  claim never panics
  claim keeps_published(old self, self)
  claim result or identical(self, old self)
  claim step is :load(_) or @sheet == old @sheet
  claim match step {
    :rule(at, item, verdict) => @survey.published == old @survey.published
      and result == (old @survey.is_open(at) and old @survey.months[at].can_rule(item, verdict))
      and (not result or @survey.months[at].links[item].verdict() == verdict)
    :publish(at, seen) => result
        == (old @survey.is_open(at) and old @survey.months[at] == seen and seen.waiting() == 0)
      and (not result or (@survey.published == at + 1 and @survey.months[at] == seen))
    :load(fieldwork) => result == can_load(old self, fieldwork.sheet)
      and (not result or (@sheet == fieldwork.sheet and @survey.published == old @survey.published))
  }

  // A verdict leaves every other link alone, and a month that opens has none yet.
  claim if result and step is :rule(at, item, _) {
    every other, kept in old @survey.months[at].links {
      other == item or @survey.months[at].links[other] == kept
    }
  }

  claim if result and step is :publish(at, _) and at + 1 < @survey.months.size {
    survey.is_unruled(@survey.months[at + 1])
  }

  match step {
    :rule(at, item, verdict) => {
      proof if at < @survey.months.size { headroom.month_has_room(@survey, @ceiling, at) }
      @survey.rule(at, item, verdict) catch _ { return false }
    }
    :publish(at, seen) => {
      if @survey.months.get(at) != seen { return false }
      proof headroom.next_month_has_room(@survey, @ceiling, at)
      @survey.publish(at) catch _ { return false }
    }
    :load(fieldwork) => self = @with_fieldwork(fieldwork) else return false
  }

  true
}

// A first file may only replace a survey that has no verdicts, and a later one has to be an update.
spec fn can_load(work: Work, now: Sheet) -> Bool {
  match work.sheet {
    some(earlier) => sheet.repeats(now, earlier, work.survey.published)
    none => not work.has_verdicts()
  }
}

fn Work.with_fieldwork(self, fieldwork: Fieldwork) -> Work? {
  claim never panics
  claim (result is not none) == can_load(self, fieldwork.sheet)
  claim if result is some(next) {
    keeps_published(self, next)
      and next.sheet == fieldwork.sheet
      and next.survey.published == @survey.published
  }

  claim if result is some(next) and @sheet is not none and not @survey.is_finished() {
    every item in 0..@survey.basket.series.size {
      is_carried(self, next.survey, fieldwork.sheet, item)
    }
  }

  earlier = @sheet else return if @has_verdicts() { none } else { Work.on(fieldwork) }
  at = @survey.published
  if not fieldwork.sheet.continues(earlier, at) { return none }
  ceiling = fieldwork.ceiling
  proof sheet.baskets_agree(@survey.basket, earlier, ceiling.basket, fieldwork.sheet, at)
  proof if at > 0 { headroom.next_month_has_room(@survey, ceiling, at - 1) }
  var next = @survey.carried_to(ceiling.basket)
  if @survey.months.get(at) is some(open) {
    for item, link in open.links {
      invariant next.basket == ceiling.basket
        and next.published == at
        and next.months.size == at + 1
      invariant every before in 0..at { next.months[before] == @survey.months[before] }
      invariant every other in 0..item { is_carried(self, next, fieldwork.sheet, other) }
      invariant every other in item..open.links.size {
        next.months[at].links[other].verdict() is none
      }

      verdict = link.verdict() else continue
      if fieldwork.sheet.goods[item].rows[at + 1] != earlier.goods[item].rows[at + 1] { continue }

      // A verdict that can no longer be chosen is refused, and its case waits again.
      proof headroom.month_has_room(next, ceiling, at)
      next.rule(at, item, verdict) catch _ {}
    }
  }

  Work { survey: next, ceiling, sheet: fieldwork.sheet }
}

// Whether an item of the open month has kept its verdict just if its row is the same and the
// verdict can still be chosen, and otherwise has none.
spec fn is_carried(was: Work, next: Survey, now: Sheet, item: Size) -> Bool {
  at = was.survey.published
  given = was.survey.months[at].links[item].verdict()
  stands = was.sheet is some(earlier)
    and now.goods[item].rows[at + 1] == earlier.goods[item].rows[at + 1]
    and next.months[at].can_rule(item, given)
  next.months[at].links[item].verdict() == if stands { given } else { none }
}

// Whether every month that had been published still is, just as it was, with the same rows behind
// it.
pub spec fn keeps_published(was: Work, now: Work) -> Bool {
  now.survey.published >= was.survey.published
    and (every at in 0..was.survey.published { now.survey.months[at] == was.survey.months[at] })
    and match was.sheet {
      some(earlier) => now.sheet is some(own) and sheet.repeats(own, earlier, was.survey.published)
      none => was.survey.published == 0 or now.sheet is none
    }
}

// A month compares an item's row with its row for the month before, with the last price in place of
// a blank one. So the rules about a month's
// pairs are rules about the analyst's file, and a package that shrinks there is always a case.
pub proof fn pairs_are_the_rows(work: Work, own: Sheet, at: Int, item: Size) {
  require work.sheet == own and 0 <= at < work.survey.months.size and item < own.goods.size

  spec pair = work.survey.months[at].pairs[item]
  spec rows = own.goods[item].rows
  claim last_quote(rows, at) == pair.before and last_quote(rows, at + 1) == pair.after
  claim (pair.before.size, pair.before.unit) == (rows[at].quote.size, rows[at].quote.unit)
  claim (pair.status == :out_of_stock) == (rows[at + 1].quote.price is none)
  claim pair.was_out_of_stock == (rows[at].quote.price is none)
  claim pair.is_observed()
    == (not pair.is_replaced()
      and rows[at].quote.price is not none
      and rows[at + 1].quote.price is not none)
  claim pair.is_replaced() or rows[at + 1].product == rows[at].product
  claim if quote.is_shrunk(pair.before, pair.after) {
    work.survey.months[at].can_rule(item, :quantity)
  }

  if at > 0 { pairs_are_the_rows(work, own, at - 1, item) }
}

// An item whose price is blank has a link that moves the index by nothing, and no verdict to wait
// for.
pub proof fn a_blank_moves_nothing(work: Work, own: Sheet, at: Size, item: Size) {
  require work.sheet == own and at < work.survey.months.size and item < own.goods.size
  require own.goods[item].rows[at + 1].quote.price is none

  spec month = work.survey.months[at]
  spec link = month.links[item]
  claim link.basis == :out_of_stock and link.factor == factor.unchanged
  claim link.closing == link.opening and not month.pairs[item].is_replaced()
}

// No estimate rests on a price that the collector didn't see: the file has both of a donor's
// prices, for the same product.
pub proof fn donors_were_priced(work: Work, own: Sheet, at: Size, group: Group, donor: Pair) {
  require work.sheet == own and at < work.survey.months.size
  require estimate.donors(work.survey.months[at].pairs, group).has(donor)

  spec rows = own.goods[donor.item].rows
  claim rows[at].quote.price == donor.before.price and rows[at + 1].quote.price == donor.after.price
  claim rows[at + 1].product == rows[at].product

  pairs_are_the_rows(work, own, at, donor.item)
}

// Too different leaves out no month since the item's last price, which is `from` months after the
// base. A month that has no estimate counts as no change.
pub proof fn too_different_covers_the_gap(
  work: Work,
  own: Sheet,
  from: Size,
  at: Size,
  item: Size,
) {
  require work.sheet == own and from <= at < work.survey.months.size and item < own.goods.size
  require own.covers_gaps and is_gap(own.goods[item].rows, from, at)
  require work.survey.months[at].links[item].basis == :ruled(:different)

  spec month = work.survey.months[at]
  spec changes = work.survey.months[from..at + 1].map(
    it => estimate.for_group(it.pairs, own.goods[item].group) else factor.unchanged
  )
  claim month.links[item].factor == factor.chained(changes)

  gap_has_each_month(work, own, from, at, item)
  prove changes
    == month.pairs[item].gap.map(missed => missed else factor.unchanged) + [changes[at - from]]

  // The link is too small to have been cut down to a Factor.
  headroom.month_has_room(work.survey, work.ceiling, at)
  prove month.links[item].factor < Int.max_value()
}

proof fn gap_has_each_month(work: Work, own: Sheet, from: Size, at: Size, item: Size) {
  require work.sheet == own and from <= at < work.survey.months.size and item < own.goods.size
  require own.covers_gaps and is_gap(own.goods[item].rows, from, at)

  spec gap = work.survey.months[at].pairs[item].gap
  claim gap.size == at - from
  claim every later, missed in gap {
    missed == estimate.for_group(work.survey.months[from + later].pairs, own.goods[item].group)
  }

  if at > from { gap_has_each_month(work, own, from, at - 1, item) }
}

// A survey from before gaps were covered still gets the link that it was published with.
pub proof fn an_earlier_survey_keeps_its_rule(work: Work, own: Sheet, at: Size, item: Size) {
  require work.sheet == own and at < work.survey.months.size and item < own.goods.size
  require not own.covers_gaps and work.survey.months[at].links[item].basis == :ruled(:different)

  spec month = work.survey.months[at]
  claim estimate.for_group(month.pairs, own.goods[item].group) == month.links[item].factor
}

// Whether the row at `from` has a price, and none after it has one, up to and including `to`.
spec fn is_gap(rows: [Row], from: Int, to: Int) -> Bool {
  0 <= from <= to < rows.size
    and rows[from].quote.price is not none
    and every blank in from + 1..=to { rows[blank].quote.price is none }
}

// The newest quote that has a price, up to `at` months after the base.
spec fn last_quote(rows: [Row], at: Int) -> Quote? {
  if at < 0 or at >= rows.size { return none }
  if rows[at].priced() is some(found) { found } else { last_quote(rows, at - 1) }
}

// Nothing calls this. It proves that each month's totals can be worked out and written.
pub fn Work.written_totals(self, at: Size) -> List<Text> {
  require at < @survey.months.size
  claim never panics

  month = @survey.months[at]
  proof headroom.month_has_room(@survey, @ceiling, at)
  proof headroom.sums_fit(month)
  (opening, same, index) = (month.opening(), month.same_product_contribution(), month.index())
  [
    words.level(opening),
    words.points(same),
    words.level(index),
    words.inflation(opening, index),
    words.inflation(basket.base_level, index),
  ]
}

pub Work is StandIn {
  fn stand_in(self) -> Logbook {
    claim never panics

    names = @item_names()
    verdicts = @survey.months.map(it => verdicts_in(it, names))
    Logbook { verdicts, published: @survey.published, sheet: @sheet }
  }

  fn from_stand_in(take logbook: Logbook) -> Work? {
    claim never panics except [basket.ceiling]
    claim if result is some(work) {
      work.survey.published == old logbook.published and work.sheet == old logbook.sheet
    }

    var work = match take logbook.sheet {
      some(own) => Work.on(Fieldwork.of(own) catch _ { return none })
      none => Work.fresh()
    }

    names = work.item_names()
    for at, verdicts in logbook.verdicts {
      for name, verdict in verdicts {
        item = try names.find(name)
        if not work.apply(:rule(at, item, verdict)) { return none }
      }

      if at < logbook.published {
        month = try work.survey.months.get(at)
        if not work.apply(:publish(at, month)) { return none }
      }
    }

    if work.survey.published == logbook.published { work } else { none }
  }
}

fn verdicts_in(month: Month, names: [Text]) -> Map<Text, Verdict> {
  var verdicts = Map<Text, Verdict>()
  for item, link in month.links {
    if link.verdict() is some(verdict) { verdicts[names[item]] = verdict }
  }

  verdicts
}
