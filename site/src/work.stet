// The analyst's work: a survey, the fieldwork behind it, and the steps that can change it.
import json { Json }
import ./basket/basket
import ./fieldwork/sheet { Fieldwork, Sheet, is_basket_of }
import ./logbook { Logbook }
import ./rules/headroom { Ceiling }
import ./rules/link { Verdict }
import ./rules/month { Month }
import ./rules/survey { Survey }

// The built-in survey has no sheet.
pub type Work {
  pub readonly survey: Survey,
  pub readonly ceiling: Ceiling,
  pub readonly sheet: Sheet?,
}
  claim match @sheet {
    some(own) => is_basket_of(@survey.basket, own)
    none => @survey.basket == basket.fieldwork
  }
  claim @survey.basket == @ceiling.basket

pub Work is Json

// It's saved as a logbook.
pub Work is StandIn {
  fn stand_in(self) -> Logbook {
    claim never panics

    Logbook.of(self)
  }

  fn from_stand_in(take saved: Logbook) -> Work? {
    claim never panics except [basket.ceiling]
    claim if result is some(work) {
      work.survey.published == old saved.published and work.sheet == old saved.sheet
    }

    saved.replayed()
  }
}

pub fn Work.fresh() -> Work {
  claim result.sheet is none
  claim result.survey.published == 0 and survey.is_unruled(result.survey.months[0])

  Work { survey: basket.new_survey(), ceiling: basket.ceiling(), sheet: none }
}

pub fn Work.on(fieldwork: Fieldwork) -> Work {
  claim never panics
  claim result.sheet == fieldwork.sheet
  claim result.survey.published == 0 and survey.is_unruled(result.survey.months[0])

  ceiling = fieldwork.ceiling
  Work { survey: ceiling.new_survey(), ceiling, sheet: fieldwork.sheet }
}

pub fn Work.has_verdicts(self) -> Bool {
  claim result == (@survey.published > 0 or not survey.is_unruled(@survey.months[0]))

  @survey.published > 0 or @survey.months[0].links.any(it => it.verdict() is not none)
}

// All that the analyst can do to a survey. `seen` is the month as they agreed to publish it.
pub type Step =
  | rule(at: Size, item: Size, verdict: Verdict?)
  | publish(at: Size, seen: Month)
  | load(Fieldwork)

// Takes a step if the rules allow it, and says whether it did.
pub fn Work.apply(edit self, step: Step) -> Bool {
  claim never panics
  claim keeps_published(old self, self)
  claim result or identical(self, old self)
  claim step is :load(_) or @sheet == old @sheet
  claim match step {
    :rule(at, item, verdict) => @survey.published == old @survey.published
      and result == (old @survey.is_open(at) and old @survey.months[at].can_rule(item, verdict))
      and (not result or @survey.months[at].links[item].verdict() == verdict)
    :publish(at, seen) => result
        == (old @survey.is_open(at) and old @survey.months[at] == seen and seen.waiting() == 0)
      and (not result or (@survey.published == at + 1 and @survey.months[at] == seen))
    :load(fieldwork) => result == can_load(old self, fieldwork.sheet)
      and (not result or (@sheet == fieldwork.sheet and @survey.published == old @survey.published))
  }

  // A verdict leaves every other link alone, and a month that opens has none yet.
  claim if result and step is :rule(at, item, _) {
    every other, kept in old @survey.months[at].links {
      other == item or @survey.months[at].links[other] == kept
    }
  }

  claim if result and step is :publish(at, _) and at + 1 < @survey.months.size {
    survey.is_unruled(@survey.months[at + 1])
  }

  match step {
    :rule(at, item, verdict) => {
      proof if at < @survey.months.size { headroom.month_has_room(@survey, @ceiling, at) }
      @survey.rule(at, item, verdict) catch _ { return false }
    }
    :publish(at, seen) => {
      if @survey.months.get(at) != seen { return false }
      proof headroom.next_month_has_room(@survey, @ceiling, at)
      @survey.publish(at) catch _ { return false }
    }
    :load(fieldwork) => self = @with_fieldwork(fieldwork) else return false
  }

  true
}

// A first file may only replace a survey that has no verdicts, and a later one has to be an update.
spec fn can_load(work: Work, now: Sheet) -> Bool {
  match work.sheet {
    some(earlier) => sheet.repeats(now, earlier, work.survey.published)
    none => not work.has_verdicts()
  }
}

fn Work.with_fieldwork(self, fieldwork: Fieldwork) -> Work? {
  claim never panics
  claim (result is not none) == can_load(self, fieldwork.sheet)
  claim if result is some(next) {
    keeps_published(self, next)
      and next.sheet == fieldwork.sheet
      and next.survey.published == @survey.published
  }

  claim if result is some(next) and @sheet is not none and not @survey.is_finished() {
    every item in 0..@survey.basket.series.size {
      is_carried(self, next.survey, fieldwork.sheet, item)
    }
  }

  earlier = @sheet else return if @has_verdicts() { none } else { Work.on(fieldwork) }
  at = @survey.published
  if not fieldwork.sheet.continues(earlier, at) { return none }
  ceiling = fieldwork.ceiling
  proof sheet.baskets_agree(@survey.basket, earlier, ceiling.basket, fieldwork.sheet, at)
  proof if at > 0 { headroom.next_month_has_room(@survey, ceiling, at - 1) }
  var next = @survey.carried_to(ceiling.basket)
  if @survey.months.get(at) is some(open) {
    for item, link in open.links {
      invariant next.basket == ceiling.basket
        and next.published == at
        and next.months.size == at + 1
      invariant every before in 0..at { next.months[before] == @survey.months[before] }
      invariant every other in 0..item { is_carried(self, next, fieldwork.sheet, other) }
      invariant every other in item..open.links.size {
        next.months[at].links[other].verdict() is none
      }

      verdict = link.verdict() else continue
      if fieldwork.sheet.goods[item].rows[at + 1] != earlier.goods[item].rows[at + 1] { continue }

      // A verdict that can no longer be chosen is refused, and its case waits again.
      proof headroom.month_has_room(next, ceiling, at)
      next.rule(at, item, verdict) catch _ {}
    }
  }

  Work { survey: next, ceiling, sheet: fieldwork.sheet }
}

// Whether an item of the open month has kept its verdict just if its row is the same and the
// verdict can still be chosen, and otherwise has none.
spec fn is_carried(was: Work, next: Survey, now: Sheet, item: Size) -> Bool {
  at = was.survey.published
  given = was.survey.months[at].links[item].verdict()
  stands = was.sheet is some(earlier)
    and now.goods[item].rows[at + 1] == earlier.goods[item].rows[at + 1]
    and next.months[at].can_rule(item, given)
  next.months[at].links[item].verdict() == if stands { given } else { none }
}

// Whether every month that had been published still is, just as it was, with the same rows behind
// it.
pub spec fn keeps_published(was: Work, now: Work) -> Bool {
  now.survey.published >= was.survey.published
    and (every at in 0..was.survey.published { now.survey.months[at] == was.survey.months[at] })
    and match was.sheet {
      some(earlier) => now.sheet is some(own) and sheet.repeats(own, earlier, was.survey.published)
      none => was.survey.published == 0 or now.sheet is none
    }
}
