// The analyst's work as it's saved. Only the verdicts are kept, and loading gives them again one by
// one, so a saved survey that breaks the rules can't be loaded.
import json { Json }
import ./basket/basket
import ./rules/link { Verdict }
import ./rules/month { Month }
import ./rules/survey { Survey }

// Each month's verdicts are kept under the names of their items.
pub data Logbook { verdicts: List<Map<Text, Verdict>>, published: Size }
Logbook is Json

pub type Work { pub readonly survey: Survey }
  claim @survey.basket == basket.fieldwork

pub Work is Json

pub fn Work.fresh() -> Work { Work { survey: basket.new_survey() } }

// All that the analyst can do to a survey. `seen` is the month as they agreed to publish it.
pub type Step = rule(at: Size, item: Size, verdict: Verdict?) | publish(at: Size, seen: Month)

// Takes a step if the rules allow it, and says whether it did.
pub fn Work.apply(edit self, step: Step) -> Bool {
  claim keeps_published(old self, self)
  claim result or identical(self, old self)
  claim match step {
    :rule(at, item, verdict) => @survey.published == old @survey.published
      and result == (old @survey.is_open(at) and old @survey.months[at].can_rule(item, verdict))
      and (not result or @survey.months[at].links[item].verdict() == verdict)
    :publish(at, seen) => result
        == (old @survey.is_open(at) and old @survey.months[at] == seen and seen.waiting() == 0)
      and (not result or (@survey.published == at + 1 and @survey.months[at] == seen))
  }

  match step {
    :rule(at, item, verdict) => @survey.rule(at, item, verdict) catch _ { return false }
    :publish(at, seen) => {
      if @survey.months.get(at) != seen { return false }
      @survey.publish(at) catch _ { return false }
    }
  }

  true
}

// Whether every month that had been published still is, just as it was.
pub spec fn keeps_published(was: Work, now: Work) -> Bool {
  now.survey.published >= was.survey.published
    and every at in 0..was.survey.published { now.survey.months[at] == was.survey.months[at] }
}

pub Work is StandIn {
  fn stand_in(self) -> Logbook {
    Logbook { verdicts: @survey.months.map(it => verdicts_in(it)), published: @survey.published }
  }

  fn from_stand_in(take logbook: Logbook) -> Work? {
    var survey = basket.new_survey()
    for at, verdicts in logbook.verdicts {
      for name, verdict in verdicts {
        item = try basket.items.find_where(it => it.name == name)
        survey.rule(at, item, verdict) catch _ { return none }
      }

      if at < logbook.published {
        survey.publish(at) catch _ { return none }
      }
    }

    if survey.published == logbook.published { Work { survey } } else { none }
  }
}

fn verdicts_in(month: Month) -> Map<Text, Verdict> {
  var verdicts = Map<Text, Verdict>()
  for item, link in month.links {
    if link.verdict() is some(verdict) { verdicts[basket.items[item].name] = verdict }
  }

  verdicts
}
