// The analyst's work as it's saved. Only the verdicts are kept, and loading gives them again one by
// one, so a saved survey that breaks the rules can't be loaded.
import json { Json }
import ./basket/basket
import ./rules/link { Verdict }
import ./rules/month { Month }
import ./rules/survey { Survey }

// Each month's verdicts are kept under the names of their items.
pub data Logbook { verdicts: List<Map<Text, Verdict>>, published: Size }
Logbook is Json

pub data Work { survey: Survey }
pub Work is Json

pub fn Work.fresh() -> Work { Work { survey: basket.new_survey() } }

pub Work is StandIn {
  fn stand_in(self) -> Logbook {
    Logbook { verdicts: @survey.months.map(it => verdicts_in(it)), published: @survey.published }
  }

  fn from_stand_in(take logbook: Logbook) -> Work? {
    var survey = basket.new_survey()
    for at, verdicts in logbook.verdicts {
      for name, verdict in verdicts {
        item = try basket.items.find_where(it => it.name == name)
        survey.rule(at, item, verdict) catch _ { return none }
      }

      if at < logbook.published {
        survey.publish(at) catch _ { return none }
      }
    }

    if survey.published == logbook.published { Work { survey } } else { none }
  }
}

fn verdicts_in(month: Month) -> Map<Text, Verdict> {
  var verdicts = Map<Text, Verdict>()
  for item, link in month.links {
    if link.verdict() is some(verdict) { verdicts[basket.items[item].name] = verdict }
  }

  verdicts
}
