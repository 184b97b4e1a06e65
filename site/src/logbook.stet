// The analyst's work as it's saved. Only their fieldwork and verdicts are kept, and loading gives
// the verdicts again one by one, so a saved survey that breaks the rules can't be loaded.
import json { Json }
import ./basket/basket
import ./fieldwork/sheet { Fieldwork, Sheet }
import ./rules/link { Verdict }
import ./rules/month { Month }
import ./work { Work }

// Each month's verdicts are kept under the names of their items. The built-in survey has no sheet.
pub data Logbook { verdicts: List<Map<Text, Verdict>>, published: Size, sheet: Sheet? = none }
pub Logbook is Json

pub fn Logbook.of(work: Work) -> Logbook {
  names = item_names(work)
  verdicts = work.survey.months.map(it => verdicts_in(it, names))
  Logbook { verdicts, published: work.survey.published, sheet: work.sheet }
}

// The work that a logbook records, or none if it breaks the rules.
pub fn Logbook.replayed(take self) -> Work? {
  var work = match take @sheet {
    some(own) => Work.on(Fieldwork.of(own) catch _ { return none })
    none => Work.fresh()
  }

  names = item_names(work)
  for at, verdicts in @verdicts {
    for name, verdict in verdicts {
      item = try names.find(name)
      if not work.apply(:rule(at, item, verdict)) { return none }
    }

    if at < @published {
      month = try work.survey.months.get(at)
      if not work.apply(:publish(at, month)) { return none }
    }
  }

  if work.survey.published == @published { work } else { none }
}

fn item_names(work: Work) -> List<Text> {
  claim never panics
  claim result.size == work.survey.basket.series.size

  if work.sheet is some(own) {
    own.goods.map(it => it.name)
  } else {
    basket.items.map(it => it.name.whole)
  }
}

fn verdicts_in(month: Month, names: [Text]) -> Map<Text, Verdict> {
  var verdicts = Map<Text, Verdict>()
  for item, link in month.links {
    if link.verdict() is some(verdict) { verdicts[names[item]] = verdict }
  }

  verdicts
}
