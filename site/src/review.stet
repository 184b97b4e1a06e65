// The published verdicts, each beside the reviewer's.
import fields
import ./basket/basket
import ./rules/factor { unchanged }
import ./rules/link { Verdict }
import ./rules/survey { Survey }

// The two changes are in millionths, and the contribution is in billionths of a point.
pub data Ruling {
  month: Size,
  position: Size,
  item: Text,
  verdict: Verdict,
  opinion: Verdict,
  tag_change: Int,
  counted: Int,
  contribution: Int,
}

pub Ruling is fields.Fields

pub fn rulings(survey: Survey) -> List<Ruling> {
  var found = List<Ruling>()
  for at, month in survey.months[..survey.published] {
    for pair in month.replacements() {
      link = month.links[pair.item]
      found.push(Ruling {
        month: at,
        position: pair.item,
        item: basket.items[pair.item].name,
        verdict: link.verdict() else panic("a published replacement has a verdict"),
        opinion: basket.opinion_on(at, pair.item),
        tag_change: pair.shelf_factor() - unchanged,
        counted: link.factor - unchanged,
        contribution: link.contribution(),
      })
    }
  }

  found
}
