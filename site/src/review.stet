// The published verdicts, each beside the reviewer's if there is one.
import fields
import ./basket/catalog { Catalog }
import ./rules/factor { unchanged }
import ./rules/link { Verdict }
import ./rules/ratio
import ./rules/survey { Survey }
import ./words

// A row of the report's table, so its item's name is short. The table sorts by the two changes in
// millionths, and by the contribution in billionths of a point.
pub data Ruling {
  month: Size,
  position: Size,
  item: Text,
  verdict: Verdict,
  opinion: Verdict?,
  tag_change: Int,
  counted: Int,
  contribution: Int,
  written_tag_change: Text,
  written_counted: Text,
}

pub Ruling is fields.Fields

pub fn rulings(survey: Survey, catalog: Catalog) -> List<Ruling> {
  var found = List<Ruling>()
  for at, month in survey.months[..survey.published] {
    for pair in month.replacements() {
      link = month.links[pair.item]
      found.push(Ruling {
        month: at,
        position: pair.item,
        item: catalog.items[pair.item].name.short,
        verdict: link.verdict() else panic("a published replacement has a verdict"),
        opinion: catalog.items[pair.item].substitute_in(at)?.opinion,
        tag_change: pair.shelf_factor() - unchanged,
        counted: link.factor - unchanged,
        contribution: link.contribution(),
        written_tag_change: words.change(ratio.of_tags(pair)),
        written_counted: words.change(ratio.of_link(month, pair.item)),
      })
    }
  }

  found
}
