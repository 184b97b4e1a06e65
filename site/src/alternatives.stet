// The paths that the index would have taken under other verdicts. Each has a level for every month.
import ./basket/basket
import ./rules/estimate { Pair }
import ./rules/headroom { Ceiling }
import ./rules/link { Verdict }
import ./rules/month { Month }
import ./rules/survey { Survey }

pub data Alternatives { lowest: List<Int>, highest: List<Int>, tags_alone: List<Int> }

pub fn Alternatives.of(ceiling: Ceiling) -> Alternatives {
  Alternatives {
    // One verdict never alters another's link, so the extremes can be found a case at a time.
    lowest: levels_with(ceiling, (_, month, pair) => by_change(month, pair)[0]),
    highest: ceiling.months.map(it => it.index()),
    // With every substitute called comparable, the index follows the price tags alone.
    tags_alone: levels_with(ceiling, (_, _, _) => :comparable),
  }
}

// Only the built-in survey has a reviewer.
pub const reviewers: List<Int> =
  levels_with(basket.ceiling(), (at, _, pair) => basket.opinion_on(at, pair.item))

// The verdicts that a pair can be given, from the one with the lowest change to the highest.
fn by_change(month: Month, pair: Pair) -> List<Verdict> {
  links = Verdict.all.filter_map(verdict => month.link_if(pair.item, verdict))
  links.sorted_by(it => it.factor).filter_map(it => it.verdict())
}

// Runs the whole survey, with `choose` as its analyst.
fn levels_with(ceiling: Ceiling, choose: fn(Size, Month, Pair) -> Verdict) -> List<Int> {
  var survey = Survey(ceiling.basket)
  for at in 0..ceiling.months.size {
    for pair in survey.months[at].replacements() {
      verdict = choose(at, survey.months[at], pair)
      survey.rule(at, pair.item, verdict) catch _ { panic("that verdict should be allowed") }
    }

    survey.publish(at) catch _ { panic("every case has a verdict") }
  }

  survey.months.map(it => it.index())
}
