// The paths that the index would have taken under other verdicts. Each has a level for every month.
import ./basket/basket
import ./rules/headroom { Ceiling }
import ./rules/link { Verdict }
import ./rules/month { Month }
import ./rules/pair { Pair }
import ./rules/survey { Survey }

pub data Alternatives { lowest: List<Int>, highest: List<Int>, tags_alone: List<Int> }

pub fn Alternatives.of(ceiling: Ceiling) -> Alternatives {
  claim never panics except [refused]

  Alternatives {
    // One verdict never alters another's link, so the extremes can be found a case at a time.
    lowest: levels_with(ceiling, (_, month, pair) => lowest_for(pair, month)),
    highest: ceiling.months.map(it => level(it)),
    // With every substitute called comparable, the index follows the price tags alone.
    tags_alone: levels_with(ceiling, (_, _, _) => :comparable),
  }
}

// Only the built-in survey has a reviewer.
pub const reviewers: List<Int> =
  levels_with(basket.ceiling(), (at, _, pair) => basket.opinion_on(at, pair.item))

// The verdict that gives a replacement its lowest change.
fn lowest_for(pair: Pair, month: Month) -> Verdict {
  claim never panics

  var lowest = (Verdict.comparable, pair.shelf_factor())
  for verdict in [Verdict.quantity, :different] {
    if link.factor_if(verdict, pair, month.pairs) is some(change) and change < lowest.1 {
      lowest = (verdict, change)
    }
  }

  lowest.0
}

// Runs the whole survey, with `choose` as its analyst.
fn levels_with(ceiling: Ceiling, choose: fn(Size, Month, Pair) -> Verdict) -> List<Int> {
  var survey = ceiling.new_survey(), levels = List<Int>()
  for at in 0..ceiling.months.size {
    invariant survey.basket == ceiling.basket and survey.published == at and levels.size == at

    for pair in survey.months[at].replacements() {
      verdict = choose(at, survey.months[at], pair)
      if not rule(edit survey, ceiling, at, pair.item, verdict) { refused() }
    }

    proof headroom.month_has_room(survey, ceiling, at)
    levels.push(level(survey.months[at]))
    if not publish(edit survey, ceiling, at) { refused() }
  }

  levels
}

fn refused() -> never { panic("every case is given a verdict that it can have") }

// The rest are a survey's own steps, each with the proof that it doesn't overflow.

fn rule(edit survey: Survey, ceiling: Ceiling, at: Size, item: Size, verdict: Verdict) -> Bool {
  proved require survey.basket == ceiling.basket and at < survey.months.size
  claim never panics
  claim survey.basket == ceiling.basket and survey.published == old survey.published

  proof headroom.month_has_room(survey, ceiling, at)
  survey.rule(at, item, verdict) catch _ { return false }
  true
}

fn publish(edit survey: Survey, ceiling: Ceiling, at: Size) -> Bool {
  proved require survey.basket == ceiling.basket and at < survey.months.size
  claim never panics
  claim survey.basket == ceiling.basket and (not result or survey.published == at + 1)

  proof headroom.month_has_room(survey, ceiling, at)
  proof headroom.next_month_has_room(survey, ceiling, at)
  survey.publish(at) catch _ { return false }
  true
}

fn level(month: Month) -> Int {
  proved require month.links.size <= headroom.max_items
    and every it in month.links { it.closing <= headroom.max_index }
  claim never panics

  month.index()
}
