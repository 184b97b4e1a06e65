// The three verdicts, each with the change that it would give a replacement.
import icons { Icon }
import ../names { Name }
import ../rules/estimate
import ../rules/link { Verdict }
import ../rules/pair { Pair }
import ../rules/ratio
import ../words

table meaning(verdict: Verdict) -> Str {
  :comparable => "Same product, in effect"
  :quantity   => "Different only in amount"
  :different  => "Let similar goods stand in"
}

table symbol(verdict: Verdict) -> icons.Drawing {
  :comparable => icons.equal
  :quantity   => icons.scale
  :different  => icons.equal_not
}

// `month` has all the pairs of the month that `pair` is ruled in, and `group` is its group.
pub view VerdictChoices(
  pair: Pair,
  group: Name,
  month: List<Pair>,
  chosen: Verdict?,
  is_locked: Bool = false,
  on.choose: Verdict,
) {
  <div class="choices" class.locked={is_locked} role="group" aria-label="Your verdict">
    for verdict in Verdict.all {
      change = ratio.under(verdict, pair, month)
      <button
        class="plain choice verdict-{verdict.name}"
        aria-label={verdict.label}
        aria-describedby="working-{verdict.name}"
        aria-pressed={chosen == verdict}
        disabled={is_locked or change is none}
        on.click={on.choose(verdict)}
      >
        <span class="title">
          <Icon name={if is_locked and chosen != verdict { icons.lock } else { symbol(verdict) }}/>
          {verdict.label}
        </span>
        <span class="meaning">{meaning(verdict)}</span>
        <span class="result" id="working-{verdict.name}">
          <b class="change">{change.map(it => words.change(it)) else "—"}</b>
          <span class="working">{working(verdict, pair, group, month)}</span>
        </span>
      </button>
    }
  </div>
}

// Where a verdict's figure comes from.
fn working(verdict: Verdict, pair: Pair, group: Name, month: [Pair]) -> Text {
  claim never panics

  (before, after) = (pair.before, pair.after)
  match verdict {
    :comparable => "{words.pesos(before.price)} → {words.pesos(after.price)} on the tag"
    :quantity if before.unit != after.unit => "Can't turn {before.unit.name} into {after.unit.name}"
    :quantity if before.size == after.size => "Same size, so the same as Comparable"
    :quantity => {
      (was, now) = (words.unit_price(before, after), words.unit_price(after, before))
      "{was} → {now} {words.per(after, before)}"
    }
    :different => {
      donors = estimate.donors(month, pair.group)
      if donors.is_empty() { return "{no_donors(month)} this month" }
      if not pair.gap.is_empty() { return "Over {pair.gap.size + 1} months, as listed below" }
      is_from_group = donors.all(donor => donor.group == pair.group)
      "{donors.size} observed in {if is_from_group { group.short } else { "the whole basket" }}"
    }
  }
}

// Why a month has no estimates. If it has a price for the same product, that item is just back in
// stock, and its change is from a carried price.
pub fn no_donors(month: [Pair]) -> Text {
  has_price = month.any(pair => pair.status == :same_product)
  if has_price { "No one-month change was observed" } else { "Nothing was observed" }
}

pub view VerdictBadge(verdict: Verdict?) {
  if verdict is some(given) {
    <span class="ruling verdict-{given.name}"><Icon name={symbol(given)}/>{given.label}</span>
  } else {
    <span class="ruling waiting">"Needs a verdict"</span>
  }
}
