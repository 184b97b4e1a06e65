// One replacement, with all that's known about it.
import ../desk
import ../rules/pair { Pair }
import ../words
import ./comparison { Comparison, Offer }
import ./gap { Gap }
import ./long_text { LongText }
import ./opinion { Opinion }
import ./outcome { Outcome }
import ./verdicts { VerdictChoices }

pub view CaseFile(pair: Pair) {
  item = desk.catalog.items[pair.item]
  substitute = item.substitute_in(desk.month_at) else return
  link = desk.month.links[pair.item]

  <article class="case sheet">
    <header>
      <h2 id="case-title" tabindex="-1">{item.name.short}</h2>
      <p class="muted">
        if item.shop is some(shop) { "{shop} · " }
        "{item.group.short} · {words.share(item.weight.units)} of the basket"
      </p>
    </header>
    <Comparison
      before={Offer { product: item.product_before(desk.month_at), quote: pair.before }}
      after={Offer { product: substitute.product, quote: pair.after }}
      emblem={item.emblem}
    />
    if not substitute.note.is_empty() {
      <p class="note">
        <b>"Collector's note"</b> " " <span><LongText text={substitute.note}/></span>
      </p>
    }
    if desk.is_open {
      <h3 class="eyebrow">"Your verdict: which change counts as inflation?"</h3>
    }
    <VerdictChoices
      pair={pair}
      group={item.group}
      month={desk.month.pairs}
      chosen={link.verdict()}
      is_locked={not desk.is_open}
      on.choose={desk.rule(pair.item, value)}
    />
    <Gap pair={pair}/>
    if link.verdict() is some(verdict) { <Outcome pair={pair} link={link} verdict={verdict}/> }
    if not desk.is_open {
      <Opinion substitute={substitute} verdict={link.verdict()}/>
    }
  </article>
}
