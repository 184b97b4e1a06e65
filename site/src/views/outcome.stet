// What a verdict did, and where to go from there.
import ../desk
import ../rules/estimate
import ../rules/link { Link, Verdict }
import ../rules/pair { Pair }
import ../rules/ratio
import ../words
import ./publishing { PublishButton }

pub view Outcome(pair: Pair, link: Link, verdict: Verdict) {
  <div class="outcome">
    <div role="status">
      <p class="effect">
        "The tag moved " <b>{words.change(ratio.of_tags(pair))}</b> ", and "
        <b>{words.change(ratio.of_link(desk.month, pair.item))}</b>
        " counts as inflation. That moves the index by "
        <b class={words.direction(link.contribution())}>
          "{words.points(link.contribution())} points"
        </b>
        "."
      </p>
      if verdict == :different { <Donors pair={pair} month={desk.month.pairs}/> }
      if verdict == :comparable and pair.before.size != pair.after.size {
        <p class="aside warning">
          "This treats {words.size(pair.after)} as worth the same as {words.size(pair.before)}."
        </p>
      }
    </div>
    if desk.is_open {
      <div class="buttons">
        <button class="ghost" on.click={desk.rule(pair.item, none)}>"Withdraw"</button>
        if desk.next_waiting is not none {
          <button class="primary" on.click={desk.show_next_case()}>"Next case"</button>
        } else {
          <PublishButton/>
        }
      </div>
    }
  </div>
}

// The observed changes that an estimate for `pair` is the average of.
pub view Donors(pair: Pair, month: List<Pair>) {
  changes = estimate.donors(month, pair.group).map(
    donor => "{desk.catalog.items[donor.item].name.short} {words.change(ratio.of_tags(donor))}"
  )
  lead = if pair.gap.is_empty() { "Averaged" } else { "{desk.month_name} is averaged" }

  <p class="aside donors">"{lead} from: {changes.join(", ")}."</p>
}
