// Publishing a month, and the bulletin that follows.
import widgets/dialog
import ../desk
import ../rules/month { Month }
import ../saving
import ../words
import ./opinion { Opinion }
import ./save_warning { SaveWarning }
import ./verdicts { VerdictBadge }

// The month whose bulletin is showing, and its position in the survey.
var announced: (Size, Month)? = none

// Another tab's save can take the month away, and then its bulletin is no longer true.
task withdraw_bulletin {
  run while @announced is some((at, month))
    and (at >= desk.survey.published or desk.survey.months[at] != month)

  @announced = none
}

action publish() {
  skip if running

  (at, seen) = (desk.month_at, desk.month)
  is_sure = await dialog.confirm(
    "Publish {desk.month_name} at {words.level(seen.index())}?",
    detail: if saving.is_unsaved {
      "This browser can't save just now. Until it can, a reload will undo this month."
    } else {
      "Rents and wages are set from this figure, so a published month can never be changed."
    },
    accept: "Publish",
    decline: "Not yet",
  )
  if is_sure and desk.publish(at, seen) { @announced = (at, seen) }
}

pub view PublishButton() {
  <button class="primary" on.click={publish()}>"Publish {desk.month_name}"</button>
}

pub view Bulletin() {
  (at, month) = @announced else return

  <dialog.Dialog class="bulletin" aria-labelledby="bulletin-title" on.close={move_on()}>
    <p class="eyebrow">"Bulletin · {words.dated(desk.catalog.months[at])}"</p>
    <h2 id="bulletin-title" tabindex="-1" autofocus>{headline(month)}</h2>
    <SaveWarning/>
    <div class="entries">
      for pair in month.replacements() key pair.item {
        item = desk.catalog.items[pair.item]
        link = month.links[pair.item]
        <div class="entry">
          <h3>
            {item.name.short} " " <VerdictBadge verdict={link.verdict()}/> " "
            <span class="points">"{words.points(link.contribution())} points"</span>
          </h3>
          if item.substitute_in(at) is some(substitute) {
            <Opinion substitute={substitute} verdict={link.verdict()}/>
          }
        </div>
      }
    </div>
    <footer>
      <button class="primary" on.click={move_on()}>
        if at + 1 < desk.catalog.months.size {
          "On to {desk.catalog.month_name(at + 1)}"
        } else {
          "See your report"
        }
      </button>
    </footer>
  </dialog.Dialog>
}

fn headline(month: Month) -> Text {
  "Prices moved {words.inflation(month.opening(), month.index())}, to {words.level(month.index())}"
}

fn move_on() {
  @announced = none
  desk.show_month(desk.newest_at)
  if desk.survey.is_finished() { desk.show_screen(:report) }
  Window.focus("title")
}
