// The part of the analyst's work that's in front of them, and what they're told of each step.
import widgets/toasts
import ./alternatives { Alternatives }
import ./basket/basket
import ./fieldwork/sheet { Fieldwork }
import ./fieldwork/showing
import ./fieldwork/updates { Loaded }
import ./rules/link { Verdict }
import ./rules/month { Month }
import ./rules/pair { Pair }
import ./rules/survey { Survey }
import ./saving
import ./work { Step }

pub table Screen | label: Str {
  cases          | "Cases"
  links          | "Price links"
  report         | "Report"
  workbench      | "Try your own"
}

pub var screen = Screen.cases

pub live survey = saving.work.survey
pub live has_verdicts = saving.work.has_verdicts()

// This is a value of its own, so that what follows from it isn't redone at each verdict.
live ceiling = saving.work.ceiling

pub live catalog = if saving.own_sheet is some(own) {
  showing.catalog_of(own, @ceiling.basket)
} else {
  basket.built_in
}

pub live alternatives = Alternatives.of(@ceiling)

var chosen_month: Size? = none
var chosen_item: Size? = none

pub live newest_at: Size = @survey.months.size - 1
pub live month_at: Size = min(@chosen_month else @newest_at, @newest_at)
pub live is_open = @survey.is_open(@month_at)
pub live month = @survey.months[@month_at]
pub live month_name = @catalog.month_name(@month_at)
pub live queue = @month.replacements()

// The replacement that's on the desk. Until one is chosen, it's the first that needs a verdict.
pub live current: Pair? = @queue.first_where(pair => pair.item == @chosen_item)
  else @queue.first_where(pair => @month.links[pair.item].basis == :waiting)
  else @queue.first()

pub fn show_screen(next: Screen) { @screen = next }

pub fn show_month(at: Size) { (@chosen_month, @chosen_item) = (at, none) }

pub fn show_item(item: Size) { (@chosen_month, @chosen_item) = (@month_at, item) }

pub fn show_case(at: Size, item: Size) {
  (@screen, @chosen_month, @chosen_item) = (:cases, at, item)
  Window.focus("case-title")
}

// Gives a replacement its verdict, or withdraws it. The case stays on the desk, so that a double
// click can't rule on the next one too.
pub fn rule(item: Size, verdict: Verdict?) {
  show_item(item)
  _ = take_step(:rule(@month_at, item, verdict))
}

// The replacement that should be looked at after the current one.
pub live next_waiting: Pair? = {
  waiting = @queue.filter(pair => @month.links[pair.item].basis == :waiting)
  after = @current?.item else 0
  waiting.first_where(pair => pair.item > after) else waiting.first_where(pair => pair.item < after)
}

pub fn show_next_case() {
  next = @next_waiting else return
  show_item(next.item)
  Window.focus("case-title")
}

// Publishes a month if it's still just as it was `seen`, and says whether it did. The month stays
// on the desk, so that its bulletin can be read before the next one begins.
pub fn publish(at: Size, seen: Month) -> Bool {
  @chosen_month = at
  take_step(:publish(at, seen))
}

// The fieldwork that a file would update, if any has been loaded.
pub fn loaded() -> Loaded? {
  saving.catch_up()
  Loaded { sheet: try saving.own_sheet, published: @survey.published }
}

// Takes an update, or a first file in place of a survey that has no verdicts. Says whether it did.
pub fn load(take fieldwork: Fieldwork) -> Bool {
  saving.catch_up()
  before = copy @survey
  if not saving.save(:load(fieldwork)) {
    toasts.show(not_loaded, kind: :warning)
    return false
  }

  tell_of_withdrawn(before)
  show_newest()
  true
}

fn tell_of_withdrawn(before: Survey) {
  at = before.months.size - 1
  var names = List<Text>()
  for item, link in before.months[at].links {
    if link.verdict() is not none and @survey.months[at].links[item].verdict() is none {
      names.push(@catalog.items[item].name.short)
    }
  }

  if names.is_empty() { return }
  count = names.size.with_noun("verdict", "verdicts")
  toasts.show(
    "The new file withdrew {count} in {@catalog.month_name(at)}: {names.join(", ")}.",
    kind: :warning,
    duration: 0s,
  )
}

const not_loaded = "The file wasn't loaded, because the survey was changed in another tab."

// Takes a step, and says whether it did. The page offers only what the rules allow, so a refusal
// means that another tab got there first.
fn take_step(take step: Step) -> Bool {
  is_done = saving.save(step)
  if not is_done {
    toasts.show("That wasn't done, because this month was changed in another tab.", kind: :warning)
  }

  is_done
}

// Begins the built-in survey again, or else puts `fieldwork` in its place. Says whether it did.
pub fn start_over(fieldwork: Fieldwork?) -> Bool {
  if not saving.start_over(fieldwork) {
    toasts.show(not_loaded, kind: :warning)
    return false
  }

  show_newest()
  true
}

fn show_newest() {
  show_month(@newest_at)
  show_screen(:cases)
}
