// The analyst's work, and the part of it that's in front of them.
import storage
import widgets/toasts
import ./alternatives { Alternatives }
import ./basket/basket
import ./fieldwork/sheet { Fieldwork }
import ./fieldwork/showing
import ./fieldwork/updates { Loaded }
import ./rules/link { Verdict }
import ./rules/month { Month }
import ./rules/pair { Pair }
import ./rules/survey { Survey }
import ./work { Step, Work }

pub table Screen | label: Str {
  cases          | "Cases"
  links          | "Price links"
  report         | "Report"
  workbench      | "Try your own"
}

pub var screen = Screen.cases

// Work is saved in :unsent, since that area outlasts a crash. Earlier releases saved it in :local,
// which is only read now, and stands in until there's a newer save.
live earlier_store =
  storage.slot("survey", first_visit(), on.outside_change: if not @has_save { give_way() })

// Storage that was only emptied has no survey to give way to.
live store = storage.slot(
  "survey",
  @earlier_store.value,
  area: :unsent,
  on.outside_change: if @has_save { give_way() },
)

// A slot whose save has failed stops following other tabs. So `store` is only read, and saves go
// through this one. Its own value is used only while it holds work that it couldn't save.
live writer = storage.slot("survey", first_visit(), area: :unsent, shows_notice: false)

fn first_visit() -> Work { Work.fresh() }

live has_save: Bool = @store.found is not none or @store.is_unreadable

// Whether this tab's last save left it ahead of the saved work, and it hasn't given way since.
// The unsaved work itself must stay in `writer`, where only a save can put it. Any handler could
// fill a var with a new survey, unseen by the claim on who may write to storage.
var is_ahead = false

pub live is_unsaved = @is_ahead and @writer.has_failed
live work = if @is_unsaved { @writer.value } else { @store.value }
pub live survey = @work.survey
pub live has_verdicts = @work.has_verdicts()

// These two are values of their own, so that what follows from them isn't redone at each verdict.
live own_sheet = @work.sheet
live ceiling = @work.ceiling

pub live catalog = if @own_sheet is some(own) {
  showing.catalog_of(own, @ceiling.basket)
} else {
  basket.built_in
}

pub live alternatives = Alternatives.of(@ceiling)

pub live is_save_unreadable =
  @store.is_unreadable or (not @has_save and @earlier_store.is_unreadable)

var chosen_month: Size? = none
var chosen_item: Size? = none

pub live newest_at: Size = @survey.months.size - 1
pub live month_at: Size = min(@chosen_month else @newest_at, @newest_at)
pub live is_open = @survey.is_open(@month_at)
pub live month = @survey.months[@month_at]
pub live month_name = @catalog.month_name(@month_at)
pub live queue = @month.replacements()

// The replacement that's on the desk. Until one is chosen, it's the first that needs a verdict.
pub live current: Pair? = @queue.first_where(pair => pair.item == @chosen_item)
  else @queue.first_where(pair => @month.links[pair.item].basis == :waiting)
  else @queue.first()

pub fn show_screen(next: Screen) { @screen = next }

pub fn show_month(at: Size) { (@chosen_month, @chosen_item) = (at, none) }

pub fn show_item(item: Size) { (@chosen_month, @chosen_item) = (@month_at, item) }

pub fn show_case(at: Size, item: Size) {
  (@screen, @chosen_month, @chosen_item) = (:cases, at, item)
  Window.focus("case-title")
}

// Gives a replacement its verdict, or withdraws it. The case stays on the desk, so that a double
// click can't rule on the next one too.
pub fn rule(item: Size, verdict: Verdict?) {
  show_item(item)
  _ = take_step(:rule(@month_at, item, verdict))
}

// The replacement that should be looked at after the current one.
pub live next_waiting: Pair? = {
  waiting = @queue.filter(pair => @month.links[pair.item].basis == :waiting)
  after = @current?.item else 0
  waiting.first_where(pair => pair.item > after) else waiting.first_where(pair => pair.item < after)
}

pub fn show_next_case() {
  next = @next_waiting else return
  show_item(next.item)
  Window.focus("case-title")
}

// Publishes a month if it's still just as it was `seen`, and says whether it did. The month stays
// on the desk, so that its bulletin can be read before the next one begins.
pub fn publish(at: Size, seen: Month) -> Bool {
  @chosen_month = at
  take_step(:publish(at, seen))
}

// The fieldwork that a file would update, if any has been loaded.
pub fn loaded() -> Loaded? {
  @store.read_again()
  Loaded { sheet: try @own_sheet, published: @survey.published }
}

// Takes an update, or a first file in place of a survey that has no verdicts. Says whether it did.
pub fn load(take fieldwork: Fieldwork) -> Bool {
  @store.read_again()
  before = copy @survey
  if not save(:load(fieldwork)) {
    toasts.show(not_loaded, kind: :warning)
    return false
  }

  tell_of_withdrawn(before)
  show_newest()
  true
}

fn tell_of_withdrawn(before: Survey) {
  at = before.months.size - 1
  var names = List<Text>()
  for item, link in before.months[at].links {
    if link.verdict() is not none and @survey.months[at].links[item].verdict() is none {
      names.push(@catalog.items[item].name.short)
    }
  }

  if names.is_empty() { return }
  count = names.size.with_noun("verdict", "verdicts")
  toasts.show(
    "The new file withdrew {count} in {@catalog.month_name(at)}: {names.join(", ")}.",
    kind: :warning,
    duration: 0s,
  )
}

const not_loaded = "The file wasn't loaded, because the survey was changed in another tab."

// Takes a step, and says whether it did. The page offers only what the rules allow, so a refusal
// means that another tab got there first.
fn take_step(take step: Step) -> Bool {
  is_done = save(step)
  if not is_done {
    toasts.show("That wasn't done, because this month was changed in another tab.", kind: :warning)
  }

  is_done
}

// Saves the survey after `step`, or with none, tries the unsaved work again. The claim on who may
// write to storage lets this function off, so it should do nothing else.
fn save(step: Step?) -> Bool {
  // It begins a survey only to load a save into it, or because there's none.
  claim never uses Work.fresh except [Work.from_stand_in, first_visit]
  claim never uses Work.on except [Work.from_stand_in, Work.apply]

  // A tab that was frozen may not have heard of another's save. If that brought other fieldwork,
  // the step was meant for something else.
  shown = copy @own_sheet
  @store.read_again()
  var next = copy @work
  is_due = if step is some(given) { next.sheet == shown and next.apply(given) } else { @is_unsaved }
  if is_due { write(next) }
  is_due
}

fn write(next: Work) {
  // `store` hears of this save as it would of another tab's, and mustn't find work to drop.
  @is_ahead = false
  @writer.set(next)
  @store.read_again()
  @is_ahead = @writer.has_failed and @store.value != next
}

// Another tab has saved, and the saved survey wins.
fn give_way() {
  if not @is_unsaved { return }
  @is_ahead = false
  toasts.show(
    "Another tab saved first, so this tab's unsaved work was dropped.",
    kind: :warning,
    duration: 0s,
  )
}

// A browser doesn't say when it has room again, and there may be no next change to try with.
task save_what_failed {
  run while @is_unsaved

  loop {
    await sleep(1s)
    _ = save(none)
  }
}

// Begins the built-in survey again, or else puts `fieldwork` in its place. Says whether it did.
pub fn start_over(fieldwork: Fieldwork?) -> Bool {
  // While the question was up, another tab may have loaded fieldwork, which a file can't replace.
  @store.read_again()
  if fieldwork is not none and @own_sheet is not none {
    toasts.show(not_loaded, kind: :warning)
    return false
  }

  write(if fieldwork is some(own) { Work.on(own) } else { Work.fresh() })
  show_newest()
  true
}

fn show_newest() {
  show_month(@newest_at)
  show_screen(:cases)
}
