// How the analyst's work is kept in the browser, and shared with their other tabs. Only `save` and
// `start_over` may write to storage, as the claims in app.stet say.
import storage
import widgets/toasts
import ./fieldwork/sheet { Fieldwork }
import ./work { Step, Work }

// Work is saved in :unsent, since that area outlasts a crash. Earlier releases saved it in :local,
// which is only read now, and stands in until there's a newer save.
live earlier_store =
  storage.slot("survey", first_visit(), on.outside_change: if not @has_save { give_way() })

// Storage that was only emptied has no survey to give way to.
live store = storage.slot(
  "survey",
  @earlier_store.value,
  area: :unsent,
  on.outside_change: if @has_save { give_way() },
)

// A slot whose save has failed stops following other tabs. So `store` is only read, and saves go
// through this one. Its own value is used only while it holds work that it couldn't save.
live writer = storage.slot("survey", first_visit(), area: :unsent, shows_notice: false)

// What a slot holds until there's a save. `save` reads the slots, so its claim has to let this new
// survey off. With a name of its own, it can be let off while any other is still refused.
fn first_visit() -> Work { Work.fresh() }

live has_save: Bool = @store.found is not none or @store.is_unreadable

// Whether this tab's last save left it ahead of the saved work, and it hasn't given way since.
// The unsaved work itself must stay in `writer`, where only a save can put it. Any handler could
// fill a var with a new survey, unseen by the claim on who may write to storage.
var is_ahead = false

pub live is_unsaved = @is_ahead and @writer.has_failed
pub live work = if @is_unsaved { @writer.value } else { @store.value }

// This is a value of its own, so that what follows from it isn't redone at each verdict.
pub live own_sheet = @work.sheet

pub live is_save_unreadable =
  @store.is_unreadable or (not @has_save and @earlier_store.is_unreadable)

// Takes in any save that this tab hasn't heard of, as when it was frozen.
pub fn catch_up() { @store.read_again() }

// Saves the survey after `step`, or with none, tries the unsaved work again. The claim on who may
// write to storage lets this function off, so it should do nothing else.
pub fn save(step: Step?) -> Bool {
  // It begins a survey only to load a save into it, or because there's none.
  claim never uses Work.fresh except [Work.from_stand_in, first_visit]
  claim never uses Work.on except [Work.from_stand_in, Work.apply]

  // A tab that was frozen may not have heard of another's save. If that brought other fieldwork,
  // the step was meant for something else.
  shown = copy @own_sheet
  catch_up()
  var next = copy @work
  is_due = if step is some(given) { next.sheet == shown and next.apply(given) } else { @is_unsaved }
  if is_due { write(next) }
  is_due
}

// Saves a new survey, of `fieldwork` or else the built-in one. Says whether it did.
pub fn start_over(fieldwork: Fieldwork?) -> Bool {
  // While the question was up, another tab may have loaded fieldwork, which a file can't replace.
  catch_up()
  if fieldwork is not none and @own_sheet is not none { return false }
  write(if fieldwork is some(own) { Work.on(own) } else { Work.fresh() })
  true
}

fn write(next: Work) {
  // `store` hears of this save as it would of another tab's, and mustn't find work to drop.
  @is_ahead = false
  @writer.set(next)
  @store.read_again()
  @is_ahead = @writer.has_failed and @store.value != next
}

// Another tab has saved, and the saved survey wins.
fn give_way() {
  if not @is_unsaved { return }
  @is_ahead = false
  toasts.show(
    "Another tab saved first, so this tab's unsaved work was dropped.",
    kind: :warning,
    duration: 0s,
  )
}

// A browser doesn't say when it has room again, and there may be no next change to try with.
task save_what_failed {
  run while @is_unsaved

  loop {
    await sleep(1s)
    _ = save(none)
  }
}
