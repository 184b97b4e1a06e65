import test_tabs { BrowserTab, TabStorageArea, css, open_blank_tab, open_tab, wait }
import ./pinned_saves { save_in_local }
import ./views/steps {
  all_work, dropped, finish_month, reviewers_verdicts, rule_all, stale, start_afresh, unsaved,
}

with test_tabs

test "a reload keeps the published months and the half-done one" {
  tab = open_tab("/")
  finish_month(tab, reviewers_verdicts[0])
  tab.click("Comparable")
  tab.reload()
  expect tab.texts(css(".contributions b"))
    == ["101.12", "+0.42", "+0.70", "0.00", "0.00", "102.24"]
  expect tab.texts(css(".case h2")) == ["Oaxaca cheese"]
}

test "starting over asks first, and takes every tab back to January" {
  tab = open_tab("/")
  finish_month(tab, reviewers_verdicts[0])
  other = open_tab("/")
  other.click("Toilet paper")
  tab.click("Start over")
  tab.press("escape")
  expect tab.is_visible("Price index, February 2026")
  start_afresh(tab)
  for each_tab in [tab, other] {
    expect each_tab.texts(css(".headline b")) == ["100.27", "+0.27%"]
    expect each_tab.texts(css(".case h2")) == ["Potato chips"]
  }
}

test "two tabs can share a month's cases" {
  (tab, other) = (open_tab("/"), open_tab("/"))
  other.click("Whole milk")
  tab.click("Quantity change")
  other.click("Comparable")
  expect tab.texts(css(".queue .ruling")) == ["Quantity change", "Comparable", "Needs a verdict"]
}

test "a figure isn't published if another tab changed it while the question was up" {
  (tab, other) = (open_tab("/"), open_tab("/"))
  rule_all(tab, reviewers_verdicts[0])
  tab.click("Publish January")
  other.click("Comparable")
  tab.click("Publish")
  expect tab.is_visible(stale) and tab.is_disabled("February")
}

test "two tabs that publish at once publish one month" {
  (tab, other) = (open_tab("/"), open_tab("/"))
  rule_all(tab, reviewers_verdicts[0])
  tab.click("Publish January")
  other.click("Publish January")
  tab.click("Publish")
  other.click("Publish")
  expect other.is_visible(stale) and not tab.is_visible(stale)
  expect other.is_disabled("March") and other.count(css(".choice:disabled")) == 3
}

test "a damaged save is reported, and work can go on" {
  warning = "Your saved verdicts couldn't be read, so this is a new survey."
  tab = open_tab("/")
  tab.store(each(TabStorageArea.unsent, :local), "survey", `{"verdicts":[],"published":3}`)
  tab.reload()
  expect tab.is_visible(warning)
  tab.click("Quantity change")
  expect not tab.is_visible(warning) and tab.texts(css(".figure")) == ["100.80"]
  tab.reload()
  expect not tab.is_visible(warning) and tab.texts(css(".figure")) == ["100.80"]
}

fn open_with_local_save() -> BrowserTab {
  tab = open_blank_tab()
  tab.store(:local, "survey", save_in_local)
  tab.visit("/")
  tab
}

test "a survey that an earlier release saved is carried on, and its save is left as it was" {
  tab = open_with_local_save()
  expect tab.texts(css(".contributions b"))
    == ["101.12", "+0.42", "+0.70", "0.00", "0.00", "102.24"]
  tab.click("Too different")
  tab.reload()
  expect tab.texts(css(".contributions b"))[..5] == ["101.12", "+0.42", "+0.70", "+0.03", "0.00"]
  expect tab.stored(:local, "survey") == save_in_local
}

test "a survey that an earlier release saved doesn't come back after starting over" {
  tab = open_with_local_save()
  start_afresh(tab)
  tab.reload()
  expect tab.texts(css(".headline b")) == ["100.27", "+0.27%"]
}

test "with storage full, work goes on under a warning, and is all saved once there's room" {
  tab = open_tab("/")
  tab.set_storage_full(true)
  expect not tab.is_visible(unsaved)
  tab.click("Comparable")
  wait(1m)
  expect not tab.is_visible("Dismiss")
  rule_all(tab, reviewers_verdicts[0])
  expect tab.is_visible(unsaved)
  tab.click("Publish January")
  tab.click("Publish")
  expect tab.texts(css(".bulletin .alert")) == [unsaved]
  tab.click("On to February")
  expect tab.is_visible(unsaved) and tab.stored(:unsent, "survey") is none

  tab.set_storage_full(false)
  tab.click("Comparable")
  expect not tab.is_visible(unsaved)
  tab.reload()
  expect tab.texts(css(".contributions b"))
    == ["101.12", "+0.42", "+0.70", "0.00", "0.00", "102.24"]
}

test "June is saved once there's room, though there's nothing left to change" {
  set_time_limit(120s)
  tab = open_tab("/")
  for verdicts in reviewers_verdicts[..5] { finish_month(tab, verdicts) }
  tab.set_storage_full(true)
  finish_month(tab, reviewers_verdicts[5])
  wait(1m)
  expect tab.is_visible(unsaved)

  tab.set_storage_full(false)
  wait(5s)
  expect not tab.is_visible(unsaved)
  tab.reload()
  expect tab.is_visible("June is published, and can't be changed.")
}

type Move = press(Key) | finish_month | start_over | set_full(Bool)
type Moves = List<Move> where it.size <= 6

table Key    | name_on_keyboard: Str {
  comparable | "1"
  quantity   | "2"
  different  | "3"
  withdraw   | "0"
  next_case  | "n"
}

fn make_move(tab: BrowserTab, move: Move) {
  match move {
    :press(key) => tab.press(key.name_on_keyboard)
    :finish_month => {
      for key in ["1", "n", "3", "n", "1"] { tab.press(key) }
      tab.click(css(".outcome .primary"))
      tab.click("Publish")
      tab.click(css(".bulletin .primary"))
    }
    :start_over => start_afresh(tab)
    :set_full(is_full) => tab.set_storage_full(is_full)
  }
}

test "whatever was done with storage full outlasts a reload, once there's room" (moves: Moves) {
  set_time_limit(120s)
  tab = open_tab("/")
  tab.click("Too different")
  tab.set_storage_full(true)
  for move in moves { make_move(tab, move) }
  done = all_work(tab)

  tab.set_storage_full(false)
  wait(5s)
  expect not tab.is_visible(unsaved)
  tab.reload()
  expect all_work(tab) == done
}

test "a save that fails leaves the last good one as it was" {
  tab = open_tab("/")
  finish_month(tab, reviewers_verdicts[0])
  tab.set_storage_full(true)
  finish_month(tab, reviewers_verdicts[1])
  if each(false, true) { start_afresh(tab) }

  expect tab.is_visible(unsaved)
  tab.reload()
  expect tab.texts(css(".contributions b")) == ["101.12", "+0.42", "0.00", "0.00", "0.00", "101.54"]
  expect not tab.is_visible(unsaved)
}

test "a tab whose save failed doesn't overwrite a month that another tab has published since" {
  (tab, other) = (open_tab("/"), open_tab("/"))
  tab.set_storage_full(true)
  tab.click("Comparable")
  tab.set_storage_full(false)
  finish_month(other, reviewers_verdicts[0])
  saved = other.stored(:unsent, "survey") else panic("January was saved")

  wait(1m)
  expect tab.is_visible(dropped) and other.stored(:unsent, "survey") == saved
  tab.reload()
  expect tab.texts(css(".contributions b"))[0] == "101.12"
}

test "a month that another tab has published can't be published again from an unsaved verdict" {
  (tab, other) = (open_tab("/"), open_tab("/"))
  tab.set_storage_full(true)
  tab.click("Comparable")
  tab.set_storage_full(false)
  finish_month(other, reviewers_verdicts[0])
  wait(5s)
  expect tab.is_visible("January is published, and can't be changed.")
  expect tab.texts(css(".figure")) == ["101.12"] and tab.count(css(".choice:disabled")) == 3
  expect tab.is_visible(dropped) and not other.is_visible(dropped)
  expect not tab.screen().contains("couldn't be saved")

  tab.click("February")
  tab.click("Comparable")
  for each_tab in [tab, other] {
    expect each_tab.texts(css(".figure")) == ["102.24"]
    each_tab.reload()
    expect each_tab.texts(css(".figure")) == ["102.24"]
  }
}

test "an unsaved month gives way to one saved verdict, and the notice stays until it's dismissed" {
  (tab, other) = (open_tab("/"), open_tab("/"))
  tab.set_storage_full(true)
  finish_month(tab, ["Comparable", "Comparable", "Comparable"])
  expect tab.texts(css(".contributions b"))[0] == "101.92"
  tab.set_storage_full(false)
  other.click("Whole milk")
  other.click("Comparable")
  saved = other.stored(:unsent, "survey") else panic("the verdict was saved")
  wait(5s)
  expect tab.is_visible("Price index, January 2026") and tab.texts(css(".figure")) == ["100.55"]
  expect tab.count(css(".queue .waiting")) == 2 and tab.is_visible(dropped)

  wait(1m)
  expect tab.is_visible(dropped) and other.stored(:unsent, "survey") == saved
  tab.click("Dismiss")
  wait(1s)
  expect not tab.is_visible(dropped)
}

const usual_january = `{"verdicts":[{"Potato chips":"quantity","Whole milk":"comparable",`
  + `"Smartphone":"different"},{}],"published":1}`

test "a tab that missed the news gives way at its next try, or before it can publish" {
  tab = open_tab("/")
  tab.set_storage_full(true)
  rule_all(tab, ["Comparable", "Comparable", "Comparable"])
  tab.click("Publish January")
  tab.set_storage_full(false)
  tab.store(:unsent, "survey", usual_january, is_heard: false)
  if each(false, true) { wait(5s) }
  tab.click("Publish")
  expect tab.is_visible(dropped) and tab.is_visible(stale) and tab.count(css(".bulletin")) == 0
  expect tab.texts(css(".figure")) == ["101.12"] and tab.stored(:unsent, "survey") == usual_january
}

test "a dropped month's bulletin goes with it, even if storage is full again" {
  (saved, figure) = each(
    (usual_january, "101.12"),
    (`{"verdicts":[{"Whole milk":"comparable"}],"published":0}`, "100.55"),
  )
  tab = open_tab("/")
  tab.set_storage_full(true)
  rule_all(tab, ["Comparable", "Comparable", "Comparable"])
  tab.click("Publish January")
  tab.click("Publish")
  expect tab.count(css(".bulletin")) == 1
  tab.store(:unsent, "survey", saved)
  wait(5s)
  expect tab.count(css(".bulletin")) == 0 and tab.texts(css(".figure")) == [figure]
  expect tab.is_visible(dropped) and not tab.is_visible(unsaved)
}

test "a save from an earlier release's tab wins only while it's the saved survey" {
  has_newer_save = each(false, true)
  tab = open_tab("/")
  if has_newer_save { tab.click("Too different") }
  tab.set_storage_full(true)
  tab.click("Quantity change")
  tab.store(:local, "survey", usual_january)
  expect tab.is_visible(dropped) == not has_newer_save
  expect tab.texts(css(".figure")) == [if has_newer_save { "100.80" } else { "101.12" }]
}

test "emptying storage to make room doesn't drop the unsaved work" {
  tab = open_tab("/")
  tab.click("Too different")
  tab.set_storage_full(true)
  tab.click("Quantity change")
  tab.store(:unsent, "survey", none)
  tab.set_storage_full(false)
  wait(5s)
  expect not tab.is_visible(dropped)
  tab.reload()
  expect tab.texts(css(".figure")) == ["100.80"]
}
