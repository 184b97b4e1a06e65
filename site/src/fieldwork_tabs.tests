// The analyst's own fieldwork, with storage full and with a second tab.
import test_tabs { BrowserTab, css, open_tab, wait }
import ./fieldwork/files { edited, january_rows, large_file, small_file }
import ./views/steps {
  all_work, dropped, finish_month, load_file, open_with, refusal_of, rule_all, stale, start_afresh,
  unsaved,
}

with test_tabs

// What another browser has saved after loading a file, and publishing a month if it has `verdicts`.
fn saved_elsewhere(file: Str, verdicts: [Text]) -> Text {
  tab = open_with(file, browser: "elsewhere")
  if not verdicts.is_empty() { finish_month(tab, verdicts) }
  tab.stored(:unsent, "survey") else panic("the file was saved")
}

test "a file that can't be saved is worked on under a warning, and saved once there's room" {
  tab = open_tab("/")
  tab.click("Quantity change")
  tab.set_storage_full(true)
  load_file(tab, small_file)
  tab.click("Throw it away")
  finish_month(tab, ["Quantity change", "Too different"])
  load_file(tab, small_file + january_rows)
  expect tab.is_visible(unsaved) and tab.texts(css(".figure")) == ["161.00"]

  has_room = each(false, true)
  tab.set_storage_full(not has_room)
  wait(5s)
  expect tab.is_visible(unsaved) == not has_room
  tab.reload()
  expect tab.texts(css(".figure")) == [if has_room { "161.00" } else { "100.80" }]
}

test "an unsaved update gives way to the month that another tab has published" {
  (tab, other) = (open_tab("/"), open_tab("/"))
  load_file(tab, small_file)
  tab.set_storage_full(true)
  load_file(tab, edited(small_file, 7, "42.40", "44.00"))
  tab.set_storage_full(false)
  finish_month(other, ["Quantity change", "Too different"])
  wait(5s)
  expect tab.is_visible(dropped) and tab.texts(css(".figure")) == ["106.92"]
  expect all_work(tab) == all_work(other)
}

test "every screen follows another tab's file, and its Start over" {
  set_time_limit(120s)
  (tab, other) = (open_tab("/"), open_tab("/"))
  finish_month(tab, ["Comparable", "Comparable", "Comparable"])
  tab.click("Toilet paper")
  screen = each("Cases", "Price links", "Report", "Try your own")
  tab.click(screen)
  load_file(other, large_file(items: 2, months: 8, shrinking: 1))
  other.click("Throw it away")
  for _ in 0..7 { finish_month(other, ["Comparable"]) }
  expect_same_screen(tab, other, screen)

  start_afresh(other)
  expect_same_screen(tab, other, screen)
}

fn expect_same_screen(tab: BrowserTab, other: BrowserTab, screen: Str) {
  other.click(screen)
  if screen != "Report" {
    for each_tab in [tab, other] { each_tab.click(css(".months button:first-child")) }
  }

  expect tab.texts(css("main")) == other.texts(css("main"))
}

test "a bulletin closes when another tab's file takes its month away" {
  (tab, other) = (open_tab("/"), open_tab("/"))
  rule_all(tab, ["Comparable", "Comparable", "Comparable"])
  tab.click("Publish January")
  tab.click("Publish")
  expect tab.count(css(".bulletin")) == 1
  load_file(other, small_file)
  other.click("Throw it away")
  expect tab.count(css(".bulletin")) == 0 and tab.texts(css(".figure")) == ["101.75"]
}

test "a month isn't published if another tab corrected it while the question was up" {
  (tab, other) = (open_tab("/"), open_tab("/"))
  load_file(tab, small_file)
  rule_all(tab, ["Quantity change", "Too different"])
  tab.click("Publish December 2026")
  load_file(other, edited(small_file, 7, "42.40", "44.00"))
  tab.click("Publish")
  expect tab.is_visible(stale) and tab.is_visible("Publish December 2026")
}

test "a yes to throwing the built-in survey away doesn't throw away another tab's fieldwork" {
  (tab, other) = (open_tab("/"), open_tab("/"))
  tab.click("Comparable")
  load_file(tab, edited(small_file, 7, "42.40", "44.00"))
  load_file(other, small_file)
  other.click("Throw it away")
  finish_month(other, ["Quantity change", "Too different"])
  tab.click("Throw it away")
  expect tab.is_visible("The file wasn't loaded, because the survey was changed in another tab.")
  expect tab.texts(css(".figure")) == ["106.92"]
}

test "a tab that missed the news doesn't rule on a case that it hasn't shown" {
  tab = open_with(small_file)
  tab.store(
    :unsent,
    "survey",
    saved_elsewhere(edited(small_file, 6, "900", "800"), []),
    is_heard: false,
  )
  tab.click("Quantity change")
  expect tab.is_visible(stale) and tab.count(css(".queue .waiting")) == 2
  expect tab.texts(css(".verdict-quantity .change")) == ["+25.00%"]
}

test "a tab that missed the news reads a file against what's saved" {
  tab = open_tab("/")
  saved = saved_elsewhere(small_file, ["Quantity change", "Too different"])
  tab.store(:unsent, "survey", saved, is_heard: false)
  expect refusal_of(tab, edited(small_file, 7, "42.40", "42.50"))[0].contains("is published")

  tab.store(
    :unsent,
    "survey",
    `{"verdicts":[{"Potato chips":"quantity"}],"published":0}`,
    is_heard: false,
  )
  load_file(tab, small_file)
  expect tab.is_visible("Throw this survey away?")
}
