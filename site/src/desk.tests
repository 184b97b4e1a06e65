import test_tabs { css, open_blank_tab, open_tab }
import ./views/steps { finish_month, reviewers_verdicts, rule_all }

with test_tabs

const stale = "That wasn't done, because this month was changed in another tab."

test "a reload keeps the published months and the half-done one" {
  tab = open_tab("/")
  finish_month(tab, reviewers_verdicts[0])
  tab.click("Comparable")
  tab.reload()
  expect tab.texts(css(".contributions b"))
    == ["101.12", "+0.42", "+0.70", "0.00", "0.00", "102.24"]
  expect tab.texts(css(".case h2")) == ["Oaxaca cheese"]
}

test "starting over asks first, and takes every tab back to January" {
  tab = open_tab("/")
  finish_month(tab, reviewers_verdicts[0])
  other = open_tab("/")
  other.click("Toilet paper")
  tab.click("Start over")
  tab.press("escape")
  expect tab.is_visible("Price index, February 2026")
  tab.click("Start over")
  tab.click("Throw it away")
  for each_tab in [tab, other] {
    expect each_tab.texts(css(".headline b")) == ["100.27", "+0.27%"]
    expect each_tab.texts(css(".case h2")) == ["Potato chips"]
  }
}

test "two tabs can share a month's cases" {
  (tab, other) = (open_tab("/"), open_tab("/"))
  other.click("Whole milk")
  tab.click("Quantity change")
  other.click("Comparable")
  expect tab.texts(css(".queue .ruling")) == ["Quantity change", "Comparable", "Needs a verdict"]
}

test "a figure isn't published if another tab changed it while the question was up" {
  (tab, other) = (open_tab("/"), open_tab("/"))
  rule_all(tab, reviewers_verdicts[0])
  tab.click("Publish January")
  other.click("Comparable")
  tab.click("Publish")
  expect tab.is_visible(stale) and tab.is_disabled("February")
}

test "two tabs that publish at once publish one month" {
  (tab, other) = (open_tab("/"), open_tab("/"))
  rule_all(tab, reviewers_verdicts[0])
  tab.click("Publish January")
  other.click("Publish January")
  tab.click("Publish")
  other.click("Publish")
  expect other.is_visible(stale) and not tab.is_visible(stale)
  expect other.is_disabled("March") and other.count(css(".choice:disabled")) == 3
}

test "a damaged save is reported, and work can go on" {
  warning = "Your saved verdicts couldn't be read, so this is a new survey."
  tab = open_tab("/")
  tab.store(:local, "survey", `{"verdicts":[],"published":3}`)
  tab.reload()
  expect tab.is_visible(warning)
  tab.click("Quantity change")
  expect not tab.is_visible(warning) and tab.texts(css(".figure")) == ["100.80"]
}
