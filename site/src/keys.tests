import test_tabs { css, open_tab }
import ./views/steps { finish_month, reviewers_verdicts }

with test_tabs

test "a month's cases can be ruled on from the keyboard" {
  tab = open_tab("/")
  for key in ["2", "n", "1", "n", "3"] { tab.press(key) }
  expect tab.texts(css(".queue .ruling")) == reviewers_verdicts[0]
  tab.press("0")
  expect tab.texts(css(".queue .ruling"))[2] == "Needs a verdict"
}

test "the next case takes the focus, so that it's scrolled to and read out" {
  tab = open_tab("/")
  tab.click("Comparable")
  tab.click("Next case")
  expect tab.is_focused(css(".case h2", text: "Whole milk"))
}

test "the keys do nothing on another screen, or behind a dialog" {
  tab = open_tab("/")
  tab.click("How it works")
  tab.press("1")
  tab.click("Got it")
  tab.click("Price links")
  tab.press("1")
  tab.click("Cases")
  expect tab.count(css(".queue .waiting")) == 3
}

test "the keys can't change a published month, or give a verdict that's ruled out" {
  tab = open_tab("/")
  for verdicts in reviewers_verdicts[..2] { finish_month(tab, verdicts) }
  tab.press("2")
  expect tab.count(css(".queue .waiting")) == 3
  tab.click("January")
  for key in ["1", "0"] { tab.press(key) }
  expect tab.texts(css(".queue .ruling")) == reviewers_verdicts[0]
  expect tab.count(css(".toast")) == 0
}
