import test_tabs { css, open_tab }
import ./steps { finish_month, reviewers_verdicts }

with test_tabs

// The plot is 150 units high, from 160 at its bottom to 10 at its top, and a month is 45 wide.
test "the line follows the verdicts, inside the range of all the others" {
  tab = open_tab("/")
  tab.click("Quantity change")
  expect tab.texts(css(".tick")) == ["100", "101", "102", "103"]

  // The index is 100.80, and January could end anywhere from 100.35 to 102.45.
  expect tab.attribute(css(".yours"), "points") == "30,160 75,120"
  expect tab.attribute(css(".range"), "points") == "30,160 75,37.4 75,142.3 30,160"
}

test "a published month has a filled dot, and the open one a ring" {
  tab = open_tab("/")
  finish_month(tab, reviewers_verdicts[0])
  expect tab.count(css(".chart circle")) == 3
  expect tab.attribute(css(".chart .open"), "cx") == "120"
  expect tab.attribute(css(".chart svg"), "aria-label")
    == "The index, from 100 in December 2025: January 101.12, February 101.54"
}
