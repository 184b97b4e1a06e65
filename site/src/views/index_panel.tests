import test_tabs { css, open_tab }
import ./steps { finish_month, reviewers_verdicts }

with test_tabs

test "before any verdict, only the observed prices move the index" {
  tab = open_tab("/")
  expect tab.texts(css(".headline b")) == ["100.27", "+0.27%"]
  expect tab.texts(css(".contributions b")) == ["100.00", "+0.27", "0.00", "0.00", "0.00", "100.27"]
  expect tab.is_visible("18 observed prices")
}

test "the index follows each verdict, and lists what it adds" {
  tab = open_tab("/")
  for verdict in ["Quantity change", "Comparable"] {
    tab.click(verdict)
    tab.click("Next case")
  }

  tab.click("Too different")
  expect tab.texts(css(".cause"))
    == ["Potato chips Quantity change", "Whole milk Comparable", "Smartphone Too different"]
  expect tab.texts(css(".contributions b"))
    == ["100.00", "+0.27", "+0.53", "+0.28", "+0.04", "101.12"]

  tab.click("Comparable")
  expect tab.texts(css(".headline b")) == ["102.45", "+2.45%"]
}

test "rises and falls are told apart by their color" {
  tab = open_tab("/")
  expect tab.texts(css(".headline .rise")) == ["+0.27%"]
  finish_month(tab, reviewers_verdicts[0])
  tab.click("Oaxaca cheese")
  tab.click("Comparable")
  expect tab.texts(css(".index .fall")) == ["−0.57%", "−1.00"]
  expect tab.texts(css(".index .rise")) == ["+0.42"]
}
