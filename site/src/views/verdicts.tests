import test_tabs { css, open_tab }
import ../basket/item
import ./steps { finish_month }

with test_tabs

test "each verdict shows the change that it would give, and its working" {
  tab = open_tab("/")
  expect tab.texts(css(".choice .change")) == ["0.00%", "+13.33%", "+0.21%"]
  expect tab.texts(css(".choice .working")) == [
    "$48.00 → $48.00 on the tag",
    "$28.24 → $32.00 per 100 g",
    "4 observed in Drinks and snacks",
  ]
}

const same_size = "Same size, so the same as Comparable"

test "a quantity change between equal sizes says why it repeats Comparable, and can be chosen" {
  tab = open_tab("/")
  tab.click("Whole milk")
  expect tab.texts(css(".verdict-quantity .result > *")) == ["+3.51%", same_size]
  tab.click("Quantity change")
  expect tab.texts(css(".queue .ruling"))[1] == "Quantity change"

  tab.click("Try your own")
  tab.type("New size", "500")
  expect tab.texts(css(".verdict-quantity .result > *")) == ["0.00%", same_size]
}

test "8 of the 18 cases have the same size, and just those say so" {
  set_time_limit(120s)
  tab = open_tab("/")
  var count = 0
  for _ in 0..6 {
    for case in 1..=3 {
      tab.click(css(".queue button:nth-child({case})"))
      sizes = tab.texts(css(".offer dl > :first-child dd"))
      expect tab.is_visible(same_size) == (sizes[0] == sizes[1])
      if sizes[0] == sizes[1] { count += 1 }
      tab.click("Comparable")
    }

    finish_month(tab, [])
  }

  expect count == 8
}

test "the verdicts that weren't given are drawn as locked only once their month is published" {
  locked = css(".locked .choice[aria-pressed=false]:disabled .title")
  tab = open_tab("/")
  tab.click("Comparable")
  expect tab.count(css(".locked")) == 0
  finish_month(tab, ["Comparable", "Comparable", "Comparable"])
  tab.click("January")
  expect tab.texts(locked) == ["Quantity change", "Too different"]
}

test "a smaller bag at the same price is a rise when it's ruled a quantity change" {
  tab = open_tab("/")
  tab.click("Quantity change")
  expect tab.texts(css(".effect")) == [
    "The tag moved 0.00%, and +13.33% counts as inflation. That moves the index by +0.53 points.",
  ]
  expect tab.texts(css(".choice[aria-pressed=true] .title")) == ["Quantity change"]
  expect tab.count(css(".aside")) == 0
}

test "an estimate lists the observed changes behind it" {
  tab = open_tab("/")
  tab.click("Whole milk")
  tab.click("Too different")
  expect tab.texts(css(".aside"))
    == ["Averaged from: Eggs +1.09%, Oaxaca cheese +0.68%, Yogurt 0.00%."]
  expect tab.texts(css(".effect b")) == ["+3.51%", "+0.59%", "+0.05 points"]
}

test "calling two sizes comparable says what that overlooks" {
  tab = open_tab("/")
  tab.click("Comparable")
  expect tab.texts(css(".aside")) == ["This treats 150 g as worth the same as 170 g."]
}

test "a double click rules on one case, and the verdict can be withdrawn" {
  tab = open_tab("/")
  tab.double_click("Comparable")
  expect tab.texts(css(".queue .ruling")) == ["Comparable", "Needs a verdict", "Needs a verdict"]
  tab.click("Withdraw")
  expect tab.count(css(".queue .waiting")) == 3 and tab.count(css(".effect")) == 0
}

test "the next case is the next that's waiting, even if it's earlier in the queue" {
  tab = open_tab("/")
  tab.click("Whole milk")
  for expected in ["Smartphone", "Potato chips"] {
    tab.click("Comparable")
    tab.click("Next case")
    expect tab.texts(css(".case h2")) == [expected]
  }

  tab.click("Comparable")
  expect not tab.is_visible("Next case")
}

test "12 grams and 12 pieces aren't the same size" {
  (before, after) = (item.grams(12, 5.00), item.pieces(12, 5.00))
  pair = Pair { item: 0, group: "Pantry", before, after, status: :replaced }
  expect working(:quantity, pair, Name("Pantry"), []) == "Can't turn grams into pieces"
}
