// Blank prices, from the file to the screens.
import csv
import test_tabs { BrowserTab, css, open_tab }
import ../fieldwork/files { edited, limes_file, small_file }
import ./steps { all_work, finish_month, load_file, open_with, publish_without_cases, refusal_of }

with test_tabs

// The index panel's lines, between last month's index and this month's.
fn contributions(tab: BrowserTab) -> Text {
  tab.texts(css(".contributions li:not(.total) > *")).join("|")
}

fn limes_link(tab: BrowserTab) -> Text {
  tab.click("Price links")
  cells = tab.texts(css("tbody tr:last-child > *"))
  tab.click("Cases")
  cells.join("|")
}

test "a price is carried for two months, and then the link runs from it" {
  tab = open_with(limes_file)
  expect tab.is_visible("No cases in December 2026")
  expect tab.is_visible("No product was replaced, so every price was observed or carried forward.")
  for observed in ["+4.00", "0.00"] {
    expect tab.texts(css(".figure")) == ["104.00"]
    expect contributions(tab) == "2 observed prices|{observed}|1 item out of stock|0.00"
    expect limes_link(tab)
      == "Limes|Fruit|$25.00 for 1,000 g|$25.00 for 1,000 g|Out of stock|0.00%|0.00"
    publish_without_cases(tab)
  }

  for _ in 0..2 {
    expect tab.texts(css(".headline b")) == ["109.00", "+4.81%"]
    expect tab.is_visible("No product was replaced, so every price was observed.")
    expect contributions(tab) == "3 observed prices|+5.00"
    expect limes_link(tab)
      == "Limes|Fruit|$25.00 for 1,000 g|$30.00 for 1,000 g|Observed|+20.00%|+5.00"
    rows = csv.rows(all_work(tab), ',')[1..]
    expect rows.size == 9
    expect rows.filter(cells => cells[3] == "Limes").map(cells => cells[7..].join(",")) == [
      "25.00,grams,1000,25.00,Out of stock,1.000000,0.000000000",
      "25.00,grams,1000,25.00,Out of stock,1.000000,0.000000000",
      "25.00,grams,1000,30.00,Observed,1.200000,5.000000000",
    ]
    tab.reload()
  }
}

test "an item that comes back as a replacement has the carried price as its old one" {
  tab = open_with(edited(limes_file, 13, "1000,grams,30.00", "800,grams,25.00"), published: 2)
  expect tab.texts(css(".queue .name")) == ["Limes"]
  expect tab.texts(css("[aria-label=Dropped] :is(.price-tag, dl > :first-child dd)"))
    == ["$25.00", "1,000 g"]
  expect tab.texts(css(".choice .change"))[..2] == ["0.00%", "+25.00%"]
  tab.click("Quantity change")
  expect tab.texts(css(".effect b"))[2] == "+6.25 points"
  expect tab.texts(css(".figure")) == ["110.25"]
}

test "a blank can be filled in and put back while its month is open" {
  filled = edited(limes_file, 7, "grams,", "grams,26.00")
  tab = open_with(limes_file)
  load_file(tab, filled)
  expect tab.texts(css(".figure")) == ["105.00"] and contributions(tab) == "3 observed prices|+5.00"
  load_file(tab, limes_file)
  expect tab.texts(css(".figure")) == ["104.00"] and tab.is_visible("1 item out of stock")

  load_file(tab, filled)
  publish_without_cases(tab)
  expect tab.texts(css(".figure")) == ["105.00"]
  expect limes_link(tab).contains("$26.00 for 1,000 g|$26.00 for 1,000 g|Out of stock")
  publish_without_cases(tab)
  expect tab.texts(css(".figure")) == ["109.00"] and limes_link(tab).contains("|+15.38%|")
}

test "a published blank can't be filled in, even with the carried price, nor a price blanked" {
  tab = open_with(limes_file, published: 1)
  for price in ["26.00", "25.00"] {
    expect refusal_of(tab, edited(limes_file, 7, "grams,", "grams,{price}"))
      == ["Line 7: December 2026 is published, so the price for Limes must stay blank."]
  }

  load_file(tab, edited(limes_file, 8, "31.50", ""))
  expect tab.texts(css(".figure")) == ["104.00"]
  expect contributions(tab) == "1 observed price|0.00|2 items out of stock|0.00"
  expect refusal_of(tab, edited(limes_file, 5, "31.50", ""))
    == ["Line 5: December 2026 is published, so the price for Rice must stay “31.50”."]
}

test "an estimate leaves out an item that's out of stock, and then one that's just back" {
  // Rice is a case in January and February. Beans, in its group, is blank and then 10% up.
  var file = edited(limes_file, 9, "42.40", "")
  file = edited(edited(file, 12, "42.40", "46.64"), 10, "grams,", "grams,26.00")
  file = edited(edited(file, 7, "grams,", "grams,25.00"), 8, "Perla", "Sol")
  tab = open_with(file, published: 1)
  for change in ["+4.00%", "+15.38%"] {
    tab.click("Too different")
    expect tab.texts(css(".verdict-different .working")) == ["1 observed in the whole basket"]
    expect tab.texts(css(".donors")) == ["Averaged from: Limes {change}."]
    tab.click("Try your own")
    tab.click("Too different")
    expect tab.texts(css(".donors")) == ["Averaged from: Limes {change}."]
    tab.click("Cases")
    finish_month(tab, [])
  }
}

test "an update that blanks the last observed prices withdraws a verdict of Too different" {
  tab = open_with(small_file)
  tab.click("Too different")
  load_file(tab, edited(edited(small_file, 7, "42.40", ""), 8, "20.40", ""))
  expect tab.has_text(
    css(".toast[data-kind=warning]"),
    "withdrew 1 verdict in December 2026: Rice.",
  )
  expect tab.is_disabled("Too different") and tab.is_visible("Nothing was observed this month")
  expect tab.texts(css(".figure")) == ["100.00"]
}

test "if the only observed price is of an item that's just back, there's no estimate" {
  tab = open_with(edited(edited(limes_file, 11, "Perla", "Sol"), 12, "42.40", ""), published: 2)
  expect tab.is_visible("1 observed price") and tab.is_disabled("Too different")
  expect tab.is_visible("No one-month change was observed this month")
}

test "the help says what a blank price means" {
  tab = open_tab("/")
  tab.click("How it works")
  expect tab.has_text(css(".help"), "A blank price means that the good is out of stock.")
}
