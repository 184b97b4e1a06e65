import csv
import test_tabs { BrowserTab, css, open_tab, wait }
import ./steps { all_work, finish_month, reviewers_verdicts, rule_all }

with test_tabs

test "the table has one link for each item, with its prices and its basis" {
  tab = open_tab("/")
  tab.click("Quantity change")
  tab.click("Price links")
  expect Set.of(tab.texts(css("tbody tr > :first-child"))).size == 21
  expect tab.count(css("tbody tr")) == 21
  expect tab.texts(css("tbody tr:nth-child(1) > *")) == [
    "Potato chips", "Drinks and snacks", "$48.00 for 170 g", "$48.00 for 150 g", "Quantity change",
    "+13.33%", "+0.53",
  ]
  expect tab.texts(css("tbody tr:nth-child(3) > *"))[4..] == ["Observed", "+0.85%", "+0.03"]
  expect tab.texts(css("tbody tr:nth-child(6) > *"))[4..] == ["Needs a verdict", "0.00%", "0.00"]
}

test "the table follows the month that's picked" {
  tab = open_tab("/")
  finish_month(tab, reviewers_verdicts[0])
  tab.click("Price links")
  expect tab.texts(css("tbody tr:nth-child(1) > *"))[2..]
    == ["$48.00 for 150 g", "$48.00 for 150 g", "Observed", "0.00%", "0.00"]
  expect tab.has_text(css(".sheet header p"), "from 101.12 to 101.54.")
  tab.click("January")
  expect tab.texts(css("tbody tr:nth-child(1) > *"))[4..] == ["Quantity change", "+13.33%", "+0.53"]
}

test "May's cheese rose by 0.88496%, which is written as 0.88% wherever it shows" {
  tab = open_tab("/")
  for verdicts in reviewers_verdicts[..4] { finish_month(tab, verdicts) }
  tab.click("Price links")
  expect tab.texts(css("tbody tr:nth-child(8) > *"))[2..6]
    == ["$56.50 for 400 g", "$57.00 for 400 g", "Observed", "+0.88%"]
  tab.click("Cases")
  tab.click("Blender")
  tab.click("Too different")
  expect tab.has_text(css(".donors"), "Oaxaca cheese +0.88%")
}

test "the download has every link, and marks the open month's as provisional" {
  tab = open_tab("/")
  finish_month(tab, reviewers_verdicts[0])
  tab.click("Price links")
  tab.click("Download every month")
  lines = csv.rows(tab.downloads()[0].text(), ',').map(cells => cells.join(","))
  expect lines.size == 1 + 2 * 21
  expect lines[1]
    == "2026,January,published,Potato chips,Drinks and snacks,grams,170,48.00,grams,150,48.00,"
      + "Quantity change,1.133334,0.533336000"
  expect lines[23]
    == "2026,February,provisional,Cola,Drinks and snacks,milliliters,600,20.00,milliliters,600,22.00,"
      + "Needs a verdict,1.000000,0.000000000"
}

test "the download marks a month as published just when it is, up to all 126 links" {
  set_time_limit(120s)
  tab = open_tab("/")
  var published = List<Text>()
  for verdicts in reviewers_verdicts {
    with_open_month = published + List.filled(21, Text("provisional"))
    expect downloaded_statuses(tab) == with_open_month
    rule_all(tab, verdicts)
    expect downloaded_statuses(tab) == with_open_month
    finish_month(tab, [])
    published += List.filled(21, Text("published"))
  }

  expect published.size == 126 and downloaded_statuses(tab) == published
}

fn downloaded_statuses(tab: BrowserTab) -> List<Text> {
  // A browser drops the eleventh download in a burst.
  wait(2s)
  rows = csv.rows(all_work(tab), ',')
  tab.click("Cases")
  rows[1..].map(cells => cells[2])
}

test "the download keeps a change of unit" {
  tab = open_tab("/")
  for verdicts in reviewers_verdicts[..2] { finish_month(tab, verdicts) }
  tab.click("Price links")
  tab.click("Download every month")
  eggs = csv.rows(tab.downloads()[0].text(), ',')[2 * 21 + 7]
  expect eggs[1..11].join(",")
    == "March,provisional,Eggs,Dairy and eggs,grams,1000,47.00,pieces,12,58.00"
}
