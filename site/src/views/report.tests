import test_tabs { css, open_tab }
import ./steps { finish_month, reviewers_verdicts }

with test_tabs

test "there's no report until a month is published" {
  tab = open_tab("/")
  tab.click("Comparable")
  tab.click("Report")
  expect tab.is_visible("Nothing is published yet")
  tab.click("Go to the cases")
  expect tab.texts(css(".case h2")) == ["Potato chips"]
}

test "the report covers the published months, and leaves out the open one" {
  tab = open_tab("/")
  finish_month(tab, ["Too different", "Comparable", "Comparable"])
  tab.click("Comparable")
  tab.click("Report")
  expect tab.texts(css(".total")) == ["+1.93%"]
  expect tab.texts(css(".spread b")) == ["+0.35%", "+2.45%"]
  expect tab.texts(css(".summary dd")) == ["+1.92%", "+1.12%", "1 of 3"]
  expect tab.texts(css("tbody tr > *")).chunks(7).map(cells => cells.join("|")) == [
    "Potato chips|Too different|Quantity change|January|0.00%|+0.21%|+0.01",
    "Whole milk|Comparable|Agrees|January|+3.51%|+3.51%|+0.28",
    "Smartphone|Comparable|Too different|January|+22.86%|+22.86%|+1.37",
  ]

  // Each point of the index is 76 units high, from 238 at the bottom.
  expect tab.attribute(css(".yours"), "points") == "30,238 115,91.5"
  expect tab.count(css(".chart .open")) == 0
  expect tab.attribute(css(".reviewers"), "points") == "30,238 115,152.9"
}

test "the last month leads to the report, and each verdict there leads back to its case" {
  set_time_limit(120s)
  tab = open_tab("/")
  for verdicts in reviewers_verdicts { finish_month(tab, verdicts) }
  expect tab.is_visible("Your inflation, December 2025 to June 2026")
  expect tab.texts(css(".total")) == ["+6.36%"]
  expect tab.texts(css(".spread b")) == ["−2.41%", "+14.33%"]
  expect tab.texts(css(".summary dd")) == ["+3.60%", "+6.36%", "18 of 18"]

  tab.click("Laundry detergent in April")
  expect tab.texts(css(".effect b")) == ["+27.40%", "−4.45%", "−0.23 points"]
  expect tab.texts(css(".headline b")) == ["104.20", "+0.72%"]
}
