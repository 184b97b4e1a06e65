// Months that the built-in survey never has.
import csv
import test_tabs { css, open_tab }
import ../fieldwork/files { edited, header, january_rows, large_file, small_file }
import ./steps { all_work, finish_month, load_file, open_with }

with test_tabs

test "a month with no cases can be published at once" {
  tab = open_with("{header}2026,1,Tea,Drinks,1,Sol,20,pieces,1\n2026,2,Tea,,,Sol,20,pieces,50")
  expect tab.texts(css(".figure")) == ["5,000.00"] and tab.is_visible("1 observed price")
  expect tab.is_visible("There are no cases, so February 2026 is ready to publish.")
  for key in ["1", "n", "0"] { tab.press(key) }
  tab.click("Report")
  expect tab.is_visible("Publish February 2026. Your report begins there.")
  tab.click("Go to the cases")
  tab.click("Publish February 2026")
  tab.click("Publish")
  expect tab.texts(css(".bulletin h2")) == ["Prices moved +4,900.00%, to 5,000.00"]
  tab.click("See your report")
  expect tab.texts(css(".spread b")) == ["+4,900.00%", "+4,900.00%"]
  expect tab.is_visible("The published months had no cases.")
  tab.click("Cases")
  expect tab.is_visible("No cases in February 2026") and not tab.is_visible("Publish February 2026")
}

test "if nothing was observed, Too different can't be chosen, in a case or in the calculator" {
  tab = open_tab("/")
  tab.click("Try your own")
  tab.click("Too different")
  load_file(tab, edited(edited(small_file, 7, "El Comal", "La Olla"), 8, "Sol", "Luna"))
  expect tab.count(css(".queue button")) == 4 and tab.is_disabled("Too different")
  expect tab.texts(css(".verdict-different .result > *"))
    == ["—", "Nothing was observed this month"]
  tab.press("3")
  expect tab.count(css(".queue .waiting")) == 4

  tab.click("Try your own")
  expect tab.is_disabled("Too different") and tab.count(css(".donors")) == 0
  expect tab.is_visible("Nothing was observed in December 2026, so there's no estimate.")
}

test "the download has the analyst's own names, and each month's own year" {
  tab = open_with((small_file + january_rows).replace("Fruit", "Cítricos"))
  finish_month(tab, ["Quantity change", "Too different"])
  rows = csv.rows(all_work(tab), ',')
  expect rows[4][..5] == ["2026", "December", "published", "Limes", "Cítricos"]
  expect rows[5][..5] == ["2027", "January", "provisional", "Rice", "Grains"]
  expect tab.downloads()[0].body.starts_with("\u{feff}year")
}

test "a long table's later rows can be reached" {
  set_time_limit(120s)
  tab = open_with(large_file(items: 27, months: 1, shrinking: 26))
  for _ in 0..26 {
    tab.press("2")
    tab.press("n")
  }

  finish_month(tab, [])
  for (screen, rest) in [("Report", "Item 26"), ("Price links", "Item 26|Item 27")] {
    tab.click(screen)
    expect tab.count(css("tbody tr")) == 25
    tab.click("Next page")
    expect tab.texts(css("tbody tr > :first-child")).join("|") == rest
  }
}
