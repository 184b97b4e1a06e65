// Some of the known limits that README.md lists. If one is mended, take it off that list.
import test_tabs { css }
import ../fieldwork/files { header, priced_file }
import ./steps { finish_month, open_with, publish_without_cases, refusal_of }

with test_tabs

test "rounding up shows after a placeholder price of $0.01" {
  tab = open_with(priced_file([("A,G,1", "15000|0.01|15000"), ("B,G,1", "1|1|1")]))
  expect tab.texts(css(".figure")) == ["50.00"]
  publish_without_cases(tab)
  expect tab.texts(css(".figure")) == ["125.00"]
}

test "a group that's spelled with other capitals is another group" {
  tab = open_with(priced_file([
    ("A,Fruit,1", "100|New 120"),
    ("B,fruit,1", "100|120"),
    ("C,Tech,1", "100|60"),
  ]))
  expect tab.texts(css(".verdict-different .result > *"))
    == ["−10.00%", "2 observed in the whole basket"]
  tab.click("Too different")
  expect tab.texts(css(".figure")) == ["90.00"]
}

// From January 2026 on, eggs are sold singly and by the tray in turn, always at $3 each.
fn eggs_file(last_month: Size) -> Text {
  var file = Text(header)
  for month in 1..=last_month {
    eggs = if month % 2 == 1 { "1,pieces,3" } else { "30,pieces,90" }
    file.add("2026,{month},Eggs,Food,1,Granja,{eggs}\n")
    file.add("2026,{month},Rice,Food,19,Perla,1000,grams,30\n")
  }

  file
}

test "the limit of 5,000 can refuse an update to a survey that's at 100.00" {
  tab = open_with(eggs_file(5))
  for _ in 0..4 {
    tab.click("Quantity change")
    expect tab.texts(css(".figure")) == ["100.00"]
    finish_month(tab, [])
  }

  expect refusal_of(tab, eggs_file(6))
    == ["Some verdicts could take the index above 5,000 in June 2026."]
}
