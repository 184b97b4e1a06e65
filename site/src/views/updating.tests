// Next month's file.
import csv
import test_tabs { BrowserTab, css, open_tab }
import ../fieldwork/files {
  edited, january_rows, limes_file, noted_limes, small_file, without_line,
}
import ./steps {
  all_work, finish_month, load_file, open_with, publish_without_cases, refusal_of, rule_all,
  warnings,
}

with test_tabs

fn open_with_verdicts() -> BrowserTab {
  tab = open_with(small_file)
  rule_all(tab, ["Quantity change", "Too different"])
  tab
}

fn open_with_december_published() -> BrowserTab {
  tab = open_with_verdicts()
  finish_month(tab, [])
  tab
}

test "once every month is published, an update opens the next, and can't be taken back" {
  tab = open_with_december_published()
  december = csv.rows(all_work(tab), ',')
  rows = (small_file + january_rows).replace("42.40", "$42.4").lines()
  load_file(tab, ([rows[0]] + rows[1..].reversed()).join("\n"))
  expect tab.is_visible("No cases in January 2027") and warnings(tab) == []
  expect tab.texts(css(".headline b")) == ["161.00", "+50.58%"]
  both = csv.rows(all_work(tab), ',')
  expect both[..5] == december
  expect both[5..].map(cells => cells[3]) == ["Rice", "Beans", "Oats", "Limes"]

  expect refusal_of(tab, small_file)
    == ["The file drops January 2027, and an update must keep every month."]
  tab.reload()
  tab.click("Publish January 2027")
  tab.click("Publish")
  expect tab.texts(css(".bulletin h2")) == ["Prices moved +50.58%, to 161.00"]
}

test "an update that changes a published month is refused whole" {
  tab = open_with_december_published()
  saved = tab.stored(:unsent, "survey")
  expect refusal_of(tab, edited(small_file + january_rows, 7, "42.40", "42.50"))
    == ["Line 7: December 2026 is published, so the price for Beans must stay “42.40”."]
  tab.click("Cases")
  expect tab.count(css(".months button")) == 1 and tab.stored(:unsent, "survey") == saved
}

test "an update's problems are listed together, unless it drops a month" {
  tab = open_with(limes_file, published: 1)
  file = edited(edited(limes_file, 5, "31.50", "31.60"), 8, "grams", "kilos")
  unit = "Line 8: The unit is “kilos”, and must be grams, milliliters, sheets or pieces."
  expect refusal_of(tab, without_line(file, 12)) == [
    "Line 5: December 2026 is published, so the price for Rice must stay “31.50”.",
    unit,
    "Beans has no row for February 2027.",
  ]
  expect refusal_of(tab, file.lines()[..10].join("\n"))
    == [unit, "The file drops February 2027, and an update must keep every month."]
}

test "a corrected row loses its verdict, and an estimate follows the corrected prices" {
  tab = open_with_verdicts()
  load_file(tab, edited(edited(small_file, 6, "900", "800"), 7, "42.40", "44.00"))
  expect warnings(tab) == ["The new file withdrew 1 verdict in December 2026: Rice."]
  for _ in 0..2 {
    expect tab.texts(css(".queue .ruling")) == ["Needs a verdict", "Too different"]
    expect tab.texts(css(".verdict-quantity .change")) == ["+25.00%"]
    tab.click("Limes")
    expect tab.texts(css(".effect b"))[1] == "+6.00%" and tab.texts(css(".figure")) == ["104.25"]
    tab.reload()
  }
}

test "a verdict that can no longer be chosen is withdrawn" {
  tab = open_with_verdicts()
  load_file(tab, edited(edited(small_file, 7, "El Comal", "La Olla"), 8, "Sol", "Luna"))
  expect warnings(tab) == ["The new file withdrew 1 verdict in December 2026: Limes."]
  expect tab.texts(css(".queue .ruling"))
    == ["Quantity change"] + List.filled(3, Text("Needs a verdict"))
  expect tab.texts(css(".figure")) == ["104.17"]
  for item in ["Rice", "Beans", "Oats", "Limes"] {
    tab.click(item)
    expect tab.is_disabled("Too different")
  }
}

test "the notice names a case that's gone, and one whose note is all that changed" {
  tab = open_with_verdicts()
  load_file(tab, edited(edited(small_file, 6, "less", "more"), 9, "Seedless", "With seeds"))
  expect warnings(tab) == ["The new file withdrew 2 verdicts in December 2026: Rice, Limes."]
  expect tab.texts(css(".queue .ruling")) == ["Needs a verdict"]
}

test "an update that only adds a month keeps every verdict, and leaves that month for later" {
  tab = open_with_verdicts()
  load_file(tab, small_file + january_rows)
  expect warnings(tab) == [] and tab.texts(css(".figure")) == ["106.92"]
  expect tab.is_disabled("January 2027")
}

const restocked = "Collector says the shelf was restocked on Tuesday by the new supplier"

test "a refusal gives the whole of a published note" {
  tab = open_with(noted_limes(restocked), published: 1)
  expect refusal_of(tab, noted_limes(restocked.replace("Tuesday", "Thursday")))
    == ["Line 5: December 2026 is published, so the note for Rice must stay “{restocked}”."]
}

test "on a phone, a long value wraps in its refusal, and Close can be reached" {
  set_time_limit(120s)
  tab = open_tab("/")
  tab.resize(390, 800)
  load_file(tab, noted_limes("x".repeat(each(300, 1900, 30_000))))
  publish_without_cases(tab)
  load_file(tab, noted_limes("Reworded"))
  expect tab.has_text(css(".refused li"), "x".repeat(300))
  expect not tab.overflows_horizontally(css(".refused"))
  tab.click("Close")
  expect tab.count(css(".refused")) == 0
}
