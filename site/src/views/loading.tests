import csv
import test_tabs { css, open_tab }
import ../fieldwork/files { as_windows_1252, edited, header, small_file, without_line }
import ./steps { all_work, finish_month, load_file, open_with, refusal_of, rule_all, start_afresh }

with test_tabs

test "the small file is worked on from its cases to its report, and a reload changes nothing" {
  tab = open_with("\u{feff}" + small_file.replace("\n", "\r\n"))
  expect tab.is_visible("Loaded prices.csv.")
  expect tab.is_visible("Price index, December 2026") and tab.texts(css(".figure")) == ["101.75"]
  expect tab.texts(css(".queue .name")) == ["Rice", "Limes"]
  expect tab.texts(css(".case header p")) == ["Grains · 37.5% of the basket"]
  expect tab.texts(css(".offer h3")) == ["Perla", "Perla"]
  expect tab.texts(css(".note span")) == ["Same bag, less rice"]
  expect tab.texts(css(".choice .change")) == ["0.00%", "+11.11%", "+4.00%"]
  tab.click("Quantity change")
  expect tab.texts(css(".effect b"))[2] == "+4.17 points"

  tab.click("Next case")
  expect tab.texts(css(".offer dl > :last-child dd")) == ["With seeds", "Seedless"]
  expect tab.texts(css(".choice .change")) == ["+12.00%", "+12.00%", "+4.00%"]
  expect tab.count(css(".note")) == 0
  tab.click("Too different")
  expect tab.texts(css(".effect b"))[2] == "+1.00 points"
  tab.click("Publish December 2026")
  expect tab.is_visible("Publish December 2026 at 106.92?")
  tab.click("Publish")
  expect tab.is_visible("Bulletin · December 2026") and not tab.screen().contains("reviewer")
  tab.click("See your report")

  for _ in 0..2 {
    tab.click("Report")
    expect tab.is_visible("Your inflation, November 2026 to December 2026")
    expect tab.texts(css(".total")) == ["+6.92%"]
    expect tab.texts(css(".spread b")) == ["+2.75%", "+8.92%"]
    expect tab.texts(css(".summary dd")) == ["+4.75%"]
    expect tab.texts(css("tbody tr > *")).chunks(6).map(cells => cells.join("|")) == [
      "Rice|Quantity change|December 2026|0.00%|+11.11%|+4.17",
      "Limes|Too different|December 2026|+12.00%|+4.00%|+1.00",
    ]
    expect not tab.screen().contains("reviewer") and tab.count(css(".reviewers")) == 0
    tab.click("Rice in December 2026")
    expect tab.texts(css(".figure")) == ["106.92"] and not tab.screen().contains("reviewer")
    tab.click("Try your own")
    expect tab.texts(css("label:last-of-type option")) == ["Grains", "Fruit"]
    expect tab.texts(css(".verdict-different .working")) == ["2 observed in Grains"]
    tab.reload()
  }
}

test "a refused file lists its problems, and leaves the built-in survey as it was" {
  tab = open_tab("/")
  tab.click("Quantity change")
  saved = tab.stored(:unsent, "survey")
  attempts: List<(List<u8>, List<Text>)> = [
    (
      edited(edited(small_file, 3, "40.00", "0"), 8, "grams", "kilos").into_bytes(),
      ["Line 3: The price is “0”", "Line 8: The unit is “kilos”"],
    ),
    (without_line(small_file, 8).into_bytes(), ["Oats has no row for December 2026."]),
    (concat([small_file, small_file.lines()[8]]), ["Line 10: Limes already has a row"]),
    (edited(small_file, 7, ",,,", ",,5,").into_bytes(), ["Line 7: The weight must be blank"]),
    (concat([small_file.replace("price", "cost")]), ["Line 1: The header has no price column."]),
    (concat([small_file.lines()[..5].join("\n")]), ["The file has only its base month"]),
    (as_windows_1252(small_file), ["Line 5: The file must be UTF-8."]),
    (
      edited(small_file, 6, "900", "1").into_bytes(),
      ["Some verdicts could take the index above 5,000 in December 2026."],
    ),
  ]
  for (file, starts) in attempts {
    listed = refusal_of(tab, file)
    expect listed.size == starts.size
    for at, start in starts { expect listed[at].starts_with(start) }
    expect tab.texts(css(".figure")) == ["100.80"] and tab.stored(:unsent, "survey") == saved
  }
}

test "the first file asks before it replaces any verdicts, and Start over brings back the reviewer" {
  tab = open_tab("/")
  tab.click("Quantity change")
  load_file(tab, small_file)
  expect tab.is_visible("Throw this survey away?")
  tab.click("Cancel")
  expect tab.texts(css(".figure")) == ["100.80"] and not tab.is_visible("Loaded prices.csv.")

  load_file(tab, small_file)
  tab.click("Throw it away")
  expect tab.texts(css(".figure")) == ["101.75"]

  start_afresh(tab)
  tab.reload()
  expect tab.is_visible("Price index, January 2026") and tab.texts(css(".figure")) == ["100.27"]
  rule_all(tab, ["Comparable", "Comparable", "Comparable"])
  tab.click("Publish January")
  tab.click("Publish")
  expect tab.count(css(".bulletin .opinion")) == 3
}

test "a published month is asked about too, though the open one has no verdicts" {
  tab = open_tab("/")
  finish_month(tab, ["Comparable", "Comparable", "Comparable"])
  load_file(tab, small_file)
  tab.click("Throw it away")
  expect tab.texts(css(".figure")) == ["101.75"]
}

test "three equal weights share every last billionth" {
  rows =
    ["A", "B", "C"].map(item => "2026,1,{item},G,1,P,1,pieces,$1\n2026,2,{item},,,P,1,pieces,$2\n")
  tab = open_with(header + rows.join(""))
  expect tab.texts(css(".figure")) == ["200.00"]
  expect csv.rows(all_work(tab), ',')[1..].map(cells => "{cells[3]} {cells[13]}")
    == ["A 33.333333334", "B 33.333333333", "C 33.333333333"]
}

test "the calculator and the help use the analyst's own groups and months" {
  tab = open_tab("/")
  tab.click("Try your own")
  tab.type("Similar goods", "Appliances")
  load_file(tab, small_file)
  tab.click("Try your own")
  expect tab.value("Similar goods") == "Grains"
  tab.type("Similar goods", "Fruit")
  expect tab.texts(css(".verdict-different .result > *"))
    == ["+4.00%", "2 observed in the whole basket"]
  tab.click("How it works")
  expect tab.has_text(css(".help"), "the same 4 goods")
    and tab.has_text(css(".help"), "100 in November 2026")
  expect not tab.has_text(css(".help"), "made up")
}

test "accents that are written as combining ones are shown as any others" {
  tab = open_with(edited(files.noted_limes("Ma\u{301}s pequen\u{303}o"), 5, "1000", "900"))
  expect tab.texts(css(".note span")) == ["Más pequeño"]
}
