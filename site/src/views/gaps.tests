// Too different, for an item that comes back from out of stock as a replacement.
import csv
import test_tabs { BrowserTab, css, open_tab }
import ../fieldwork/files { edited, gap_file, priced_file }
import ../pinned_saves { save_before_covered_gaps }
import ./steps {
  all_work, finish_month, load_file, open_with, publish_without_cases, refusal_of, warnings,
}

with test_tabs

// The index in each month so far.
fn levels(tab: BrowserTab) -> List<Text> {
  tab.click("Cases")
  List.filled_by(tab.count(css(".months button:enabled")), at => {
    tab.click(css(".months button:nth-child({at + 1})"))
    tab.texts(css(".figure"))[0]
  })
}

// The link and the contribution that the download has for A, in each month.
fn links_of_a(tab: BrowserTab) -> List<Text> {
  csv.rows(all_work(tab), ',').filter(cells => cells[3] == "A").map(cells => cells[12..].join(" "))
}

const no_change: List<Text> = List.filled(3, Text("1.000000 0.000000000"))

test "similar goods supply the change of every month since the last price" {
  tab = open_with(gap_file, published: 3)
  expect tab.texts(css(".choice .change")) == ["+100.00%", "+100.00%", "+46.41%"]
  months: List<Text> = ["February", "March", "April", "May"].map(it => "{it} 2026 +10.00%")
  expect tab.texts(css(".gap li")) == months
  expect tab.texts(css(".verdict-different .working")) == ["Over 4 months, as listed below"]
  tab.click("Too different")
  expect tab.texts(css(".donors")) == ["May 2026 is averaged from: B +10.00%."]
  expect tab.texts(css(".figure")) == ["146.41"]
  expect tab.texts(css(".effect b")) == ["+100.00%", "+46.41%", "+23.21 points"]
  finish_month(tab, [])
  for _ in 0..2 {
    expect levels(tab) == ["105.00", "110.50", "116.55", "146.41"]
    expect tab.texts(css(".gap li")) == months
    expect links_of_a(tab) == no_change + ["1.464100 23.205000000"]
    tab.click("Report")
    expect tab.texts(css(".total")) == ["+46.41%"]
    expect tab.texts(css(".spread b")) == ["+46.41%", "+73.21%"]
    expect tab.texts(css("tbody tr > *"))[3..] == ["+100.00%", "+46.41%", "+23.21"]
    tab.reload()
  }
}

test "a price in the middle of a gap ends it" {
  tab = open_with(edited(gap_file, 6, "pieces,", "pieces,120"), published: 3)
  expect tab.texts(css(".verdict-comparable .change")) == ["+66.67%"]
  expect tab.texts(css(".verdict-different .change")) == ["+21.00%"]
  expect tab.texts(css(".gap li")) == ["April 2026 +10.00%", "May 2026 +10.00%"]
  tab.click("Too different")
  expect levels(tab) == ["105.00", "120.50", "126.55", "145.81"]
}

test "an update keeps a verdict that covers a gap, and its last month follows the new prices" {
  tab = open_with(gap_file, published: 3)
  tab.click("Too different")
  load_file(tab, edited(gap_file, 11, "146.41", "159.72"))
  expect tab.texts(css(".queue .ruling")) == ["Too different"] and warnings(tab) == []
  expect tab.texts(css(".effect b"))[1] == "+59.72%"
  expect tab.texts(css(".gap li b")) == ["+10.00%", "+10.00%", "+10.00%", "+20.00%"]
  expect tab.texts(css(".figure")) == ["159.72"]
}

fn three_items(prices_of_c: Str) -> Text {
  priced_file([
    ("A,Fruit,1", "100|||New 150"),
    ("B,Fruit,1", "100|110||110"),
    ("C,Tech,2", prices_of_c),
  ])
}

test "each month's estimate is from the group, or else from the whole basket" {
  tab = open_with(three_items("100|100|105|84"), published: 2)
  tab.click("Too different")
  expect tab.texts(css(".verdict-different .change")) == ["−7.60%"]
  expect tab.texts(css(".gap li"))
    == ["February 2026 +10.00%", "March 2026 +5.00%", "April 2026 −20.00%"]
  expect levels(tab) == ["102.50", "105.00", "92.60"]
}

test "a blank month in which nothing was observed counts as no change" {
  tab = open_with(three_items("100|100|New 105|84"), published: 1)
  expect tab.count(css(".gap")) == 0
  finish_month(tab, ["Comparable"])
  expect tab.texts(css(".gap li"))[1] == "March 2026 0.00% (nothing observed)"
  tab.click("Too different")
  expect tab.texts(css(".verdict-different .change")) == ["−12.00%"]
  expect levels(tab) == ["102.50", "105.00", "91.50"]
}

test "the month of the return still needs something observed" {
  tab = open_with(three_items("100|100|105|New 84"), published: 2)
  expect tab.texts(css(".case h2")) == ["A"] and tab.is_disabled("Too different")
  expect tab.count(css(".gap")) == 0
}

test "the limit of 5,000 counts the whole gap" {
  file = priced_file([("A,G,1", "1||New 1"), ("B,G,1", "1|8|50")])
  expect refusal_of(open_tab("/"), file.replace(",50", ",50.01"))
    == ["Some verdicts could take the index above 5,000 in March 2026."]
  tab = open_with(file, published: 1)
  tab.click("Too different")
  expect tab.texts(css(".figure")) == ["5,000.00"]
}

// A's similar goods take turns, each a month, with months between in which nothing is observed.
// Five rise a millionfold, `falls` fall as far, and the last rises 10% as A comes back.
fn wild_file(falls: Size, back_as: Str) -> Text {
  changes =
    List.filled(5, ("0.01", "10000")) + List.filled(falls, ("10000", "0.01")) + [("10", "11")]
  months = 2 * changes.size + 1
  donors = List.filled_by(changes.size, at => {
    (from, to) = changes[at]
    ("D{at},G,0.0001", "{from}{"|".repeat(2 * at + 2)}{from}|{to}{"|".repeat(months - 2 * at - 3)}")
  })

  others: List<(Text, Text)> = [
    ("A,G,10000", "1{"|".repeat(months)}{back_as}"),
    ("H,Other,10000", "1|1{"|".repeat(months - 1)}"),
  ]
  priced_file(others + donors)
}

test "a change of any size within a gap is exact, and is refused only if its link is too high" {
  set_time_limit(120s)
  tab = open_with(wild_file(5, "New 1"), published: 22)
  expect tab.texts(css(".verdict-different .change")) == ["+10.00%"]
  expect refusal_of(open_tab("/", browser: "other"), wild_file(0, "New 1"))
    == ["Some verdicts could take the index above 5,000 in February 2027."]
  same_product = open_with(wild_file(0, "1"), browser: "third")
  expect same_product.is_visible("Loaded prices.csv.")
}

test "an item with next to no points can have a link of a trillionfold" {
  tab = open_with(
    priced_file([
      ("A,G,0.0001", "10000|0.01||New 1"),
      ("B,G,0.0001", "0.01|0.01|10000|"),
      ("C,G,0.0001", "0.01||0.01|10000"),
      ("H,Other,10000", "1|1|1|1"),
    ]),
    published: 2,
  )
  finish_month(tab, ["Too different"])
  expect tab.texts(css("tbody tr > *"))[4..] == ["+99,999,999,999,900.00%", "+1,000.00"]
  expect links_of_a(tab)[2] == "1000000000000.000000 999.999999999"
}

fn open_with_save(saved: Str) -> BrowserTab {
  tab = open_tab("/")
  tab.store(:unsent, "survey", saved)
  tab.reload()
  tab
}

test "a survey from before gaps were covered keeps its figures, and takes an update" {
  tab = open_with_save(save_before_covered_gaps)
  expect levels(tab) == ["105.00", "110.50", "116.55", "128.21"]
  expect tab.has_text(css(".gap"), "leaves out the months") and tab.count(css(".gap li")) == 0
  expect links_of_a(tab) == no_change + ["1.100000 5.000000000"]
  load_file(tab, gap_file + "2026,6,A,,,New,1,pieces,200\n2026,6,B,,,Same,1,pieces,146.41\n")
  for _ in 0..2 {
    expect levels(tab) == ["105.00", "110.50", "116.55", "128.21", "128.21"]
    tab.reload()
  }
}

test "such a survey keeps its rule for a gap that an update adds" {
  tab = open_with_save(save_before_covered_gaps)
  june = "2026,6,A,,,New,1,pieces,\n2026,6,B,,,Same,1,pieces,292.82\n"
  july = "2026,7,A,,,Newer,1,pieces,300\n2026,7,B,,,Same,1,pieces,439.23\n"
  load_file(tab, gap_file + june + july)
  publish_without_cases(tab)
  expect tab.has_text(css(".gap"), "began under an earlier rule") and tab.count(css(".gap li")) == 0
  expect tab.texts(css(".verdict-different .change")) == ["+50.00%"]
  tab.click("Too different")
  expect levels(tab)[3..] == ["128.21", "201.41", "302.12"]
}

test "such a survey opens even if covering its gap could take the index above 5,000" {
  tab = open_with_save(save_before_covered_gaps.replace("146.41", "5324.00"))
  expect levels(tab) == ["105.00", "110.50", "116.55", "4,662.00"]
}

test "the help says how a gap is covered, unless the survey keeps the earlier rule" {
  is_earlier = each(false, true)
  tab = if is_earlier { open_with_save(save_before_covered_gaps) } else { open_with(gap_file) }
  tab.click("How it works")
  expect tab.has_text(css(".help"), "since its last price are multiplied") == not is_earlier
}
