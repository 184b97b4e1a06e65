// Too different, for an item that comes back from out of stock as a replacement.
import csv
import test_tabs { BrowserTab, css, open_tab }
import ../fieldwork/files { gap_file }
import ./steps { all_work, load_file }

with test_tabs

// The index in each month so far.
fn levels(tab: BrowserTab) -> List<Text> {
  tab.click("Cases")
  List.filled_by(tab.count(css(".months button:enabled")), at => {
    tab.click(css(".months button:nth-child({at + 1})"))
    tab.texts(css(".figure"))[0]
  })
}

// The link and the contribution that the download has for A, in each month.
fn links_of_a(tab: BrowserTab) -> List<Text> {
  csv.rows(all_work(tab), ',').filter(cells => cells[3] == "A").map(cells => cells[12..].join(" "))
}

const no_change: List<Text> = List.filled(3, Text("1.000000 0.000000000"))

// The gap file with every month published, as the release before gaps were covered saved it.
const earlier_save = """
  \{"verdicts":[\{},\{},\{},\{"A":"different"}],"published":4,"sheet":\{"base":"2026-01","goods":[
  \{"name":"A","group":"Fruit","weight":1.0000,"rows":[
  \{"product":"Old","features":"","quote":\{"price":100.00,"size":1,"unit":"pieces"},"note":""},
  \{"product":"Old","features":"","quote":\{"size":1,"unit":"pieces"},"note":""},
  \{"product":"Old","features":"","quote":\{"size":1,"unit":"pieces"},"note":""},
  \{"product":"Old","features":"","quote":\{"size":1,"unit":"pieces"},"note":""},
  \{"product":"New","features":"","quote":\{"price":200.00,"size":1,"unit":"pieces"},"note":""}]},
  \{"name":"B","group":"Fruit","weight":1.0000,"rows":[
  \{"product":"Same","features":"","quote":\{"price":100.00,"size":1,"unit":"pieces"},"note":""},
  \{"product":"Same","features":"","quote":\{"price":110.00,"size":1,"unit":"pieces"},"note":""},
  \{"product":"Same","features":"","quote":\{"price":121.00,"size":1,"unit":"pieces"},"note":""},
  \{"product":"Same","features":"","quote":\{"price":133.10,"size":1,"unit":"pieces"},"note":""},
  \{"product":"Same","features":"","quote":\{"price":146.41,"size":1,"unit":"pieces"},"note":""}]}]}}
  """

fn open_with_save(saved: Str) -> BrowserTab {
  tab = open_tab("/")
  tab.store(:unsent, "survey", saved)
  tab.reload()
  tab
}

test "a survey from before gaps were covered keeps its figures, and takes an update" {
  tab = open_with_save(earlier_save)
  expect levels(tab) == ["105.00", "110.50", "116.55", "128.21"]
  expect links_of_a(tab) == no_change + ["1.100000 5.000000000"]
  load_file(tab, gap_file + "2026,6,A,,,New,1,pieces,200\n2026,6,B,,,Same,1,pieces,146.41\n")
  for _ in 0..2 {
    expect levels(tab) == ["105.00", "110.50", "116.55", "128.21", "128.21"]
    tab.reload()
  }
}

test "such a survey opens even if covering its gap could take the index above 5,000" {
  tab = open_with_save(earlier_save.replace("146.41", "5324.00"))
  expect levels(tab) == ["105.00", "110.50", "116.55", "4,662.00"]
}
