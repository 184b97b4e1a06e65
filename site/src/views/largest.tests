// The largest file that can be loaded. test/largest_files.py has the timings.
import json
import test_tabs { BrowserTab, css, open_tab }
import ../fieldwork/files { large_file }
import ../fieldwork/reading
import ../work { Work }
import ./steps { finish_month, load_file, open_with, refusal_of }

with test_tabs

// A save of the largest file with its first months `published`, and every case a quantity change.
fn largest_save(published: Size) -> Text {
  var work = Work.on(reading.read(large_file()).fieldwork)
  for at in 0..published {
    cases = work.survey.months[at].replacements()
    expect cases.size == 30
    for pair in cases { expect work.apply(:rule(at, pair.item, :quantity)) }
    expect work.apply(:publish(at, copy work.survey.months[at]))
  }

  json.encode(work)
}

test "the first and the last month of the largest file have the right figures" {
  set_time_limit(120s)
  tab = open_with(large_file())
  rule_quantity_changes(tab)
  expect tab.is_visible("Price index, February 2025") and tab.texts(css(".figure")) == ["101.00"]

  tab.store(:unsent, "survey", largest_save(23))
  tab.click("January 2027")
  rule_quantity_changes(tab)
  finish_month(tab, [])
  tab.reload()
  expect tab.is_visible("Price index, January 2027") and tab.texts(css(".figure")) == ["124.76"]
  expect refusal_of(tab, large_file(items: 301))[0].contains("can have only 300")
  expect refusal_of(tab, large_file(months: 25))[0].contains("February 2027 is more than 24 months")
}

fn rule_quantity_changes(tab: BrowserTab) {
  expect tab.count(css(".queue .waiting")) == 30
  for _ in 0..30 {
    tab.press("2")
    tab.press("n")
  }
}

test "on a phone, the months all show, and the chart's labels and the cases don't overlap" {
  set_time_limit(120s)
  tab = open_tab("/")
  tab.store(:unsent, "survey", largest_save(24))
  tab.resize(360, 740)
  expect tab.count(css(".months button")) == 24
  expect not tab.overflows_horizontally(css(".months"))
  expect tab.bounding_box("Item 1").height
    > tab.bounding_box(css(".queue :first-child > svg.thumbnail")).height
  for screen in ["Cases", "Report"] {
    tab.click(screen)
    labels: List<Text> = [
      "Jan 2025", "May 2025", "Sep 2025", "Jan 2026", "May 2026", "Sep 2026", "Jan 2027",
    ]
    expect tab.texts(css(".chart .month")) == labels
    boxes = labels.map(label => tab.bounding_box(css(".chart .month", text: label)))
    for at in 1..boxes.size { expect boxes[at - 1].x + boxes[at - 1].width < boxes[at].x }
  }
}

test "every screen fits a phone, with long names and the highest index" {
  set_time_limit(120s)
  tab = open_tab("/")
  tab.resize(360, 740)
  long = "Parangaricutirimícuaro".repeat(4)
  load_file(
    tab,
    files.small_file.lines()[0]
      + "\n"
      + "2026,1,{long},{long},1,{long},{long},50,grams,\"$100,000\",\n"
      + "2026,2,{long},,,{long},,1,grams,\"$100,000\",{long}",
  )
  finish_month(tab, ["Quantity change"])
  expect tab.texts(css(".tick")) == ["0", "1000", "2000", "3000", "4000", "5000"]
  for screen in ["Cases", "Price links", "Report", "Try your own"] {
    tab.click(screen)
    expect not tab.overflows_horizontally(css("html"))
  }
}
