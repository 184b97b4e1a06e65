// A month with more cases than fit in the window.
import test_tabs { BrowserTab, css, open_tab }
import ../fieldwork/files { large_file }
import ./steps { load_file }

with test_tabs

fn open_long_month(width: Int, height: Int) -> BrowserTab {
  tab = open_tab("/")
  tab.resize(width, height)
  load_file(tab, large_file(items: 31, months: 2, shrinking: 30))
  tab
}

// Whether all of one element's height is inside that of another, and inside the window. A browser
// scrolls by whole pixels, so it can stop half of one short.
fn is_in_sight(tab: BrowserTab, inner: Str, outer: Str, height: Int) -> Bool {
  (box, frame) = (tab.bounding_box(css(inner)), tab.bounding_box(css(outer)))
  box.y >= max(frame.y, 0) and box.y + box.height - 0.5 <= min(frame.y + frame.height, F64(height))
}

fn expect_on_desk(tab: BrowserTab, name: Str, height: Int) {
  expect tab.texts(css(".queue [aria-current] .name, #case-title")) == [name, name]
  expect is_in_sight(tab, ".queue [aria-current]", ".queue", height)
  expect is_in_sight(tab, "#case-title", ".case", height)
}

test "the case on the desk stays in sight, in the queue too, and so does the bulletin's button" {
  set_time_limit(120s)
  (width, height) = each((1280, 900), (390, 800))
  tab = open_long_month(width, height)
  for number in 2..=30 {
    tab.click("Quantity change")
    tab.click("Next case")
    expect_on_desk(tab, "Item {number}", height)
  }

  tab.click("Quantity change")
  tab.click("Publish February 2025")
  tab.click("Publish")
  expect is_in_sight(tab, ".bulletin h2", ".bulletin", height)
  expect is_in_sight(tab, ".bulletin .primary", ".bulletin", height)
  tab.scroll_by(css(".entries"), 0, 5000)
  expect is_in_sight(tab, ".entry:last-child", ".entries", height)
  tab.click("On to March 2025")
  expect is_in_sight(tab, ".queue [aria-current]", ".queue", height)

  tab.click("Report")
  tab.click("Item 25 in February 2025")
  expect_on_desk(tab, "Item 25", height)
}

test "a verdict doesn't scroll the page back up to the queue" {
  tab = open_long_month(390, 500)
  tab.scroll_by(css(".case header"), 0, 600)
  before = tab.bounding_box(css(".queue")).y
  tab.press("2")
  expect before < -100 and tab.bounding_box(css(".queue")).y == before
  expect tab.count(css(".queue .waiting")) == 29
}
