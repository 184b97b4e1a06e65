// Rows that have fewer cells than their header.
import test_tabs { css, open_tab }
import ../fieldwork/files { edited, limes_file }
import ./steps { load_file, open_with, refusal_of }

with test_tabs

const too_short = "It has fewer cells than the header. A blank cell still needs its comma."

test "a file that has lost its last cell changes nothing, as a first file or as an update" {
  tab = open_tab("/")
  is_update = each(false, true)
  if is_update { load_file(tab, limes_file) }
  (figure, saved) = (tab.texts(css(".figure")), tab.stored(:unsent, "survey"))
  expect refusal_of(tab, edited(limes_file, 13, ",30.00", "").trim()) == ["Line 13: {too_short}"]
  expect tab.texts(css(".figure")) == figure and tab.stored(:unsent, "survey") == saved
}

test "a last price that's blank, and has its comma, is out of stock" {
  tab = open_with(edited(limes_file, 13, "30.00", "").trim(), published: 2)
  expect tab.is_visible("Price index, February 2027") and tab.is_visible("1 item out of stock")
}

test "rows that leave off their notes are refused, so a price of 1,300 isn't read as $1" {
  file = edited(edited(limes_file, 1, "price", "price,note"), 5, "31.50", "1,300")
  expect refusal_of(open_tab("/"), file)[0] == "Line 2: {too_short}"
}

test "a blank row is ignored, however few cells it has" {
  tab = open_with(edited(limes_file, 4, "25.00", "25.00\n\n,,"))
  expect tab.is_visible("Price index, December 2026") and tab.texts(css(".figure")) == ["104.00"]
}
