import test_tabs { BrowserTab, css, open_tab }
import ../words

expect ["$42.4", "1,250.50", "$ 100,000"].map(it => price(it)?.units) == [4240, 125_050, 10_000_000]
expect ["0", "42,40", "1.000", "100000.01", ""].all(it => price(it) is none)
expect size("1,000") == 1000 and size("1.0") is none and size("$5") is none

test "any price can be given just as the page writes it" (given: Price) {
  expect price(words.pesos(given)) == given
}

fn open_calculator() -> BrowserTab {
  tab = open_tab("/")
  tab.click("Try your own")
  tab
}

fn expect_as_calculator(tab: BrowserTab, entry: Str) {
  tab.type("Old price", entry)
  expect (entry, tab.texts(css(".price-tag")).first()) == (entry, price(entry).map(words.pesos))
  tab.type("Old price", "60")
  tab.type("Old size", entry)
  expect (entry, tab.texts(css(".offer dd")).first())
    == (entry, size(entry).map(it => "{it.with_commas()} g"))
  tab.type("Old size", "500")
}

// A bar separates them.
const spellings =
  "1,300|1,30|13,00|1,300.5|1300.500|1.300|1.50|60.|.5|+60|-60|6e1|1e-2|1E3|1.234e1|"
    + "1,300e1|1e1,000|1 300|1'300|1_300|0060|0,060|01,300|1,00,000|100,000|100,001|1,0000|,300|1,|"
    + "1,,300|1000,000|10,00.5|1.300,5|0,5|0,500|+1,300|1,300.|1,000,00,000e-5|0x10|+ 60|$+60|+$60|"
    + "$ 60|$$60|60$|$|| 60 |٦٠٫٥|١٬٣٠٠|６０．５|६०|＋60|1，300|\u{200e} 60|60\u{200f}|\u{61c}60|"
    + "$\u{a0}60|99999999999999999999|1e999|NaN|Infinity"

test "odd spellings are read just as the calculator reads them" with test_tabs {
  set_time_limit(120s)
  tab = open_calculator()
  for entry in spellings.split('|') { expect_as_calculator(tab, entry) }
}

table Piece | written: Str {
  one       | "1"
  zero      | "0"
  two       | "25"
  three     | "300"
  comma     | ","
  thousands | ",000"
  point     | "."
  peso      | "$"
  plus      | "+"
  exponent  | "e"
  space     | " "
}

type Entry = List<Piece> where it.size <= 5

test "any entry is read just as the calculator reads it" (entries: [Entry; 4]) with test_tabs {
  set_time_limit(120s)
  tab = open_calculator()
  for pieces in entries {
    expect_as_calculator(tab, pieces.map(it => Text(it.written)).join(""))
  }
}
