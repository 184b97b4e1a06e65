// The notice of columns that a file has and the page doesn't read.
import csv
import test_tabs { BrowserTab, css, open_tab, wait }
import ../fieldwork/files { edited, limes_file }
import ./steps { load_file, open_with, refusal_of, start_afresh }

with test_tabs

const phone_file = """
  year,month,item,group,weight,product,feature,size,unit,price
  2026,1,Phone,Tech,1,Nube,64 GB,1,pieces,3000
  2026,1,TV,Tech,1,Vista,,1,pieces,5000
  2026,2,Phone,,,Nube,256 GB,1,pieces,4500
  2026,2,TV,,,Vista,,1,pieces,5000

  """

fn notices(tab: BrowserTab) -> List<Text> { tab.texts(css(".ignored p")) }

test "a misspelled column is named until another file loads" {
  tab = open_with(phone_file)
  wait(1m)
  expect tab.texts(css(".figure")) == ["125.00"]
  notice = "1 column of prices.csv was ignored: “feature” (column 7)."
  expect notices(tab) == [notice]
  expect refusal_of(tab, "Not fieldwork") != [] and notices(tab) == [notice]

  start_afresh(tab)
  load_file(tab, phone_file.replace("feature", "features"))
  expect notices(tab) == [] and tab.texts(css(".queue .name")) == ["Phone"]
  tab.click("Too different")
  expect tab.texts(css(".figure")) == ["100.00"]
}

test "a column with no heading is named by its number once it holds a value, until that's dismissed" {
  file = limes_file.replace("\n", ",\n")
  tab = open_with(file)
  expect tab.is_visible("Loaded prices.csv.") and notices(tab) == []
  load_file(tab, edited(file, 2, "30.00,", "30.00,x"))
  expect notices(tab) == ["1 column of prices.csv was ignored: column 10."]
  tab.click(css(".ignored button"))
  expect notices(tab) == []
}

test "an update has a notice too, which outlasts Start over and not a reload" {
  tab = open_with(limes_file, published: 1)
  load_file(tab, limes_file.replace("\n", ",Centro\n").replace("price,Centro", "price,shop"))
  notice = "1 column of prices.csv was ignored: “shop” (column 10)."
  expect notices(tab) == [notice] and tab.count(css(".refused")) == 0
  start_afresh(tab)
  expect notices(tab) == [notice]
  tab.reload()
  expect notices(tab) == []
}

test "a file that isn't loaded after all has no notice" {
  tab = open_tab("/")
  tab.click("Comparable")
  load_file(tab, phone_file)
  tab.click("Cancel")
  expect notices(tab) == []
  load_file(tab, phone_file)
  tab.click("Throw it away")
  expect notices(tab).size == 1
}

table Heading | written: Str | name: Str {
  blank       | " "          | ""
  misspelled  | "Notes"      | "Notes"
  padded      | " shop "     | "shop"
}

table Cell | written: Str {
  space    | "\u{a0}"
  zero     | "0"
  words    | "a, b"
}

// A column that has `cell` on one row, and is put in at `place`. The last row has no other values.
data Extra { heading: Heading, cell: Cell, row: u8, place: u8 }
type Extras = List<Extra> where it.size <= 16

fn expect_notice(extras: [Extra]) {
  var rows = csv.rows(limes_file + ",,,,,,,,\n", ',')
  var columns = List<Extra?>.filled(9, none)
  for extra in extras {
    (place, filled) = (Int(extra.place) % (columns.size + 1), 1 + Int(extra.row) % 13)
    columns.insert(place, extra)
    for at, edit row in rows {
      row.insert(
        place,
        if at == 0 {
          extra.heading.written
        } else if at == filled {
          extra.cell.written
        } else {
          ""
        },
      )
    }
  }

  var names = List<Text>()
  for at, column in columns {
    if column is some(extra) and extra.cell != :space {
      number = "column {at + 1}"
      names.push(if extra.heading == :blank { number } else { "“{extra.heading.name}” ({number})" })
    }
  }

  var writer = csv.Writer.for_people(',')
  for row in rows { writer.write_row(row) }
  tab = open_with(writer.take_text())
  expect tab.texts(css(".figure")) == ["104.00"]
  rest = if names.size > 10 { " and {names.size - 10} more" } else { "" }
  expect notices(tab).map(it => Text(it.cut_text("ignored: ").1 else ""))
    == if names.is_empty() { [] } else { ["{names[..min(names.size, 10)].join(", ")}{rest}."] }
}

test "no value is dropped without a notice of its column, and no other column is named" (
  extras: Extras,
) {
  set_time_limit(120s)
  expect_notice(extras)
}

test "the notice names ten columns, and counts the rest" {
  expect_notice(List.filled(each(10, 11, 40), Extra {
    heading: :padded,
    cell: :zero,
    row: 12,
    place: 9,
  }))
}
