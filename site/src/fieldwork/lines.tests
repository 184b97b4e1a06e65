import ./files { as_windows_1252, edited, small_file }
import ./refusals { problems_in }

// What a file's lines say, wherever they are in it.
fn values_in(file: [u8]) -> List<Line> {
  found = read(file)
  expect found.problems == []
  found.lines.map(it => Line { ..it, number: 0 })
}

test "each line of the small file is read" {
  lines = read(small_file).lines
  expect lines.map(it => it.number) == [2, 3, 4, 5, 6, 7, 8, 9]
  expect (lines[0].group, lines[0].weight) == ("Grains", :given(3))
  expect lines[4] == Line {
    number: 6,
    month: YearMonth { year: 2026, month: 12 },
    item: "Rice",
    group: "",
    weight: :blank,
    row: Row {
      product: "Perla",
      features: "",
      quote: RowQuote { price: 30.00, size: 900, unit: :grams },
      note: "Same bag, less rice",
    },
  }
}

test "how a file is spelled makes no difference" {
  file = each(
    "\u{feff}" + small_file.replace("\n", "\r\n"),
    "\u{feff}" + small_file.replace("year", `"year"`),
    small_file.replace("\n", "\r"),
    Text(small_file.trim()),
    "\n,,\n" + small_file.replace("\n", "\n\n , ,,,,,,,,,,,,,,\n"),
    small_file.replace(",", " , ").replace("bag , ", "bag,"),
    small_file.replace("Rice", "\u{a0}Rice\t").replace("ó", "o\u{301}"),
    small_file.replace("price", "Price").replace("42.40", "$42.4").replace("1000", `"1,000"`),
    small_file.replace("year", "shop,shop,,year").replace("\n2026", "\nA,B,C,2026")
      + "Total{",".repeat(13)}\n",
  )
  expect values_in(file) == values_in(small_file)
}

test "columns come in any order, and two can be left out" {
  lines = values_in(
    `price,unit,size,product,weight,group,item,month,year`
      + "\n"
      + `5,pieces,2,Pipe 5" wide,1.5,Home,Pipe,01,2026`
  )
  expect lines.size == 1 and lines[0].weight == :given(1.5) and "{lines[0].month}" == "2026-01"
  expect lines[0].row == Row {
    product: `Pipe 5" wide`,
    features: "",
    quote: RowQuote { price: 5.00, size: 2, unit: :pieces },
    note: "",
  }
}

test "a value that can't be read is named, with its line" {
  (from, to, reason) = each(
    ("2026", "", "The year is blank, and must be a whole number, such as 2026."),
    (",11,", ",13,", "The month is “13”, and must be a whole number from 1 to 12."),
    ("Rice", " ", "The item is blank, and must be given."),
    ("Perla", "", "The product is blank, and must be given."),
    ("1000", "1.5", "The size is “1.5”, and must be a whole number from 1 to 100,000."),
    ("grams", "kilos", "The unit is “kilos”, and must be grams, milliliters, sheets or pieces."),
    (
      "30.00",
      "0",
      "The price is “0”, and must be from $0.01 to $100,000, with up to two decimals.",
    ),
    (
      "30.00",
      "1,300",
      "It has more cells than the header. Put a value that has a comma in quotes.",
    ),
    (
      "Perla",
      `"Perla" Sol`,
      "This isn't valid CSV, since there's text after a cell's closing quote.",
    ),
  )
  expect problems_in(edited(small_file, 2, from, to)) == ["Line 2: {reason}"]
}

test "a weight is 0.0001 to 10,000, with up to four decimals" {
  weight_of = each("0.0001", `"10,000"`, "2.5000")
  expect problems_in(edited(small_file, 2, ",3,", ",{weight_of},")) == []
  for refused in ["0", "-1", "0.00005", "1.00001", "10000.0001", "$3", "99999999999999999999"] {
    expect problems_in(edited(small_file, 2, ",3,", ",{refused},")) == [
      "Line 2: The weight is “{refused}”, and must be from 0.0001 to 10,000, with up to four decimals.",
    ]
  }
}

test "line numbers count blank lines, and the line breaks in a note" {
  file =
    edited(small_file, 7, "42.40", "NA").replace("bag, ", "bag,\r\n").replace("note\n", "note\n\n")
  expect read(file).problems.map(it => it.line) == [9]
  expect read(file).lines[4].row?.note == "Same bag,\nless rice"
}

test "a file that can't be read at all says why" {
  expect problems_in(" \n") == ["The file is empty."]
  expect problems_in(small_file.replace("price", "cost"))
    == ["Line 1: The header has no price column."]
  expect problems_in(small_file.replace("note", "size"))
    == ["Line 1: The header has more than one size column."]
  expect problems_in(as_windows_1252(small_file))
    == ["Line 5: The file must be UTF-8. Save it as “CSV UTF-8”."]
  expect problems_in(small_file.replace(`rice"`, "rice"))
    == ["Line 6: This isn't valid CSV, since a quote isn't closed."]
}

test "a file can be 2 MB, and no more" {
  largest = small_file + " ".repeat(2_097_152 - small_file.size)
  expect problems_in(largest) == []
  expect problems_in(largest + " ") == ["The file is larger than 2 MB."]
}

// The small file's cells with one more column, which is ignored. `keys` shuffle the columns.
fn shuffled_cells(keys: [u8; 12]) -> List<List<Text>> {
  order = List.filled_by(12, at => at).sorted_by(at => keys[at])
  csv.rows(small_file.replace("\n", ",shop\n"), ',').map(row => order.map(at => row[at]))
}

test "a row is read only if it has a cell for each column, whichever it lacks" (
  keys: [u8; 12],
  row: u8,
  is_kept: [Bool; 12],
) {
  var rows = shuffled_cells(keys)
  at = 1 + Int(row) % 8
  rows[at] = List.filled_by(12, it => it).filter(it => is_kept[it]).map(it => rows[at][it])
  var writer = csv.Writer.for_people(',')
  for cells in rows { writer.write_row(cells) }

  found = read(writer.take_text())
  is_whole = rows[at].size == 12
  is_blank = rows[at].all(cell => cell.is_empty())
  expect found.lines.any(it => it.number == at + 1) == is_whole
  expect found.problems.map(it => it.line) == if is_whole or is_blank { [] } else { [some(at + 1)] }
}
