import csv
import ./files { edited, january_rows, small_file }
import ./reading
import ./refusals { problems_in }

// The small file with January, of which `published` months are.
fn loaded_with(published: Size) -> Loaded {
  Loaded { sheet: reading.read(small_file + january_rows).fieldwork.sheet, published }
}

test "an update's items keep the loaded order, however its rows are ordered and spelled" {
  rows = (small_file + january_rows).replace("42.40", "$42.4").replace(",3,", ",3.00,").lines()
  file = ([rows[0]] + rows[1..].reversed()).join("\n")
  expect reading.read(file, loaded: loaded_with(2)).fieldwork.sheet == loaded_with(2).sheet
}

test "any value can be corrected until its month is published, and none after that" {
  (line, from, to, kept) = each(
    (7, "El Comal", "La Olla", "product for Beans must stay “El Comal”"),
    (9, "Seedless", "", "features for Limes must stay “Seedless”"),
    (7, "900", "800", "size for Beans must stay “900”"),
    (7, "grams", "pieces", "unit for Beans must stay “grams”"),
    (7, "42.40", "42.50", "price for Beans must stay “42.40”"),
    (7, "42.40,", "42.40,Dear", "note for Beans must stay blank"),
  )
  file = edited(small_file + january_rows, line, from, to)
  expect problems_in(file, loaded: loaded_with(0)) == []
  expect problems_in(file, loaded: loaded_with(each(1, 2)))
    == ["Line {line}: December 2026 is published, so the {kept}."]
}

test "the base can't change, even before anything is published" {
  (from, to, kept) = each(
    ("Grains", "Pulses", "group for Beans must stay “Grains”"),
    (",2,", ",4,", "weight for Beans must stay “2.0000”"),
    ("40.00", "41.00", "price for Beans must stay “40.00”"),
  )
  expect problems_in(edited(small_file + january_rows, 3, from, to), loaded: loaded_with(0))
    == ["Line 3: November 2026 is the base month, so the {kept}."]
}

test "an update can't drop a month, begin earlier or change the items" {
  all = small_file + january_rows
  every_month = "and an update must keep every month."
  (file, expected) = each(
    (Text(small_file), "The file drops January 2027, {every_month}"),
    (
      "{small_file.lines()[0]}\n{january_rows}",
      "The file drops November 2026, {every_month}|The file drops December 2026, {every_month}",
    ),
    (
      all + "2026,10,Rice,Grains,3,Perla,,1000,grams,30.00,",
      "Line 14: October 2026 is before the base month, November 2026, which can't change.",
    ),
    (
      all.replace("Oats", "Corn"),
      "Line 4: November 2026 is the base month, so Corn can't be added to it.|"
        + "The file drops Oats, and an update must keep every item.",
    ),
  )
  expect problems_in(file, loaded: loaded_with(0)).join("|") == expected
}

table Piece | written: Str {
  phrase    | "Collector says the shelf was restocked"
  space     | " "
  no_break  | "\u{a0}"
  new_line  | "\n"
  old_mac   | "\r"
  null      | "\u{0}"
  quotes    | "\", “”"
  accent    | "\u{301}"
}

type Value = List<Piece> where it.size <= 6

// Limes is out of stock in December, which is published, and has one product throughout. `value` is
// in all of its texts.
fn rows_with(value: Value) -> List<List<Text>> {
  text = "<{value.map(it => Text(it.written)).join("")}>"
  var rows = csv.rows(small_file + january_rows, ',')
  for at in [4, 8, 12] {
    for column in [Column.item, :group, :product, :features, :note] { rows[at][Int(column)] = text }
  }

  rows[8][Int(Column.price)] = ""
  rows
}

fn as_file(rows: [List<Text>]) -> Text {
  var writer = csv.Writer.for_people(',')
  for row in rows { writer.write_row(row) }
  writer.take_text()
}

// What a clipboard and an editor make of text that's selected on a page.
fn pasted(shown: Str) -> Text {
  shown.replace("\u{a0}", " ").replace("\u{0}", "").replace("\r\n", "\n").replace("\r", "\n")
}

test "whatever an update changes, the values in its refusal put it right" (
  value: Value,
  is_base: Bool,
  is_changed: [Bool; 11],
  is_blanked: Bool,
) {
  var rows = rows_with(value)
  loaded = Loaded { sheet: reading.read(as_file(rows)).fieldwork.sheet, published: 1 }
  at = if is_base { 4 } else { 8 }
  columns = Column.all[Int(if is_base { Column.group } else { :product })..].filter(
    column => is_changed[Int(column)]
  )
  for column in columns {
    edit cell = rows[at][Int(column)]
    cell = if is_blanked and not cell.is_empty() {
      ""
    } else if column == :unit {
      "sheets"
    } else {
      "7"
    }
  }

  // A row's other changes are only found once all of its values can be read.
  for _ in 0..if is_blanked { 2 } else { 1 } {
    for reason in problems_in(as_file(rows), loaded: loaded) {
      (start, some(rest)) = reason.cut_text(" must stay ") else continue
      column = columns.first_where(it => start.contains("so the {it.name} for"))
        else panic("it was changed")
      rows[at][Int(column)] = pasted(rest.strip_prefix("“")?.strip_suffix("”.") else "")
    }
  }

  expect reading.read(as_file(rows), loaded: loaded).fieldwork.sheet == loaded.sheet
}

test "a text that's pasted back into every row is the same item and product, and no case" (
  value: Value,
) {
  rows = rows_with(value)
  loaded = Loaded { sheet: reading.read(as_file(rows)).fieldwork.sheet, published: 1 }
  update = as_file(rows.map(row => row.map(cell => pasted(lines.tidied(cell)))))
  expect reading.read(update, loaded: loaded).fieldwork.sheet == loaded.sheet
}

test "an unpublished row is read as it's spelled, if the published ones are" {
  first = edited(small_file + january_rows, 11, "El Comal", "El\u{a0}Comal")
  loaded = Loaded { sheet: reading.read(first).fieldwork.sheet, published: 1 }
  update = each(first, small_file + january_rows)
  expect reading.read(update, loaded: loaded) == reading.read(update)
}
