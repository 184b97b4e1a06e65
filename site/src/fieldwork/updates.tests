import ./files { edited, january_rows, small_file }
import ./reading

// The small file with January, of which `published` months are.
fn loaded_with(published: Size) -> Loaded {
  Loaded { sheet: reading.read(small_file + january_rows).fieldwork.sheet, published }
}

fn problems_in(file: Str, published: Size) -> Text {
  _ = reading.read(file, loaded: loaded_with(published)) catch refused {
    return refused.problems.map(it => it.written()).join("|")
  }

  ""
}

test "an update's items keep the loaded order, however its rows are ordered and spelled" {
  rows = (small_file + january_rows).replace("42.40", "$42.4").replace(",3,", ",3.00,").lines()
  file = ([rows[0]] + rows[1..].reversed()).join("\n")
  expect reading.read(file, loaded: loaded_with(2)).fieldwork.sheet == loaded_with(2).sheet
}

test "any value can be corrected until its month is published, and none after that" {
  (line, from, to, kept) = each(
    (7, "El Comal", "La Olla", "product for Beans must stay “El Comal”"),
    (9, "Seedless", "", "features for Limes must stay “Seedless”"),
    (7, "900", "800", "size for Beans must stay “900”"),
    (7, "grams", "pieces", "unit for Beans must stay “grams”"),
    (7, "42.40", "42.50", "price for Beans must stay “42.40”"),
    (7, "42.40,", "42.40,Dear", "note for Beans must stay blank"),
  )
  file = edited(small_file + january_rows, line, from, to)
  expect problems_in(file, 0) == ""
  expect problems_in(file, each(1, 2)) == "Line {line}: December 2026 is published, so the {kept}."
}

test "the base can't change, even before anything is published" {
  (from, to, kept) = each(
    ("Grains", "Pulses", "group for Beans must stay “Grains”"),
    (",2,", ",4,", "weight for Beans must stay “2.0000”"),
    ("40.00", "41.00", "price for Beans must stay “40.00”"),
  )
  expect problems_in(edited(small_file + january_rows, 3, from, to), 0)
    == "Line 3: November 2026 is the base month, so the {kept}."
}

test "an update can't drop a month, begin earlier or change the items" {
  all = small_file + january_rows
  every_month = "and an update must keep every month."
  (file, expected) = each(
    (Text(small_file), "The file drops January 2027, {every_month}"),
    (
      "{small_file.lines()[0]}\n{january_rows}",
      "The file drops November 2026, {every_month}|The file drops December 2026, {every_month}",
    ),
    (
      all + "2026,10,Rice,Grains,3,Perla,,1000,grams,30.00,",
      "Line 14: October 2026 is before the base month, November 2026, which can't change.",
    ),
    (
      all.replace("Oats", "Corn"),
      "Line 4: November 2026 is the base month, so Corn can't be added to it.|"
        + "The file drops Oats, and an update must keep every item.",
    ),
  )
  expect problems_in(file, 0) == expected
}
