import test_tabs { BrowserTab, css, open_blank_tab, role }

with test_tabs

fn open_workbench(language: Str = "en-US") -> BrowserTab {
  tab = open_blank_tab()
  tab.set_language(language)
  tab.visit("/")
  tab.click("Try your own")
  tab
}

test "a replacement of one's own gets all three figures, and leaves the survey alone" {
  tab = open_workbench()
  tab.type("Old size", "1000")
  tab.type("New size", "800")
  tab.type("Old price", "40")
  tab.type("New price", "36.00")
  tab.type("Sizes are in", "milliliters")
  tab.type("Similar goods", "Appliances")
  expect tab.texts(css(".choice .change")) == ["−10.00%", "+12.50%", "+0.67%"]
  expect tab.texts(css("mark")) == ["800 ml", "$4.50 per 100 ml"]
  tab.click("Too different")
  expect tab.texts(css(".effect b")) == ["−10.00%", "+0.67%"]
  expect tab.texts(css(".donors")) == ["Averaged from: Blender +0.67%."]

  tab.click("Cases")
  expect tab.count(css(".queue .waiting")) == 3 and tab.texts(css(".figure")) == ["100.27"]
}

test "the slightest shrinking shows as a rise, and the wildest entry still has an answer" {
  tab = open_workbench()
  tab.type("Old size", "100000")
  tab.type("New size", "99999")
  expect tab.texts(css(".effect b")) == ["0.00%", "+0.0010%"]
  tab.type("New size", "1")
  tab.type("Old price", "0.01")
  tab.type("New price", "100000")
  expect tab.texts(css(".effect b")) == ["+999,999,900.00%", "+99,999,999,999,900.00%"]
}

test "a rise of 1.69492% is written as 1.69%, and one of just 3.125% as 3.13%" {
  (less, more, written) = each(("59", "60", "+1.69%"), ("32", "33", "+3.13%"))
  tab = open_workbench()
  tab.type("Old size", more)
  tab.type("New size", less)
  expect tab.texts(css(".effect b")) == ["0.00%", written]
  tab.type("New size", more)
  tab.type("Old price", less)
  tab.type("New price", more)
  expect tab.texts(css(".choice .change"))[..2] == [written, written]
  expect tab.texts(css(".effect b")) == [written, written]
}

test "a fall that's too small for a link is still written as a fall" {
  tab = open_workbench()
  tab.type("Old price", "15000")
  tab.type("New price", "14999.99")
  expect tab.texts(css(".effect b"))[0] == "−0.0001%"
}

test "a jug of water that shrinks at the same price is shown to cost more by the unit" {
  tab = open_workbench()
  tab.type("Sizes are in", "milliliters")
  tab.type("Old size", "20000")
  tab.type("New size", "19600")
  for field in ["Old price", "New price"] { tab.type(field, "46") }
  expect tab.texts(css(".verdict-quantity .result > *")) == ["+2.04%", "$2.30 → $2.35 per 1,000 ml"]
  expect tab.texts(css("[aria-label=Dropped] dd")) == ["20,000 ml", "$2.30 per 1,000 ml"]
  expect tab.texts(css("mark")) == ["19,600 ml", "$2.35 per 1,000 ml"]
}

test "a blank or impossible entry gets advice in place of figures" {
  tab = open_workbench()
  (field, entry) = each(
    ("New size", ""),
    ("Old size", "0"),
    ("New size", "1.5"),
    ("Old price", "-3"),
    ("New price", "free"),
  )
  tab.type(field, entry)
  expect tab.count(css(".choice")) == 0 and tab.has_text(css(".empty"), "Give both products a size")
  tab.type(field, "50")
  expect tab.count(css(".choice")) == 3
}

test "prices can be typed with the peso sign" {
  (old_price, new_price, changes) = each(
    ("$60", "$ 60.00", "0.00% +11.11% +0.20%"),
    ("$1,250.50", "$1,300", "+3.96% +15.51% +0.20%"),
    ("$0.01", "$100,000", "+999,999,900.00% +1,111,111,011.11% +0.20%"),
  )
  tab = open_workbench()
  tab.type("Old price", old_price)
  tab.type("New price", new_price)
  expect tab.texts(css(".choice .change")).join(" ") == changes
  expect tab.value("Old price") == old_price and tab.value("New price") == new_price
}

test "a peso sign is refused anywhere but before a price, and doesn't make a price possible" {
  tab = open_workbench()
  (field, entry) = each(
    (each("Old price", "New price"), each("$", "$0", "$$60", "$ $60", "60$", "6$0", "$100,000.01")),
    (each("Old size", "New size"), "$500"),
  )
  tab.type(field, entry)
  expect tab.count(css(".choice")) == 0 and tab.has_text(css(".empty"), "Give both products a size")
}

test "any price can be typed just as the page writes it" (price: Price, is_old: Bool) {
  tab = open_workbench()
  written = words.pesos(price)
  tab.type(if is_old { "Old price" } else { "New price" }, written)
  expect tab.texts(css(".price-tag"))
    == if is_old { [written, "$60.00"] } else { ["$60.00", written] }
}

// A browser's language, an entry, and the price that it's read as.
const spellings: List<(Text, Text, Text?)> = [
  ("en-US", "1,300", "$1,300.00"),
  ("en-US", ".5", "$0.50"),
  ("en-US", "٦٠٫٥", "$60.50"),
  ("en-US", "60,5", none),
  ("en-US", "1.300", none),
  ("en-US", "60.005", none),
  ("de-DE", "60,5", "$60.50"),
  ("de-DE", "60.5", "$60.50"),
  ("de-DE", "1,300", none),
]

test "an entry is read in the person's language, and alike with or without a peso sign" {
  set_time_limit(120s)
  (language, entry, price) = spellings[each(0..spellings.size)]
  tab = open_workbench(language: language)
  for sign in ["", "$", " $", "$ ", "  $  ", "\u{a0}$\u{a0}"] {
    for field in ["Old price", "New price"] { tab.type(field, sign + entry) }
    expect tab.texts(css(".price-tag"))
      == if price is some(read_as) { [read_as, read_as] } else { [] }
  }
}

const advice = "A price must be from $0.01 to $100,000, with up to two decimals."

test "a refused price is marked, and goes with a message when its field is left" {
  tab = open_workbench()
  tab.type("New price", "$66")
  tab.type("Old price", each("free", "$", "$0"))
  expect tab.count(css("[aria-invalid=true]")) == 1
  tab.click("Old size")
  expect tab.texts(role(:alert)) == [advice] and tab.count(css("[aria-invalid=true]")) == 0
  expect tab.value("Old price") == "" and tab.value("New price") == "$66"

  tab.type("Old price", "$55")
  tab.click("Cases")
  tab.click("Try your own")
  expect tab.value("Old price") == "55.00" and tab.texts(css(".effect b"))[0] == "+20.00%"
}

test "each price field has one message at most, until it's given a price" {
  tab = open_workbench()
  for at, field in ["Old price", "New price"] {
    for entry in ["abc", "0", "1.234", "x"] {
      tab.type(field, entry)
      tab.click("Old size")
      expect tab.texts(role(:alert)) == List.filled(at + 1, Text(advice))
      expect tab.count(css(".toast")) == 0 and not tab.screen().contains("isn't valid")
    }
  }

  tab.type("Old price", "$60")
  expect tab.count(role(:alert)) == 1 and tab.attribute("Old price", "aria-describedby") is none
  tab.type("New price", "$60")
  expect tab.count(role(:alert)) == 0
}

test "every corner of the calculator's range is drawn, in every unit" {
  set_time_limit(120s)
  tab = open_workbench()
  tab.type("Sizes are in", each("grams", "milliliters", "sheets", "pieces"))
  fields = ["Old size", "New size", "Old price", "New price"]
  for corner in 0..16 {
    for at, field in fields {
      least = if at < 2 { "1" } else { "0.01" }
      tab.type(field, if ((corner >> at) & 1) == 1 { "100000" } else { least })
    }

    expect tab.texts(css(".choice .change")) == corner_changes(corner)
    expect tab.count(css(".offer")) == 2 and tab.count(css(".effect")) == 1
  }
}

// Bits 0 to 3 of `corner` say which of the four fields are at their highest.
fn corner_changes(corner: Int) -> List<Text> {
  (old_size, new_size) = (corner & 1, (corner >> 1) & 1)
  (old_price, new_price) = ((corner >> 2) & 1, corner >> 3)
  tag = 7 * (new_price - old_price)

  // One of the pantry's five goods rose in January, by 1%.
  [tenfold(tag), tenfold(tag + 5 * (old_size - new_size)), "+0.20%"]
}

// The change when a price is multiplied by ten to this power.
table tenfold(power: Int) -> Text {
  12   => "+99,999,999,999,900.00%"
  7    => "+999,999,900.00%"
  5    => "+9,999,900.00%"
  2    => "+9,900.00%"
  0    => "0.00%"
  -2   => "−99.00%"
  else => "−100.00%"
}
