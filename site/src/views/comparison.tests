import test_tabs { css, open_tab }

with test_tabs

test "the first replacement is on the desk, with its differences marked" {
  tab = open_tab("/")
  expect tab.texts(css(".queue .name")) == ["Potato chips", "Whole milk", "Smartphone"]
  expect tab.texts(css(".price-tag")) == ["$48.00", "$48.00"]
  expect tab.texts(css("[aria-label=Dropped] dd"))
    == ["170 g", "$28.24 per 100 g", "Salted", "Thin", "Foil bag"]
  expect tab.texts(css("mark")) == ["150 g", "$32.00 per 100 g", "Foil bag, new barcode"]
}

test "another replacement can be picked from the queue" {
  tab = open_tab("/")
  tab.click("Smartphone")
  expect tab.texts(css(".case header p"))
    == ["Electronics store, Monterrey · Appliances · 6% of the basket"]
  expect tab.texts(css(".offer h3")) == ["Quetzal Q12", "Quetzal Q14"]
  expect tab.texts(css(".price-tag")) == ["$3,499.00", "$4,299.00"]
  expect tab.texts(css("mark")) == ["$4,299.00 each", "128 GB", "5G", "50 MP"]
}

test "a package's area goes by its size, and a dashed outline shows the old one" {
  tab = open_tab("/")
  expect tab.attribute(css("[aria-label=Dropped] .solid"), "style") == "scale: 1;"

  // The square root of 150 / 170 is 0.939.
  expect tab.attribute(css("[aria-label=Substitute] .solid"), "style") == "scale: 0.939;"
  expect tab.attribute(css(".ghost-outline"), "style") == "scale: 1;"
  tab.click("Whole milk")
  expect tab.count(css(".ghost-outline")) == 0
}
