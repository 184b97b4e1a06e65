// The fieldwork for home and personal care.
import icons
import ../names { Name }
import ./item { Item, Product, Substitute, grams, milliliters, sheets }

pub const group = Name("Home and care")
pub const items: List<Item> = [toilet_paper, detergent, shampoo, soap, toothpaste]

const toilet_paper = Item {
  name: Name("Toilet paper"),
  group,
  weight: 5,
  shop: "Pharmacy, Hermosillo",
  emblem: icons.cloud,
  product: Product {
    brand: "Nube",
    name: "Papel higiénico",
    pack: :rolls,
    tint: :violet,
    features: [("Rolls", "4"), ("Sheets a roll", "300"), ("Ply", "Double")],
  },
  quote: sheets(1200, 42.00),
  findings: [
    :same(42.00),
    :replaced(shorter_rolls),
    :same(39.90),
    :same(39.90),
    :same(40.50),
    :same(40.50),
  ],
}

const shorter_rolls = Substitute {
  product: Product {
    brand: "Nube",
    name: "Papel “Mega”",
    pack: :rolls,
    tint: :violet,
    features: [("Rolls", "4"), ("Sheets a roll", "250"), ("Ply", "Double")],
  },
  quote: sheets(1000, 39.90),
  note: "They're called “Mega” now. The cardboard tube is certainly bigger.",
  opinion: :quantity,
  reason: "It's the same paper, and sheets are what get used up. Each one costs more than it did.",
}

const detergent = Item {
  name: Name("Laundry detergent"),
  group,
  weight: 5,
  shop: "Discount store, Tuxtla Gutiérrez",
  emblem: icons.shirt,
  product: Product {
    brand: "Blanquita",
    name: "Detergente en polvo",
    pack: :box,
    tint: :blue,
    features: [("Formula", "Regular"), ("Scent", "Lime"), ("Dose", "100 g a load")],
  },
  quote: grams(900, 36.00),
  findings: [
    :same(36.00),
    :same(36.30),
    :same(36.50),
    :replaced(family_detergent),
    :same(46.50),
    :same(47.00),
  ],
}

const family_detergent = Substitute {
  product: Product {
    brand: "Blanquita",
    name: "Detergente familiar",
    pack: :box,
    tint: :blue,
    features: [("Formula", "Regular"), ("Scent", "Lime"), ("Dose", "100 g a load")],
  },
  quote: grams(1200, 46.50),
  note: "Only the family box is stocked now. A customer told me that it's robbery.",
  opinion: :quantity,
  reason: "The rule works both ways. The box costs more and holds more, and a load of washing is "
    + "a little cheaper.",
}

const shampoo = Item {
  name: Name("Shampoo"),
  group,
  weight: 3,
  shop: "Pharmacy, Cancún",
  emblem: icons.leaf,
  product: Product {
    brand: "Sábila",
    name: "Champú clásico",
    pack: :bottle,
    tint: :green,
    features: [("Hair", "Normal"), ("Ingredients", "Aloe base"), ("Label", "Plain")],
  },
  quote: milliliters(750, 68.00),
  findings: [
    :same(68.00),
    :same(68.50),
    :same(69.00),
    :same(69.00),
    :replaced(improved_shampoo),
    :same(69.00),
  ],
}

const improved_shampoo = Substitute {
  product: Product {
    brand: "Sábila",
    name: "Champú renovado",
    pack: :bottle,
    tint: :teal,
    features: [
      ("Hair", "Normal"),
      ("Ingredients", "Aloe base, new scent"),
      ("Label", "“Improved formula”"),
    ],
  },
  quote: milliliters(650, 69.00),
  note: "The label says that it's improved. All that I can find is a different perfume, last on "
    + "the list.",
  opinion: :quantity,
  reason: "This is a close call, but a slogan isn't evidence of quality. The missing 100 ml can "
    + "be measured.",
}

const soap = Item {
  name: Name("Bar soap"),
  group,
  weight: 2,
  shop: "Corner shop, Acapulco",
  emblem: icons.sparkles,
  product: Product { brand: "Rosita", name: "Jabón de barra", pack: :box, tint: :pink },
  quote: grams(400, 24.00),
  findings: [:same(24.00), :same(24.00), :same(24.20), :same(24.50), :same(24.50), :same(24.50)],
}

const toothpaste = Item {
  name: Name("Toothpaste"),
  group,
  weight: 3,
  shop: "Pharmacy, Chihuahua",
  emblem: icons.smile,
  product: Product { brand: "Sonrisa", name: "Pasta dental", pack: :box, tint: :red },
  quote: milliliters(100, 34.00),
  findings: [:same(34.50), :same(34.50), :same(34.50), :same(34.90), :same(34.90), :same(35.00)],
}
