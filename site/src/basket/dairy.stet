// The fieldwork for dairy and eggs.
import icons
import ../names { Name }
import ./item { Item, Product, Substitute, grams, milliliters, pieces }

pub const group = Name("Dairy and eggs")
pub const items: List<Item> = [milk, eggs, cheese, yogurt]

const milk = Item {
  name: Name("Whole milk"),
  group,
  weight: 8,
  shop: "Supermarket, Guadalajara",
  emblem: icons.milk,
  product: Product {
    brand: "La Pradera",
    name: "Leche entera",
    pack: :carton,
    tint: :blue,
    features: [("Fat", "3.3%"), ("Treatment", "Long life"), ("Opening", "Tear-off corner")],
  },
  quote: milliliters(1000, 28.50),
  findings: [
    :replaced(capped_milk),
    :same(29.50),
    :same(29.50),
    :same(29.90),
    :same(29.90),
    :same(29.90),
  ],
}

const capped_milk = Substitute {
  product: Product {
    brand: "La Pradera",
    name: "Leche entera",
    pack: :carton,
    tint: :teal,
    features: [("Fat", "3.3%"), ("Treatment", "Long life"), ("Opening", "Screw cap")],
  },
  quote: milliliters(1000, 29.50),
  note: "The carton has been redesigned, and has a cap. It's from the same dairy, with the same "
    + "nutrition label.",
  opinion: :comparable,
  reason: "A cap is handy, but it's the same liter of milk. The extra peso is a price rise.",
}

const eggs = Item {
  name: Name("Eggs"),
  group,
  weight: 7,
  shop: "Grocer, Puebla",
  emblem: icons.egg,
  product: Product {
    brand: "Granja Sol",
    name: "Huevo a granel",
    pack: :bag,
    tint: :orange,
    features: [("Hens", "Caged"), ("Grade", "Mixed sizes"), ("Sold", "Loose, by weight")],
  },
  quote: grams(1000, 46.00),
  findings: [
    :same(46.50),
    :same(47.00),
    :replaced(boxed_eggs),
    :same(57.50),
    :same(57.00),
    :same(57.00),
  ],
}

const boxed_eggs = Substitute {
  product: Product {
    brand: "Granja Sol",
    name: "Huevo de pastoreo",
    pack: :tray,
    tint: :green,
    features: [("Hens", "Free-range"), ("Grade", "Large"), ("Sold", "In a carton, by count")],
  },
  quote: pieces(12, 58.00),
  note: "The shop has stopped selling loose eggs. The carton gives no weight, and they wouldn't "
    + "let me use the scale.",
  opinion: :different,
  reason: "These are dearer eggs to produce, and a count can't be set against a weight. No part "
    + "of the gap can be shown to be inflation.",
}

const cheese = Item {
  name: Name("Oaxaca cheese"),
  group,
  weight: 4,
  shop: "Creamery, Toluca",
  emblem: icons.milk,
  product: Product {
    brand: "Tres Vacas",
    name: "Queso Oaxaca",
    pack: :bag,
    tint: :teal,
    features: [("Made from", "Whole milk"), ("Protein", "23%"), ("Sold as", "Cheese")],
  },
  quote: grams(400, 74.00),
  findings: [
    :same(74.50),
    :replaced(imitation_cheese),
    :same(56.50),
    :same(56.50),
    :same(57.00),
    :same(57.00),
  ],
}

const imitation_cheese = Substitute {
  product: Product {
    brand: "Fundirrico",
    name: "Estilo Oaxaca",
    pack: :bag,
    tint: :violet,
    features: [
      ("Made from", "Vegetable fat and starch"),
      ("Protein", "11%"),
      ("Sold as", "Imitation cheese"),
    ],
  },
  quote: grams(400, 56.00),
  note: "It's the only string cheese left in the cooler. It weighs the same, and costs much less.",
  opinion: :different,
  reason: "It's cheaper because it isn't cheese. To compare the two would count a worse product "
    + "as a fall in prices.",
}

const yogurt = Item {
  name: Name("Yogurt"),
  group,
  weight: 3,
  shop: "Supermarket, León",
  emblem: icons.cherry,
  product: Product { brand: "La Pradera", name: "Yogur de fresa", pack: :jar, tint: :pink },
  quote: grams(900, 42.00),
  findings: [:same(42.00), :same(42.50), :same(42.50), :same(43.00), :same(43.00), :same(43.50)],
}
