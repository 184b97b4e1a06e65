// The fieldwork for drinks and snacks.
import icons
import ../names { Name }
import ./item { Item, Product, Substitute, grams, milliliters }

pub const group = Name("Drinks and snacks")
pub const items: List<Item> = [chips, cola, coffee, chocolate, water]

const chips = Item {
  name: Name("Potato chips"),
  group,
  weight: 4,
  shop: "Corner shop, Iztapalapa, Mexico City",
  emblem: icons.sun,
  product: Product {
    brand: "Doraditas",
    name: "Papas con sal",
    pack: :bag,
    tint: :yellow,
    features: [("Flavor", "Salted"), ("Cut", "Thin"), ("Package", "Foil bag")],
  },
  quote: grams(170, 48.00),
  findings: [
    :replaced(lighter_chips),
    :same(48.00),
    :same(48.00),
    :same(49.00),
    :same(49.00),
    :same(49.00),
  ],
}

const lighter_chips = Substitute {
  product: Product {
    brand: "Doraditas",
    name: "Papas con sal",
    pack: :bag,
    tint: :yellow,
    features: [("Flavor", "Salted"), ("Cut", "Thin"), ("Package", "Foil bag, new barcode")],
  },
  quote: grams(150, 48.00),
  note: "Same hook, same price tag. I only noticed because the barcode wouldn't scan.",
  opinion: :quantity,
  reason: "The chips are the same and there are fewer of them. The tag hides the rise, and the "
    + "price of a gram shows it.",
}

const cola = Item {
  name: Name("Cola"),
  group,
  weight: 7,
  shop: "Convenience store, Monterrey",
  emblem: icons.cup_soda,
  product: Product {
    brand: "Volcán",
    name: "Cola original",
    pack: :bottle,
    tint: :red,
    features: [("Recipe", "Original"), ("Bottle", "Plastic, one-way"), ("Label", "Red")],
  },
  quote: milliliters(600, 20.00),
  findings: [
    :same(20.00),
    :replaced(relabeled_cola),
    :same(22.00),
    :same(22.00),
    :same(22.00),
    :same(22.50),
  ],
}

const relabeled_cola = Substitute {
  product: Product {
    brand: "Volcán",
    name: "Cola clásica",
    pack: :bottle,
    tint: :red,
    features: [
      ("Recipe", "Original"),
      ("Bottle", "Plastic, 30% recycled"),
      ("Label", "Red and gold"),
    ],
  },
  quote: milliliters(600, 22.00),
  note: "New name and label, but the list of ingredients matches word for word. The clerk blames "
    + "the soda tax.",
  opinion: :comparable,
  reason: "A relaunch is a favorite moment to raise a price. Call it too different, and the "
    + "index would never see that rise.",
}

const coffee = Item {
  name: Name("Instant coffee"),
  group,
  weight: 3,
  shop: "Supermarket, Xalapa",
  emblem: icons.coffee,
  product: Product {
    brand: "Altura",
    name: "Café soluble",
    pack: :jar,
    tint: :brown,
    features: [("Contents", "100% coffee"), ("Process", "Freeze-dried"), ("Makes", "100 cups")],
  },
  quote: grams(200, 118.00),
  findings: [
    :same(119.00),
    :same(121.00),
    :same(122.00),
    :replaced(coffee_blend),
    :same(90.00),
    :same(90.50),
  ],
}

const coffee_blend = Substitute {
  product: Product {
    brand: "Altura",
    name: "Mezcla con azúcar",
    pack: :jar,
    tint: :orange,
    features: [
      ("Contents", "70% coffee, 30% sugar"),
      ("Process", "Spray-dried"),
      ("Makes", "60 cups"),
    ],
  },
  quote: grams(170, 89.00),
  note: "The pure coffee has been out for weeks, and won't be back. The jar is smaller, and the "
    + "small print mentions sugar.",
  opinion: :different,
  reason: "The size changed, but so did what's in the jar. A gram of sugar isn't a gram of "
    + "coffee, so the unit price would show a bargain that isn't there.",
}

const chocolate = Item {
  name: Name("Drinking chocolate"),
  group,
  weight: 2,
  shop: "Market stall, Oaxaca",
  emblem: icons.flame,
  product: Product {
    brand: "Molinillo",
    name: "Chocolate de mesa",
    pack: :box,
    tint: :brown,
    features: [("Tablets", "6"), ("Cacao", "32%"), ("Box", "Plain")],
  },
  quote: grams(540, 92.00),
  findings: [
    :same(92.00),
    :same(93.50),
    :same(94.00),
    :same(94.00),
    :same(95.00),
    :replaced(football_chocolate),
  ],
}

const football_chocolate = Substitute {
  product: Product {
    brand: "Molinillo",
    name: "Edición futbolera",
    pack: :box,
    tint: :green,
    features: [("Tablets", "6"), ("Cacao", "32%"), ("Box", "Football edition, with a sticker")],
  },
  quote: grams(540, 102.00),
  note: "Every box has a goalkeeper on it now. The stallholder has no plain ones left.",
  opinion: :comparable,
  reason: "People buy it to drink, and the drink is the same. With no plain box on sale, the "
    + "higher price is what they have to pay.",
}

const water = Item {
  name: Name("Drinking water"),
  group,
  weight: 3,
  shop: "Delivery truck, Mérida",
  emblem: icons.droplet,
  product: Product { brand: "Cenote", name: "Garrafón", pack: :bottle, tint: :blue },
  quote: milliliters(20_000, 46.00),
  findings: [:same(46.00), :same(46.00), :same(46.50), :same(47.00), :same(48.00), :same(48.00)],
}
