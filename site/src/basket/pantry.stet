// The fieldwork for the pantry.
import icons
import ../names { Name }
import ./item { Item, Product, Substitute, grams, milliliters }

pub const group = Name("Pantry")
pub const items: List<Item> = [tortillas, beans, oil, bread, tuna]

const tortillas = Item {
  name: Name("Corn tortillas"),
  group,
  weight: 10,
  shop: "Neighborhood shops, Morelia",
  emblem: icons.wheat,
  product: Product {
    brand: "La Güera",
    name: "Tortillas del día",
    pack: :stack,
    tint: :pink,
    features: [("Made from", "Fresh corn dough"), ("Keeps", "2 days"), ("Sold", "Warm, in paper")],
  },
  quote: grams(1000, 24.00),
  findings: [
    :same(24.00),
    :same(24.00),
    :same(24.00),
    :same(24.50),
    :same(24.50),
    :replaced(packaged_tortillas),
  ],
}

const packaged_tortillas = Substitute {
  product: Product {
    brand: "Milpa Real",
    name: "Tortillas de maíz",
    pack: :stack,
    tint: :green,
    features: [
      ("Made from", "Corn flour, with preservatives"),
      ("Keeps", "30 days"),
      ("Sold", "Cold, in plastic"),
    ],
  },
  quote: grams(800, 26.00),
  note: "The tortillería has closed, since its owner retired. The minimarket next door only has "
    + "these.",
  opinion: :different,
  reason: "The shop, the recipe and the shelf life all changed with the size. Tortillas weigh so "
    + "much in the basket that a wrong link here would swamp the month.",
}

const beans = Item {
  name: Name("Black beans"),
  group,
  weight: 5,
  shop: "Supermarket, Veracruz",
  emblem: icons.bean,
  product: Product {
    brand: "El Surco",
    name: "Frijol negro",
    pack: :bag,
    tint: :slate,
    features: [("Variety", "Jamapa"), ("Grade", "First"), ("Origin", "Zacatecas")],
  },
  quote: grams(900, 38.00),
  findings: [
    :same(38.00),
    :same(38.50),
    :replaced(other_beans),
    :same(37.50),
    :same(37.50),
    :same(37.90),
  ],
}

const other_beans = Substitute {
  product: Product {
    brand: "Buen Campo",
    name: "Frijol negro",
    pack: :bag,
    tint: :green,
    features: [("Variety", "Jamapa"), ("Grade", "First"), ("Origin", "Durango")],
  },
  quote: grams(900, 37.50),
  note: "The chain has changed its supplier. These have the same place on the shelf, and the "
    + "same grade.",
  opinion: :comparable,
  reason: "Few people pay for the name on a bag of beans. The variety and the grade match, so "
    + "this small fall is real.",
}

const oil = Item {
  name: Name("Cooking oil"),
  group,
  weight: 5,
  shop: "Discount store, Tijuana",
  emblem: icons.flower,
  product: Product {
    brand: "Girasol",
    name: "Aceite vegetal",
    pack: :bottle,
    tint: :yellow,
    features: [("Oil", "Sunflower and canola"), ("Bottle", "Straight"), ("Label", "Plain")],
  },
  quote: milliliters(1000, 44.00),
  findings: [
    :same(44.00),
    :same(44.50),
    :replaced(slimmer_oil),
    :same(41.00),
    :same(41.50),
    :same(41.50),
  ],
}

const slimmer_oil = Substitute {
  product: Product {
    brand: "Girasol",
    name: "Aceite vegetal",
    pack: :bottle,
    tint: :yellow,
    features: [
      ("Oil", "Sunflower and canola"),
      ("Bottle", "Easy-grip waist"),
      ("Label", "“Now cheaper!”"),
    ],
  },
  quote: milliliters(850, 41.00),
  note: "There's a big sign about the lower price. The new bottle has a waist.",
  opinion: :quantity,
  reason: "The tag fell by less than the contents did, so the same oil now costs more.",
}

const bread = Item {
  name: Name("Sliced bread"),
  group,
  weight: 6,
  shop: "Supermarket, Querétaro",
  emblem: icons.sandwich,
  product: Product {
    brand: "Trigal",
    name: "Pan blanco grande",
    pack: :bag,
    tint: :blue,
    features: [("Flour", "White wheat"), ("Slices", "24"), ("Slice", "28 g")],
  },
  quote: grams(680, 50.00),
  findings: [
    :same(50.50),
    :same(50.50),
    :same(51.00),
    :same(51.00),
    :same(51.00),
    :replaced(thinner_bread),
  ],
}

const thinner_bread = Substitute {
  product: Product {
    brand: "Trigal",
    name: "Pan blanco grande",
    pack: :bag,
    tint: :blue,
    features: [("Flour", "White wheat"), ("Slices", "24"), ("Slice", "26 g")],
  },
  quote: grams(620, 51.00),
  note: "It's still called “grande”, and it still has 24 slices. I counted twice.",
  opinion: :quantity,
  reason: "It makes as many sandwiches, so some would compare the loaves. But bread is sold by "
    + "weight, and there's less of it.",
}

const tuna = Item {
  name: Name("Canned tuna"),
  group,
  weight: 4,
  shop: "Grocer, Mazatlán",
  emblem: icons.fish,
  product: Product {
    brand: "Marea",
    name: "Atún en agua",
    pack: :can,
    tint: :teal,
    features: [("Fish", "Yellowfin"), ("Whole can", "140 g"), ("Size is", "Drained weight")],
  },
  quote: grams(100, 20.00),
  findings: [
    :same(20.00),
    :same(20.20),
    :same(20.20),
    :replaced(wetter_tuna),
    :same(20.50),
    :same(20.70),
  ],
}

const wetter_tuna = Substitute {
  product: Product {
    brand: "Marea",
    name: "Atún en agua",
    pack: :can,
    tint: :teal,
    features: [
      ("Fish", "Yellowfin"),
      ("Whole can", "140 g, with more water"),
      ("Size is", "Drained weight"),
    ],
  },
  quote: grams(90, 20.50),
  note: "The front still says 140 g. The drained weight is on the back, and that has changed.",
  opinion: :quantity,
  reason: "Nobody buys the water. The fish is the same, so compare the price of a drained gram.",
}
