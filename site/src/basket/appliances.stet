// The fieldwork for appliances. Both items are replaced in May, which leaves nothing observed.
import icons
import ../names { Name }
import ./item { Item, Product, Substitute, pieces }

pub const group = Name("Appliances")
pub const items: List<Item> = [phone, blender]

const phone = Item {
  name: Name("Smartphone"),
  group,
  weight: 6,
  shop: "Electronics store, Monterrey",
  emblem: icons.signal,
  product: Product {
    brand: "Quetzal",
    name: "Q12",
    pack: :phone,
    tint: :slate,
    features: [("Storage", "64 GB"), ("Network", "4G"), ("Camera", "13 MP")],
  },
  quote: pieces(1, 3499.00),
  findings: [
    :replaced(newer_phone),
    :same(4299.00),
    :same(4249.00),
    :same(4199.00),
    :replaced(cheaper_phone),
    :same(2999.00),
  ],
}

const newer_phone = Substitute {
  product: Product {
    brand: "Quetzal",
    name: "Q14",
    pack: :phone,
    tint: :violet,
    features: [("Storage", "128 GB"), ("Network", "5G"), ("Camera", "50 MP")],
  },
  quote: pieces(1, 4299.00),
  note: "The Q12 is discontinued. The salesman says that this is what its buyers take home now.",
  opinion: :different,
  reason: "It has twice the storage and a far better camera. The tag can't tell us how much of "
    + "the extra $800 pays for those.",
}

const cheaper_phone = Substitute {
  product: Product {
    brand: "Colibrí",
    name: "Lite 3",
    pack: :phone,
    tint: :teal,
    features: [("Storage", "64 GB"), ("Network", "4G"), ("Camera", "32 MP")],
  },
  quote: pieces(1, 2999.00),
  note: "The spring sale cleared out every Quetzal, and the store is dropping the brand.",
  opinion: :different,
  reason: "A lesser phone at a lower price isn't deflation. No appliance was observed this "
    + "month, so the whole basket has to stand in.",
}

const blender = Item {
  name: Name("Blender"),
  group,
  weight: 5,
  shop: "Department store, Puebla",
  emblem: icons.zap,
  product: Product {
    brand: "Torbellino",
    name: "Licuadora T-10",
    pack: :blender,
    tint: :slate,
    features: [("Motor", "600 W"), ("Jar", "Glass, 1.5 L"), ("Color", "Gray")],
  },
  quote: pieces(1, 899.00),
  findings: [
    :same(905.00),
    :same(905.00),
    :same(905.00),
    :same(909.00),
    :replaced(red_blender),
    :same(949.00),
  ],
}

const red_blender = Substitute {
  product: Product {
    brand: "Torbellino",
    name: "Licuadora T-11",
    pack: :blender,
    tint: :red,
    features: [("Motor", "600 W"), ("Jar", "Glass, 1.5 L"), ("Color", "Red")],
  },
  quote: pieces(1, 949.00),
  note: "This year's model came in for Mother's Day. The manual inside is still the T-10's.",
  opinion: :comparable,
  reason: "A new number and a coat of paint don't make a new blender.",
}
