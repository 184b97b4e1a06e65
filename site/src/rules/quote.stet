// What a price collector writes down about a product on a shelf.

pub type Pesos = Decimal(2)

// These two limits keep the exact product of a price, a size and a million within an Int.
pub type Price = Pesos where 0.01 <= it <= 100_000, "Enter a price from $0.01 to $100,000."
pub type Amount = Int where 1 <= it <= 100_000, "Enter a whole number from 1 to 100,000."

pub type Unit = grams | milliliters | sheets | pieces

pub data Quote { price: Price, size: Amount, unit: Unit }

// Whether the second package holds less than the first, and costs the same or more.
pub spec fn is_shrunk(before: Quote, after: Quote) -> Bool {
  after.unit == before.unit and after.size < before.size and after.price >= before.price
}
