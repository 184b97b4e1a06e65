// Small made-up data for the tests of the rules.
import ./quote { Amount, Price, Quote }

pub fn grams(size: Amount, price: Price) -> Quote { Quote { price, size, unit: :grams } }

pub fn pieces(size: Amount, price: Price) -> Quote { Quote { price, size, unit: :pieces } }
