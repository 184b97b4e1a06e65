// How the page writes its figures.
import ./rules/factor { Factor, unchanged }
import ./rules/link { one_point }
import ./rules/quote { Price, Quote, Unit }

// Writes `value / one`, which isn't negative, rounded half up to `places` decimals.
fn decimal(value: Int, one: Int, places: Size) -> Text {
  scale = 10.pow(places)
  rounded = Int((i128(value) * scale + one / 2) / one)
  "{(rounded / scale).with_commas()}.{(rounded % scale).zero_pad(places)}"
}

// A change has its sign and two decimals, or four if two would make it look like no change.
fn signed(value: Int, one: Int) -> Text {
  sign = if value > 0 { "+" } else if value < 0 { "−" } else { "" }
  is_tiny = value != 0 and value.abs() < one / 200
  sign + decimal(value.abs(), one, if is_tiny { 4 } else { 2 })
}

// A change that's given in millionths.
pub fn percent(millionths: Int) -> Text { signed(millionths, unchanged / 100) + "%" }

pub fn change(factor: Factor) -> Text { percent(factor - unchanged) }

// The change from one level of the index to another.
pub fn inflation(from: Int, to: Int) -> Text { percent(Int(i128(to - from) * unchanged / from)) }

pub fn points(contribution: Int) -> Text { signed(contribution, one_point) }

pub fn level(index: Int) -> Text { decimal(index, one_point, 2) }

// The class that colors a change.
pub fn direction(change: Int) -> Literal {
  if change > 0 { "rise" } else if change < 0 { "fall" } else { "level" }
}

pub fn pesos(price: Price) -> Text { "$" + decimal(price.units, 100, 2) }

pub fn size(quote: Quote) -> Text {
  match quote.unit {
    :grams => "{quote.size.with_commas()} g"
    :milliliters => "{quote.size.with_commas()} ml"
    :sheets => quote.size.with_noun("sheet", "sheets")
    :pieces => quote.size.with_noun("piece", "pieces")
  }
}

// The price of the amount that `per` names.
pub fn unit_price(quote: Quote) -> Text {
  amount = if quote.unit == :pieces { 1 } else { 100 }
  "$" + decimal(quote.price.units * amount, quote.size * 100, 2)
}

pub table per(unit: Unit) -> Str {
  :grams       => "per 100 g"
  :milliliters => "per 100 ml"
  :sheets      => "per 100 sheets"
  :pieces      => "each"
}
