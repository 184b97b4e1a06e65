// An item of the basket as people see it: its products, its shop and the notes on its substitutes.
import icons
import ../names { Name }
import ../rules/link { Verdict }
import ../rules/quote { Amount, Price, Quote, Unit }
import ../rules/survey { Series }

pub type Pack = bag | carton | bottle | can | jar | box | rolls | stack | tray | phone | blender
pub type Tint = red | orange | yellow | green | teal | blue | violet | pink | brown | slate

// How to draw a product that's known only by its unit.
pub table pack_for(measured_in: Unit) -> Pack {
  :grams       => :bag
  :milliliters => :bottle
  :sheets      => :rolls
  :pieces      => :box
}

// Each feature is a name and a value.
pub data Product {
  brand: Text,
  name: Text,
  pack: Pack,
  tint: Tint,
  features: List<(Text, Text)> = [],
}

// `note` is from the collector. `opinion` and `reason` are a senior reviewer's, and are shown only
// once the month has been published. Only the built-in survey has a reviewer.
pub data Substitute {
  product: Product,
  quote: Quote,
  note: Text,
  opinion: Verdict? = none,
  reason: Text = "",
}

pub type Finding = same(Price) | replaced(Substitute) | out_of_stock

// Its units are billionths, as those of an item's points are.
pub type Percentage = Decimal(9)

// `weight` is a percentage of the base month's spending, which is when `product` cost `quote`.
pub data Item {
  name: Name,
  group: Name,
  weight: Percentage,
  shop: Text?,
  emblem: icons.Drawing,
  product: Product,
  quote: Quote,
  findings: List<Finding>,
}

pub fn grams(size: Amount, price: Price) -> Quote { Quote { price, size, unit: :grams } }

pub fn milliliters(size: Amount, price: Price) -> Quote {
  Quote { price, size, unit: :milliliters }
}

pub fn sheets(size: Amount, price: Price) -> Quote { Quote { price, size, unit: :sheets } }

pub fn pieces(size: Amount, price: Price) -> Quote { Quote { price, size, unit: :pieces } }

pub fn Item.substitute_in(self, month: Size) -> read Substitute? {
  if @findings[month] is :replaced(substitute) { substitute } else { none }
}

// The product that was being followed when `month` began.
pub fn Item.product_before(self, month: Size) -> Product {
  for earlier in reverse 0..month {
    if @substitute_in(earlier) is some(substitute) { return substitute.product }
  }

  @product
}

// The part of an item that the index is worked out from.
pub fn Item.series(self) -> Series {
  claim is_series_of(result, self)

  visits = @findings.map(finding => match finding {
    :same(price) => survey.Visit.same(price)
    :replaced(substitute) => :replaced(substitute.quote)
    :out_of_stock => :out_of_stock
  })

  Series { group: @group.whole, weight: @weight.units, first: @quote, visits }
}

// Whether a series says just what the collector wrote down for an item.
pub spec fn is_series_of(series: Series, item: Item) -> Bool {
  series.group == item.group.whole
    and series.weight == item.weight.units
    and series.first == item.quote
    and series.visits.size == item.findings.size
    and every at, finding in item.findings {
      match finding {
        :same(price) => series.visits[at] == :same(price)
        :replaced(substitute) => series.visits[at] == :replaced(substitute.quote)
        :out_of_stock => series.visits[at] == :out_of_stock
      }
    }
}
