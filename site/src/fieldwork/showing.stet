// An analyst's own fieldwork, as the screens show it.
import icons
import ../basket/catalog { Catalog }
import ../basket/item { Finding, Item, Percentage, Product, Substitute, Tint, pack_for }
import ../names { Name }
import ../rules/survey { Basket, Series }
import ./sheet { Good, Row, Sheet }

// `basket` is the one that was worked out from `sheet`.
pub fn catalog_of(sheet: Sheet, basket: Basket) -> Catalog {
  Catalog {
    items: List.filled_by(
      basket.series.size,
      at => as_item(sheet.goods[at], basket.series[at], at),
    ),
    groups: Set.of(sheet.goods.map(good => good.group)).keys().map(group => Name(group)),
    base: sheet.base,
    months: sheet.months(),
    is_built_in: false,
  }
}

fn as_item(good: Good, series: Series, position: Size) -> Item {
  tint = Tint.all[position % Tint.all.size]
  has_features = good.rows.any(row => not row.features.is_empty())
  findings = List.filled_by(series.visits.size, at => {
    row = good.rows[at + 1]
    match series.visits[at] {
      :same(price) => Finding.same(price)
      :out_of_stock => :out_of_stock
      :replaced(quote) => :replaced(Substitute {
        product: as_product(row, tint, has_features),
        quote,
        note: row.note,
      })
    }
  })

  Item {
    name: Name(good.name),
    group: Name(good.group),
    weight: Percentage.units(series.weight),
    shop: none,
    emblem: icons.shopping_basket,
    product: as_product(good.rows[0], tint, has_features),
    quote: series.first,
    findings,
  }
}

// If any of an item's products has features then each has a line for them, so that a loss is
// marked.
fn as_product(row: Row, tint: Tint, has_features: Bool) -> Product {
  features = if row.features.is_empty() { "None given" } else { row.features }
  Product {
    brand: "",
    name: row.product,
    pack: pack_for(row.quote.unit),
    tint,
    features: if has_features { [("Features", features)] } else { [] },
  }
}
