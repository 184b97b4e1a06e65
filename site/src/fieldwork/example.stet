// The built-in fieldwork, as a file that can be loaded.
import csv
import ../basket/basket { built_in }
import ../basket/item { Item }
import ../rules/quote { Quote }
import ./lines { Column }

pub fn as_csv() -> Text {
  var writer = csv.Writer.for_people(',')
  writer.write_row(Column.all.map(column => Text(column.name)))
  for at in 0..=built_in.months.size {
    for it in built_in.items {
      writer.write_row(Column.all.map(column => cell(it, at, column)))
    }
  }

  // Without a byte order mark, Excel garbles a name such as Volcán.
  "\u{feff}" + writer.take_text()
}

// An item's value in a column, `at` months after the base.
fn cell(it: Item, at: Size, column: Column) -> Text {
  month = if at == 0 { built_in.base } else { built_in.months[at - 1] }
  product = it.product_before(at)
  match column {
    :year => "{month.year}"
    :month => "{month.month}"
    :item => it.name.whole
    :group => it.group.whole
    :weight => "{it.weight}".strip_suffix(".000000000") else panic("the built-in weights are whole")
    :product => "{product.brand} {product.name}"
    :features => product.features.map(((name, value)) => "{name}: {value}").join("; ")
    :size => "{quote_at(it, at).size}"
    :unit => quote_at(it, at).unit.name
    :price if at > 0 and it.findings[at - 1] is :out_of_stock => ""
    :price => "{quote_at(it, at).price}"
    :note => if at == 0 { "" } else { it.substitute_in(at - 1)?.note else "" }
  }
}

fn quote_at(it: Item, at: Size) -> Quote {
  if at == 0 { return it.quote }
  match it.findings[at - 1] {
    :same(price) => Quote { ..quote_at(it, at - 1), price }
    :replaced(substitute) => substitute.quote
    :out_of_stock => quote_at(it, at - 1)
  }
}
