fn grams(size: Amount, price: Price?) -> RowQuote { RowQuote { price, size, unit: :grams } }

fn pieces(size: Amount, price: Price?) -> RowQuote { RowQuote { price, size, unit: :pieces } }

const perla = Row { product: "Perla", features: "White", quote: grams(1000, 30.00), note: "" }

fn sheet_of(weights: [Weight], rows: List<Row> = [perla, perla]) -> Sheet {
  goods = List.filled_by(weights.size, at => Good {
    name: "{at}",
    group: "Grains",
    weight: weights[at],
    rows,
  })

  Sheet { base: YearMonth { year: 2026, month: 11 }, goods }
}

fn points_for(weights: List<Weight>) -> List<Int> {
  Fieldwork.of(sheet_of(weights)).ceiling.basket.series.map(it => it.weight)
}

test "weights share 100 points, rounded down, and the first item takes the remainder" {
  expect points_for([3, 2, 1, 2])
    == [37_500_000_000, 25_000_000_000, 12_500_000_000, 25_000_000_000]
  expect points_for([1, 1, 1]) == [33_333_333_334, 33_333_333_333, 33_333_333_333]
  expect points_for([1, 2, 2, 2])
    == [14_285_714_287, 28_571_428_571, 28_571_428_571, 28_571_428_571]
  expect points_for([10_000]) == [100_000_000_000]
}

test "the least weight still has points beside 299 of the greatest" {
  var weights = List.filled(300, Weight.units(100_000_000))
  weights[299] = 0.0001
  expect points_for(weights)[298..] == [334_448_160, 3]
}

test "a row is a case just if its product, features, size or unit is new" {
  (row, is_case) = each(
    (Row { ..perla, product: "Sol" }, true),
    (Row { ..perla, features: "" }, true),
    (Row { ..perla, quote: grams(900, 30.00) }, true),
    (Row { ..perla, quote: pieces(1000, 30.00) }, true),
    (Row { ..perla, quote: grams(1000, 31.00) }, false),
    (Row { ..perla, note: "On offer" }, false),
  )
  visits =
    Fieldwork.of(sheet_of([1], rows: [perla, row, row, perla])).ceiling.basket.series[0].visits
  expect visits.map(it => it is :replaced(_)) == [is_case, false, is_case]
}

test "the months run on into the next year" {
  expect sheet_of([1], rows: [perla, perla, perla]).months().map(it => "{it}")
    == ["2026-12", "2027-01"]
}

test "a sheet that's misshapen isn't fieldwork" {
  var ragged = sheet_of([1, 1]), twice = sheet_of([1, 1])
  ragged.goods[1].rows.push(perla)
  twice.goods[1].name = "0"
  sheet = each(
    ragged,
    twice,
    sheet_of([]),
    sheet_of(List.filled(301, Weight.units(1))),
    sheet_of([1], rows: [perla]),
    sheet_of([1], rows: List.filled(26, perla)),
    Sheet { ..sheet_of([1]), base: YearMonth { year: 9999, month: 12 } },
  )
  expect Fieldwork.of(sheet) fails Misshapen {}
}

const unpriced = Row { ..perla, quote: grams(1000, none) }

// The first item has `rows`, and the second always has a price.
fn beside_a_priced_item(rows: List<Row>) -> Sheet {
  var sheet = sheet_of([1, 1], rows: List.filled(rows.size, perla))
  sheet.goods[0].rows = rows
  sheet
}

test "a row with no price is out of stock, whatever its note, and isn't a case" {
  shrunk = Row { ..perla, quote: grams(900, 30.00) }
  rows: List<Row> = [perla, unpriced, Row { ..unpriced, note: "Sold out" }, perla, unpriced, shrunk]
  expect Fieldwork.of(beside_a_priced_item(rows)).ceiling.basket.series[0].visits == [
    :out_of_stock,
    :out_of_stock,
    :same(30.00),
    :out_of_stock,
    :replaced(Quote { price: 30.00, size: 900, unit: :grams }),
  ]
}

test "a sheet with a blank price where there can't be one isn't fieldwork" {
  sheet = each(
    beside_a_priced_item([unpriced, perla]),
    beside_a_priced_item([perla, Row { ..unpriced, product: "Sol" }]),
    beside_a_priced_item([perla, Row { ..unpriced, features: "" }]),
    beside_a_priced_item([perla, unpriced, Row { ..perla, quote: grams(900, none) }]),
    beside_a_priced_item([perla, Row { ..perla, quote: pieces(1000, none) }]),
    sheet_of([1, 1], rows: [perla, perla, unpriced]),
  )
  expect Fieldwork.of(sheet) fails Misshapen {}
}
