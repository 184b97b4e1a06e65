test "the index starts at 100" { expect new_survey().months[0].opening() == base_level }

test "every item has its own name, and a finding for every month" {
  expect Set.of(items.map(it => it.name.whole)).size == items.size
  expect items.all(it => it.findings.size == built_in.months.size)
}

test "a substitute lists the same features as the product that it replaces" {
  month = each(0..built_in.months.size)
  for it in items {
    substitute = it.substitute_in(month) else continue
    names = it.product_before(month).features.map(feature => feature.0)
    expect not names.is_empty() and substitute.product.features.map(feature => feature.0) == names
  }
}

test "a second substitute replaces the first, and not the original" {
  phone = items.first_where(it => it.name.whole == "Smartphone") else panic("there's a phone")
  expect [0, 1, 4, 5].map(month => phone.product_before(month).name)
    == ["Q12", "Q14", "Q14", "Lite 3"]
}
