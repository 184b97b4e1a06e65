import ./link { one_point }
import ./samples { grams, two_items }

test "the months chain, and a substitute's own price is the base for its next change" {
  var survey = Survey(two_items())
  survey.rule(0, 1, :quantity)
  survey.publish(0)
  survey.rule(1, 1, :different)
  survey.publish(1)
  survey.publish(2)

  // The items go 66, 79.2, 79.2 and 50, 60, 66.
  expect survey.months.map(it => it.index()) == [116 * one_point, 139_200_000_000, 145_200_000_000]
  expect survey.is_finished()
  expect survey.publish(3) fails :month_is_closed
}

test "a month can't be published early or twice, or ruled on afterward" {
  var survey = Survey(two_items())
  expect survey.publish(0) fails :verdicts_missing
  expect survey.rule(1, 1, :comparable) fails :month_is_closed
  survey.rule(0, 1, :quantity)
  survey.publish(0)
  expect survey.publish(0) fails :month_is_closed
  expect survey.rule(0, 1, :comparable) fails :month_is_closed
  expect survey.rule(0, 1, none) fails :month_is_closed
}

test "a survey runs for just as long as every item has fieldwork" {
  count = each(1, 12, 13, 40)
  var basket = two_items()
  basket.series[0].visits = List.filled(count + 2, Visit.same(10.00))
  basket.series[1].visits = List.filled(count, Visit.replaced(grams(100, 20.00)))

  var survey = Survey(basket)
  for at in 0..count {
    expect survey.is_open(at) and survey.months[at].waiting() == 1
    survey.rule(at, 1, :comparable)
    survey.publish(at)
  }

  expect survey.is_finished() and survey.months.size == count
}

// The first item is out of stock for two months, and the second is replaced in all four.
fn with_empty_shelves() -> Basket {
  var basket = two_items()
  basket.series[0].visits = [:out_of_stock, :out_of_stock, :same(12.00), :same(12.60)]
  basket.series[1].visits = List.filled(4, Visit.replaced(grams(100, 20.00)))
  basket
}

test "a price is carried while its item is out of stock, and the next link runs from it" {
  var survey = Survey(with_empty_shelves())
  for at in 0..4 {
    expect survey.rule(at, 0, :comparable) fails :not_a_replacement
    survey.rule(at, 1, :comparable)
    survey.publish(at)
  }

  expect survey.months.map(it => "{it.pairs[0].before.price} {it.pairs[0].after.price}")
    == ["10.00 10.00", "10.00 10.00", "10.00 12.00", "12.00 12.60"]
  expect survey.months.map(it => it.links[0].basis)
    == [:out_of_stock, :out_of_stock, :same_product, :same_product]
  expect survey.months.map(it => it.index())
    == [100 * one_point, 100 * one_point, 112 * one_point, 115_600_000_000]
}

test "an item feeds no estimate until it has been priced in two months running" {
  var survey = Survey(with_empty_shelves())
  for at in 0..3 {
    expect survey.rule(at, 1, :different) fails :cannot_be_measured
    survey.rule(at, 1, :comparable)
    survey.publish(at)
  }

  survey.rule(3, 1, :different)
  expect survey.months[3].links[1].factor == 1_050_000
}
