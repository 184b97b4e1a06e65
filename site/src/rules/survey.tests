import ./link { one_point }
import ./samples { grams, two_items }

test "the months chain, and a substitute's own price is the base for its next change" {
  var survey = Survey(two_items())
  survey.rule(0, 1, :quantity)
  survey.publish(0)
  survey.rule(1, 1, :different)
  survey.publish(1)
  survey.publish(2)

  // The items go 66, 79.2, 79.2 and 50, 60, 66.
  expect survey.months.map(it => it.index()) == [116 * one_point, 139_200_000_000, 145_200_000_000]
  expect survey.is_finished()
  expect survey.publish(3) fails :month_is_closed
}

test "a month can't be published early or twice, or ruled on afterward" {
  var survey = Survey(two_items())
  expect survey.publish(0) fails :verdicts_missing
  expect survey.rule(1, 1, :comparable) fails :month_is_closed
  survey.rule(0, 1, :quantity)
  survey.publish(0)
  expect survey.publish(0) fails :month_is_closed
  expect survey.rule(0, 1, :comparable) fails :month_is_closed
  expect survey.rule(0, 1, none) fails :month_is_closed
}

test "a survey runs for just as long as every item has fieldwork" {
  count = each(1, 12, 13, 40)
  var basket = two_items()
  basket[0].visits = List.filled(count + 2, Visit.same(10.00))
  basket[1].visits = List.filled(count, Visit.replaced(grams(100, 20.00)))

  var survey = Survey(basket)
  for at in 0..count {
    expect survey.is_open(at) and survey.months[at].waiting() == 1
    survey.rule(at, 1, :comparable)
    survey.publish(at)
  }

  expect survey.is_finished() and survey.months.size == count
}
