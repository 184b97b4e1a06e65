import ./link { one_point }
import ./samples { two_items }

test "the months chain, and a substitute's own price is the base for its next change" {
  var survey = Survey(two_items())
  survey.rule(0, 1, :quantity)
  survey.publish(0)
  survey.rule(1, 1, :different)
  survey.publish(1)
  survey.publish(2)

  // The items go 66, 79.2, 79.2 and 50, 60, 66.
  expect survey.months.map(it => it.index()) == [116 * one_point, 139_200_000_000, 145_200_000_000]
  expect survey.is_finished()
  expect survey.publish(3) fails :month_is_closed
}

test "a month can't be published early or twice, or ruled on afterward" {
  var survey = Survey(two_items())
  expect survey.publish(0) fails :verdicts_missing
  expect survey.rule(1, 1, :comparable) fails :month_is_closed
  survey.rule(0, 1, :quantity)
  survey.publish(0)
  expect survey.publish(0) fails :month_is_closed
  expect survey.rule(0, 1, :comparable) fails :month_is_closed
  expect survey.rule(0, 1, none) fails :month_is_closed
}
