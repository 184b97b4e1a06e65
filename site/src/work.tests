test "a step from a tab that's out of date is refused" {
  var work = Work.fresh()
  for pair in work.survey.months[0].replacements() {
    expect work.apply(:rule(0, pair.item, :comparable))
  }

  seen = copy work.survey.months[0]
  expect work.apply(:rule(0, 0, :quantity)) and not work.apply(:publish(0, seen))
  expect work.apply(:rule(0, 0, :comparable)) and work.apply(:publish(0, seen))
  expect not work.apply(:publish(0, seen)) and not work.apply(:rule(0, 0, :quantity))
  expect work.survey.published == 1 and work.survey.months[0] == seen
}
