import test_tabs { css, open_tab }
import ./views/steps { finish_month, reviewers_verdicts }

with test_tabs

test "every screen fits a phone" {
  set_time_limit(120s)
  tab = open_tab("/")
  tab.resize(360, 740)
  finish_month(tab, reviewers_verdicts[0])
  for screen in desk.Screen.all {
    tab.click(screen.label)
    expect not tab.overflows_horizontally(css("html"))
  }
}

test "clicking and typing at random breaks nothing" {
  set_time_limit(120s)
  tab = open_tab("/")
  finish_month(tab, reviewers_verdicts[0])
  tab.run_random_steps(150)
}

// A view that panics fails the test. The proofs cover the arithmetic, but not what draws it.
test "every case is drawn with every verdict, and every screen in every month" {
  set_time_limit(120s)
  verdict = each("Comparable", "Quantity change", "Too different")
  tab = open_tab("/")
  for at in 0..reviewers_verdicts.size {
    // March's eggs can't be a quantity change.
    first = if at == 2 and verdict == "Quantity change" { "Comparable" } else { verdict }
    finish_month(tab, [first, verdict, verdict])
    tab.click("Try your own")
    tab.click("Too different")
    expect tab.count(css(".donors")) == 1
    tab.click("Price links")
    expect tab.count(css("tbody tr")) == 21
    tab.click("Report")
    expect tab.count(css("tbody tr")) == 3 * (at + 1)
    expect tab.count(css(".chart circle")) == at + 2
    tab.click("Cases")
  }

  expect tab.is_visible("June is published, and can't be changed.")
}
