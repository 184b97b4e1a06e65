import test_tabs { css, open_tab }
import ./views/steps { finish_month, reviewers_verdicts }

with test_tabs

test "every screen fits a phone" {
  set_time_limit(120s)
  tab = open_tab("/")
  tab.resize(360, 740)
  finish_month(tab, reviewers_verdicts[0])
  for screen in desk.Screen.all {
    tab.click(screen.label)
    expect not tab.overflows_horizontally(css("html"))
  }
}

test "clicking and typing at random breaks nothing" {
  set_time_limit(120s)
  tab = open_tab("/")
  finish_month(tab, reviewers_verdicts[0])
  tab.run_random_steps(150)
}
