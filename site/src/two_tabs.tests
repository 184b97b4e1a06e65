// Two tabs of one browser, whose storage fills and empties.
import test_tabs { BrowserTab, css, open_tab, wait }
import ./views/steps { all_work, dropped, finish_month, start_afresh, unsaved }

with test_tabs

type Move = rule(Choice) | publish(Choice) | start_over

table Choice | label: Str {
  comparable | "Comparable"
  different  | "Too different"
}

// One tab works with storage full. Then there's room, and the other moves before that one retries.
data Round { is_first_behind: Bool, while_full: List<Move>, with_room: Move }

fn make_move(tab: BrowserTab, move: Move) {
  tab.click("Cases")
  tab.click(css(".months button:enabled:not(:has(~ :enabled))"))
  match move {
    :rule(choice) => tab.click(choice.label)
    :publish(choice) => {
      for case in 1..=3 {
        tab.click(css(".queue button:nth-child({case})"))
        tab.click(choice.label)
      }

      finish_month(tab, [])
    }
    :start_over => start_afresh(tab)
  }
}

test "the first survey to be saved is every tab's, and just a tab that lost work says so" {
  set_time_limit(120s)
  while_full: List<Move> = each(
    [],
    [:rule(:comparable)],
    [:publish(:comparable)],
    [:publish(:comparable), :rule(:comparable)],
    [:start_over],
  )
  with_room: Move = each(:rule(:different), :publish(:different), :start_over)
  tried = Round { is_first_behind: true, while_full, with_room }

  // The round is tried on an empty browser, and after January in a tab that has given way before.
  // Then the tabs change places.
  january = Round {
    is_first_behind: true,
    while_full: [:rule(:comparable)],
    with_room: :publish(:different),
  }

  rounds: List<Round> =
    each([tried], [january, tried]) + [Round { ..tried, is_first_behind: false }]

  (first, second) = (open_tab("/"), open_tab("/"))
  var agreed = all_work(first)
  for round in rounds {
    (behind, ahead) = if round.is_first_behind { (first, second) } else { (second, first) }
    behind.set_storage_full(true)
    for move in round.while_full { make_move(behind, move) }
    waiting = all_work(behind)
    has_unsaved_work = waiting != agreed

    behind.set_storage_full(false)
    before = ahead.stored(:unsent, "survey")
    make_move(ahead, round.with_room)
    has_saved = ahead.stored(:unsent, "survey") != before
    agreed = if has_saved { all_work(ahead) } else { waiting }

    wait(5s)
    for tab in [behind, ahead] {
      expect all_work(tab) == agreed
      expect not tab.is_visible(unsaved)
    }

    expect behind.is_visible(dropped) == (has_saved and has_unsaved_work)
    expect not ahead.is_visible(dropped)
    if behind.is_visible(dropped) { behind.click("Dismiss") }
  }

  first.reload()
  expect all_work(first) == agreed
}
