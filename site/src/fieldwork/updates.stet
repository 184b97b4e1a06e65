// What a file has to repeat once the analyst's fieldwork is loaded. This finds the words for a
// refusal, and `Work.apply` is what keeps the published months safe.
import time { YearMonth }
import ../words { dated }
import ./lines { Column, Line }
import ./problems { Problem }
import ./sheet { Good, Row, Sheet }

// The fieldwork that a file updates, and how many of its months have been published.
pub data Loaded { sheet: Sheet, published: Size }

// `months` are those that any of the file's lines has.
pub fn problems_with_months(loaded: Loaded, months: [YearMonth], all: [Line]) -> List<Problem> {
  base = loaded.sheet.base
  dropped = ([base] + loaded.sheet.months()).filter(month => not months.has(month))
  var found = dropped.map(month => Problem {
    reason: "The file drops {dated(month)}, and an update must keep every month.",
  })

  if all.first_where(line => line.month < base) is some(early) {
    reason = "{dated(early.month)} is before the base month, {dated(base)}, which can't change."
    found.push(Problem { line: early.number, reason })
  }

  found
}

// Puts each item's lines in the loaded order, or fails with a `problems.Refusal`. The file has all
// of the loaded months, and no problem of its own.
pub fn matched(loaded: Loaded, take grid: List<List<Line>>) -> List<List<Line>> {
  var unmatched = Map.of(grid, series => (series[0].item, series))
  var ordered = List<List<Line>>(), found = List<Problem>()
  for good in loaded.sheet.goods {
    series = unmatched.swap_remove(good.name) else {
      found.push(Problem {
        reason: "The file drops {good.name}, and an update must keep every item.",
      })

      continue
    }

    for at in 0..=loaded.published {
      if change_in(series[at], good, at) is some(problem) { found.push(problem) }
    }

    ordered.push(series)
  }

  for name, series in unmatched {
    reason = "{dated(loaded.sheet.base)} is the base month, so {name} can't be added to it."
    found.push(Problem { line: series[0].number, reason })
  }

  if not found.is_empty() { fail problems.refusal(found) }
  ordered
}

// The first value that a line changes, of those that its item had `at` months after the base.
fn change_in(line: Line, good: Good, at: Size) -> Problem? {
  row = line.row else panic("a line with no problem has a row")
  kept = good.rows[at]
  (column, value) = if at == 0 and line.group != good.group {
    (Column.group, good.group)
  } else if at == 0 and line.weight != :given(good.weight) {
    (Column.weight, "{good.weight}")
  } else if row == kept {
    return none
  } else {
    values(kept).first_where(it => not values(row).has(it)) else panic("some value differs")
  }

  status = if at == 0 { "the base month" } else { "published" }
  was = if value.is_empty() { "blank" } else { lines.quoted(value) }
  Problem {
    line: line.number,
    reason: "{dated(line.month)} is {status}, so the {column.name} for {good.name} must stay {was}.",
  }
}

fn values(row: Row) -> List<(Column, Text)> {
  [
    (:product, row.product),
    (:features, row.features),
    (:size, "{row.quote.size}"),
    (:unit, Text(row.quote.unit.name)),
    (:price, row.quote.price.map(price => "{price}") else ""),
    (:note, row.note),
  ]
}
