// What a file has to repeat once the analyst's fieldwork is loaded. This only finds the words for a
// refusal, and `Work.apply` is what keeps the published months safe.
import time { YearMonth }
import ../names { Name }
import ../words { dated }
import ./lines { Column, Line }
import ./problems { Problem }
import ./sheet { Good, Row, Sheet }

// The fieldwork that a file updates, and how many of its months have been published.
pub data Loaded { sheet: Sheet, published: Size }

// `months` are those that any of the file's lines has.
pub fn problems_with_months(loaded: Loaded, months: [YearMonth], all: [Line]) -> List<Problem> {
  base = loaded.sheet.base
  dropped = ([base] + loaded.sheet.months()).filter(month => not months.has(month))
  var found = dropped.map(month => Problem {
    reason: "The file drops {dated(month)}, and an update must keep every month.",
  })

  if all.first_where(line => line.month < base) is some(early) {
    reason = "{dated(early.month)} is before the base month, {dated(base)}, which can't change."
    found.push(Problem { line: early.number, reason })
  }

  found
}

// The items that a file drops or adds, and each value of the base or a published month that it
// changes. It has all of the loaded months, and none before them.
pub fn problems_with_rows(loaded: Loaded, all: [Line]) -> List<Problem> {
  names = Set.of(all.map(line => line.item))
  var found = loaded.sheet.goods.filter(good => not names.has(good.name)).map(good => Problem {
    reason: "The file drops {good.name}, and an update must keep every item.",
  })

  goods = Map.of(loaded.sheet.goods, good => (good.name, good))
  for line in all {
    at = loaded.sheet.base.months_until(line.month)
    if goods.get(line.item) is some(good) {
      if at <= loaded.published { found.append(changes_in(line, good, at)) }
    } else if at == 0 {
      reason = "{dated(line.month)} is the base month, so {line.item} can't be added to it."
      found.push(Problem { line: line.number, reason })
    }
  }

  found
}

// Each value that a line changes, of those that its item had `at` months after the base. The value
// is given whole, since the analyst may have no other copy.
fn changes_in(line: Line, good: Good, at: Size) -> List<Problem> {
  var changed = List<(Column, Text)>()
  if at == 0 and line.group != good.group { changed.push((:group, good.group)) }
  if at == 0 and line.weight != :given(good.weight) { changed.push((:weight, "{good.weight}")) }
  if line.row != good.rows[at] {
    changed += values(good.rows[at]).filter(it => match line.row {
      some(row) => not values(row).has(it)
      none => line.unread.has(it.0)
    })
  }

  status = if at == 0 { "the base month" } else { "published" }
  changed.map(((column, value)) => {
    name = Name(good.name).short
    was = if value.is_empty() { "blank" } else { "“{value}”" }
    Problem {
      line: line.number,
      reason: "{dated(line.month)} is {status}, so the {column.name} for {name} must stay {was}.",
    }
  })
}

fn values(row: Row) -> List<(Column, Text)> {
  [
    (:product, row.product),
    (:features, row.features),
    (:size, "{row.quote.size}"),
    (:unit, Text(row.quote.unit.name)),
    (:price, row.quote.price.map(price => "{price}") else ""),
    (:note, row.note),
  ]
}
