// What any file's lines must say when they're taken together. reading.stet has the order of these
// checks.
import time { YearMonth }
import ../names { Name }
import ../rules/headroom { max_items }
import ../words { dated }
import ./grid { Grid }
import ./lines { Column, Line }
import ./problems { Problem }
import ./sheet { max_months }

// Whether the months run on from the base with none skipped, and there aren't too many.
pub fn has_each_month(months: [YearMonth]) -> Bool {
  1 <= months.size <= max_months + 1
    and months[0].months_until(months[months.size - 1]) == months.size - 1
}

// `months` are in order, and are those that any line has.
pub fn problems_with_months(months: [YearMonth], all: [Line]) -> List<Problem> {
  base = months.first() else return [Problem { reason: "The file has no rows under its header." }]
  var found = List<Problem>()
  if months.size == 1 {
    found.push(Problem {
      reason: "The file has only its base month, {dated(base)}, and needs at least one more.",
    })
  }

  for at in 1..months.size {
    skipped = months[at - 1].months_until(months[at]) - 1
    if skipped == 0 { continue }
    (first, last) = (moved(months[at - 1], 1), moved(months[at], -1))
    gap = if skipped == 1 { dated(first) } else { "{dated(first)} to {dated(last)}" }
    found.push(Problem { reason: "There are no rows for {gap}, and no month can be skipped." })
  }

  if all.first_where(line => base.months_until(line.month) > max_months) is some(late) {
    found.push(Problem {
      line: late.number,
      reason: "{dated(late.month)} is more than {max_months} months after the base, {dated(base)}.",
    })
  }

  found
}

fn moved(month: YearMonth, by: Int) -> YearMonth {
  month.plus_months(by) else panic("it's between two of the file's months")
}

pub fn too_many_items(grid: Grid) -> Problem? {
  if grid.items.size <= max_items { return none }
  line = grid.base_line(grid.items.keys()[max_items])
  Problem {
    line: line.number,
    reason: "{line.item} is item {max_items + 1}, and a file can have only {max_items}.",
  }
}

pub fn problems_with_item(grid: Grid, item: Str) -> List<Problem> {
  (base, placed, name) = (grid.base_line(item), grid.items[item], Name(item))
  var found = blanks_in_base(base)
  for at in 1..grid.months.size {
    line = placed.get(grid.months[at]) else {
      found.push(Problem { reason: "{name.short} has no row for {dated(grid.months[at])}." })
      continue
    }

    found.append(conflicts_with_base(line, base, name))
    if placed.get(grid.months[at - 1]) is some(before) and is_unlike_carried(line, before) {
      reason = "The price is blank, so the product, features, size and unit must be the same as on "
        + "line {before.number}, the month before."
      found.push(Problem { line: line.number, reason })
    }
  }

  found
}

fn blanks_in_base(base: Line) -> List<Problem> {
  var blank = List<Column>()
  if base.group.is_empty() { blank.push(:group) }
  if base.weight == :blank { blank.push(:weight) }
  if base.is_out_of_stock() { blank.push(:price) }
  blank.map(column => Problem {
    line: base.number,
    reason: "The {column.name} is blank, and a base row must give it.",
  })
}

// A later line may repeat its item's group and weight, and may not contradict them.
fn conflicts_with_base(line: Line, base: Line, name: Name) -> List<Problem> {
  var unlike = List<Column>()
  if not line.group.is_empty() and not base.group.is_empty() and line.group != base.group {
    unlike.push(:group)
  }

  if line.weight is :given(_) and base.weight is :given(_) and line.weight != base.weight {
    unlike.push(:weight)
  }

  unlike.map(column => Problem {
    line: line.number,
    reason: "The {column.name} must be blank, or the same as on line {base.number}, "
      + "the base row for {name.short}.",
  })
}

// Whether a line has no price, and isn't for the product whose price would be carried.
fn is_unlike_carried(line: Line, before: Line) -> Bool {
  (some(row), some(earlier)) = (line.row, before.row) else return false
  row.is_out_of_stock() and not row.has_product_of(earlier)
}

pub fn unpriced_months(months: [YearMonth], all: [Line]) -> List<Problem> {
  months
    .filter(month => all.all(line => line.month != month or line.is_out_of_stock()))
    .map(month => Problem {
      reason: "Every price for {dated(month)} is blank, and a month needs at least one.",
    })
}
