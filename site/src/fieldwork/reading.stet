// Puts a file's lines together as fieldwork, or refuses the whole file.
import time { YearMonth }
import ../rules/headroom { TooHigh, max_items }
import ../words { dated, short_name }
import ./lines { Line }
import ./problems { Problem, refusal }
import ./sheet { Fieldwork, Good, Misshapen, Sheet, max_months }
import ./updates { Loaded }

// Each item's lines, from the base month on.
type Grid = List<List<Line>>

// `ignored` names each column whose values the fieldwork leaves out.
pub data Reading { fieldwork: Fieldwork, ignored: List<Text> }

// The file is an update if some fieldwork is `loaded`. Fails with a `problems.Refusal`.
pub fn read(file: [u8], loaded: Loaded? = none) -> Reading {
  var found = lines.read(file)
  if loaded is some(earlier) { updates.restore_copied(earlier, edit found.lines) }
  ignored = found.ignored()
  var grid = as_grid(found, loaded)
  if loaded is some(earlier) { grid = updates.in_order(earlier, grid) }
  sheet = Sheet {
    base: grid[0][0].month,
    goods: grid.map(it => as_good(it)),
    covers_gaps: loaded?.sheet.covers_gaps else true,
  }

  fieldwork = Fieldwork.of(sheet) catch failure {
    match failure {
      Misshapen(_) => panic("a grid has a sheet's shape")
      TooHigh(TooHigh { at }) => {
        reason = "Some verdicts could take the index above 5,000 in {dated(sheet.months()[at])}."
        fail refusal([Problem { reason }])
      }
    }
  }

  Reading { fieldwork, ignored }
}

fn as_good(series: [Line]) -> Good {
  base = series[0]
  :given(weight) = base.weight else panic("a base row has a weight")
  rows = series.map(line => line.row else panic("a line with no problem has a row"))
  Good { name: base.item, group: base.group, weight, rows }
}

// The items are in the order of their base rows.
fn as_grid(take file: lines.Lines, loaded: Loaded?) -> Grid {
  var found = take file.problems

  // Without all the rows, there's no telling which month is the base or what's missing.
  if not file.is_complete { fail refusal(found) }
  months = Set.of(file.lines.map(line => line.month)).keys().sorted()
  if loaded is some(earlier) {
    misfits = updates.problems_with_months(earlier, months, file.lines)
    if not misfits.is_empty() { fail refusal(found + misfits) }
  }

  found.append(problems_with_months(months, file.lines))
  if not has_each_month(months) { fail refusal(found) }

  var items = Map<Text, Map<YearMonth, Line>>()
  for line in file.lines {
    if line.month == months[0] { items[line.item] = Map() }
  }

  for line in file.lines { found.append(place(line, edit items, months[0])) }
  if items.values().get(max_items)?.get(months[0]) is some(line) {
    reason = "{line.item} is item {max_items + 1}, and a file can have only {max_items}."
    fail refusal(found + [Problem { line: line.number, reason }])
  }

  for name, placed in items {
    found.append(problems_with_item(short_name(name), placed, months))
  }

  found.append(unpriced_months(months, file.lines))
  if loaded is some(earlier) {
    found.append(updates.problems_with_rows(earlier, file.lines))
  }

  if not found.is_empty() { fail refusal(found) }
  items.map((_, placed) => months.map(month => placed.get(month) else panic("none is missing")))
}

fn has_each_month(months: [YearMonth]) -> Bool {
  1 <= months.size <= max_months + 1
    and months[0].months_until(months[months.size - 1]) == months.size - 1
}

// `months` are in order, and are those that any line has.
fn problems_with_months(months: [YearMonth], all: [Line]) -> List<Problem> {
  base = months.first() else return [Problem { reason: "The file has no rows under its header." }]
  var found = List<Problem>()
  if months.size == 1 {
    found.push(Problem {
      reason: "The file has only its base month, {dated(base)}, and needs at least one more.",
    })
  }

  for at in 1..months.size {
    skipped = months[at - 1].months_until(months[at]) - 1
    if skipped == 0 { continue }
    (first, last) = (moved(months[at - 1], 1), moved(months[at], -1))
    gap = if skipped == 1 { dated(first) } else { "{dated(first)} to {dated(last)}" }
    found.push(Problem { reason: "There are no rows for {gap}, and no month can be skipped." })
  }

  if all.first_where(line => base.months_until(line.month) > max_months) is some(late) {
    found.push(Problem {
      line: late.number,
      reason: "{dated(late.month)} is more than {max_months} months after the base, {dated(base)}.",
    })
  }

  found
}

fn unpriced_months(months: [YearMonth], all: [Line]) -> List<Problem> {
  months
    .filter(month => all.all(line => line.month != month or line.is_out_of_stock()))
    .map(month => Problem {
      reason: "Every price for {dated(month)} is blank, and a month needs at least one.",
    })
}

fn moved(month: YearMonth, by: Int) -> YearMonth {
  month.plus_months(by) else panic("it's between two of the file's months")
}

// Puts a line under its item and its month, if there's a free place there.
fn place(
  line: Line,
  edit items: Map<Text, Map<YearMonth, Line>>,
  base: YearMonth,
) -> List<Problem> {
  edit placed = items.get(line.item) else return [
    Problem {
      line: line.number,
      reason: "{line.item} has no row for the base month, {dated(base)}.",
    },
  ]

  if placed.get(line.month) is some(other) {
    reason = "{line.item} already has a row for {dated(line.month)}, on line {other.number}."
    return [Problem { line: line.number, reason }]
  }

  placed[line.month] = line
  []
}

fn problems_with_item(
  name: Str,
  placed: Map<YearMonth, Line>,
  months: [YearMonth],
) -> List<Problem> {
  base = placed.get(months[0]) else panic("an item has a base row")
  var found = List<Problem>()
  for at, month in months {
    line = placed.get(month) else {
      found.push(Problem { reason: "{name} has no row for {dated(month)}." })
      continue
    }

    for column in unlike_base(line, base) {
      reason = if line.number == base.number {
        "The {column} is blank, and a base row must give it."
      } else {
        "The {column} must be blank, or the same as on line {base.number}, the base row for {name}."
      }

      found.push(Problem { line: line.number, reason })
    }

    if at > 0 and placed.get(months[at - 1]) is some(before) and is_unlike_carried(line, before) {
      reason = "The price is blank, so the product, features, size and unit must be the same as on "
        + "line {before.number}, the month before."
      found.push(Problem { line: line.number, reason })
    }
  }

  found
}

// Whether a line has no price, and isn't for the product whose price would be carried.
fn is_unlike_carried(line: Line, before: Line) -> Bool {
  (some(row), some(earlier)) = (line.row, before.row) else return false
  row.is_out_of_stock() and not row.has_product_of(earlier)
}

// Which of the group, the weight and the price a base row leaves out, or which of the first two a
// later row contradicts.
fn unlike_base(line: Line, base: Line) -> List<Text> {
  (is_group_wrong, is_weight_wrong) = if line.number == base.number {
    (line.group.is_empty(), line.weight == :blank)
  } else {
    (
      not line.group.is_empty() and not base.group.is_empty() and line.group != base.group,
      line.weight is :given(_) and base.weight is :given(_) and line.weight != base.weight,
    )
  }

  var columns = List<Text>()
  if is_group_wrong { columns.push("group") }
  if is_weight_wrong { columns.push("weight") }
  if line.number == base.number and line.is_out_of_stock() { columns.push("price") }
  columns
}
