// Reads a file as fieldwork, or refuses all of it. This has the order of the checks. A refusal
// gathers all that it can, so the checks stop early only where the next would make no sense.
import time { YearMonth }
import ../rules/headroom { TooHigh }
import ../words { dated }
import ./checks
import ./copying
import ./grid { Grid }
import ./lines { Line, Lines }
import ./problems { Problem, refusal }
import ./sheet { Fieldwork, Misshapen, Sheet }
import ./updates { Loaded }

// `ignored` names each column whose values the fieldwork leaves out.
pub data Reading { fieldwork: Fieldwork, ignored: List<Text> }

// The file is an update if some fieldwork is `loaded`. Fails with a `problems.Refusal`.
pub fn read(file: [u8], loaded: Loaded? = none) -> Reading {
  found = lines.read(file)

  // Without all the rows, there's no telling which month is the base or what's missing.
  if not found.is_complete { fail refusal(found.problems) }
  ignored = found.ignored()
  sheet = if loaded is some(earlier) { as_update(found, earlier) } else { as_first_file(found) }
  Reading { fieldwork: within_limit(sheet), ignored }
}

// The items are in the order of their base rows.
fn as_first_file(take file: Lines) -> Sheet {
  months = file.months()
  var found = take file.problems
  grid = checked_grid(file.lines, months, edit found)
  if not found.is_empty() { fail refusal(found) }
  Sheet {
    base: grid.base(),
    goods: grid.items.map((item, _) => grid.good(item)),
    covers_gaps: true,
  }
}

// The items keep their loaded order, and the survey keeps its rule for gaps.
fn as_update(take file: Lines, loaded: Loaded) -> Sheet {
  copying.restore_lines(loaded, edit file.lines)
  months = file.months()
  var found = take file.problems

  // Lines can be compared with the loaded rows only if the file has the same months to start with.
  misfits = updates.problems_with_months(loaded, months, file.lines)
  if not misfits.is_empty() { fail refusal(found + misfits) }

  grid = checked_grid(file.lines, months, edit found)
  found.append(updates.problems_with_rows(loaded, file.lines))
  if not found.is_empty() { fail refusal(found) }
  goods = loaded.sheet.goods.map(good => grid.good(good.name))
  Sheet { base: grid.base(), goods, covers_gaps: loaded.sheet.covers_gaps }
}

// The checks that every file gets, which add their problems to `found`. They refuse the file at
// once if its months or its items don't fit a grid.
fn checked_grid(all: [Line], months: [YearMonth], edit found: List<Problem>) -> Grid {
  found.append(checks.problems_with_months(months, all))
  if not checks.has_each_month(months) { fail refusal(found) }

  grid = Grid.of(all, months)
  found.extend(grid.misplaced)
  if checks.too_many_items(grid) is some(problem) { fail refusal(found + [problem]) }

  for item, _ in grid.items { found.append(checks.problems_with_item(grid, item)) }
  found.append(checks.unpriced_months(months, all))
  grid
}

// The limit of 5,000 comes last, since it takes every price to work it out.
fn within_limit(sheet: Sheet) -> Fieldwork {
  Fieldwork.of(sheet) catch failure {
    match failure {
      Misshapen(_) => panic("a grid has a sheet's shape")
      TooHigh(TooHigh { at }) => {
        reason = "Some verdicts could take the index above 5,000 in {dated(sheet.months()[at])}."
        fail refusal([Problem { reason }])
      }
    }
  }
}
