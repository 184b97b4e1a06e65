// A file's lines, each under its item and its month.
import time { YearMonth }
import ../words { dated }
import ./lines { Line }
import ./problems { Problem }
import ./sheet { Good }

// The items are in the order of their base rows. `misplaced` says why any line was left out.
pub type Grid {
  pub readonly months: List<YearMonth>,
  pub readonly items: Map<Text, Map<YearMonth, Line>> = Map(),
  pub readonly misplaced: List<Problem> = [],
}

// `months` are in order, and the first is the base.
pub fn Grid.of(all: [Line], take months: List<YearMonth>) -> Grid {
  var grid = Grid { months }
  for line in all {
    if line.month == grid.base() { grid.items[line.item] = Map() }
  }

  for line in all {
    reason = grid.place(line) else continue
    grid.misplaced.push(Problem { line: line.number, reason })
  }

  grid
}

// Puts a line under its item and its month, or else says why there's no free place there.
fn Grid.place(edit self, line: Line) -> Text? {
  edit placed =
    @items.get(line.item) else return "{line.item} has no row for the base month, {dated(@base())}."
  if placed.get(line.month) is some(other) {
    return "{line.item} already has a row for {dated(line.month)}, on line {other.number}."
  }

  placed[line.month] = line
  none
}

pub fn Grid.base(self) -> YearMonth { @months[0] }

pub fn Grid.base_line(self, item: Str) -> read Line { @items[item][@base()] }

// An item's values, once the file is known to have no problems.
pub fn Grid.good(self, item: Str) -> Good {
  (base, placed) = (@base_line(item), @items[item])
  :given(weight) = base.weight else panic("a base row has a weight")
  rows = @months.map(month => placed[month].row else panic("a line with no problem has a row"))
  Good { name: base.item, group: base.group, weight, rows }
}
