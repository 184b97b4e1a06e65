// The goods that the survey follows. The brands, shops, prices and weights are all made up.
import time { YearMonth }
import ../rules/headroom { Ceiling }
import ../rules/link { Verdict, one_point }
import ../rules/survey { Basket, Survey }
import ./appliances
import ./catalog { Catalog }
import ./dairy
import ./household
import ./item { Item }
import ./pantry
import ./treats

pub const items: List<Item> =
  treats.items + dairy.items + pantry.items + household.items + appliances.items

pub const built_in = Catalog {
  items,
  groups: [pantry.group, dairy.group, treats.group, household.group, appliances.group],
  base: YearMonth { year: 2025, month: 12 },
  months: YearMonth { year: 2026, month: 1 }.through(YearMonth { year: 2026, month: 6 }),
  is_built_in: true,
}

pub const base_level = 100 * one_point

pub const fieldwork = Basket { series: items.map(it => it.series()), covers_gaps: true }

// The survey is given every item, in order, just as the collector wrote it down.
claim fieldwork.series.size == items.size
  and every at, it in items { item.is_series_of(fieldwork.series[at], it) }

// The build finds that these prices pass the check that keeps the index from overflowing.
const has_ceiling: Bool = find_ceiling() is not none
claim has_ceiling

fn find_ceiling() -> Ceiling? {
  Ceiling.of(fieldwork, built_in.months.size) catch _ { return none }
}

pub fn ceiling() -> Ceiling {
  claim result.basket == fieldwork

  find_ceiling() else panic("the built-in prices have a ceiling")
}

pub fn new_survey() -> Survey {
  claim never panics
  claim result.basket == fieldwork
  claim result.published == 0 and result.months.size == 1 and survey.is_unruled(result.months[0])

  Survey(fieldwork)
}

// The reviewer's verdict on an item that was replaced in a month.
pub fn opinion_on(month: Size, item: Size) -> Verdict {
  items[item].substitute_in(month)?.opinion else panic("only a replacement is reviewed")
}
