// The goods that the survey follows. The brands, shops, prices and weights are all made up.
import ../rules/estimate { Group }
import ../rules/headroom { Ceiling }
import ../rules/link { Verdict, one_point }
import ../rules/survey { Series, Survey }
import ./appliances
import ./dairy
import ./household
import ./item { Item }
import ./pantry
import ./treats

pub const items: List<Item> =
  treats.items + dairy.items + pantry.items + household.items + appliances.items

pub const groups: List<Group> = [
  pantry.group,
  dairy.group,
  treats.group,
  household.group,
  appliances.group,
]

pub const year = 2026
pub const base_month = "December 2025"
pub const base_level = 100 * one_point
pub const month_names: List<Text> = ["January", "February", "March", "April", "May", "June"]

pub const fieldwork: List<Series> = items.map(it => it.series())

// The survey is given every item, in order, just as the collector wrote it down.
claim fieldwork.size == items.size
  and every at, it in items { item.is_series_of(fieldwork[at], it) }

// The build finds that these prices pass the check that keeps the index from overflowing.
const has_ceiling: Bool = find_ceiling() is not none
claim has_ceiling

fn find_ceiling() -> Ceiling? {
  Ceiling.of(fieldwork, month_names.size) catch _ { return none }
}

pub fn ceiling() -> Ceiling {
  claim result.basket == fieldwork

  find_ceiling() else panic("the built-in prices have a ceiling")
}

pub fn new_survey() -> Survey {
  claim never panics
  claim result.basket == fieldwork
  claim result.published == 0 and result.months.size == 1 and survey.is_unruled(result.months[0])

  Survey(fieldwork)
}

// The reviewer's verdict on an item that was replaced in a month.
pub fn opinion_on(month: Size, item: Size) -> Verdict {
  substitute = items[item].substitute_in(month) else panic("only a replacement is reviewed")
  substitute.opinion
}
