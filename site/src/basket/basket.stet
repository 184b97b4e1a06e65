// The goods that the survey follows. The brands, shops, prices and weights are all made up.
import ../rules/link { Verdict, one_point }
import ../rules/survey { Survey }
import ./appliances
import ./dairy
import ./household
import ./item { Item }
import ./pantry
import ./treats

pub const items: List<Item> =
  treats.items + dairy.items + pantry.items + household.items + appliances.items

pub const year = 2026
pub const base_month = "December 2025"
pub const base_level = 100 * one_point
pub const month_names: List<Text> = ["January", "February", "March", "April", "May", "June"]

pub fn new_survey() -> Survey { Survey(items.map(it => it.series())) }

// The reviewer's verdict on an item that was replaced in a month.
pub fn opinion_on(month: Size, item: Size) -> Verdict {
  substitute = items[item].substitute_in(month) else panic("only a replacement is reviewed")
  substitute.opinion
}
