// The goods that the survey follows. The brands, shops, prices and weights are all made up.
import ../rules/survey { Survey }
import ./appliances
import ./dairy
import ./household
import ./item { Item }
import ./pantry
import ./treats

pub const items: List<Item> =
  treats.items + dairy.items + pantry.items + household.items + appliances.items

pub const year = 2026
pub const base_month = "December 2025"
pub const month_names: List<Text> = ["January", "February", "March", "April", "May", "June"]

pub fn new_survey() -> Survey { Survey(items.map(it => it.series())) }
