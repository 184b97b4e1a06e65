// What the screens say of a survey's goods and months.
import time { YearMonth }
import ../names { Name }
import ../words
import ./item { Item }

// `months` are those after the base.
pub data Catalog {
  items: List<Item>,
  groups: List<Name>,
  base: YearMonth,
  months: List<YearMonth>,
  is_built_in: Bool,
}

// The built-in months are all in one year, so they go without it.
pub fn Catalog.month_name(self, at: Size) -> Text {
  if @is_built_in { words.month_name(@months[at]) } else { words.dated(@months[at]) }
}
