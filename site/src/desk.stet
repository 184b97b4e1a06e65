// The analyst's work, and the part of it that's in front of them.
import ./basket/basket
import ./rules/estimate { Pair }

pub var survey = basket.new_survey()

var chosen_item: Size? = none

pub live month_at: Size = @survey.months.size - 1
pub live month = @survey.months[@month_at]
pub live month_name = basket.month_names[@month_at]
pub live queue = @month.replacements()

// The replacement that's on the desk. Until one is chosen, it's the first that needs a verdict.
pub live current: Pair? = @queue.first_where(pair => pair.item == @chosen_item)
  else @queue.first_where(pair => @month.links[pair.item].basis == :waiting)
  else @queue.first()

pub fn show_item(item: Size) { @chosen_item = item }
