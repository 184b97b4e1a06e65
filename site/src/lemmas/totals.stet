// A proof that each month's totals can be worked out and written.
import ../basket/basket
import ../rules/headroom
import ../words
import ../work { Work }

// Nothing calls this. No claim covers a view, so this makes the calls that the views do.
pub fn written_totals(work: Work, at: Size) -> List<Text> {
  require at < work.survey.months.size
  claim never panics

  month = work.survey.months[at]
  proof headroom.month_has_room(work.survey, work.ceiling, at)
  proof headroom.sums_fit(month)
  (opening, same, index) = (month.opening(), month.same_product_contribution(), month.index())
  [
    words.level(opening),
    words.points(same),
    words.level(index),
    words.inflation(opening, index),
    words.inflation(basket.base_level, index),
  ]
}
