// Why a file is refused.

pub const max_listed = 10

// A problem has no line if no one line is at fault, and then its reason names the item or month.
pub data Problem { line: Size? = none, reason: Text }

pub fn Problem.written(self) -> Text {
  if @line is some(line) { "Line {line}: {@reason}" } else { @reason }
}

// `has_more` says that there were too many problems to list.
pub data Refusal { problems: List<Problem>, has_more: Bool }

// The problems are listed by line, and then those that have none.
pub fn refusal(take found: List<Problem>) -> Refusal {
  claim result.problems.size == min(old found.size, max_listed)

  has_more = found.size > max_listed
  found.sort_by(it => it.line else Int.max_value())
  found.truncate(max_listed)
  Refusal { problems: found, has_more }
}
