// The question that comes before a survey is thrown away.
import widgets/dialog

// `outcome` says what happens instead.
pub fn may_throw_away(outcome: Str) -> Bool {
  await dialog.confirm(
    "Throw this survey away?",
    detail: "All of your verdicts and published months will go, and {outcome}.",
    accept: "Throw it away",
    is_destructive: true,
  )
}
