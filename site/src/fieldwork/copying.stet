// Copying a value out of a refusal can alter characters that nobody sees. An update's lines are
// mended here before they're checked, so that such a copy isn't refused in its turn.
import ./lines { Line }
import ./sheet { Row }
import ./updates { Loaded }

// Where a line differs only in that way from the base or a published month, this puts back the
// text that's there.
pub fn restore_lines(loaded: Loaded, edit all: [Line]) {
  var positions = Map<Text, Size>()
  for at, good in loaded.sheet.goods { positions[as_copied(good.name)] = at }
  for at, good in loaded.sheet.goods { positions[good.name] = at }

  // The last published row of each item that needed it put back.
  var restored = Map<Text, Row>()
  for edit line in all {
    good = loaded.sheet.goods[positions.get(line.item) else continue]
    line.item = good.name
    restore(edit line.group, good.group)
    at = loaded.sheet.base.months_until(line.month)
    if at < 0 or at > loaded.published { continue }
    if at == loaded.published and line.row != good.rows[at] { restored[good.name] = good.rows[at] }
    restore_row(edit line, good.rows[at])
  }

  // Its later rows may have the same copy, which mustn't make a case of the first of them.
  for edit line in all {
    is_later = loaded.sheet.base.months_until(line.month) > loaded.published
    if is_later and restored.get(line.item) is some(kept) { restore_row(edit line, kept) }
  }
}

fn restore_row(edit line: Line, kept: Row) {
  edit row = line.row else return
  restore(edit row.product, kept.product)
  restore(edit row.features, kept.features)
  restore(edit row.note, kept.note)
}

fn restore(edit given: Text, kept: Str) {
  if given != kept and as_copied(given) == as_copied(kept) { given = kept }
}

// A clipboard drops nulls and has no no-break spaces, and an editor has its own line breaks.
fn as_copied(value: Str) -> Text {
  lines.tidied(value.replace("\u{0}", "").replace("\u{a0}", " ")).replace("\r", "\n")
}
