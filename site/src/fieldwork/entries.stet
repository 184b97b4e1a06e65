// Numbers in a file, which are read as the calculator reads them in English. The calculator's own
// reader is part of a field and follows the browser's language, so a file can't use it.
import decimal
import unicode
import ../rules/quote { Amount, Pesos, Price }

pub const wanted_price = "from $0.01 to $100,000, with up to two decimals"

pub fn size(entry: Str) -> Amount? {
  claim never panics

  Amount.of(try (try plain(entry, 0)).to_int())
}

pub fn price(entry: Str) -> Price? {
  claim never panics

  Price.of(Pesos.units(try units(without_sign(entry), 2)))
}

pub fn without_sign(entry: Str) -> Str { unicode.trim(entry).strip_prefix("$") else entry }

// A number of up to `places` decimals, as a count of the last of them.
pub fn units(entry: Str, places: Places) -> Int? {
  claim never panics

  decimal.read(try plain(entry, places), places)
}

type Places = Int where 0 <= it <= 4

// An entry in ASCII and without its commas. There's none if a comma could be a decimal mark, or if
// it has too many decimals, even zeros, since "1.000" could be a thousand.
fn plain(entry: Str, places: Places) -> Text? {
  text = in_ascii(entry).trim().lower_ascii()
  (whole, fraction) = text.cut('e').0.cut('.')
  if (fraction else "").size > places { return none }
  if not text.has(',') { return text }
  if text.bytes.count(it => it == ',') != whole.bytes.count(it => it == ',') { return none }
  if is_grouped(whole.strip_prefix("+") else whole) { text.replace(",", "") } else { none }
}

// Whether the commas mark thousands, as in 100,000 or 1,00,000.
fn is_grouped(digits: Str) -> Bool {
  groups = digits.split(',').list()
  [first, _, ..] = groups else return false
  (middle, last) = (groups[1..groups.size - 1], groups[groups.size - 1])
  1 <= first.size <= 3
    and not first.starts_with("0")
    and (middle.all(it => it.size == 2) or middle.all(it => it.size == 3))
    and last.size == 3
}

fn in_ascii(entry: Str) -> Text {
  var text = ""
  for letter in unicode.trim(entry).chars {
    match letter {
      '\u{0}'..='\u{7f}' => text.push_char(letter)
      '٫' | '．' => text.add(".")
      // These mark the direction of writing, and can't be seen.
      '\u{200e}' | '\u{200f}' | '\u{61c}' => {}
      else => text.add(unicode.digit_value(letter).map(digit => "{digit}") else "?")
    }
  }

  text
}
