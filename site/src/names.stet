// The names of items and groups. A name that's plain text is whole, and only a Name has a short
// form.

const max_short_length = 150

// The screens show `short`, since hundreds of names can be on one, and the time to lay out each
// grows faster than its length. Anything that tells names apart, or is kept, needs `whole`.
pub type Name { pub readonly whole: Text, pub readonly short: Text }

pub fn Name.new(take whole: Text) -> Name {
  claim result.whole == old whole

  Name { short: cut_short(whole), whole }
}

fn cut_short(name: Str) -> Text {
  var shown = "", length = 0
  for letter in name.chars {
    if length == max_short_length { return shown + "…" }
    shown.push_char(letter)
    length += 1
  }

  shown
}
