// A text from a file, in full. A browser can take minutes to lay out one long run of accents or of
// joined letters, so a long text is drawn in pieces that are each laid out alone.

const max_plain_bytes = 2000
const piece_bytes = 500

pub view LongText(text: Str) {
  if text.size <= max_plain_bytes {
    {text}
  } else {
    <span class="pieces" tabindex="0">
      for at, piece in pieces(text) key at { <span class="piece">{piece}</span> }
    </span>
  }
}

// Each piece ends after a space, if it has one and there's more to come.
fn pieces(text: Str) -> List<Text> {
  var found = List<Text>(), rest = text
  while rest.size > piece_bytes {
    start = rest.first_bytes(piece_bytes)
    piece = if start.find_last(' ') is some(space) { start.first_bytes(space + 1) } else { start }
    found.push(piece)
    rest = rest.strip_prefix(piece) else panic("a piece starts the rest")
  }

  found.push(rest)
  found
}
