// A form, such as `part-{name}-`, picks a name out of some text.

const placeholder = `{name}`

// `pieces` is what comes before the placeholder, split at each `*`, and `ending` is what follows
// it.
pub type Form { pub readonly pieces: List<List<u8>>, pub readonly ending: List<u8> }

pub data Span { start: Size, end: Size }

// Returns none unless the text has the placeholder exactly once, no `*` after it, and something
// besides those.
pub fn parse(text: [u8]) -> Form? {
  at = try text.find_bytes(placeholder)
  before = text[..at]
  ending = text[at + placeholder.size..]
  if ending.contains(placeholder) or ending.has('*') { return none }
  if ending.is_empty() and before.all(byte => byte == '*') { return none }
  Form { pieces: before.split('*').map(piece => copy piece), ending }
}

// Returns where the name is, if the text matches. Only the first place of each piece is tried.
pub fn Form.find_name(self, text: [u8]) -> Span? {
  var start: Size = 0
  for piece in @pieces { start = try find_from(text, piece, start) + piece.size }

  end = if @ending.is_empty() { text.size } else { try find_from(text, @ending, start) }
  if start == end or text[start..end].any(byte => byte.is_space()) { return none }
  Span { start, end }
}

fn find_from(text: [u8], part: [u8], from: Size) -> Size? {
  require from <= text.size

  from + try text[from..].find_bytes(part)
}
