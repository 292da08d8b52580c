// A form, such as `part-{name}-`, picks a name out of some text.
import ./span { Span }

const placeholder = `{name}`

// `pieces` is what comes before the placeholder, split at each `*`, and `ending` is what follows
// it.
pub type Form { pub readonly pieces: List<List<u8>>, pub readonly ending: List<u8> }

spec fn first_place(text: [u8], part: [u8], from: Int) -> Int? {
  decreases text.size + 1 - from
  claim if result is some(at) { from <= at and appears_at(text, part, at) }
  claim every at in from..(result else (text.size + 1)) { not appears_at(text, part, at) }

  if from > text.size { return none }
  if appears_at(text, part, from) { from } else { first_place(text, part, from + 1) }
}

// Where the first `count` pieces end, when each is at its first place after the one before.
spec fn end_of_pieces(form: Form, count: Int, text: [u8]) -> Int? {
  decreases count
  claim if result is some(end) { 0 <= end <= text.size }

  piece = form.pieces.get(count - 1) else return 0
  try first_place(text, piece, try end_of_pieces(form, count - 1, text)) + piece.size
}

// The start and the end of the name, if the text matches.
pub spec fn name_in(form: Form, text: [u8]) -> (Int, Int)? {
  claim if result is some((start, end)) { 0 <= start < end <= text.size }

  start = try end_of_pieces(form, form.pieces.size, text)
  end = if form.ending.is_empty() { text.size } else { try first_place(text, form.ending, start) }
  if start < end and every byte in text[start..end] { not byte.is_space() } {
    (start, end)
  } else {
    none
  }
}

proof fn no_match_stays(form: Form, count: Int, later: Int, text: [u8]) {
  require 0 <= count <= later <= form.pieces.size, end_of_pieces(form, count, text) is none
  decreases later
  claim end_of_pieces(form, later, text) is none

  if later > count { no_match_stays(form, count, later - 1, text) }
}

// The text has `{name}` at `at` and nowhere else, no `*` after it, and something besides those.
spec fn is_form(text: [u8], at: Int) -> Bool {
  appears_at(text, `{name}`, at)
    and (every other in 0..text.size { other == at or not appears_at(text, `{name}`, other) })
    and (every i in at..text.size { text[i] != '*' })
    and any i, byte in text { byte != '*' and not (at <= i < at + 6) }
}

pub fn parse(text: [u8]) -> Form? {
  claim (result is not none) == any at in 0..text.size { is_form(text, at) }
  claim if result is some(form) {
    any at in 0..text.size {
      is_form(text, at) and form.pieces == text[..at].parts('*') and form.ending == text[at + 6..]
    }
  }

  at = try text.find_bytes(placeholder)
  before = text[..at]
  ending = text[at + placeholder.size..]
  if ending.contains(placeholder) or ending.has('*') { return none }
  if ending.is_empty() and before.all(byte => byte == '*') { return none }
  Form { pieces: before.split('*').map(piece => copy piece), ending }
}

// Returns where the name is, if the text matches. Only the first place of each piece is tried.
pub fn Form.find_name(self, text: [u8]) -> Span? {
  claim match result {
    some(name) =>
      name_in(self, text) is some((start, end)) and name.start == start and name.end == end
    none => name_in(self, text) is none
  }

  var start: Size = 0
  for count, piece in @pieces {
    invariant end_of_pieces(self, count, text) == start

    at = find_from(text, piece, start) else {
      proof no_match_stays(self, count + 1, @pieces.size, text)
      return none
    }

    start = at + piece.size
  }

  end = if @ending.is_empty() { text.size } else { try find_from(text, @ending, start) }
  if start == end or text[start..end].any(byte => byte.is_space()) { return none }
  Span { start, end }
}

fn find_from(text: [u8], part: [u8], from: Size) -> Size? {
  require from <= text.size
  claim result == first_place(text, part, from)

  from + try text[from..].find_bytes(part)
}
