// Finds where any of a list of keys is written in a text.
part proofs/key_search

import extra/multi_search { Searcher }
import ./keys { Key }

// The searcher's needle at each index is the text of the key at that index.
pub type KeySearch {
  searcher: Searcher,
  pub readonly wanted: List<Key>,
  needles: ProofOnly<List<Text>>,
}
  claim @needles.size == @wanted.size and every i, key in @wanted { is_needle(@needles[i], key) }
  claim compile(@needles) is some(searcher) and identical(searcher, @searcher)

pub data Found { at: Size, key: Key }
pub data TooManyKeys {}

// The library proves its search for the kind `first`, but not for `overlapping`.
fn compile(needles: [Text]) -> Searcher? {
  multi_search.compile(needles.map(needle => needle.bytes), :first, ignore_case: true)
}

pub fn KeySearch.new(take wanted: List<Key>) -> KeySearch {
  claim if succeeds { result.wanted == old wanted }

  needles = wanted.map(key => keys.to_hex(key))
  searcher = compile(needles) else fail TooManyKeys {}
  KeySearch { searcher, wanted, needles: proof_only(needles) }
}

// Returns the first key that starts at or after `from`.
pub fn KeySearch.find(self, text: [u8], from: Size) -> Found? {
  require from <= text.size
  claim if result is some(found) {
    from <= found.at and @wanted.has(found.key) and keys.is_written_at(found.key, text, found.at)
  }

  claim every at in from..(result?.at else text.size) {
    every key in @wanted { not keys.is_written_at(key, text, at) }
  }

  proof match_is_real(@needles, text, from)
  proof none_is_passed_over(@needles, text, from)
  hit = @searcher.find(text, from)

  prove every i in 0..@wanted.size {
    every at in from..(hit?.start else text.size) { not keys.is_written_at(@wanted[i], text, at) }
  } by {
    needle_matches_its_key(@needles[i], @wanted[i], text, at)
  }

  found = try hit
  Found { at: found.start, key: @wanted[found.index] }
}
