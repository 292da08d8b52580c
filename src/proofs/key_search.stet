// Restates what multi_search proves of its needles, in terms of keys.
part of key_search

spec fn is_needle(text: [u8], key: Key) -> Bool {
  text.size == 32 and keys.is_written_at(key, text, 0)
}

spec fn matches(needle: [u8], text: [u8], at: Int) -> Bool {
  0 <= at
    and at + needle.size <= text.size
    and every i in 0..needle.size { text[at + i].lower_ascii() == needle[i].lower_ascii() }
}

proof fn needle_matches_its_key(needle: [u8], key: Key, text: [u8], at: Int) {
  require is_needle(needle, key)
  claim matches(needle, text, at) == keys.is_written_at(key, text, at)
}

proof fn match_is_real(needles: [Text], text: [u8], from: Int) {
  require 0 <= from <= text.size
  claim if compile(needles) is some(searcher) and searcher.find(text, from) is some(hit) {
    0 <= hit.index < needles.size and matches(needles[hit.index], text, hit.start)
  }
}

proof fn none_is_passed_over(needles: [Text], text: [u8], from: Int) {
  require 0 <= from <= text.size
  claim if compile(needles) is some(searcher) and searcher.find(text, from) is some(hit) {
    every at in from..hit.start {
      every needle in needles { not matches(needle, text, at) }
    }
  }
}
