// Idempotency keys, and the hex text that they're written in.
import u128 { U128 }

pub type Key = U128

pub const digit_count = 32

// The 32 bytes from `at` are the key's digits, in either case.
pub spec fn is_written_at(key: Key, text: [u8], at: Int) -> Bool {
  0 <= at <= text.size - 32 and every i in 0..32 { digit_of(text[at + i]) == digit_at(key, i) }
}

// Accepts exactly 32 hex digits, in either case.
pub fn parse(text: [u8]) -> Key? {
  claim (result is not none) == (text.size == 32 and text.all(byte => digit_of(byte) < 16))
  claim if result is some(key) {
    every i in 0..32 { digit_at(key, i) == digit_of(text[i]) }
  }

  if text.size != digit_count or text.any(byte => byte.to_digit(16) is none) { return none }
  U128 { high: parse_half(text[..16]), low: parse_half(text[16..]) }
}

fn parse_half(text: [u8]) -> u64 {
  proved require text.size == 16, every byte in text { digit_of(byte) < 16 }
  claim every i in 0..16 { nibble(result, i) == digit_of(text[i]) }

  var half: u64 = 0
  for at in 0..16 {
    digit = text[at].to_digit(16) else panic("parse has checked the digits")
    half = with_nibble(half, at, u64(digit))
  }

  half
}

// Nibble 0 is the most significant.
fn nibble(half: u64, at: Int) -> u64 {
  require 0 <= at < 16

  (half >> (60 - 4 * at)) & 15
}

fn with_nibble(half: u64, at: Int, digit: u64) -> u64 {
  require 0 <= at < 16, digit < 16
  claim every i in 0..16 {
    nibble(result, i) == if i == at { digit } else { nibble(half, i) }
  }

  shift = 60 - 4 * at
  (half & ~(u64(15) <<% shift)) | (digit <<% shift)
}

fn digit_at(key: Key, at: Int) -> u64 {
  require 0 <= at < digit_count

  if at < 16 { nibble(key.high, at) } else { nibble(key.low, at - 16) }
}

pub fn to_hex(key: Key) -> Text {
  claim result.size == 32
  claim every i in 0..32 {
    result[i] is '0'..='9' | 'a'..='f' and digit_of(result[i]) == digit_at(key, i)
  }

  var text = ""
  for at in 0..digit_count {
    digit = u8(digit_at(key, at))
    text.push(if digit < 10 { '0' + digit } else { 'a' + (digit - 10) })
  }

  text
}

// Two keys can't be read from the same bytes.
pub proof fn text_has_one_key(one: Key, other: Key, text: [u8], at: Int) {
  require is_written_at(one, text, at), is_written_at(other, text, at)
  claim one == other
}

pub proof fn parsing_is_exact(text: [u8], key: Key) {
  claim (parse(text) == key) == (text.size == 32 and is_written_at(key, text, 0))

  if text.size == 32 and is_written_at(key, text, 0) {
    if parse(text) is some(parsed) { text_has_one_key(parsed, key, text, 0) }
  }
}

pub proof fn printing_undoes_parsing(text: [u8]) {
  claim if parse(text) is some(key) { to_hex(key).bytes == text.lower_ascii() }
}
