// What the output's text means, in the words of SPEC.md and NOTES.md. Only claims use this.
import ./keys { Key }

pub spec fn is_hex_at(line: [u8], at: Int) -> Bool {
  0 <= at < line.size and digit_of(line[at]) < 16
}

// The window that the line closes, if it's a watermark record.
pub spec fn watermark_of(line: [u8]) -> Str? {
  if line.word_list() is [first, window] and first == "WATERMARK".bytes {
    window.utf8()
  } else {
    none
  }
}

// A committed key occurs wherever its digits do. Any other has to be a whole run of hex digits,
// outside a watermark record.
pub spec fn occurs_at(key: Key, is_committed: Bool, line: [u8], at: Int) -> Bool {
  keys.is_written_at(key, line, at)
    and (is_committed
      or (not is_hex_at(line, at - 1)
        and not is_hex_at(line, at + 32)
        and watermark_of(line) is none))
}
