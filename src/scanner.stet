// Finds the keys and watermark records in the output's lines, and enters them in a ledger.
import ./key_search { KeySearch }
import ./keys { Key }
import ./ledger { Ledger }
import ./tally { Place }

const hex_digits = ascii_set("0123456789abcdefABCDEF")
const watermark_word = "WATERMARK"

pub type Scanner { search: KeySearch }

pub fn Scanner.new(take committed_keys: List<Key>) -> Scanner {
  Scanner { search: KeySearch.new(committed_keys) }
}

// `start` is the place of the line's first byte. Lines have to be scanned in order.
pub fn Scanner.scan_line(self, line: [u8], start: Place, edit ledger: Ledger) {
  closed_window = watermark_in(line)
  each_long_hex_run(line, (offset, run) => {
    // Neither a longer run, such as a SHA-256 digest, nor a window's name is an uncommitted key.
    if keys.parse(run) is some(key) {
      if closed_window is none or ledger.committed.has(key) {
        ledger.record(key, shifted(start, offset))
      }

      return
    }

    // One key mustn't hide another that overlaps it. The tally drops a key's overlaps with itself.
    var from = 0
    while @search.find(run, from) is some(found) {
      ledger.record(found.key, shifted(start, offset + found.at))
      from = found.at + 1
    }
  })

  if closed_window is some(window) { ledger.close_window(window, start) }
}

fn shifted(place: Place, bytes: Int) -> Place { Place { ..place, column: place.column + bytes } }

// Returns the window that the line closes. The line can't hold anything else, or free text such as
// "WATERMARK w1 is overdue" would let early keys pass.
fn watermark_in(line: [u8]) -> Str? {
  var words = line.words()
  if try words.next() != watermark_word.bytes { return none }
  window = try words.next()
  if words.next() is not none { return none }
  window.utf8()
}

// Passes on each whole run of hex digits that's long enough to hold a key, with its offset.
fn each_long_hex_run(line: [u8], handle: fn(Int, [u8])) {
  var from = 0
  while line[from..].find_in(hex_digits) is some(gap) {
    start = from + gap
    from = line.skip(start, hex_digits)
    if from - start >= keys.digit_count { handle(start, line[start..from]) }
  }
}
