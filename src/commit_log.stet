// The commit log, which has a line `KEY WINDOW` for each committed key.
import ./keys { Key }

pub type CommitLog { pub readonly window_of: Map<Key, Text> }

pub table Problem | message: LogLine {
  not_utf8        | "the line isn't UTF-8"
  not_two_words   | "expected a key and its window, with a space between them"
  bad_key         | "the key isn't 32 hex digits"
  two_windows     | "an earlier line commits this key to another window"
}

// The line's two words are the key and the window.
pub spec fn commits(line: [u8], key: Key, window: [u8]) -> Bool {
  line.word_list() is [hex, name]
    and hex.size == 32
    and keys.is_written_at(key, hex, 0)
    and name == window
}

spec fn is_well_formed(line: [u8]) -> Bool {
  is_utf8(line) and match line.word_list() {
    [] => true
    [hex, _] => hex.size == 32 and every byte in hex { digit_of(byte) < 16 }
    else => false
  }
}

pub fn CommitLog.new() -> CommitLog {
  claim result.window_of.is_empty()

  CommitLog { window_of: Map() }
}

// A blank line adds nothing, and nor does one that repeats an earlier commit.
pub fn CommitLog.add_line(edit self, line: [u8]) {
  // No line drops an earlier commit, or moves it to another window.
  claim every key, window in old @window_of { @window_of.get(key) == window }

  // The line's commit is added, and no other.
  claim if succeeds {
    every key: Key {
      every window: Text {
        (@window_of.get(key) == window)
          == ((old @window_of).get(key) == window or commits(line, key, window))
      }
    }
  }

  // Only a malformed line or a second window is refused, and that changes nothing.
  claim succeeds
    == (is_well_formed(line) and every key, earlier in old @window_of {
      every window: Text {
        if commits(line, key, window) { window == earlier }
      }
    })

  claim if fails { identical(self, old self) }

  text = line.utf8() else fail Problem.not_utf8
  words = text.words().list()
  if words.is_empty() { return }
  [hex, window] = words else fail Problem.not_two_words
  key = keys.parse(hex) else fail Problem.bad_key
  prove commits(line, key, window)
  prove every other: Key {
    if keys.is_written_at(other, hex, 0) { other == key }
  } by {
    keys.parsing_is_exact(hex, other)
  }

  if @window_of.get(key) is some(earlier) and earlier != window { fail Problem.two_windows }
  @window_of[key] = window
}
