// The commit log, which has a line `KEY WINDOW` for each committed key.
import ./keys { Key }

pub type CommitLog { pub readonly window_of: Map<Key, Text> }

pub table Problem | message: LogLine {
  not_utf8        | "the line isn't UTF-8"
  not_two_words   | "expected a key and its window, with a space between them"
  bad_key         | "the key isn't 32 hex digits"
  two_windows     | "an earlier line commits this key to another window"
}

pub fn CommitLog.new() -> CommitLog { CommitLog { window_of: Map() } }

// A blank line adds nothing, and nor does one that repeats an earlier commit.
pub fn CommitLog.add_line(edit self, line: [u8]) {
  // No line drops an earlier commit, or moves it to another window.
  claim every key, window in old @window_of { @window_of.get(key) == window }

  text = line.utf8() else fail Problem.not_utf8
  words = text.words().list()
  if words.is_empty() { return }
  [hex, window] = words else fail Problem.not_two_words
  key = keys.parse(hex) else fail Problem.bad_key
  if @window_of.get(key) is some(earlier) and earlier != window { fail Problem.two_windows }
  @window_of[key] = window
}
