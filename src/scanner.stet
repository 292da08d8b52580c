// Finds the keys and watermark records in the output's lines, and enters them in a ledger.
part proofs/scanner

import ./commit_log { CommitLog }
import ./forms { Form }
import ./key_search { KeySearch }
import ./keys { Key }
import ./ledger { Ledger }
import ./markers { Markers }
import ./span { Span }
import ./streams { Stream }
import ./tally { Place, Sighting }
import ./text_rules { is_hex_at, is_in_window_name, occurs_at, watermark_of }

const hex_digits = ascii_set("0123456789abcdefABCDEF")
const watermark_word = "WATERMARK"

pub type Scanner { search: KeySearch, pub readonly markers: Markers }

pub spec fn Scanner.serves(self, ledger: Ledger) -> Bool {
  every key: Key {
    @search.wanted.has(key) == (ledger.window_of(key) is not none)
  }
}

// The line has this sighting of the key, given the commits and the watermarks in the ledger.
pub spec fn shows(
  markers: Markers,
  line: [u8],
  start: Place,
  ledger: Ledger,
  key: Key,
  sighting: Sighting,
) -> Bool {
  sighting.place.file == start.file
    and sighting.place.line == start.line
    and occurs_at(
      key,
      ledger.window_of(key) is not none,
      markers,
      line,
      sighting.place.column - start.column,
    )
    and sighting.is_before_watermark == ledger.awaits_watermark(key, start.file)
}

pub fn Scanner.new(log: CommitLog, markers: Markers) -> Scanner {
  claim if succeeds { identical(result.markers, markers) }
  claim if succeeds {
    every key: Key { result.search.wanted.has(key) == log.window_of.has(key) }
  }

  Scanner { search: KeySearch.new(log.window_of.keys()), markers }
}

// `start` is the place of the line's first byte. Lines have to be scanned in order.
pub fn Scanner.scan_line(self, line: [u8], start: Place, edit ledger: Ledger) {
  require start.file < ledger.streams.size
  proved require @serves(ledger)
  claim identical(ledger.streams, old ledger.streams)
  claim every key: Key { ledger.window_of(key) == (old ledger).window_of(key) }

  // Every key in the line is recorded at its place, and nothing else is.
  claim every key: Key {
    every sighting: Sighting {
      ledger.has_seen(key, sighting)
        == ((old ledger).has_seen(key, sighting)
          or shows(@markers, line, start, old ledger, key, sighting))
    }
  }

  // Only a window's first watermark record closes it, and only in that record's stream.
  claim every stream: Stream {
    every window: Text {
      ledger.watermark(stream, window)
        == if (old ledger).watermark(stream, window) is none
            and stream == ledger.streams[start.file]
            and watermark_of(@markers.watermark, line) == window {
              start
            } else {
              (old ledger).watermark(stream, window)
            }
    }
  }

  watermark = watermark_in(@markers.watermark, line)
  var from: Size = 0
  while next_long_run(line, from) is some(run) {
    // The ledger has gained just the keys that start before `from`.
    invariant has_recorded(old ledger, ledger, @markers, line, start, 0, from)

    spec before = ledger
    @scan_run(line, start, run, watermark?.name, edit ledger)
    proof recorded_more(old ledger, before, ledger, @markers, line, start, from, run.start, run.end)
    from = run.end
  }

  if watermark is some(record) { ledger.close_window(record.window, start) }
}

fn Scanner.scan_run(
  self,
  line: [u8],
  start: Place,
  run: Span,
  window_name: Span?,
  edit ledger: Ledger,
) {
  proved require @serves(ledger),
    is_long_run(line, run),
    is_name_of_window(window_name, @markers.watermark, line)
  claim has_recorded(old ledger, ledger, @markers, line, start, run.start, run.end)

  // A run of exactly 32 digits is a key, unless it's in a window's name or is an ignored id. A
  // committed key counts even there, or a replay could pass.
  digits = line[run.start..run.end]
  if keys.parse(digits) is some(key) {
    proof short_run_has_one_key(line, run, key)
    is_in_name = window_name is some(name) and name.start <= run.start and run.end <= name.end
    is_ignored = @markers.ignore_after.any(text => line[..run.start].ends_with(text))
    if not (is_in_name or is_ignored) or ledger.committed.has(key) {
      ledger.record(key, shifted(start, run.start))
    }

    return
  }

  // A longer run, such as a SHA-256 digest, isn't an uncommitted key, but it can hold committed
  // ones. One mustn't hide another that overlaps it. The tally drops a key's overlaps with itself.
  proof longer_run_has_committed_keys(@markers, line, run)
  var from: Size = 0
  while @search.find(digits, from) is some(found) {
    invariant has_recorded(old ledger, ledger, @markers, line, start, run.start, run.start + from)

    spec at = run.start + found.at
    prove keys.is_written_at(found.key, line, at)
    prove every key: Key {
      if keys.is_written_at(key, line, at) { key == found.key }
    } by {
      keys.text_has_one_key(key, found.key, line, at)
    }

    prove every other in run.start + from..=at {
      every key: Key {
        occurs_at(key, (old ledger).window_of(key) is not none, @markers, line, other)
          == (other == at and key == found.key)
      }
    }

    ledger.record(found.key, shifted(start, run.start + found.at))
    from = found.at + 1
  }
}

fn shifted(place: Place, bytes: Int) -> Place { Place { ..place, column: place.column + bytes } }

// A key that's wholly inside `name` is part of the window's name.
data Watermark { window: Str, name: Span }

fn watermark_in(form: Form?, line: [u8]) -> Watermark? {
  claim result?.window == watermark_of(form, line)
  claim is_name_of_window(result?.name, form, line)

  if form is some(given) {
    name = try given.find_name(line)
    Watermark { window: try line[name.start..name.end].utf8(), name }
  } else {
    // No key fits anywhere else on such a line, so the whole of it can stand for the name.
    Watermark { window: try plain_watermark_in(line), name: Span { start: 0, end: line.size } }
  }
}

// Returns the window that the line closes. The line can't hold anything else, or free text such as
// "WATERMARK w1 is overdue" would let early keys pass.
fn plain_watermark_in(line: [u8]) -> Str? {
  claim result == watermark_of(none, line)

  var words = line.words()
  if try words.next() != watermark_word.bytes { return none }
  window = try words.next()
  if words.next() is not none { return none }
  window.utf8()
}

// Returns the next whole run of hex digits that's long enough to hold a key.
fn next_long_run(line: [u8], from: Size) -> Span? {
  require from <= line.size
  proved require from == 0 or not is_hex_at(line, from)
  claim if result is some(run) { from <= run.start and is_long_run(line, run) }
  claim has_no_key(line, from, result?.start else line.size)

  var end = from
  while line[end..].find_in(hex_digits) is some(gap) {
    invariant from <= end <= line.size and (end == 0 or not is_hex_at(line, end))
    invariant has_no_key(line, from, end)

    start = end + gap
    end = line.skip(start, hex_digits)
    if end - start >= keys.digit_count { return Span { start, end } }
  }

  none
}
