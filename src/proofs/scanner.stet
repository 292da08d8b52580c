// Why scanning a line's long runs of hex digits finds all of its keys.
part of scanner

spec fn is_long_run(line: [u8], run: Span) -> Bool {
  run.start + 32 <= run.end <= line.size
    and not is_hex_at(line, run.start - 1)
    and not is_hex_at(line, run.end)
    and every at in run.start..run.end { is_hex_at(line, at) }
}

// `name` holds just those keys of the line that are inside a window's name.
spec fn is_name_of_window(name: Span?, form: Form?, line: [u8]) -> Bool {
  every at in 0..=line.size - 32 {
    is_in_window_name(form, line, at) == (name is some(span) and span.start <= at <= span.end - 32)
  }
}

// No key starts in `from..to`.
spec fn has_no_key(line: [u8], from: Int, to: Int) -> Bool {
  every at in from..to {
    every key: Key { not keys.is_written_at(key, line, at) }
  }
}

// `after` is `before` with the keys that start in `from..to`.
spec fn has_recorded(
  before: Ledger,
  after: Ledger,
  markers: Markers,
  line: [u8],
  start: Place,
  from: Int,
  to: Int,
) -> Bool {
  identical(after.watermarks, before.watermarks)
    and identical(after.streams, before.streams)
    and (every key: Key { after.window_of(key) == before.window_of(key) })
    and every key: Key {
      every sighting: Sighting {
        after.has_seen(key, sighting)
          == (before.has_seen(key, sighting)
            or (from <= sighting.place.column - start.column < to
              and shows(markers, line, start, before, key, sighting)))
      }
    }
}

proof fn recorded_more(
  first: Ledger,
  second: Ledger,
  third: Ledger,
  markers: Markers,
  line: [u8],
  start: Place,
  done: Int,
  from: Int,
  to: Int,
) {
  require 0 <= done <= from <= to, has_no_key(line, done, from)
  require has_recorded(first, second, markers, line, start, 0, done),
    has_recorded(second, third, markers, line, start, from, to)
  claim has_recorded(first, third, markers, line, start, 0, to)
}

proof fn short_run_has_one_key(line: [u8], run: Span, key: Key) {
  require is_long_run(line, run), keys.parse(line[run.start..run.end]) == key
  claim run.end == run.start + 32
  claim every at in run.start..run.end {
    every other: Key {
      keys.is_written_at(other, line, at) == (at == run.start and other == key)
    }
  }

  prove every other: Key {
    if keys.is_written_at(other, line, run.start) { other == key }
  } by {
    keys.text_has_one_key(other, key, line, run.start)
  }
}

proof fn longer_run_has_committed_keys(markers: Markers, line: [u8], run: Span) {
  require is_long_run(line, run), keys.parse(line[run.start..run.end]) is none
  claim every at in run.start..run.end {
    every key: Key {
      not occurs_at(key, false, markers, line, at)
        and keys.is_written_at(key, line, at)
          == keys.is_written_at(key, line[run.start..run.end], at - run.start)
    }
  }
}
