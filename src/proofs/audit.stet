// Why a ledger that's right for each line is right for the whole output.
part of audit

// No two lines have the same file and number, and none comes after the given ones.
spec fn are_in_order(lines: [Line], file: Int, number: Int) -> Bool {
  (every line in lines {
    line.text.size <= 1 << 48
      and (line.file < file or (line.file == file and line.number <= number))
  })
    and every i, one in lines {
      every j, other in lines {
        i == j or one.file != other.file or one.number != other.number
      }
    }
}

// The line at this index has the sighting, of a key that's committed to `window` or to none.
spec fn is_on_line(
  sighting: Sighting,
  key: Key,
  window: Text?,
  markers: Markers,
  lines: [Line],
  index: Int,
) -> Bool {
  0 <= index < lines.size
    and sighting.place.file == lines[index].file
    and sighting.place.line == lines[index].number
    and occurs_at(key, window is not none, markers, lines[index].text, sighting.place.column - 1)
    and sighting.is_before_watermark
      == (window is some(name)
        and not is_closed(name, lines[index].stream, markers.watermark, lines, index))
}

spec fn has_every_watermark(ledger: Ledger, form: Form?, lines: [Line]) -> Bool {
  every stream: Stream {
    every window: Text {
      (ledger.watermark(stream, window) is not none)
        == is_closed(window, stream, form, lines, lines.size)
    }
  }
}

spec fn has_every_sighting(ledger: Ledger, markers: Markers, lines: [Line]) -> Bool {
  every key: Key {
    every sighting: Sighting {
      ledger.has_seen(key, sighting) == any index in 0..lines.size {
        is_on_line(sighting, key, ledger.window_of(key), markers, lines, index)
      }
    }
  }
}

proof fn one_more_line(before: Ledger, after: Ledger, markers: Markers, lines: [Line], line: Line) {
  require has_every_sighting(before, markers, lines)
  require has_every_watermark(before, markers.watermark, lines),
    before.streams.get(line.file) == line.stream
  require every key: Key { after.window_of(key) == before.window_of(key) }
  require every key: Key {
    every sighting: Sighting {
      after.has_seen(key, sighting)
        == (before.has_seen(key, sighting)
          or scanner.shows(
            markers,
            line.text,
            Place { file: line.file, line: line.number, column: 1 },
            before,
            key,
            sighting,
          ))
    }
  }

  claim has_every_sighting(after, markers, lines + [line])

  prove every key: Key {
    every sighting: Sighting {
      after.has_seen(key, sighting) == any index in 0..lines.size + 1 {
        is_on_line(sighting, key, before.window_of(key), markers, lines + [line], index)
      }
    }
  } by {
    prove is_on_line(sighting, key, before.window_of(key), markers, lines + [line], lines.size)
      == scanner.shows(
        markers,
        line.text,
        Place { file: line.file, line: line.number, column: 1 },
        before,
        key,
        sighting,
      )
  }
}

// The sighting that a key gives, if it's at this offset of the line at this index.
spec fn sighting_at(audit: Audit, key: Key, index: Int, at: Int) -> Sighting {
  require 0 <= index < audit.lines.size, 0 <= at < 1 << 48

  line = audit.lines[index]
  Sighting {
    place: Place { file: line.file, line: line.number, column: at + 1 },
    is_before_watermark: audit.ledger.window_of(key) is some(name)
      and not is_closed(name, line.stream, audit.scanner.markers.watermark, audit.lines, index),
  }
}

proof fn is_seen(audit: Audit, key: Key, index: Int, at: Int) {
  require 0 <= index < audit.lines.size, 0 <= at < audit.lines[index].text.size
  claim if occurs_at(
    key,
    audit.ledger.committed.has(key),
    audit.scanner.markers,
    audit.lines[index].text,
    at,
  ) {
    audit.ledger.has_seen(key, sighting_at(audit, key, index, at))
  }
}

proof fn history_follows_the_text(audit: Audit, key: Key, window: Text, history: [Sighting]) {
  require audit.ledger.committed.get(key) is some(commit)
    and commit.window == window
    and commit.tally.history == history
  claim is_printed(key, audit.lines) == not history.is_empty()
  claim is_printed_early(key, window, audit.scanner.markers.watermark, audit.lines)
    == any seen in history { seen.is_before_watermark }
  claim is_printed_twice(key, audit.lines) == tally.has_two_apart(history)

  prove every seen in history {
    any index in 0..audit.lines.size {
      is_on_line(seen, key, window, audit.scanner.markers, audit.lines, index)
    }
  }

  prove every index, line in audit.lines {
    every at in 0..line.text.size {
      if keys.is_written_at(key, line.text, at) { history.has(sighting_at(audit, key, index, at)) }
    }
  }
}
