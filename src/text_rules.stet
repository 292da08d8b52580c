// What the output's text means, in the words of SPEC.md and NOTES.md. Only claims use this.
import ./forms { Form }
import ./keys { Key }
import ./markers { Markers }
import ./streams { Stream }

pub spec fn is_hex_at(line: [u8], at: Int) -> Bool {
  0 <= at < line.size and digit_of(line[at]) < 16
}

// The window that the line closes, if it's a watermark record. Here and below, `form` is the one
// that --watermark gives, if any.
pub spec fn watermark_of(form: Form?, line: [u8]) -> Str? {
  if form is some(given) {
    (start, end) = try forms.name_in(given, line)
    line[start..end].utf8()
  } else if line.word_list() is [first, window] and first == "WATERMARK".bytes {
    window.utf8()
  } else {
    none
  }
}

// The line is a watermark record, and the key at `at` is wholly inside its window's name. With no
// form, that's the only place on such a line where a key fits.
pub spec fn is_in_window_name(form: Form?, line: [u8], at: Int) -> Bool {
  watermark_of(form, line) is not none
    and if form is some(given) {
      forms.name_in(given, line) is some((start, end)) and start <= at and at + 32 <= end
    }
}

// One of the texts is on the line, and ends just before `at`.
pub spec fn is_straight_after(texts: [List<u8>], line: [u8], at: Int) -> Bool {
  any text in texts { appears_at(line, text, at - text.size) }
}

// A committed key occurs wherever its digits do. Any other has to be a whole run of hex digits,
// not wholly inside a window's name, and not straight after a TEXT of --ignore-after.
pub spec fn occurs_at(key: Key, is_committed: Bool, markers: Markers, line: [u8], at: Int) -> Bool {
  keys.is_written_at(key, line, at)
    and (is_committed
      or (not is_hex_at(line, at - 1)
        and not is_hex_at(line, at + 32)
        and not is_in_window_name(markers.watermark, line, at)
        and not is_straight_after(markers.ignore_after, line, at)))
}

// One line of the output, without its line ending. Its file and number are as in a Place.
pub spec data Line { file: Size, number: Size, stream: Stream, text: List<u8> }

// A watermark record for the window is in the stream, among the first `count` lines.
pub spec fn is_closed(window: Str, stream: Stream, form: Form?, lines: [Line], count: Int) -> Bool {
  any i, line in lines {
    i < count and line.stream == stream and watermark_of(form, line.text) == window
  }
}

pub spec fn is_printed(key: Key, lines: [Line]) -> Bool {
  any line in lines {
    any at in 0..line.text.size { keys.is_written_at(key, line.text, at) }
  }
}

// The key is at two positions that don't overlap.
pub spec fn is_printed_twice(key: Key, lines: [Line]) -> Bool {
  any i, one in lines {
    any j, other in lines {
      any a in 0..one.text.size {
        any b in 0..other.text.size {
          keys.is_written_at(key, one.text, a)
            and keys.is_written_at(key, other.text, b)
            and (i != j or a + 32 <= b)
        }
      }
    }
  }
}

pub spec fn is_printed_early(key: Key, window: Str, form: Form?, lines: [Line]) -> Bool {
  any i, line in lines {
    not is_closed(window, line.stream, form, lines, i)
      and any at in 0..line.text.size { keys.is_written_at(key, line.text, at) }
  }
}

// The key is printed in a way that would be reported if it weren't committed.
pub spec fn is_printed_alone(key: Key, markers: Markers, lines: [Line]) -> Bool {
  any line in lines {
    any at in 0..line.text.size { occurs_at(key, false, markers, line.text, at) }
  }
}

// `window` is the one that the key is committed to, if any.
pub spec fn is_as_promised(key: Key, window: Text?, markers: Markers, lines: [Line]) -> Bool {
  match window {
    some(name) => is_printed(key, lines)
      and not is_printed_twice(key, lines)
      and not is_printed_early(key, name, markers.watermark, lines)
    none => not is_printed_alone(key, markers, lines)
  }
}
