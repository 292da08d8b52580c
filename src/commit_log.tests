const a = "0123456789abcdef0123456789abcdef"
const b = "ffffffffffffffffffffffffffffffff"

fn commits_in(text: Str) -> List<Text> {
  var log = CommitLog.new()
  for line in text.lines() { log.add_line(line) }
  log.window_of.map((key, window) => "{keys.to_hex(key)} {window}")
}

test "commits keep their order, however they're spaced" {
  expect commits_in("  {b}\t2027-01-07T10:00Z \n\n \n{a}  w1")
    == ["{b} 2027-01-07T10:00Z", "{a} w1"]
}

test "a repeated commit counts once, in either case" {
  expect commits_in("{a} w1\n{a.upper_ascii()} w1") == ["{a} w1"]
}

test "a damaged line is refused" {
  expect commits_in(each(a, "{a} w1 w2")) fails Problem.not_two_words
  expect commits_in(each("{a}0 w1", "w1 {a}")) fails Problem.bad_key
  expect commits_in("{a} w1\n{a} w2") fails Problem.two_windows

  var log = CommitLog.new()
  expect log.add_line(concat([a, " w", [u8(0xff)]])) fails Problem.not_utf8
}
