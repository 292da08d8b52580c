const a = "0123456789abcdef0123456789abcde0"
const zeros = "00000000000000000000000000000000"
const stranger = "99999999999999999999999999999999"

// Commits each key to the window w1.
fn scanned(committed: [Str], output: [u8]) -> Ledger {
  var log = CommitLog.new()
  for key in committed { log.add_line("{key} w1") }
  scanner = Scanner.new(log, Markers {})
  var ledger = Ledger.new(log, [:whole_folder])
  for index, line in output.split('\n').list() {
    scanner.scan_line(line, Place { file: 0, line: index + 1, column: 1 }, edit ledger)
  }

  ledger
}

fn groups(committed: [Str], output: [u8]) -> Text {
  scanned(committed, output).committed.map((_, commit) => commit.tally.group().name).join(" ")
}

test "a committed key is found in any text, and in either case" {
  record = each(a, a.upper_ascii(), "\{\"id\":\"{a}\"}", "id{a}ff", "é{a}é")
  expect groups([a], "WATERMARK w1\n{record}") == "clean"
}

test "bytes that aren't UTF-8 don't hide a key" {
  expect groups([a], concat(["WATERMARK w1\n", [u8(0xff), 0], a, [u8(0xc3)]])) == "clean"
}

test "a key that's cut short or split isn't found" {
  expect groups([a], each(a[..31], "{a[..16]}\n{a[16..]}").bytes) == "missing"
}

test "a key that overlaps itself is duplicated once two copies fit" {
  expect groups([zeros], "WATERMARK w1\n" + "0".repeat(each(32, 33, 63))) == "clean"
  expect groups([zeros], "WATERMARK w1\n" + "0".repeat(64)) == "duplicated"
}

test "two keys that overlap are both found" {
  expect groups([a, zeros], "WATERMARK w1\n{a}{zeros[1..]}") == "clean clean"
}

test "a watermark record is a line of two words" {
  expect groups([a], each("WATERMARK w1", " WATERMARK\tw1 \r") + "\n{a}") == "clean"
}

test "a key in its own watermark record is early" {
  var log = CommitLog.new()
  log.add_line("{a} {a}")
  var ledger = Ledger.new(log, [:whole_folder])
  Scanner.new(log, Markers {})
    .scan_line("WATERMARK {a}", Place { file: 0, line: 1, column: 1 }, edit ledger)
  expect ledger.keys_in(:early).size == 1
}

test "other lines close no window" {
  line =
    each("WATERMARK w10", "WATERMARK w1 is overdue", "no WATERMARK w1", "watermark w1", "WATERMARK")
  expect groups([a], "{line}\n{a}") == "early"
}

test "an uncommitted key is a run of exactly 32 digits" {
  expect scanned([], "id={stranger},").uncommitted.keys().map(key => keys.to_hex(key)) == [stranger]
  output = each(stranger[1..], "{stranger}9", "{stranger}{stranger}", "WATERMARK {stranger}")
  expect scanned([], output).uncommitted.is_empty()
}
