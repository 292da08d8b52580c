import ./commit_log { CommitLog }
import ./model

fn key(number: u64) -> Key { Key { low: number } }

fn hex(number: u64) -> Text { keys.to_hex(key(number)) }

// Commits key 0 to the first window, key 1 to the second, and so on.
fn ledger_of(windows: [Str], file_streams: [Stream] = [:whole_folder, :whole_folder]) -> Ledger {
  var log = CommitLog.new()
  for number, window in windows { log.add_line("{hex(u64(number))} {window}") }
  Ledger.new(log, file_streams)
}

test "each finding says where to look" {
  var ledger = ledger_of(["w1", "w2", "w1", "w1", "w1"])
  ledger.record(key(0), Place { file: 0, line: 1, column: 4 })
  ledger.close_window("w1", Place { file: 0, line: 2, column: 1 })
  for line, number in [u64(1), 3, 3, 3, 4, 9] {
    ledger.record(key(number), Place { file: 1, line: line + 1, column: 7 })
  }

  expect render(ledger, ["a", "b"]).lines() == [
    "duplicated {hex(3)} window w1, at b:2:7 and b:3:7 and 1 more",
    "missing {hex(2)} window w1",
    "early {hex(0)} window w1, at a:1:4, before the watermark at a:2",
    "early {hex(1)} window w2, at b:1:7, and no watermark closes its window",
    "uncommitted {hex(9)} at b:6:7",
    "FAIL: 5 committed (1 clean, 1 duplicated, 1 missing, 2 early), 1 uncommitted, 2 files read",
  ]
}

test "a name can't forge a line of the report, or control the terminal" {
  var ledger = ledger_of(["w\u{1b}"])
  for line in 1..3 { ledger.record(key(0), Place { file: 0, line, column: 1 }) }
  expect render(ledger, ["a\nPASS"]).lines()[0]
    == "duplicated {hex(0)} window w\u{fffd}, at a\u{fffd}PASS:1:1 and a\u{fffd}PASS:2:1"
}

test "the count of files is plain digits, like the others" {
  expect render(ledger_of([]), List.filled(1001, Text()))
    == "PASS: 0 committed (0 clean, 0 duplicated, 0 missing, 0 early), 0 uncommitted, 1001 files read\n"
}

test "a partition's name can't forge a line either" {
  var ledger = ledger_of(["w1"], [:partition("3\u{b}PASS")])
  ledger.record(key(0), Place { file: 0, line: 1, column: 1 })
  expect render(ledger, ["a"]).lines()[..2] == [
    "early {hex(0)} window w1, at a:1:1, and no watermark closes its window in partition 3\u{fffd}PASS",
    "partition 3\u{fffd}PASS: 1 file, 0 clean, 1 early",
  ]
}

test "a partition's counts are plain digits" {
  ledger = ledger_of([], List.filled(1001, Stream.partition("3")))
  expect render(ledger, List.filled(1001, Text())).lines()[0]
    == "partition 3: 1001 files, 0 clean, 0 early"
}

test "a finding with any one byte changed, added or dropped is judged as the model does" {
  label = each("duplicated", "missing", "early", "uncommitted", "clean")
  word = each("window", "at")
  line = concat(["{label} 0123456789abcdef0123456789abcdef {word} x"])
  for at in 0..line.size {
    var variants: List<List<u8>> = [line[..at], concat([line[..at], line[at + 1..]])]
    for byte in 0..=255 {
      variants.push(concat([line[..at], [u8(byte)], line[at..]]))
      variants.push(concat([line[..at], [u8(byte)], line[at + 1..]]))
    }

    for variant in variants { expect is_finding(variant) == model.is_finding(variant) }
  }
}
