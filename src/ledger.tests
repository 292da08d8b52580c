const a = Key { low: 1 }
const b = Key { high: 1 }
const stranger = Key { high: 1, low: 1 }

fn line(number: Size) -> Place { Place { file: 0, line: number, column: 1 } }

// Commits a to w1, and b to w2.
fn two_commits() -> Ledger {
  var log = CommitLog.new()
  log.add_line("{keys.to_hex(a)} w1")
  log.add_line("{keys.to_hex(b)} w2")
  Ledger.new(log, [:whole_folder])
}

test "keys are missing until they're seen" {
  ledger = two_commits()
  expect ledger.keys_in(:missing) == [a, b] and not ledger.passes()
}

test "a watermark closes only its own window" {
  var ledger = two_commits()
  ledger.close_window("w2", line(1))
  ledger.record(a, line(2))
  ledger.record(b, line(3))
  ledger.close_window("w1", line(4))
  expect ledger.keys_in(:early) == [a] and ledger.keys_in(:clean) == [b] and not ledger.passes()
}

test "a window's first watermark is the one that's kept" {
  var ledger = two_commits()
  for number in 1..3 { ledger.close_window("w1", line(number)) }
  expect ledger.watermark(:whole_folder, "w1") == line(1)
}

test "one uncommitted key fails an audit that would have passed" {
  var ledger = two_commits()
  ledger.close_window("w1", line(1))
  ledger.close_window("w2", line(2))
  ledger.record(a, line(3))
  ledger.record(b, line(4))
  expect ledger.passes()

  ledger.record(stranger, line(5))
  expect ledger.uncommitted.keys() == [stranger] and not ledger.passes()
}
