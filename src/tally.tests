fn at(column: Size, line: Size = 1, file: Size = 0) -> Place { Place { file, line, column } }

fn seen_at(places: [Place], is_before_watermark: Bool = false) -> Tally {
  var tally = Tally.new()
  for place in places { tally.record(Sighting { place, is_before_watermark }) }
  tally
}

test "each group" {
  expect Tally.new().group() == :missing
  expect seen_at([at(1)]).group() == :clean
  expect seen_at([at(1)], true).group() == :early
  expect seen_at([at(1), at(40)], each(false, true)).group() == :duplicated
}

test "sightings that share even one byte are one copy" {
  expect seen_at([at(1), at(32)]).group() == :clean
  expect seen_at([at(1), at(33)]).group() == :duplicated
}

test "a chain of overlaps doesn't hide two ends that are apart" {
  expect seen_at([at(1), at(17), at(33)]).group() == :duplicated
}

test "the same column of another line or file is another copy" {
  expect seen_at([at(1), each(at(1, line: 2), at(1, file: 1))]).group() == :duplicated
}

test "the first two copies are kept, and all are counted" {
  expect seen_at([at(1), at(2), at(33), at(34), at(5, line: 2)]).copies
    == Copies { count: 3, first: at(1), second: at(33), last: at(5, line: 2) }
}
