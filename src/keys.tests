test "the first digit is the most significant" {
  key = U128 { high: 0x0123_4567_89ab_cdef, low: 0xfedc_ba98_7654_3210 }
  expect parse("0123456789abcdefFEDCBA9876543210") == key
  expect to_hex(key) == "0123456789abcdeffedcba9876543210"
}

test "zeros and the top bit are kept" {
  text = each("0", "f").repeat(32)
  expect parse(text).map(key => to_hex(key)) == text
}

test "only 32 hex digits make a key" {
  expect parse(each("", "a".repeat(31), "a".repeat(33))) is none
  expect parse(each("g", "+", "-", " ", "_") + "a".repeat(31)) is none
}

test "a key prints as std prints it, and reads back in either case" (high: u64, low: u64) {
  key = U128 { high, low }
  expect to_hex(key) == key.hex(32)
  expect parse(to_hex(key)) == key
  expect parse(to_hex(key).upper_ascii()) == key
}
