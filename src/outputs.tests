test "paths sort by folder, and by the value of their numbers" {
  huge = "9".repeat(40)
  paths: List<Text> = [
    "a/z",
    "a-1",
    "p",
    "p-0",
    "p-1/9",
    "p-1/10",
    "p-1.txt",
    "p-2",
    "p-010",
    "p-{huge}",
    "p-1{huge}",
    "p-x",
  ]
  for i in 1..paths.size { expect order_of(paths[i - 1]) < order_of(paths[i]) }
}

test "numbers sort by value, however they're padded" (a: u32, b: u32) {
  expect (order_of("part-{Int(a).zero_pad(5)}.log") < order_of("part-{b}.log")) == (a < b)
}
