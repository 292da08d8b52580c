import server/scenarios { run_command, write_file }
import ./helpers { failed, k1, k2, log_of, passed, refused, with_passing_job }

test "paths sort by folder, and by the value of their numbers" {
  huge = "9".repeat(40)
  paths: List<Text> = [
    "a/z",
    "a-1",
    "p",
    "p-0",
    "p-1/9",
    "p-1/10",
    "p-1.txt",
    "p-2",
    "p-010",
    "p-{huge}",
    "p-1{huge}",
    "p-x",
  ]
  for i in 1..paths.size { expect order_of(paths[i - 1]) < order_of(paths[i]) }
}

test "numbers sort by value, however they're padded" (a: u32, b: u32) {
  expect (order_of("part-{Int(a).zero_pad(5)}.log") < order_of("part-{b}.log")) == (a < b)
}

test "part-10 is read after part-9" with scenarios {
  with_passing_job(() => {
    write_file("out/part-1", "")
    write_file("out/part-2", "")
    write_file("out/part-9", "WATERMARK w1\nWATERMARK w2\n")
    write_file("out/part-10", "{k1} {k2}")
    expect run_command("log out") == passed(keys: 2, files: 4)
  })
}

test "a replay is found, even in a hidden subfolder" with scenarios {
  with_passing_job(() => {
    write_file("out/.retry/part-1", "again {k1}")
    expect run_command("log out") == failed([
      "duplicated {k1} window w1, at .retry/part-1:1:7 and part-1:2:4",
      "FAIL: 2 committed (1 clean, 1 duplicated, 0 missing, 0 early), 0 uncommitted, 3 files read",
    ])
  })
}

test "a commit log inside the folder isn't read as output" with scenarios {
  with_passing_job(() => {
    write_file("out/log", log_of([k1], w2: [k2]))
    expect run_command("out/log out") == passed(keys: 2, files: 2)
  })
}

test "a folder that can't be listed in full gives no verdict" with scenarios {
  with_passing_job(() => {
    write_file("out/part-3", k1)
    scenarios.main_host().edit_disk((edit disk) => { disk.denied = ["out/part-3"] })
    expect run_command("log out") == refused("\"out\": access is denied")
  })
}
