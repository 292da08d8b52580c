import system { FakeDisk }
import server/scenarios { run_command, write_file }
import ./helpers {
  expect_audit, has_no_verdict, k1, k2, log_of, output, passed, refused, with_passing_job,
}
import ./outputs

test "a key is found wherever a read of its file ends" with scenarios {
  with_passing_job(() => {
    // Records of 33 bytes put a key across every boundary that's a power of two.
    write_file("out/part-2", "{k2}\n".repeat(5000))
    expect run_command("log out").stdout.lines()[0]
      == "duplicated {k2} window w2, at part-2:1:1 and part-2:2:1 and 4998 more"
  })
}

test "a replay is found in a line that isn't UTF-8" with scenarios {
  with_passing_job(() => {
    write_file("out/part-3", concat(["caf", [u8(0xe9), 0], k1]))
    expect run_command("log out").stdout.lines()[0]
      == "duplicated {k1} window w1, at part-1:2:4 and part-3:1:6"
  })
}

test "a byte-order mark hides neither a commit nor a watermark" with scenarios {
  with_passing_job(() => {
    write_file("log", "\u{feff}{k1} w1\r\n{k2} w2")
    write_file("out/part-2", "\u{feff}WATERMARK w2\n{k2}")
    write_file("out/part-1", "\u{feff}WATERMARK w1\n{k1}")
    expect run_command("log out") == passed(keys: 2, files: 2)
  })
}

test "spacing, case, line endings and a repeated commit make no difference" with scenarios {
  log = "\u{feff}{k1} w1\r\n\r\n  {k2.upper_ascii()}\tw1\r\n{k1.upper_ascii()} w1"
  files = [
    output("part-9", "\u{feff}WATERMARK w1\r\n"),
    output("part-10", "id={k1.upper_ascii()}\r\nid={k2}"),
  ]
  expect_audit(log, files, passed(keys: 2, files: 2))
}

test "a commit log with a short key gives no verdict, and blank lines are numbered" with scenarios {
  files = [output("part-1", "WATERMARK w1\nid={k1}\n")]
  expected = refused("line 3 of the commit log: the key isn't 32 hex digits")
  expect_audit("{k1} w1\n\n{k2[1..]} w1\n", files, expected)
}

test "a key that's committed to two windows gives no verdict" with scenarios {
  files = [output("part-1", "WATERMARK w1\nWATERMARK w2\nid={k1}\n")]
  expected = refused("line 2 of the commit log: an earlier line commits this key to another window")
  expect_audit(log_of([k1], w2: [k1.upper_ascii()]), files, expected)
}

test "a disk that fails at any point gives no verdict" with scenarios {
  with_passing_job(() => {
    for call in 0..100 {
      scenarios.main_host().edit_disk((edit disk) => { disk.failing_calls = [call] })
      result = run_command("log out")
      var has_failed = false
      scenarios.main_host().edit_disk((edit disk) => { has_failed = disk.failing_calls.is_empty() })
      if not has_failed {
        expect call > 0 and result == passed(keys: 2, files: 2)
        return
      }

      expect has_no_verdict(result)
    }

    panic("the command makes more calls than were tried")
  })
}

test "a failed read isn't taken for the end of a file"
    with Fs, Disk, FileInfo, FileControl = FakeDisk.new() {
  Fs.files["out/part-1"] = copy k1.bytes
  files = outputs.list("out", "log")

  // The file is read once for its kind, and then again for its lines.
  if each(false, true) { Disk.read_at_yielding.answer_next(:ok(0)) }
  Disk.read_at_yielding.answer_next(:failed(:denied))
  expect scan_files(CommitLog.new(), files, Markers {}, none) fails io.Error { reason: :denied, .. }
}
