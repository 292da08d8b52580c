// These tests run the real main on a simulated machine.
import system { FakeDisk }
import server/scenarios { run_command, start_command, write_file }
import ./helpers {
  expect_audit, failed, has_no_verdict, k1, k2, log_of, log_text, output, passed, refused,
  with_passing_job,
}
import ./model
import ./samples { Fault, SampleKey, SampleName, SampleWindow }

test "a watermark covers the files after it" with scenarios {
  with_passing_job(() => { expect run_command("log out") == passed(keys: 2, files: 2) })
}

test "part-10 is read after part-9" with scenarios {
  with_passing_job(() => {
    write_file("out/part-1", "")
    write_file("out/part-2", "")
    write_file("out/part-9", "WATERMARK w1\nWATERMARK w2\n")
    write_file("out/part-10", "{k1} {k2}")
    expect run_command("log out") == passed(keys: 2, files: 4)
  })
}

test "a replay is found, even in a hidden subfolder" with scenarios {
  with_passing_job(() => {
    write_file("out/.retry/part-1", "again {k1}")
    expect run_command("log out") == failed([
      "duplicated {k1} window w1, at .retry/part-1:1:7 and part-1:2:4",
      "FAIL: 2 committed (1 clean, 1 duplicated, 0 missing, 0 early), 0 uncommitted, 3 files read",
    ])
  })
}

test "a commit log inside the folder isn't read as output" with scenarios {
  with_passing_job(() => {
    write_file("out/log", log_of([k1], w2: [k2]))
    expect run_command("out/log out") == passed(keys: 2, files: 2)
  })
}

test "input that can't be used gives no verdict" with scenarios {
  with_passing_job(() => {
    expect run_command("x out") == refused("\"x\": no such file or folder")
    expect run_command("log x") == refused("\"x\": no such file or folder")
    expect run_command("log").exit_code == 2

    write_file("log", "{k1} w1\n\n{k2[1..]} w2\n")
    expect run_command("log out")
      == refused("line 3 of the commit log: the key isn't 32 hex digits")
  })
}

test "a folder that can't be listed in full gives no verdict" with scenarios {
  with_passing_job(() => {
    write_file("out/part-3", k1)
    scenarios.main_host().edit_disk((edit disk) => { disk.denied = ["out/part-3"] })
    expect run_command("log out") == refused("\"out\": access is denied")
  })
}

test "a disk that fails at any point gives no verdict" with scenarios {
  with_passing_job(() => {
    for call in 0..100 {
      scenarios.main_host().edit_disk((edit disk) => { disk.failing_calls = [call] })
      result = run_command("log out")
      var has_failed = false
      scenarios.main_host().edit_disk((edit disk) => { has_failed = disk.failing_calls.is_empty() })
      if not has_failed {
        expect call > 0 and result == passed(keys: 2, files: 2)
        return
      }

      expect has_no_verdict(result)
    }

    panic("the command makes more calls than were tried")
  })
}

test "a key is found wherever a read of its file ends" with scenarios {
  with_passing_job(() => {
    // Records of 33 bytes put a key across every boundary that's a power of two.
    write_file("out/part-2", "{k2}\n".repeat(5000))
    expect run_command("log out").stdout.lines()[0]
      == "duplicated {k2} window w2, at part-2:1:1 and part-2:2:1 and 4998 more"
  })
}

test "a replay is found in a line that isn't UTF-8" with scenarios {
  with_passing_job(() => {
    write_file("out/part-3", concat(["caf", [u8(0xe9), 0], k1]))
    expect run_command("log out").stdout.lines()[0]
      == "duplicated {k1} window w1, at part-1:2:4 and part-3:1:6"
  })
}

test "a byte-order mark hides neither a commit nor a watermark" with scenarios {
  with_passing_job(() => {
    write_file("log", "\u{feff}{k1} w1\r\n{k2} w2")
    write_file("out/part-2", "\u{feff}WATERMARK w2\n{k2}")
    write_file("out/part-1", "\u{feff}WATERMARK w1\n{k1}")
    expect run_command("log out") == passed(keys: 2, files: 2)
  })
}

test "a failed read isn't taken for the end of a file"
    with Fs, Disk, FileInfo, FileControl = FakeDisk.new() {
  Fs.files["out/part-1"] = copy k1.bytes
  files = outputs.list("out", "log")

  // The first read is of the file's encoding, and the second is of its lines.
  if each(false, true) { Disk.read_at_yielding.answer_next(:ok(0)) }
  Disk.read_at_yielding.answer_next(:failed(:denied))
  expect scan_files(CommitLog.new(), files, Markers {}, none) fails io.Error { reason: :denied, .. }
}

test "a report that nobody receives isn't a pass" with scenarios {
  with_passing_job(() => {
    process = start_command("log out")
    process.close_output()
    expect process.wait_for_exit(1m) == 2
  })
}

table Filler     | text: Str {
  space          | " "
  line_break     | "\n"
  windows_break  | "\r\n"
  period         | "ab"
  half_of_zeros  | "0000000000000000"
  accent         | "é"
  open_watermark | "\nWATERMARK "
}

// Each finds a window in some of the drawn lines. The last two can cut a key in two.
table SampleWatermarkForm | text: Str {
  to_the_end              | `WATERMARK {name}`
  spaced                  | ` {name} `
  with_stars              | `*W*K {name}`
  first_word              | `{name} `
  after_digits            | `01{name}`
  before_digits           | ` {name}e0`
}

// Each leaves some of the drawn files unmatched.
table SamplePartitionForm | text: Str {
  shared_start            | `p{name}t-`
  top_folder              | `{name}/`
  number                  | `*-{name}`
}

// Each is found before some of the drawn keys. The last two begin inside an earlier key.
table SampleIgnoredText | text: Str {
  space                 | " "
  two_spaces            | "  "
  accent                | "é"
  watermark             | "WATERMARK "
  hex_digits            | "ab"
  after_nines           | "99 "
  after_upper           | "B "
}

type SampleIgnoredTexts = List<SampleIgnoredText> where it.size <= 3

// Generated outputs join these with nothing between them, so keys touch, overlap and form by
// accident.
type Piece =
  | key(SampleKey)
  | upper_key(SampleKey)
  | spaced_key(SampleKey)
  | watermark(SampleWindow)
  | filler(Filler)

fn Piece.text(self) -> Text {
  match self {
    :key(key) => key.text
    :upper_key(key) => key.text.upper_ascii()
    :spaced_key(key) => " {key.text} "
    :watermark(window) => "\nWATERMARK {window.text}\n"
    :filler(filler) => filler.text
  }
}

test "the whole report and the exit code match a plain model" (
  log_lines: List<(SampleKey, SampleWindow)>,
  contents: List<(SampleName, List<Piece>)>,
  watermark: SampleWatermarkForm?,
  partition: SamplePartitionForm?,
  ignore_after: SampleIgnoredTexts,
) with scenarios {
  // A key that comes again repeats its first commit, in uppercase.
  var log = "", commits = List<model.Commit>()
  for (key, window) in log_lines {
    if commits.first_where(commit => commit.key == key.text) is some(earlier) {
      log.add("{earlier.key.upper_ascii()} {earlier.window}\n")
    } else {
      log.add("{key.text} {window.text}\n")
      commits.push(model.Commit { key: key.text, window: window.text })
    }
  }

  files = SampleName.all.filter_map(name => {
    (_, pieces) = try contents.first_where(((other, _)) => other == name)
    output(name.text, pieces.map(piece => piece.text()).join(""))
  })

  // Each folder is audited with and without the options.
  with_forms = model.Options { watermark: watermark?.text, partition: partition?.text }
  with_all = model.Options {
    ..with_forms,
    ignore_after: ignore_after.map(sample => copy sample.text),
  }

  options = each(model.Options {}, with_forms, with_all)
  expect_audit(log, files, model.audit(commits, files, options), options)
}

type Seeds = List<u64> where it.size <= 4
type Windows = List<Seeds> where it.size <= 12

// Random output seldom passes, so this starts from a pipeline that works.
test "a correct pipeline passes, until one of its records is lost, repeated or moved up" (
  windows: Windows,
  planted: Fault,
  choice: Size,
) with scenarios {
  var commits = List<model.Commit>(), files = List<model.OutputFile>()
  for number, seeds in windows {
    var text = "WATERMARK w{number}\n"
    for seed in seeds {
      key = "{seed.hex(16)}{commits.size.hex(16)}"
      commits.push(model.Commit { key, window: "w{number}" })
      text.add("id={key}\n")
    }

    files.push(output("part-{number}", text))
  }

  fault = if commits.is_empty() { Fault.no_fault } else { planted }
  if fault is not :no_fault {
    record = "id={commits[choice % commits.size].key}\n"
    if fault is not :repeated {
      for edit file in files { file.text = file.text.replace(record, "") }
    }

    if fault is not :lost { files[0].text.insert(0, record) }
  }

  expected = model.audit(commits, files)
  expect (expected.exit_code == 0) == (fault is :no_fault)
  expect_audit(log_text(commits), files, expected)
}

test "a bad form, or an option that's given twice, gives no verdict" with scenarios {
  option = each("--watermark", "--partition")
  value =
    each(`'WATERMARK {name}*'`, `'*{name}'`, "''", `'part-{name}-' ` + option + ` 'task={name}/'`)
  with_passing_job(() => {
    result = run_command("{option} {value} log out")
    expect has_no_verdict(result) and result.stderr.contains(option)
  })
}

test "an empty text to ignore after gives no verdict" with scenarios {
  options = each("--ignore-after ''", "--ignore-after=", "--ignore-after trace= --ignore-after ''")
  with_passing_job(() => {
    result = run_command("{options} log out")
    expect has_no_verdict(result) and result.stderr.contains("--ignore-after")
  })
}
