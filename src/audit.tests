// Which group each key lands in, judged by the command's whole report.
import server/scenarios { run_command }
import ./helpers {
  expect_audit, failed, k1, k2, k3, k4, k5, log_of, log_text, output, passed, with_passing_job,
}
import ./model
import ./samples { Fault, SampleKey, SampleName, SampleWindow }

test "a watermark covers the files after it" with scenarios {
  with_passing_job(() => { expect run_command("log out") == passed(keys: 2, files: 2) })
}

test "a window's name, a digest and a run of 31 or 33 digits aren't uncommitted" with scenarios {
  text = "WATERMARK {k3}\nsha256={k1}{k2}\nshort={k4[1..]}\nid{k5}\n"
  expect_audit("", [output("part-1", text)], passed(keys: 0, files: 1))
}

test "a committed key counts inside a longer run, and its overlaps are one copy" with scenarios {
  zeros = "0".repeat(32)
  periodic = "ab".repeat(16)
  text = "WATERMARK w1\nn={"0".repeat(63)}\nn={periodic.repeat(3)}\nid{k1}ff\n"
  expected = failed([
    "duplicated {periodic} window w1, at part-1:3:3 and part-1:3:35 and 1 more",
    "FAIL: 3 committed (2 clean, 1 duplicated, 0 missing, 0 early), 0 uncommitted, 1 file read",
  ])
  expect_audit(log_of([zeros, periodic, k1]), [output("part-1", text)], expected)
}

test "a near miss closes no window, and a key can't span two files" with scenarios {
  near_misses = "WATERMARK w1 is overdue\nwatermark w1\nWATERMARK w1\rretry\n"
  files = [
    output("part-1", "{near_misses}WATERMARK w2\nid={k1}\nid={k2}\nid={k3[..16]}"),
    output("part-2", "{k3[16..]}\n"),
  ]
  expected = failed([
    "missing {k3} window w2",
    "early {k1} window w1, at part-1:5:4, and no watermark closes its window",
    "FAIL: 3 committed (1 clean, 0 duplicated, 1 missing, 1 early), 0 uncommitted, 2 files read",
  ])
  expect_audit(log_of([k1], w2: [k2, k3]), files, expected)
}

test "early keys are in the commit log's order, and uncommitted ones as found" with scenarios {
  files = [
    output("part/z", "café {k1} {k5}\n"),
    output("part-1", "{k4} {k2}\nWATERMARK w1\nWATERMARK w1\n"),
  ]
  expected = failed([
    "early {k2} window w1, at part-1:1:34, before the watermark at part-1:2",
    "early {k1} window w1, at part/z:1:7, before the watermark at part-1:2",
    "uncommitted {k5} at part/z:1:40",
    "uncommitted {k4} at part-1:1:1",
    "FAIL: 2 committed (0 clean, 0 duplicated, 0 missing, 2 early), 2 uncommitted, 2 files read",
  ])
  expect_audit(log_of([k2, k1]), files, expected)
}

table Filler     | text: Str {
  space          | " "
  line_break     | "\n"
  windows_break  | "\r\n"
  period         | "ab"
  half_of_zeros  | "0000000000000000"
  accent         | "é"
  open_watermark | "\nWATERMARK "
}

// Each finds a window in some of the drawn lines. The last two can cut a key in two.
table SampleWatermarkForm | text: Str {
  to_the_end              | `WATERMARK {name}`
  spaced                  | ` {name} `
  with_stars              | `*W*K {name}`
  first_word              | `{name} `
  after_digits            | `01{name}`
  before_digits           | ` {name}e0`
}

// Each leaves some of the drawn files unmatched.
table SamplePartitionForm | text: Str {
  shared_start            | `p{name}t-`
  top_folder              | `{name}/`
  number                  | `*-{name}`
}

// Each is found before some of the drawn keys. The last two begin inside an earlier key.
table SampleIgnoredText | text: Str {
  space                 | " "
  two_spaces            | "  "
  accent                | "é"
  watermark             | "WATERMARK "
  hex_digits            | "ab"
  after_nines           | "99 "
  after_upper           | "B "
}

type SampleIgnoredTexts = List<SampleIgnoredText> where it.size <= 3

// Generated outputs join these with nothing between them, so keys touch, overlap and form by
// accident.
type Piece =
  | key(SampleKey)
  | upper_key(SampleKey)
  | spaced_key(SampleKey)
  | watermark(SampleWindow)
  | filler(Filler)

fn Piece.text(self) -> Text {
  match self {
    :key(key) => key.text
    :upper_key(key) => key.text.upper_ascii()
    :spaced_key(key) => " {key.text} "
    :watermark(window) => "\nWATERMARK {window.text}\n"
    :filler(filler) => filler.text
  }
}

test "the whole report and the exit code match a plain model" (
  log_lines: List<(SampleKey, SampleWindow)>,
  contents: List<(SampleName, List<Piece>)>,
  watermark: SampleWatermarkForm?,
  partition: SamplePartitionForm?,
  ignore_after: SampleIgnoredTexts,
) with scenarios {
  // A key that comes again repeats its first commit, in uppercase.
  var log = "", commits = List<model.Commit>()
  for (key, window) in log_lines {
    if commits.first_where(commit => commit.key == key.text) is some(earlier) {
      log.add("{earlier.key.upper_ascii()} {earlier.window}\n")
    } else {
      log.add("{key.text} {window.text}\n")
      commits.push(model.Commit { key: key.text, window: window.text })
    }
  }

  files = SampleName.all.filter_map(name => {
    (_, pieces) = try contents.first_where(((other, _)) => other == name)
    output(name.text, pieces.map(piece => piece.text()).join(""))
  })

  // Each folder is audited with and without the options.
  with_forms = model.Options { watermark: watermark?.text, partition: partition?.text }
  with_all = model.Options {
    ..with_forms,
    ignore_after: ignore_after.map(sample => copy sample.text),
  }

  options = each(model.Options {}, with_forms, with_all)
  expect_audit(log, files, model.audit(commits, files, options), options)
}

type Seeds = List<u64> where it.size <= 4
type Windows = List<Seeds> where it.size <= 12

// Random output seldom passes, so this starts from a pipeline that works.
test "a correct pipeline passes, until one of its records is lost, repeated or moved up" (
  windows: Windows,
  planted: Fault,
  choice: Size,
) with scenarios {
  var commits = List<model.Commit>(), files = List<model.OutputFile>()
  for number, seeds in windows {
    var text = "WATERMARK w{number}\n"
    for seed in seeds {
      key = "{seed.hex(16)}{commits.size.hex(16)}"
      commits.push(model.Commit { key, window: "w{number}" })
      text.add("id={key}\n")
    }

    files.push(output("part-{number}", text))
  }

  fault = if commits.is_empty() { Fault.no_fault } else { planted }
  if fault is not :no_fault {
    record = "id={commits[choice % commits.size].key}\n"
    if fault is not :repeated {
      for edit file in files { file.text = file.text.replace(record, "") }
    }

    if fault is not :lost { files[0].text.insert(0, record) }
  }

  expected = model.audit(commits, files)
  expect (expected.exit_code == 0) == (fault is :no_fault)
  expect_audit(log_text(commits), files, expected)
}
