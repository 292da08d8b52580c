// These tests run the real main on a simulated machine.
import system { FakeDisk }
import server/scenarios { run_command, start_command, write_file }
import ./helpers {
  by_task, commits_to, expect_audit, failed, has_no_verdict, ignoring, json_form, json_watermark,
  k1, k2, k3, k4, k5, log_of, log_text, output, passed, refused, with_passing_job,
}
import ./model
import ./samples { Fault, SampleKey, SampleName, SampleWindow }

test "a watermark covers the files after it" with scenarios {
  with_passing_job(() => { expect run_command("log out") == passed(keys: 2, files: 2) })
}

test "part-10 is read after part-9" with scenarios {
  with_passing_job(() => {
    write_file("out/part-1", "")
    write_file("out/part-2", "")
    write_file("out/part-9", "WATERMARK w1\nWATERMARK w2\n")
    write_file("out/part-10", "{k1} {k2}")
    expect run_command("log out") == passed(keys: 2, files: 4)
  })
}

test "a replay is found, even in a hidden subfolder" with scenarios {
  with_passing_job(() => {
    write_file("out/.retry/part-1", "again {k1}")
    expect run_command("log out") == failed([
      "duplicated {k1} window w1, at .retry/part-1:1:7 and part-1:2:4",
      "FAIL: 2 committed (1 clean, 1 duplicated, 0 missing, 0 early), 0 uncommitted, 3 files read",
    ])
  })
}

test "a commit log inside the folder isn't read as output" with scenarios {
  with_passing_job(() => {
    write_file("out/log", log_of([k1], w2: [k2]))
    expect run_command("out/log out") == passed(keys: 2, files: 2)
  })
}

test "input that can't be used gives no verdict" with scenarios {
  with_passing_job(() => {
    expect run_command("x out") == refused("\"x\": no such file or folder")
    expect run_command("log x") == refused("\"x\": no such file or folder")
    expect run_command("log").exit_code == 2

    write_file("log", "{k1} w1\n\n{k2[1..]} w2\n")
    expect run_command("log out")
      == refused("line 3 of the commit log: the key isn't 32 hex digits")
  })
}

test "a folder that can't be listed in full gives no verdict" with scenarios {
  with_passing_job(() => {
    write_file("out/part-3", k1)
    scenarios.main_host().edit_disk((edit disk) => { disk.denied = ["out/part-3"] })
    expect run_command("log out") == refused("\"out\": access is denied")
  })
}

test "a disk that fails at any point gives no verdict" with scenarios {
  with_passing_job(() => {
    for call in 0..100 {
      scenarios.main_host().edit_disk((edit disk) => { disk.failing_calls = [call] })
      result = run_command("log out")
      var has_failed = false
      scenarios.main_host().edit_disk((edit disk) => { has_failed = disk.failing_calls.is_empty() })
      if not has_failed {
        expect call > 0 and result == passed(keys: 2, files: 2)
        return
      }

      expect has_no_verdict(result)
    }

    panic("the command makes more calls than were tried")
  })
}

test "a key is found wherever a read of its file ends" with scenarios {
  with_passing_job(() => {
    // Records of 33 bytes put a key across every boundary that's a power of two.
    write_file("out/part-2", "{k2}\n".repeat(5000))
    expect run_command("log out").stdout.lines()[0]
      == "duplicated {k2} window w2, at part-2:1:1 and part-2:2:1 and 4998 more"
  })
}

test "a replay is found in a line that isn't UTF-8" with scenarios {
  with_passing_job(() => {
    write_file("out/part-3", concat(["caf", [u8(0xe9), 0], k1]))
    expect run_command("log out").stdout.lines()[0]
      == "duplicated {k1} window w1, at part-1:2:4 and part-3:1:6"
  })
}

test "a byte-order mark hides neither a commit nor a watermark" with scenarios {
  with_passing_job(() => {
    write_file("log", "\u{feff}{k1} w1\r\n{k2} w2")
    write_file("out/part-2", "\u{feff}WATERMARK w2\n{k2}")
    write_file("out/part-1", "\u{feff}WATERMARK w1\n{k1}")
    expect run_command("log out") == passed(keys: 2, files: 2)
  })
}

test "a failed read isn't taken for the end of a file"
    with Fs, Disk, FileInfo, FileControl = FakeDisk.new() {
  Fs.files["out/part-1"] = copy k1.bytes
  files = outputs.list("out", "log")

  // The first read is of the file's encoding, and the second is of its lines.
  if each(false, true) { Disk.read_at_yielding.answer_next(:ok(0)) }
  Disk.read_at_yielding.answer_next(:failed(:denied))
  expect scan_files(CommitLog.new(), files, Markers {}, none) fails io.Error { reason: :denied, .. }
}

test "a report that nobody receives isn't a pass" with scenarios {
  with_passing_job(() => {
    process = start_command("log out")
    process.close_output()
    expect process.wait_for_exit(1m) == 2
  })
}

table Filler     | text: Str {
  space          | " "
  line_break     | "\n"
  windows_break  | "\r\n"
  period         | "ab"
  half_of_zeros  | "0000000000000000"
  accent         | "é"
  open_watermark | "\nWATERMARK "
}

// Each finds a window in some of the drawn lines. The last two can cut a key in two.
table SampleWatermarkForm | text: Str {
  to_the_end              | `WATERMARK {name}`
  spaced                  | ` {name} `
  with_stars              | `*W*K {name}`
  first_word              | `{name} `
  after_digits            | `01{name}`
  before_digits           | ` {name}e0`
}

// Each leaves some of the drawn files unmatched.
table SamplePartitionForm | text: Str {
  shared_start            | `p{name}t-`
  top_folder              | `{name}/`
  number                  | `*-{name}`
}

// Each is found before some of the drawn keys. The last two begin inside an earlier key.
table SampleIgnoredText | text: Str {
  space                 | " "
  two_spaces            | "  "
  accent                | "é"
  watermark             | "WATERMARK "
  hex_digits            | "ab"
  after_nines           | "99 "
  after_upper           | "B "
}

type SampleIgnoredTexts = List<SampleIgnoredText> where it.size <= 3

// Generated outputs join these with nothing between them, so keys touch, overlap and form by
// accident.
type Piece =
  | key(SampleKey)
  | upper_key(SampleKey)
  | spaced_key(SampleKey)
  | watermark(SampleWindow)
  | filler(Filler)

fn Piece.text(self) -> Text {
  match self {
    :key(key) => key.text
    :upper_key(key) => key.text.upper_ascii()
    :spaced_key(key) => " {key.text} "
    :watermark(window) => "\nWATERMARK {window.text}\n"
    :filler(filler) => filler.text
  }
}

test "the whole report and the exit code match a plain model" (
  log_lines: List<(SampleKey, SampleWindow)>,
  contents: List<(SampleName, List<Piece>)>,
  watermark: SampleWatermarkForm?,
  partition: SamplePartitionForm?,
  ignore_after: SampleIgnoredTexts,
) with scenarios {
  // A key that comes again repeats its first commit, in uppercase.
  var log = "", commits = List<model.Commit>()
  for (key, window) in log_lines {
    if commits.first_where(commit => commit.key == key.text) is some(earlier) {
      log.add("{earlier.key.upper_ascii()} {earlier.window}\n")
    } else {
      log.add("{key.text} {window.text}\n")
      commits.push(model.Commit { key: key.text, window: window.text })
    }
  }

  files = SampleName.all.filter_map(name => {
    (_, pieces) = try contents.first_where(((other, _)) => other == name)
    output(name.text, pieces.map(piece => piece.text()).join(""))
  })

  // Each folder is audited with and without the options.
  with_forms = model.Options { watermark: watermark?.text, partition: partition?.text }
  with_all = model.Options {
    ..with_forms,
    ignore_after: ignore_after.map(sample => copy sample.text),
  }

  options = each(model.Options {}, with_forms, with_all)
  expect_audit(log, files, model.audit(commits, files, options), options)
}

type Seeds = List<u64> where it.size <= 4
type Windows = List<Seeds> where it.size <= 12

// Random output seldom passes, so this starts from a pipeline that works.
test "a correct pipeline passes, until one of its records is lost, repeated or moved up" (
  windows: Windows,
  planted: Fault,
  choice: Size,
) with scenarios {
  var commits = List<model.Commit>(), files = List<model.OutputFile>()
  for number, seeds in windows {
    var text = "WATERMARK w{number}\n"
    for seed in seeds {
      key = "{seed.hex(16)}{commits.size.hex(16)}"
      commits.push(model.Commit { key, window: "w{number}" })
      text.add("id={key}\n")
    }

    files.push(output("part-{number}", text))
  }

  fault = if commits.is_empty() { Fault.no_fault } else { planted }
  if fault is not :no_fault {
    record = "id={commits[choice % commits.size].key}\n"
    if fault is not :repeated {
      for edit file in files { file.text = file.text.replace(record, "") }
    }

    if fault is not :lost { files[0].text.insert(0, record) }
  }

  expected = model.audit(commits, files)
  expect (expected.exit_code == 0) == (fault is :no_fault)
  expect_audit(log_text(commits), files, expected)
}

test "with --watermark, only a line that matches the form closes a window" with scenarios {
  near_misses = """
    WATERMARK w1
    \{"type":"watermark","at":905,"window":"w1
    \{"window":"w1","type":"watermark"}
    \{"type":"watermark","window":"","prior":\{"window":"w1"}}
    """
  files = [
    output("part-1", "{near_misses}\nid={k1}\n{json_watermark("w2")}"),
    output("part-2", "id={k2}\n"),
  ]
  expected = failed([
    "early {k1} window w1, at part-1:5:4, and no watermark closes its window",
    "FAIL: 2 committed (1 clean, 0 duplicated, 0 missing, 1 early), 0 uncommitted, 2 files read",
  ])
  expect_audit(log_of([k1], w2: [k2]), files, expected, model.Options { watermark: json_form })
}

test "keys on a watermark record count, apart from uncommitted ones in its name" with scenarios {
  text = "{k1} closed=w1\r\nid={k2}\r\n{k3} closed=run-{k4}\r\nclosed=w2 {k5}\r\n"
  expected = failed([
    "early {k1} window w1, at part-1:1:1, before the watermark at part-1:1",
    "uncommitted {k3} at part-1:3:1",
    "uncommitted {k5} at part-1:4:11",
    "FAIL: 2 committed (1 clean, 0 duplicated, 0 missing, 1 early), 2 uncommitted, 1 file read",
  ])
  options = model.Options { watermark: `closed={name}` }
  expect_audit(log_of([k1, k2]), [output("part-1", text)], expected, options)
}

test "an uncommitted key is listed if even one digit is outside the window's name" with scenarios {
  with_passing_job(() => {
    write_file("log", "")
    write_file("out/part-1", "")
    write_file("out/part-2", "<{k1}>")
    expect run_command(`--watermark '<{name}>' log out`).exit_code == 0

    form = each(`<7{name}>`, `<{name}9>`)
    expect run_command("--watermark '{form}' log out").stdout.lines()[0]
      == "uncommitted {k1} at part-2:1:2"
  })
}

test "a form can begin with a dash, and match a line that isn't UTF-8" with scenarios {
  with_passing_job(() => {
    write_file("out/part-1", concat(["--end:w1;", [u8(0xff)], "\n{k1}\n--end:w2;"]))
    expect run_command(`--watermark '--end:{name};' log out`) == passed(keys: 2, files: 2)

    // A window has to be UTF-8, so this isn't a watermark record.
    write_file("out/part-3", concat(["--end:", [u8(0xff)], "{k3};"]))
    expect run_command(`--watermark '--end:{name};' log out`).stdout.lines()[0]
      == "uncommitted {k3} at part-3:1:8"
  })
}

test "a bad form, or an option that's given twice, gives no verdict" with scenarios {
  option = each("--watermark", "--partition")
  value =
    each(`'WATERMARK {name}*'`, `'*{name}'`, "''", `'part-{name}-' ` + option + ` 'task={name}/'`)
  with_passing_job(() => {
    result = run_command("{option} {value} log out")
    expect has_no_verdict(result) and result.stderr.contains(option)
  })
}

test "a partition's files are one stream, even with others between them" with scenarios {
  event = `{"type":"event","window":"w1","id":"`
  files = [
    output("_SUCCESS", ""),
    output("hour=1/part-2-0", "{json_watermark("w1")}{event}{k1}\"}\n"),
    output("hour=1/part-10-0", json_watermark("w1") + json_watermark("w2")),
    output("hour=2/part-2-1", "{json_watermark("w2")}{event.replace("w1", "w2")}{k3}\"}\n"),
    output("hour=2/part-10-1", "{event}{k2}\"}\n"),
  ]
  expected = passed(keys: 3, files: 5, partitions: [
    "partition 2: 2 files, 2 clean, 0 early",
    "partition 10: 2 files, 1 clean, 0 early",
    "no partition: 1 file, 0 clean, 0 early",
  ])
  options = model.Options { watermark: json_form, partition: by_task }
  expect_audit(log_of([k1, k2], w2: [k3]), files, expected, options)
}

test "only early keys are judged by partition" with scenarios {
  stranger = "3a8d5e7f10c24b96a7d1e0f4c2b85967"
  files = [
    output("part-0-0", "WATERMARK w1\nid={k1}\nid={k4}\n"),
    output("part-1-0", "id={k2}\n"),
    output("part-1-1", "WATERMARK w1\nid={k4}\nWATERMARK w1\n"),
    output("part-01-2", "id={k3}\nid={stranger}\n"),
  ]
  expected = failed([
    "duplicated {k4} window w1, at part-0-0:3:4 and part-1-1:2:4",
    "missing {k5} window w1",
    "early {k2} window w1, at part-1-0:1:4, before the watermark at part-1-1:1",
    "early {k3} window w1, at part-01-2:1:4, and no watermark closes its window in partition 01",
    "uncommitted {stranger} at part-01-2:2:4",
    "partition 0: 1 file, 1 clean, 0 early",
    "partition 1: 2 files, 0 clean, 1 early",
    "partition 01: 1 file, 0 clean, 1 early",
    "FAIL: 5 committed (1 clean, 1 duplicated, 1 missing, 2 early), 1 uncommitted, 4 files read",
  ])
  expect_audit(log_of([k1, k2, k3, k4, k5]), files, expected, model.Options { partition: by_task })
}

test "a file that doesn't match is a stream by itself" with scenarios {
  files = [
    output("backfill-1", "WATERMARK w1\nid={k1}\n"),
    output("backfill-2", "id={k2}\n"),
    output("east/day/1", "WATERMARK w1\n"),
    output("east/day/2", "id={k3}\n"),
  ]
  expected = failed([
    "early {k2} window w1, at backfill-2:1:4, and no watermark closes its window in that file",
    "partition east: 2 files, 1 clean, 0 early",
    "no partition: 2 files, 1 clean, 1 early",
    "FAIL: 3 committed (2 clean, 0 duplicated, 0 missing, 1 early), 0 uncommitted, 4 files read",
  ])
  options = model.Options { partition: `{name}/` }
  expect_audit(log_of([k1, k2, k3]), files, expected, options)
}

table SampleTask | text: Str {
  first          | "part-3-"
  padded         | "part-03-"
  tenth          | "part-10-"
  unmatched      | "backfill-"
}

// Unlike a Piece, each event has a key of its own, so that keys are clean or early.
type TaskRecord = event(SampleWindow) | watermark(SampleWindow)
type TaskRecords = List<TaskRecord> where it.size <= 6
type TaskFiles = List<(SampleTask, TaskRecords)> where it.size <= 8

test "a parallel job matches the model, and --partition clears no key" (job: TaskFiles)
    with scenarios {
  var commits = List<model.Commit>(), files = List<model.OutputFile>()
  for hour, (task, records) in job {
    var text = ""
    for record in records {
      match record {
        :event(window) => {
          key = commits.size.hex(32)
          commits.push(model.Commit { key, window: window.text })
          text.add("id={key}\n")
        }
        :watermark(window) => text.add(json_watermark(window.text))
      }
    }

    files.push(output("hour={hour}/{task.text}{hour}", text))
  }

  whole = model.Options { watermark: json_form }
  apart = model.Options { ..whole, partition: by_task }
  options = each(whole, apart)
  expect_audit(log_text(commits), files, model.audit(commits, files, options), options)

  before = model.audit(commits, files, whole).stdout
  after = model.audit(commits, files, apart).stdout
  for commit in commits {
    if before.contains("early {commit.key}") { expect after.contains("early {commit.key}") }
  }
}

const trace_1 = "4bf92f3577b34da6a3ce929d0e0e4736"
const trace_2 = "0af7651916cd43dd8448eb211c80319c"
const digest = "d41d8cd98f00b204e9800998ecf8427e"

test "a job with trace ids passes with --ignore-after, and fails without it" with scenarios {
  log = log_of([k1, k2])
  first = """
    \{"type":"watermark","trace":"{trace_1}","window":"w1"}
    \{"id":"{k1}","trace":"{trace_1}"}
    """
  second = """
    \{"type":"watermark","window":"w1"}
    \{"trace":"{trace_2}","id":"{k2}"}
    """
  files = [output("part-0-0", "{first}\n"), output("part-1-0", "{second}\n")]
  with_option = passed(keys: 2, files: 2, partitions: [
    "partition 0: 1 file, 1 clean, 0 early",
    "partition 1: 1 file, 1 clean, 0 early",
  ])
  options = model.Options { watermark: json_form, partition: by_task, ignore_after: [`"trace":"`] }
  expect_audit(log, files, with_option, options)

  without_it = failed([
    "uncommitted {trace_1} at part-0-0:1:30 and part-0-0:2:51",
    "uncommitted {trace_2} at part-1-0:2:11",
    "FAIL: 2 committed (2 clean, 0 duplicated, 0 missing, 0 early), 2 uncommitted, 2 files read",
  ])
  expect_audit(log, files, without_it, model.Options { watermark: json_form })
}

test "--ignore-after can be repeated, and its text can begin with a dash" with scenarios {
  record = "trace={trace_1} id={k1} trace={trace_2.upper_ascii()} content-md5:{digest}"
  files = [output("part-1", "WATERMARK w1\n{record}\n")]
  options = ignoring(["trace=", "-md5:", "trace="])
  expect_audit(log_of([k1]), files, passed(keys: 1, files: 1), options)
}

test "an ignored id is listed with its other places alone, in their order" with scenarios {
  files = [
    output("part-1", "WATERMARK w1\ntrace={trace_1} id={k1}\ntrace={trace_1} id={k4}\n"),
    output("part-2", "id={trace_1} trace={trace_1}\ntrace={k4}\nid={trace_1}\n"),
  ]
  expected = failed([
    "uncommitted {k4} at part-1:3:43",
    "uncommitted {trace_1} at part-2:1:4 and part-2:3:4",
    "FAIL: 1 committed (1 clean, 0 duplicated, 0 missing, 0 early), 2 uncommitted, 2 files read",
  ])
  expect_audit(log_of([k1]), files, expected, ignoring(["trace="]))
}

test "an id is ignored only straight after the exact text, on the same line" with scenarios {
  records = "Trace={trace_1}\ntrace= {trace_2}\ntrace=\n{digest}\nspan={k4}\ns*={k4}\n"
  files = [output("part-1", "WATERMARK w1\nid={k1}\n{records}")]
  expected = failed([
    "uncommitted {trace_1} at part-1:3:7",
    "uncommitted {trace_2} at part-1:4:8",
    "uncommitted {digest} at part-1:6:1",
    "uncommitted {k4} at part-1:7:6",
    "FAIL: 1 committed (1 clean, 0 duplicated, 0 missing, 0 early), 4 uncommitted, 1 file read",
  ])
  expect_audit(log_of([k1]), files, expected, ignoring(["trace=", "s*="]))

  // Nor does it help to take in the line break, a placeholder or the id's own first digit.
  near_miss = each("trace=\n", `{name}=`, "Trace=4")
  expect_audit(log_of([k1]), files, expected, ignoring(["trace=", "s*=", near_miss]))
}

test "the other findings keep their places among ignored ids" with scenarios {
  text = """
    trace={trace_1} id={k3}
    WATERMARK w1
    trace={trace_2} id={k1}
    trace={digest} id={k1}
    trace={k4} id={k5}
    """
  expected = failed([
    "duplicated {k1} window w1, at part-1:3:43 and part-1:4:43",
    "missing {k2} window w1",
    "early {k3} window w1, at part-1:1:43, before the watermark at part-1:2",
    "FAIL: 4 committed (1 clean, 1 duplicated, 1 missing, 1 early), 0 uncommitted, 1 file read",
  ])
  files = [output("part-1", "{text}\n")]
  expect_audit(log_of([k1, k2, k3, k5]), files, expected, ignoring(["trace="]))
}

test "a watermark whose window holds an ignored id still closes it" with scenarios {
  files = [output("part-1", "WATERMARK run={k4}\nrun={k4} id={k1}\n")]
  expect_audit("{k1} run={k4}\n", files, passed(keys: 1, files: 1), ignoring(["run="]))
}

test "--ignore-after can't hide a committed key that's replayed or early" with scenarios {
  text = """
    trace={k2} trace={k3}
    WATERMARK w1
    id={k1} trace={k1}
    id={k2} trace={k4}
    """
  expected = failed([
    "duplicated {k1} window w1, at part-1:3:4 and part-1:3:43",
    "duplicated {k2} window w1, at part-1:1:7 and part-1:4:4",
    "early {k3} window w1, at part-1:1:46, before the watermark at part-1:2",
    "FAIL: 4 committed (1 clean, 2 duplicated, 0 missing, 1 early), 0 uncommitted, 1 file read",
  ])
  expect_audit(log_of([k1, k2, k3, k4]), [output("part-1", text)], expected, ignoring(["trace="]))
}

test "an empty text to ignore after gives no verdict" with scenarios {
  options = each("--ignore-after ''", "--ignore-after=", "--ignore-after trace= --ignore-after ''")
  with_passing_job(() => {
    result = run_command("{options} log out")
    expect has_no_verdict(result) and result.stderr.contains("--ignore-after")
  })
}

// One label ends another, and two differ only in case.
table SampleLabel | text: Str {
  id              | "id="
  trace           | "trace="
  upper           | "TRACE="
  longer          | "retrace="
  spaced          | "trace= "
  starred         | "t*="
}

type Fields = List<(SampleLabel, SampleKey)> where it.size <= 4
type LabeledRecords = List<Fields> where it.size <= 6
type SampleLabels = List<SampleLabel> where it.size <= 3

// Unlike a Piece, each id here is a whole run, so that many are ignored and many are listed.
test "labeled ids match the model, and --ignore-after changes only uncommitted findings" (
  records: LabeledRecords,
  ignored: SampleLabels,
) with scenarios {
  var lines =
    records.map(fields => fields.map(((label, key)) => "{label.text}{key.text}").join(" "))
  lines.insert(lines.size / 2, "WATERMARK w1")
  files = [output("part-1", lines.join("\n"))]
  commits = commits_to("w1", [SampleKey.plain.text, SampleKey.zeros.text])
  options = ignoring(ignored.map(label => copy label.text))
  expected = model.audit(commits, files, options)
  expect_audit(log_text(commits), files, expected, options)

  before = model.audit(commits, files).stdout.lines()
  for line in before[..before.size - 1] {
    if not line.starts_with("uncommitted") { expect expected.stdout.lines().has(line) }
  }
}
