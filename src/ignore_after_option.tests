// The command with --ignore-after.
import server/scenarios
import ./helpers {
  by_task, commits_to, expect_audit, failed, ignoring, json_form, k1, k2, k3, k4, k5, log_of,
  log_text, output, passed,
}
import ./model
import ./samples { SampleKey }

const trace_1 = "4bf92f3577b34da6a3ce929d0e0e4736"
const trace_2 = "0af7651916cd43dd8448eb211c80319c"
const digest = "d41d8cd98f00b204e9800998ecf8427e"

test "a job with trace ids passes with --ignore-after, and fails without it" with scenarios {
  log = log_of([k1, k2])
  first = """
    \{"type":"watermark","trace":"{trace_1}","window":"w1"}
    \{"id":"{k1}","trace":"{trace_1}"}
    """
  second = """
    \{"type":"watermark","window":"w1"}
    \{"trace":"{trace_2}","id":"{k2}"}
    """
  files = [output("part-0-0", "{first}\n"), output("part-1-0", "{second}\n")]
  with_option = passed(keys: 2, files: 2, partitions: [
    "partition 0: 1 file, 1 clean, 0 early",
    "partition 1: 1 file, 1 clean, 0 early",
  ])
  options = model.Options { watermark: json_form, partition: by_task, ignore_after: [`"trace":"`] }
  expect_audit(log, files, with_option, options)

  without_it = failed([
    "uncommitted {trace_1} at part-0-0:1:30 and part-0-0:2:51",
    "uncommitted {trace_2} at part-1-0:2:11",
    "FAIL: 2 committed (2 clean, 0 duplicated, 0 missing, 0 early), 2 uncommitted, 2 files read",
  ])
  expect_audit(log, files, without_it, model.Options { watermark: json_form })
}

test "--ignore-after can be repeated, and its text can begin with a dash" with scenarios {
  record = "trace={trace_1} id={k1} trace={trace_2.upper_ascii()} content-md5:{digest}"
  files = [output("part-1", "WATERMARK w1\n{record}\n")]
  options = ignoring(["trace=", "-md5:", "trace="])
  expect_audit(log_of([k1]), files, passed(keys: 1, files: 1), options)
}

test "an ignored id is listed with its other places alone, in their order" with scenarios {
  files = [
    output("part-1", "WATERMARK w1\ntrace={trace_1} id={k1}\ntrace={trace_1} id={k4}\n"),
    output("part-2", "id={trace_1} trace={trace_1}\ntrace={k4}\nid={trace_1}\n"),
  ]
  expected = failed([
    "uncommitted {k4} at part-1:3:43",
    "uncommitted {trace_1} at part-2:1:4 and part-2:3:4",
    "FAIL: 1 committed (1 clean, 0 duplicated, 0 missing, 0 early), 2 uncommitted, 2 files read",
  ])
  expect_audit(log_of([k1]), files, expected, ignoring(["trace="]))
}

test "an id is ignored only straight after the exact text, on the same line" with scenarios {
  records = "Trace={trace_1}\ntrace= {trace_2}\ntrace=\n{digest}\nspan={k4}\ns*={k4}\n"
  files = [output("part-1", "WATERMARK w1\nid={k1}\n{records}")]
  expected = failed([
    "uncommitted {trace_1} at part-1:3:7",
    "uncommitted {trace_2} at part-1:4:8",
    "uncommitted {digest} at part-1:6:1",
    "uncommitted {k4} at part-1:7:6",
    "FAIL: 1 committed (1 clean, 0 duplicated, 0 missing, 0 early), 4 uncommitted, 1 file read",
  ])
  expect_audit(log_of([k1]), files, expected, ignoring(["trace=", "s*="]))

  // Nor does it help to take in the line break, a placeholder or the id's own first digit.
  near_miss = each("trace=\n", `{name}=`, "Trace=4")
  expect_audit(log_of([k1]), files, expected, ignoring(["trace=", "s*=", near_miss]))
}

test "the other findings keep their places among ignored ids" with scenarios {
  text = """
    trace={trace_1} id={k3}
    WATERMARK w1
    trace={trace_2} id={k1}
    trace={digest} id={k1}
    trace={k4} id={k5}
    """
  expected = failed([
    "duplicated {k1} window w1, at part-1:3:43 and part-1:4:43",
    "missing {k2} window w1",
    "early {k3} window w1, at part-1:1:43, before the watermark at part-1:2",
    "FAIL: 4 committed (1 clean, 1 duplicated, 1 missing, 1 early), 0 uncommitted, 1 file read",
  ])
  files = [output("part-1", "{text}\n")]
  expect_audit(log_of([k1, k2, k3, k5]), files, expected, ignoring(["trace="]))
}

test "a watermark whose window holds an ignored id still closes it" with scenarios {
  files = [output("part-1", "WATERMARK run={k4}\nrun={k4} id={k1}\n")]
  expect_audit("{k1} run={k4}\n", files, passed(keys: 1, files: 1), ignoring(["run="]))
}

test "--ignore-after can't hide a committed key that's replayed or early" with scenarios {
  text = """
    trace={k2} trace={k3}
    WATERMARK w1
    id={k1} trace={k1}
    id={k2} trace={k4}
    """
  expected = failed([
    "duplicated {k1} window w1, at part-1:3:4 and part-1:3:43",
    "duplicated {k2} window w1, at part-1:1:7 and part-1:4:4",
    "early {k3} window w1, at part-1:1:46, before the watermark at part-1:2",
    "FAIL: 4 committed (1 clean, 2 duplicated, 0 missing, 1 early), 0 uncommitted, 1 file read",
  ])
  expect_audit(log_of([k1, k2, k3, k4]), [output("part-1", text)], expected, ignoring(["trace="]))
}

// One label ends another, and two differ only in case.
table SampleLabel | text: Str {
  id              | "id="
  trace           | "trace="
  upper           | "TRACE="
  longer          | "retrace="
  spaced          | "trace= "
  starred         | "t*="
}

type Fields = List<(SampleLabel, SampleKey)> where it.size <= 4
type LabeledRecords = List<Fields> where it.size <= 6
type SampleLabels = List<SampleLabel> where it.size <= 3

// Unlike a Piece, each id here is a whole run, so that many are ignored and many are listed.
test "labeled ids match the model, and --ignore-after changes only uncommitted findings" (
  records: LabeledRecords,
  ignored: SampleLabels,
) with scenarios {
  var lines =
    records.map(fields => fields.map(((label, key)) => "{label.text}{key.text}").join(" "))
  lines.insert(lines.size / 2, "WATERMARK w1")
  files = [output("part-1", lines.join("\n"))]
  commits = commits_to("w1", [SampleKey.plain.text, SampleKey.zeros.text])
  options = ignoring(ignored.map(label => copy label.text))
  expected = model.audit(commits, files, options)
  expect_audit(log_text(commits), files, expected, options)

  before = model.audit(commits, files).stdout.lines()
  for line in before[..before.size - 1] {
    if not line.starts_with("uncommitted") { expect expected.stdout.lines().has(line) }
  }
}
