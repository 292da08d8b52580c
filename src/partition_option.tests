// The command with --partition. Which stream a path is in is in streams.tests.
import server/scenarios
import ./helpers {
  by_task, expect_audit, failed, json_form, json_watermark, k1, k2, k3, k4, k5, log_of, log_text,
  output, passed,
}
import ./model
import ./samples { SampleWindow }

test "a partition's files are one stream, even with others between them" with scenarios {
  event = `{"type":"event","window":"w1","id":"`
  files = [
    output("_SUCCESS", ""),
    output("hour=1/part-2-0", "{json_watermark("w1")}{event}{k1}\"}\n"),
    output("hour=1/part-10-0", json_watermark("w1") + json_watermark("w2")),
    output("hour=2/part-2-1", "{json_watermark("w2")}{event.replace("w1", "w2")}{k3}\"}\n"),
    output("hour=2/part-10-1", "{event}{k2}\"}\n"),
  ]
  expected = passed(keys: 3, files: 5, partitions: [
    "partition 2: 2 files, 2 clean, 0 early",
    "partition 10: 2 files, 1 clean, 0 early",
    "no partition: 1 file, 0 clean, 0 early",
  ])
  options = model.Options { watermark: json_form, partition: by_task }
  expect_audit(log_of([k1, k2], w2: [k3]), files, expected, options)
}

test "only early keys are judged by partition" with scenarios {
  stranger = "3a8d5e7f10c24b96a7d1e0f4c2b85967"
  files = [
    output("part-0-0", "WATERMARK w1\nid={k1}\nid={k4}\n"),
    output("part-1-0", "id={k2}\n"),
    output("part-1-1", "WATERMARK w1\nid={k4}\nWATERMARK w1\n"),
    output("part-01-2", "id={k3}\nid={stranger}\n"),
  ]
  expected = failed([
    "duplicated {k4} window w1, at part-0-0:3:4 and part-1-1:2:4",
    "missing {k5} window w1",
    "early {k2} window w1, at part-1-0:1:4, before the watermark at part-1-1:1",
    "early {k3} window w1, at part-01-2:1:4, and no watermark closes its window in partition 01",
    "uncommitted {stranger} at part-01-2:2:4",
    "partition 0: 1 file, 1 clean, 0 early",
    "partition 1: 2 files, 0 clean, 1 early",
    "partition 01: 1 file, 0 clean, 1 early",
    "FAIL: 5 committed (1 clean, 1 duplicated, 1 missing, 2 early), 1 uncommitted, 4 files read",
  ])
  expect_audit(log_of([k1, k2, k3, k4, k5]), files, expected, model.Options { partition: by_task })
}

test "a file that doesn't match is a stream by itself" with scenarios {
  files = [
    output("backfill-1", "WATERMARK w1\nid={k1}\n"),
    output("backfill-2", "id={k2}\n"),
    output("east/day/1", "WATERMARK w1\n"),
    output("east/day/2", "id={k3}\n"),
  ]
  expected = failed([
    "early {k2} window w1, at backfill-2:1:4, and no watermark closes its window in that file",
    "partition east: 2 files, 1 clean, 0 early",
    "no partition: 2 files, 1 clean, 1 early",
    "FAIL: 3 committed (2 clean, 0 duplicated, 0 missing, 1 early), 0 uncommitted, 4 files read",
  ])
  options = model.Options { partition: `{name}/` }
  expect_audit(log_of([k1, k2, k3]), files, expected, options)
}

table SampleTask | text: Str {
  first          | "part-3-"
  padded         | "part-03-"
  tenth          | "part-10-"
  unmatched      | "backfill-"
}

// Unlike a Piece, each event has a key of its own, so that keys are clean or early.
type TaskRecord = event(SampleWindow) | watermark(SampleWindow)
type TaskRecords = List<TaskRecord> where it.size <= 6
type TaskFiles = List<(SampleTask, TaskRecords)> where it.size <= 8

test "a parallel job matches the model, and --partition clears no key" (job: TaskFiles)
    with scenarios {
  var commits = List<model.Commit>(), files = List<model.OutputFile>()
  for hour, (task, records) in job {
    var text = ""
    for record in records {
      match record {
        :event(window) => {
          key = commits.size.hex(32)
          commits.push(model.Commit { key, window: window.text })
          text.add("id={key}\n")
        }
        :watermark(window) => text.add(json_watermark(window.text))
      }
    }

    files.push(output("hour={hour}/{task.text}{hour}", text))
  }

  whole = model.Options { watermark: json_form }
  apart = model.Options { ..whole, partition: by_task }
  options = each(whole, apart)
  expect_audit(log_text(commits), files, model.audit(commits, files, options), options)

  before = model.audit(commits, files, whole).stdout
  after = model.audit(commits, files, apart).stdout
  for commit in commits {
    if before.contains("early {commit.key}") { expect after.contains("early {commit.key}") }
  }
}
