// Reads the commit log and the output files, and hands on each of their lines.
import io
import ./audit { Audit }
import ./changes
import ./commit_log { CommitLog }
import ./forms { Form }
import ./keys { Key }
import ./markers { Markers }
import ./refused_files
import ./report
import ./streams

pub data BadCommit { line: Int, problem: commit_log.Problem }

pub fn read_commit_log(file: io.File) -> CommitLog {
  // A line that's refused or can't be read isn't passed over.
  claim if succeeds {
    any io.File.reader(opened, _, _) returned _ { identical(opened, file) }
  }

  claim if succeeds {
    io.Reader.each_line returned _ and CommitLog.add_line never failed
  }

  var log = CommitLog.new(), number = 0
  file.reader().each_line(line => {
    number += 1
    log.add_line(line) catch problem { fail BadCommit { line: number, problem } }
  })

  log
}

// The file that was opened for the entry is the very one that was listed, wherever its path has led
// since. It was checked under its own name, and isn't of a kind that's known to hide its keys.
spec fn is_opened_and_checked(entry: io.WalkEntry) -> Bool {
  any io.open(path) returned opened {
    path == entry.path
      and (any io.File.stat(file) returned stat { identical(file, opened) and stat == entry.stat })
      and any refused_files.check_searchable(file, name) returned _ {
        identical(file, opened) and name == entry.name
      }
  }
}

pub fn scan_files(
  log: CommitLog,
  files: [io.WalkEntry],
  markers: Markers,
  partition: Form?,
) -> Audit {
  // The audit is of these commits, with these options.
  claim if succeeds {
    identical(result.scanner.markers, markers)
      and result.ledger.streams == streams.assign(files.map(file => file.name), partition)
      and every key: Key { result.ledger.window_of(key) == log.window_of.get(key) }
  }

  // Every file is checked and read once.
  claim if succeeds {
    every entry in files { is_opened_and_checked(entry) }
  }

  claim if succeeds {
    refused_files.check_searchable.calls.size == files.size
      and io.File.fail_if_changed.calls.size == files.size
      and io.File.each_line.calls.size == files.size
      and result.files_read == files.size
  }

  // No refusal, change or failed read is passed over.
  claim if succeeds {
    refused_files.check_searchable never failed
      and io.File.fail_if_changed never failed
      and io.File.each_line never failed
  }

  // No line of a saved report is counted as output.
  claim before Audit.add_line(_, line) { not report.is_finding(line) }

  var progress = Audit.new(log, markers, streams.assign(files.map(file => file.name), partition))
  for entry in files {
    file = changes.open_listed(entry)
    refused_files.check_searchable(file, entry.name)
    changes.each_line(file, line => {
      refused_files.check_line(line, entry.name)
      progress.add_line(line)
    })

    progress.end_file()
  }

  progress
}
