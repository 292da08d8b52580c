// audit-once COMMIT_LOG OUTPUT_FOLDER
import cli
import io
import ./audit { Audit }
import ./commit_log { CommitLog }
import ./encoding
import ./file_version
import ./key_search
import ./keys { Key }
import ./outputs
import ./report

const exit_passed: u8 = 0
const exit_failed: u8 = 1
const exit_no_verdict: u8 = 2

// Checks that each committed key was written exactly once, after its window's watermark.
//
// The commit log has a line "KEY WINDOW" for each key, which is 32 hex digits. In the output files,
// a line "WATERMARK WINDOW" closes a window. Exits with 0 if all is well, 1 if a key is duplicated,
// missing, early or uncommitted, and 2 if the audit couldn't be done.
data Options {
  commit_log: cli.File,     // the committed keys and their windows
  output_folder: cli.File,  // the files that the pipeline wrote
}

Options is cli.Cli { commit_log as "COMMIT_LOG", output_folder as "OUTPUT_FOLDER" }

data BadCommit { line: Int, problem: commit_log.Problem }
data CommitLogChanged {}

fn read_commit_log(path: Path) -> CommitLog {
  // A line that's refused or can't be read isn't passed over.
  claim if succeeds {
    any io.reader(opened) returned _ { opened == path }
  }

  claim if succeeds {
    io.Reader.each_line returned _ and CommitLog.add_line never failed
  }

  var log = CommitLog.new(), number = 0
  io.reader(path).each_line(line => {
    number += 1
    log.add_line(line) catch problem { fail BadCommit { line: number, problem } }
  })

  log
}

fn scan_files(log: CommitLog, files: [io.WalkEntry]) -> Audit {
  claim if succeeds {
    every key: Key { result.ledger.window_of(key) == log.window_of.get(key) }
  }

  // Every file is opened and read once, without an error or a change.
  claim if succeeds {
    every entry in files {
      any io.open(path) returned _ { path == entry.path }
    }
  }

  claim if succeeds {
    io.File.each_line.calls.size == files.size and result.files_read == files.size
  }

  claim if succeeds { io.File.fail_if_changed.calls.size == files.size }
  claim if succeeds {
    io.File.each_line never failed and io.File.fail_if_changed never failed
  }

  // None is in an encoding that's known to hide its keys. Each is checked under its own name.
  claim if succeeds {
    every entry in files {
      any io.open(path) returned opened {
        path == entry.path and any encoding.check_searchable(file, name) returned _ {
          identical(file, opened) and name == entry.name
        }
      }
    }
  }

  claim if succeeds {
    encoding.check_searchable.calls.size == files.size and encoding.check_searchable never failed
  }

  var progress = Audit.new(log)
  for entry in files {
    file = io.open(entry.path)
    encoding.check_searchable(file, entry.name)
    file.fail_if_changed(() => file.each_line(line => progress.add_line(line)))
    progress.end_file()
  }

  progress
}

// Prints the report, and returns whether the audit passed.
fn run_audit(log_path: Path, folder: Path) -> Bool {
  // All that's printed is the report of the scan, and the result is that scan's verdict.
  claim if succeeds {
    any scan_files returned scan {
      result == scan.ledger.passes() and any report.render(ledger, _) returned text {
        identical(ledger, scan.ledger) and io.printed() == text.bytes
      }
    }
  }

  // The scan is of this commit log and of all this folder's files, which are checked afterward.
  claim before scan_files(log, files) {
    (any read_commit_log(path) returned commits { path == log_path and identical(commits, log) })
      and any outputs.list(path, _) returned listed { path == folder and identical(listed, files) }
  }

  claim before scan_files { outputs.versions_of returned _ }
  claim before outputs.check_unchanged(path, _, expected) {
    path == folder and any scan_files(_, files) returned _ {
      any outputs.versions_of(listed) returned versions {
        identical(files, listed) and identical(versions, expected)
      }
    }
  }

  claim before io.write_stdout { outputs.check_unchanged returned _ }

  log_version = file_version.of(log_path)  // A pipe has none, and its bytes can't change.
  log = read_commit_log(log_path)
  files = outputs.list(folder, log_path)
  versions = outputs.versions_of(files)
  found = scan_files(log, files).ledger
  if file_version.of(log_path) != log_version { fail CommitLogChanged {} }
  outputs.check_unchanged(folder, log_path, versions)
  io.write_stdout(report.render(found, files.map(file => file.name)))
  found.passes()
}

fn main() -> u8 {
  claim every run_audit returned passed {
    result == if passed { 0 } else { 1 }
  }

  claim if run_audit failed _ { result == 2 }
  claim never uses Stdout except [run_audit, cli.read, cli.report]

  // A valid command line always leads to one audit, of the paths that it gives.
  claim cli.read<Options> called
  claim if cli.read<Options> returned _ { run_audit.calls.size == 1 }
  claim before run_audit(log_path, folder) {
    any cli.read<Options> returned options {
      log_path == options.commit_log.path() and folder == options.output_folder.path()
    }
  }

  options = cli.read<Options>("audit-once") catch e { return cli.report(e) }
  passed = run_audit(options.commit_log.path(), options.output_folder.path()) catch e {
    message: LogLine = match e {
      io.Error(error) => "{error}"
      BadCommit(bad) => "line {bad.line} of the commit log: {bad.problem.message}"
      CommitLogChanged(_) => "the commit log changed during the audit"
      outputs.NotRegularFile(entry) => "the output {entry.name} isn't a regular file"
      encoding.Unsearchable(file) => "the output {file.name} {file.encoding.message}"
      outputs.FolderChanged(_) => "the output folder changed during the audit"
      key_search.TooManyKeys(_) => "the commit log has too many keys to search for at once"
    }

    return io.report(exit_no_verdict, "audit-once: {message}")
  }

  if passed { exit_passed } else { exit_failed }
}
