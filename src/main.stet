// audit-once COMMIT_LOG OUTPUT_FOLDER
import cli
import io
import ./audit { Audit }
import ./commit_log { CommitLog }
import ./key_search
import ./outputs
import ./report

const exit_passed: u8 = 0
const exit_failed: u8 = 1
const exit_no_verdict: u8 = 2

// Checks that each committed key was written exactly once, after its window's watermark.
//
// The commit log has a line "KEY WINDOW" for each key, which is 32 hex digits. In the output files,
// a line "WATERMARK WINDOW" closes a window. Exits with 0 if all is well, 1 if a key is duplicated,
// missing, early or uncommitted, and 2 if the audit couldn't be done.
data Options {
  commit_log: cli.File,     // the committed keys and their windows
  output_folder: cli.File,  // the files that the pipeline wrote
}

Options is cli.Cli { commit_log as "COMMIT_LOG", output_folder as "OUTPUT_FOLDER" }

data BadCommit { line: Int, problem: commit_log.Problem }

fn read_commit_log(path: Path) -> CommitLog {
  var log = CommitLog.new(), number = 0
  io.reader(path).each_line(line => {
    number += 1
    log.add_line(line) catch problem { fail BadCommit { line: number, problem } }
  })

  log
}

fn scan_files(log: CommitLog, files: [io.WalkEntry]) -> Audit {
  var progress = Audit.new(log)
  for entry in files {
    file = io.open(entry.path)
    file.fail_if_changed(() => file.each_line(line => progress.add_line(line)))
    progress.end_file()
  }

  progress
}

// Prints the report, and returns whether the audit passed.
fn run_audit(log_path: Path, folder: Path) -> Bool {
  log = read_commit_log(log_path)
  files = outputs.list(folder, log_path)
  found = scan_files(log, files).ledger
  outputs.check_unchanged(folder, log_path, files)
  io.write_stdout(report.render(found, files.map(file => file.name)))
  found.passes()
}

fn main() -> u8 {
  options = cli.read<Options>("audit-once") catch e { return cli.report(e) }
  passed = run_audit(options.commit_log.path(), options.output_folder.path()) catch e {
    message: LogLine = match e {
      io.Error(error) => "{error}"
      BadCommit(bad) => "line {bad.line} of the commit log: {bad.problem.message}"
      outputs.NotRegularFile(entry) => "the output {entry.name} isn't a regular file"
      outputs.FolderChanged(_) => "the output folder changed during the audit"
      key_search.TooManyKeys(_) => "the commit log has too many keys to search for at once"
    }

    return io.report(exit_no_verdict, "audit-once: {message}")
  }

  if passed { exit_passed } else { exit_failed }
}
