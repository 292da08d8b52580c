// audit-once [--watermark FORM] [--partition FORM] [--ignore-after TEXT]... COMMIT_LOG FOLDER
import cli
import io
import system
import ./audit { Audit }
import ./changes { Baseline }
import ./commit_log { CommitLog }
import ./forms { Form }
import ./key_search
import ./keys { Key }
import ./markers { Markers }
import ./outputs
import ./refused_files
import ./report
import ./streams

const exit_passed: u8 = 0
const exit_failed: u8 = 1
const exit_no_verdict: u8 = 2

// Checks that each committed key was written exactly once, after its window's watermark.
//
// The commit log has a line "KEY WINDOW" for each key, which is 32 hex digits. In the output files,
// a line "WATERMARK WINDOW" closes a window. Exits with 0 if all is well, 1 if a key is duplicated,
// missing, early or uncommitted, and 2 if the audit couldn't be done.
//
// A FORM, such as '"type":"watermark"*"window":"{name}"', picks a one-word name out of some text.
// It has {name} once, and other text to look for. Before {name}, a * skips to the first place where
// the next piece is. The name ends where what follows {name} is first found, or else, if nothing
// follows, with the text. Case matters, and there are no escapes.
//
// The folder is read as one stream, unless there's --partition, as in --partition 'part-{name}-'.
// Then each partition is a stream, and so is each file that doesn't match. A watermark closes its
// window only in its own stream. The report has a line of counts for each partition.
//
// To keep other ids of 32 hex digits from being listed as uncommitted, give the text before them,
// as in --ignore-after '"trace":"', once for each field. A TEXT is plain text, case matters, and
// nothing may come between it and the id. A committed key still counts there.
data Options {
  commit_log: cli.File,  // the committed keys and their windows
  output_folder: cli.File,  // the files that the pipeline wrote
  watermark: cli.AnyText?,  // any line that matches closes the named window, in place of WATERMARK
  partition: cli.AnyText?,  // a file's path names its partition, which needs its own watermarks
  ignore_after: List<cli.AnyText>,  // an uncommitted id straight after TEXT isn't listed
}
  where watermark is none or form_of(watermark) is not none,
    "--watermark needs \{name} exactly once, no * after it, and something besides \{name} and *",
    partition is none or form_of(partition) is not none,
    "--partition needs \{name} exactly once, no * after it, and something besides \{name} and *",
    ignore_after.all(given => not given.text().is_empty()),
    "--ignore-after needs a TEXT that isn't empty"

Options is cli.Cli {
  commit_log as "COMMIT_LOG",
  output_folder as "OUTPUT_FOLDER",
  watermark as "--watermark FORM",
  partition as "--partition FORM",
  ignore_after as "--ignore-after TEXT"
}

// An AnyText may begin with a dash, as a form may.
fn form_of(option: cli.AnyText?) -> Form? {
  given = try option
  forms.parse(system.raw_name_bytes(given.text()))
}

fn markers_of(options: Options) -> Markers {
  Markers {
    watermark: form_of(options.watermark),
    ignore_after: options.ignore_after.map(given => system.raw_name_bytes(given.text())),
  }
}

data BadCommit { line: Int, problem: commit_log.Problem }

fn read_commit_log(file: io.File) -> CommitLog {
  // A line that's refused or can't be read isn't passed over.
  claim if succeeds {
    any io.File.reader(opened, _, _) returned _ { identical(opened, file) }
  }

  claim if succeeds {
    io.Reader.each_line returned _ and CommitLog.add_line never failed
  }

  var log = CommitLog.new(), number = 0
  file.reader().each_line(line => {
    number += 1
    log.add_line(line) catch problem { fail BadCommit { line: number, problem } }
  })

  log
}

fn scan_files(log: CommitLog, files: [io.WalkEntry], markers: Markers, partition: Form?) -> Audit {
  claim if succeeds { identical(result.scanner.markers, markers) }
  claim if succeeds {
    result.ledger.streams == streams.assign(files.map(file => file.name), partition)
  }

  claim if succeeds {
    every key: Key { result.ledger.window_of(key) == log.window_of.get(key) }
  }

  // Every file is opened and read once, without an error or a change.
  claim if succeeds {
    every entry in files {
      any io.open(path) returned _ { path == entry.path }
    }
  }

  claim if succeeds {
    io.File.each_line.calls.size == files.size and result.files_read == files.size
  }

  claim if succeeds { io.File.fail_if_changed.calls.size == files.size }
  claim if succeeds {
    io.File.each_line never failed and io.File.fail_if_changed never failed
  }

  // Each is the very file that was listed, wherever its path has led since.
  claim if succeeds {
    every entry in files {
      any io.open(path) returned opened {
        path == entry.path and any io.File.stat(file) returned stat {
          identical(file, opened) and stat == entry.stat
        }
      }
    }
  }

  // None is of a kind that's known to hide its keys. Each is checked under its own name.
  claim if succeeds {
    every entry in files {
      any io.open(path) returned opened {
        path == entry.path and any refused_files.check_searchable(file, name) returned _ {
          identical(file, opened) and name == entry.name
        }
      }
    }
  }

  claim if succeeds {
    refused_files.check_searchable.calls.size == files.size
      and refused_files.check_searchable never failed
  }

  // No line of a saved report is counted as output.
  claim before Audit.add_line(_, line) { not report.is_finding(line) }

  var progress = Audit.new(log, markers, streams.assign(files.map(file => file.name), partition))
  for entry in files {
    file = changes.open_listed(entry)
    refused_files.check_searchable(file, entry.name)
    changes.each_line(file, line => {
      refused_files.check_line(line, entry.name)
      progress.add_line(line)
    })

    progress.end_file()
  }

  progress
}

// Prints the report, and returns whether the audit passed.
fn run_audit(log_path: Path, folder: Path, markers: Markers, partition: Form?) -> Bool {
  // All that's printed is the report of the scan, and the result is that scan's verdict.
  claim if succeeds {
    any scan_files returned scan {
      result == scan.ledger.passes() and any report.render(ledger, _) returned text {
        identical(ledger, scan.ledger) and io.printed() == text.bytes
      }
    }
  }

  // The scan is of this commit log and of all this folder's files, which are checked afterward.
  claim before scan_files(log, files, _, _) {
    (any io.open(path) returned opened {
      path == log_path and any read_commit_log(file) returned commits {
        identical(file, opened) and identical(commits, log)
      }
    }) and any outputs.list(path, _) returned listed { path == folder and identical(listed, files) }
  }

  claim before scan_files(_, _, one, other) {
    identical(one, markers) and identical(other, partition)
  }

  // The baseline is taken before anything is read, and checked between the scan and the report.
  claim before read_commit_log { Baseline.new returned _ }
  claim before Baseline.check_unchanged(baseline) {
    baseline.folder == folder
      and (any Baseline.new returned taken { identical(taken, baseline) })
      and any scan_files(_, files, _, _) returned _ { identical(files, baseline.files) }
  }

  claim before io.write_stdout { Baseline.check_unchanged returned _ }

  log_file = io.open(log_path)
  baseline = Baseline.new(log_file, log_path, folder)
  log = read_commit_log(log_file)
  found = scan_files(log, baseline.files, markers, partition).ledger
  baseline.check_unchanged()
  io.write_stdout(report.render(found, baseline.files.map(file => file.name)))
  found.passes()
}

fn main() -> u8 {
  claim every run_audit returned passed {
    result == if passed { 0 } else { 1 }
  }

  claim if run_audit failed _ { result == 2 }
  claim never uses Stdout except [run_audit, cli.read, cli.report]

  // A valid command line always leads to one audit, of the paths, forms and texts that it gives.
  claim cli.read<Options> called
  claim if cli.read<Options> returned _ { run_audit.calls.size == 1 }
  claim before run_audit(log_path, folder, markers, partition) {
    any cli.read<Options> returned options {
      log_path == options.commit_log.path()
        and folder == options.output_folder.path()
        and identical(markers.watermark, form_of(options.watermark))
        and markers.ignore_after
          == options.ignore_after.map(given => system.raw_name_bytes(given.text()))
        and identical(partition, form_of(options.partition))
    }
  }

  options = cli.read<Options>("audit-once", reject_repeats: true) catch e { return cli.report(e) }
  passed = run_audit(
    options.commit_log.path(),
    options.output_folder.path(),
    markers_of(options),
    form_of(options.partition),
  ) catch e {
    message: LogLine = match e {
      io.Error(error) => "{error}"
      BadCommit(bad) => "line {bad.line} of the commit log: {bad.problem.message}"
      changes.Changed(input) => input.message
      outputs.NotRegularFile(entry) => "the output {entry.name} isn't a regular file"
      refused_files.RefusedFile(file) => "the output {file.name} {file.kind.message}"
      key_search.TooManyKeys(_) => "the commit log has too many keys to search for at once"
    }

    return io.report(exit_no_verdict, "audit-once: {message}")
  }

  if passed { exit_passed } else { exit_failed }
}
