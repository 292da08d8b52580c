// audit-once [--watermark FORM] [--partition FORM] [--ignore-after TEXT]... COMMIT_LOG FOLDER
import cli
import io
import system
import ./changes { Baseline }
import ./forms { Form }
import ./key_search
import ./markers { Markers }
import ./outputs
import ./reading
import ./refused_files
import ./report

const exit_passed: u8 = 0
const exit_failed: u8 = 1
const exit_no_verdict: u8 = 2

// Checks that each committed key was written exactly once, after its window's watermark.
//
// The commit log has a line "KEY WINDOW" for each key, which is 32 hex digits. In the output files,
// a line "WATERMARK WINDOW" closes a window. Exits with 0 if all is well, 1 if a key is duplicated,
// missing, early or uncommitted, and 2 if the audit couldn't be done.
//
// A FORM, such as '"type":"watermark"*"window":"{name}"', picks a one-word name out of some text.
// It has {name} once, and other text to look for. Before {name}, a * skips to the first place where
// the next piece is. The name ends where what follows {name} is first found, or else, if nothing
// follows, with the text. Case matters, and there are no escapes.
//
// The folder is read as one stream, unless there's --partition, as in --partition 'part-{name}-'.
// Then each partition is a stream, and so is each file that doesn't match. A watermark closes its
// window only in its own stream. The report has a line of counts for each partition.
//
// To keep other ids of 32 hex digits from being listed as uncommitted, give the text before them,
// as in --ignore-after '"trace":"', once for each field. A TEXT is plain text, case matters, and
// nothing may come between it and the id. A committed key still counts there.
data Options {
  commit_log: cli.File,  // the committed keys and their windows
  output_folder: cli.File,  // the files that the pipeline wrote
  watermark: cli.AnyText?,  // any line that matches closes the named window, in place of WATERMARK
  partition: cli.AnyText?,  // a file's path names its partition, which needs its own watermarks
  ignore_after: List<cli.AnyText>,  // an uncommitted id straight after TEXT isn't listed
}
  where watermark is none or form_of(watermark) is not none,
    "--watermark needs \{name} exactly once, no * after it, and something besides \{name} and *",
    partition is none or form_of(partition) is not none,
    "--partition needs \{name} exactly once, no * after it, and something besides \{name} and *",
    ignore_after.all(given => not given.text().is_empty()),
    "--ignore-after needs a TEXT that isn't empty"

Options is cli.Cli {
  commit_log as "COMMIT_LOG",
  output_folder as "OUTPUT_FOLDER",
  watermark as "--watermark FORM",
  partition as "--partition FORM",
  ignore_after as "--ignore-after TEXT"
}

// An AnyText may begin with a dash, as a form may.
fn form_of(option: cli.AnyText?) -> Form? {
  given = try option
  forms.parse(system.raw_name_bytes(given.text()))
}

fn markers_of(options: Options) -> Markers {
  Markers {
    watermark: form_of(options.watermark),
    ignore_after: options.ignore_after.map(given => system.raw_name_bytes(given.text())),
  }
}

// Prints the report, and returns whether the audit passed.
fn run_audit(log_path: Path, folder: Path, markers: Markers, partition: Form?) -> Bool {
  // All that's printed is the report of the scan, and the result is that scan's verdict.
  claim if succeeds {
    any reading.scan_files returned scan {
      result == scan.ledger.passes() and any report.render(ledger, _) returned text {
        identical(ledger, scan.ledger) and io.printed() == text.bytes
      }
    }
  }

  // The scan is of this commit log and of all this folder's files, which are checked afterward.
  claim before reading.scan_files(log, files, _, _) {
    (any io.open(path) returned opened {
      path == log_path and any reading.read_commit_log(file) returned commits {
        identical(file, opened) and identical(commits, log)
      }
    }) and any outputs.list(path, _) returned listed { path == folder and identical(listed, files) }
  }

  claim before reading.scan_files(_, _, one, other) {
    identical(one, markers) and identical(other, partition)
  }

  // The baseline is taken before anything is read, and checked between the scan and the report.
  claim before reading.read_commit_log { Baseline.new returned _ }
  claim before Baseline.check_unchanged(baseline) {
    baseline.folder == folder
      and (any Baseline.new returned taken { identical(taken, baseline) })
      and any reading.scan_files(_, files, _, _) returned _ { identical(files, baseline.files) }
  }

  claim before io.write_stdout { Baseline.check_unchanged returned _ }

  log_file = io.open(log_path)
  baseline = Baseline.new(log_file, log_path, folder)
  log = reading.read_commit_log(log_file)
  found = reading.scan_files(log, baseline.files, markers, partition).ledger
  baseline.check_unchanged()
  io.write_stdout(report.render(found, baseline.files.map(file => file.name)))
  found.passes()
}

fn main() -> u8 {
  claim every run_audit returned passed {
    result == if passed { 0 } else { 1 }
  }

  claim if run_audit failed _ { result == 2 }
  claim never uses Stdout except [run_audit, cli.read, cli.report]

  // A valid command line always leads to one audit, of the paths, forms and texts that it gives.
  claim cli.read<Options> called
  claim if cli.read<Options> returned _ { run_audit.calls.size == 1 }
  claim before run_audit(log_path, folder, markers, partition) {
    any cli.read<Options> returned options {
      log_path == options.commit_log.path()
        and folder == options.output_folder.path()
        and identical(markers.watermark, form_of(options.watermark))
        and markers.ignore_after
          == options.ignore_after.map(given => system.raw_name_bytes(given.text()))
        and identical(partition, form_of(options.partition))
    }
  }

  options = cli.read<Options>("audit-once", reject_repeats: true) catch e { return cli.report(e) }
  passed = run_audit(
    options.commit_log.path(),
    options.output_folder.path(),
    markers_of(options),
    form_of(options.partition),
  ) catch e {
    message: LogLine = match e {
      io.Error(error) => "{error}"
      reading.BadCommit(bad) => "line {bad.line} of the commit log: {bad.problem.message}"
      changes.Changed(input) => input.message
      outputs.NotRegularFile(entry) => "the output {entry.name} isn't a regular file"
      refused_files.RefusedFile(file) => "the output {file.name} {file.kind.message}"
      key_search.TooManyKeys(_) => "the commit log has too many keys to search for at once"
    }

    return io.report(exit_no_verdict, "audit-once: {message}")
  }

  if passed { exit_passed } else { exit_failed }
}
