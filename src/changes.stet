// Stops the audit if its inputs change, so that a verdict is about the files that it began with.
// That takes four steps, which have to come in this order.
//
// 1. `Baseline.new` notes the version of the commit log and of each output file. It comes before
//    anything is read, since even the commit log can take long, and an earlier change isn't seen.
// 2. `open_listed` catches a path that no longer leads to the file as it was listed. Only this
//    catches a folder or a link that's swapped out for the read, and is back by step 4.
// 3. `each_line` catches a write to a file while its lines are read, and names that file. It
//    takes the file as it finds it, so it relies on step 2 for what came before.
// 4. `Baseline.check_unchanged` catches a change to the commit log, a file that's added, removed
//    or renamed, and one that's written after its read or has its modification time set back. It
//    comes after the last read, since a later change isn't seen, and before the report is printed.
import file_details
import io
import system { FileTime }
import unix
import ./outputs

pub table Changed | message: LogLine {
  commit_log      | "the commit log changed during the audit"
  output_folder   | "the output folder changed during the audit"
}

// `modified` can be set back, and a rename keeps it, but both of those move `changed` on. Two files
// can agree in size and both times, so it takes the inode to tell them apart. Some file systems
// change that for a file that nobody has touched, but a needless stop is better than a false pass.
data Version { device: Int, inode: Int, size: Int, modified: FileTime, changed: FileTime }

// The inputs as they were when the audit began.
pub type Baseline {
  log_path: Path,
  log_version: Version?,  // A pipe has none, and its bytes can't change.
  pub readonly folder: Path,
  pub readonly files: List<io.WalkEntry>,  // In the order of reading.
  file_versions: List<(Text, Version?)>,
}

// The commit log's version comes from the open file that will be read, since its path may lead to
// another by now.
pub fn Baseline.new(log_file: io.File, log_path: Path, folder: Path) -> Baseline {
  // It has the files of this folder's listing, and the versions of just those.
  claim if succeeds {
    result.folder == folder and any outputs.list(path, _) returned listed {
      path == folder and identical(listed, result.files)
    }
  }

  claim if succeeds {
    any versions_of(files) returned versions {
      identical(files, result.files) and identical(versions, result.file_versions)
    }
  }

  log_version = version_in(file_details.metadata_of(log_file))
  files = outputs.list(folder, log_path)
  file_versions = versions_of(files)
  Baseline { log_path, log_version, folder, files, file_versions }
}

pub fn open_listed(entry: io.WalkEntry) -> io.File {
  file = io.open(entry.path)
  if file.stat() != entry.stat { fail Changed.output_folder }
  file
}

pub fn each_line<E>(file: io.File, handle: fn([u8]) fails E | io.Error) {
  file.fail_if_changed(() => file.each_line(handle))
}

pub fn Baseline.check_unchanged(self) {
  if version_at(@log_path) != @log_version { fail Changed.commit_log }
  if versions_of(outputs.list(@folder, @log_path)) != @file_versions { fail Changed.output_folder }
}

fn versions_of(files: [io.WalkEntry]) -> List<(Text, Version?)> {
  files.map(file => (file.name, version_at(file.path)))
}

// Returns none unless the path leads to a regular file.
fn version_at(path: Path) -> Version? { version_in(try file_details.metadata(path, follow: true)) }

fn version_in(file: unix.Metadata) -> Version? {
  if file.kind is not :file { return none }
  Version {
    device: file.device,
    inode: file.inode,
    size: file.size,
    modified: file.modified,
    changed: file.changed,
  }
}
