// Decides which files in the output folder are read, and in what order.
import io

pub data NotRegularFile { name: Text }

// Reading a link could count a file twice, and skipping it could hide a duplicate, so it's refused.
pub fn list(folder: Path, commit_log: Path) -> List<io.WalkEntry> {
  var files = List<io.WalkEntry>()
  for entry in io.walk(folder, _ => true) {
    if entry.stat.kind is :folder { continue }
    if entry.stat.kind is not :file { fail NotRegularFile { name: entry.name } }

    // Read as output, the commit log would add a copy of every key.
    if not io.is_same_file(entry.path, commit_log) { files.push(entry) }
  }

  files
}
