// Decides which files in the output folder are read, and in what order.
import io
import system

const digits = ascii_set("0123456789")

pub data NotRegularFile { name: Text }
pub data FolderChanged {}

// Reading a link could count a file twice, and skipping it could hide a duplicate, so it's refused.
pub fn list(folder: Path, commit_log: Path) -> List<io.WalkEntry> {
  var files = List<io.WalkEntry>()
  for entry in io.walk(folder, _ => true) {
    if entry.stat.kind is :folder { continue }
    if entry.stat.kind is not :file { fail NotRegularFile { name: entry.name } }

    // Read as output, the commit log would add a copy of every key.
    if not io.is_same_file(entry.path, commit_log) { files.push(entry) }
  }

  files.sort_by(file => order_of(file.name))
  files
}

// Call this after reading the `listed` files. One that was added or rotated meanwhile hasn't been
// read, and could hide a duplicate.
pub fn check_unchanged(folder: Path, commit_log: Path, listed: [io.WalkEntry]) {
  if versions_of(list(folder, commit_log)) != versions_of(listed) { fail FolderChanged {} }
}

// This leaves out the inode, which some file systems change for a file that nobody has touched.
fn versions_of(files: [io.WalkEntry]) -> List<(Text, Int, system.FileTime)> {
  files.map(file => (file.name, file.stat.size, file.stat.modified))
}

// Sorts paths folder by folder, with numbers by their value, so that part-9 comes before part-10.
// Names that differ only in leading zeros tie, and stay in the walk's order, which is by bytes.
fn order_of(path: [u8]) -> List<Int> {
  var order = List<Int>(), at = 0
  while at < path.size {
    end = path.skip(at, digits)
    if end == at {
      order.push(if path[at] == '/' { -1 } else { Int(path[at]) })
      at += 1
      continue
    }

    // A number can have any length, so it's compared by its length and then its digits.
    number = path[path.skip(at, "0")..end]
    order.extend([Int(u8('0')), number.size])
    for digit in number { order.push(Int(digit)) }
    at = end
  }

  order
}
