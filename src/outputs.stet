// Decides which files in the output folder are read, and in what order.
import io

const digits = ascii_set("0123456789")

pub data NotRegularFile { name: Text }

// Reading a link could count a file twice, and skipping it could hide a duplicate, so it's refused.
pub fn list(folder: Path, commit_log: Path) -> List<io.WalkEntry> {
  // Only folders and the commit log are left out.
  claim if succeeds {
    any io.walk(path, _, _) returned entries {
      path == folder
        and every entry in entries { result.has(entry) or is_let_off(entry, commit_log) }
    }
  }

  var files = List<io.WalkEntry>()
  entries = io.walk(folder, _ => true)
  for at, entry in entries {
    invariant every done in entries[..at] { files.has(done) or is_let_off(done, commit_log) }

    if entry.stat.kind is :folder { continue }
    if entry.stat.kind is not :file { fail NotRegularFile { name: entry.name } }

    // Read as output, the commit log would add a copy of every key.
    if not io.is_same_file(entry.path, commit_log) { files.push(entry) }
  }

  files.sort_by(file => order_of(file.name))
  files
}

spec fn is_let_off(entry: io.WalkEntry, commit_log: Path) -> Bool {
  entry.stat.kind is :folder
    or any io.is_same_file(one, other) returned true { one == entry.path and other == commit_log }
}

// Sorts paths folder by folder, with numbers by their value, so that part-9 comes before part-10.
// Names that differ only in leading zeros tie, and stay in the walk's order, which is by bytes.
fn order_of(path: [u8]) -> List<Int> {
  var order = List<Int>(), at = 0
  while at < path.size {
    end = path.skip(at, digits)
    if end == at {
      order.push(if path[at] == '/' { -1 } else { Int(path[at]) })
      at += 1
      continue
    }

    // A number can have any length, so it's compared by its length and then its digits.
    number = path[path.skip(at, "0")..end]
    order.extend([Int(u8('0')), number.size])
    for digit in number { order.push(Int(digit)) }
    at = end
  }

  order
}
