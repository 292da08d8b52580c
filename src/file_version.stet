// Tells whether a file has changed between two looks at it.
import file_details
import io
import system { FileTime }
import unix

// `modified` can be set back, and a rename keeps it, but both of those move `changed` on. Two files
// can agree in size and both times, so it takes the inode to tell them apart. Some file systems
// change that for a file that nobody has touched, but a needless stop is better than a false pass.
pub data Version { device: Int, inode: Int, size: Int, modified: FileTime, changed: FileTime }

// Returns none unless the path leads to a regular file.
pub fn of(path: Path) -> Version? { version_in(try file_details.metadata(path, follow: true)) }

pub fn of_open(file: io.File) -> Version? { version_in(file_details.metadata_of(file)) }

fn version_in(file: unix.Metadata) -> Version? {
  if file.kind is not :file { return none }
  Version {
    device: file.device,
    inode: file.inode,
    size: file.size,
    modified: file.modified,
    changed: file.changed,
  }
}
