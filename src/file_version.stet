// Tells whether a file has changed between two looks at it.
import file_details
import io
import system { FileTime }
import unix

// `modified` can be set back, and a rename keeps it, but both of those move `changed` on. This
// leaves out the inode, which some file systems change for a file that nobody has touched.
pub data Version { size: Int, modified: FileTime, changed: FileTime }

// Returns none unless the path leads to a regular file.
pub fn of(path: Path) -> Version? { version_in(try file_details.metadata(path, follow: true)) }

pub fn of_open(file: io.File) -> Version? { version_in(file_details.metadata_of(file)) }

fn version_in(file: unix.Metadata) -> Version? {
  if file.kind is not :file { return none }
  Version { size: file.size, modified: file.modified, changed: file.changed }
}
