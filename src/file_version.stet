// Tells whether a file has changed between two looks at it.
import file_details
import system { FileTime }

// `modified` can be set back, and a rename keeps it, but both of those move `changed` on. This
// leaves out the inode, which some file systems change for a file that nobody has touched.
pub data Version { size: Int, modified: FileTime, changed: FileTime }

// Returns none unless the path leads to a regular file.
pub fn of(path: Path) -> Version? {
  file = try file_details.metadata(path, follow: true)
  if file.kind is not :file { return none }
  Version { size: file.size, modified: file.modified, changed: file.changed }
}
