// Decides which stream each output file is in. A watermark closes its window in its own stream
// only.
import system
import ./forms { Form }

// Without --partition, the whole folder is one stream. With it, a file that doesn't match is a
// stream by itself, and is known by its position in the order of reading.
pub type Stream = whole_folder | partition(Text) | lone_file(Size)

pub fn Stream.partition_name(self) -> Text? {
  if self is :partition(name) { name } else { none }
}

// Returns each file's stream. `paths` are inside the folder, in the order of reading.
pub fn assign(paths: [Text], partition_form: Form?) -> List<Stream> {
  List.filled_by(paths.size, file => {
    form = partition_form else return :whole_folder
    name = partition_of(paths[file], form) else return :lone_file(file)
    :partition(name)
  })
}

fn partition_of(path: Str, form: Form) -> Text? {
  bytes = system.raw_name_bytes(path)
  name = try form.find_name(bytes)
  system.decode_file_name(bytes[name.start..name.end])
}
