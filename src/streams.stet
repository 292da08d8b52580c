// Decides which stream each output file is in. A watermark closes its window in its own stream
// only.
import system
import ./forms { Form }

// Without --partition, the whole folder is one stream. With it, a file that doesn't match is a
// stream by itself, and is known by its position in the order of reading.
pub type Stream = whole_folder | partition(Text) | lone_file(Size)

pub fn Stream.partition_name(self) -> Text? {
  if self is :partition(name) { name } else { none }
}

// Returns each file's stream. `paths` are inside the folder, in the order of reading.
pub fn assign(paths: [Text], partition_form: Form?) -> List<Stream> {
  claim result.size == paths.size
  claim every file, stream in result {
    match partition_form {
      none => stream is :whole_folder
      some(form) => match partition_in_path(paths[file], form) {
        some(name) => stream == :partition(name)
        none => stream == :lone_file(file)
      }
    }
  }

  // The harm: another task's watermarks cover a file.
  claim if partition_form is some(form) {
    every i, one in paths {
      every j, other in paths {
        i == j
          or result[i] != result[j]
          or (partition_in_path(one, form) is some(name) and partition_in_path(other, form) == name)
      }
    }
  }

  List.filled_by(paths.size, file => {
    form = partition_form else return :whole_folder
    name = partition_in_path(paths[file], form) else return :lone_file(file)
    :partition(name)
  })
}

fn partition_in_path(path: Str, form: Form) -> Text? {
  claim match forms.name_in(form, system.raw_name_bytes(path)) {
    some((start, end)) => result is some(name)
      and name.bytes == system.escaped_name(system.raw_name_bytes(path)[start..end])
    none => result is none
  }

  bytes = system.raw_name_bytes(path)
  name = try form.find_name(bytes)
  system.decode_file_name(bytes[name.start..name.end])
}
