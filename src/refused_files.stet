// Recognizes an output file that could make a wrong job pass, because a search wouldn't find its
// keys, or would find some that the job never wrote. A folder that has one gets no verdict.
import io
import ./report

const looks_packed: LogLine = "looks compressed or binary, so unpack it or convert it to text first"

pub table Kind        | message: LogLine {
  compressed          | "is compressed, so unpack it first"
  wide_text           | "is in UTF-16 or UTF-32, so convert it to UTF-8 first"
  binary_records      | looks_packed
  framed_snappy       | looks_packed
  named_as_compressed | looks_packed
  saved_report        | "has an audit's findings, so move the report out of the folder"
}

pub data RefusedFile { name: Text, kind: Kind }

const longest_signature = 10

// Files in these formats may have no signature.
const compressed_endings: List<Text> = [".snappy", ".deflate", ".br", ".lzo"]

// Refuses a file by its first bytes or its name. Such a file would seem to have no keys, and so
// could hide a duplicate.
pub fn check_searchable(file: io.File, name: Str) {
  var start = [u8(0); longest_signature]
  size = file.read_at(0, edit start)
  if unsearchable_kind(start[..size], name) is some(kind) { fail RefusedFile { name, kind } }
}

// Refuses a file by one of its lines. A finding names its key, so it would pass for that key's
// record.
pub fn check_line(line: [u8], name: Str) {
  claim succeeds == not report.is_finding(line)

  if report.is_finding(line) { fail RefusedFile { name, kind: :saved_report } }
}

// The first bytes come before the name, since they give the more exact message.
fn unsearchable_kind(start: [u8], name: Str) -> Kind? {
  if is_compressed(start) { return :compressed }
  if is_wide_text(start) { return :wide_text }
  if is_binary_records(start) { return :binary_records }
  if is_framed_snappy(start) { return :framed_snappy }
  if is_named_as_compressed(name) { return :named_as_compressed }
  none
}

fn is_compressed(start: [u8]) -> Bool {
  match start {
    [0x1f, 0x8b, ..] => true  // gzip
    [0x28, 0xb5, 0x2f, 0xfd, ..] => true  // zstd
    [0x04, 0x22, 0x4d, 0x18, ..] | [0x02, 0x21, 0x4c, 0x18, ..] => true  // lz4
    [0x50..=0x5f, 0x2a, 0x4d, 0x18, ..] => true  // a skippable frame of zstd or lz4
    [0xfd, '7', 'z', 'X', 'Z', 0, ..] => true  // xz
    ['B', 'Z', 'h', '1'..='9', '1', 'A', 'Y', '&', 'S', 'Y', ..] => true  // bzip2
    ['B', 'Z', 'h', '1'..='9', 0x17, 'r', 'E', '8', 'P', 0x90, ..] => true  // an empty bzip2 stream
    else => is_zip(start)
  }
}

// An archive with a size limit starts with a marker. Some tools change that to PK00 if there's only
// one piece, and text can begin with those letters, so it takes the record after them to tell.
fn is_zip(start: [u8]) -> Bool {
  match start.strip_prefix("PK00") else start {
    ['P', 'K', 3, 4, ..] => true                         // an entry
    ['P', 'K', 5, 6, ..] | ['P', 'K', 6, 6, ..] => true  // the end of an empty zip or zip64
    ['P', 'K', 7, 8, ..] => true                         // the marker
    else => false
  }
}

// Without a byte-order mark, it takes two ASCII characters to tell. Zeros alone say nothing, since
// a crash can leave them in a log.
fn is_wide_text(start: [u8]) -> Bool {
  match start {
    [0xff, 0xfe, ..] | [0xfe, 0xff, ..] | [0, 0, 0xfe, 0xff, ..] => true
    [a, 0, b, 0, ..] if are_nonzero_ascii(a, b) => true
    [0, a, 0, b, ..] if are_nonzero_ascii(a, b) => true
    [a, 0, 0, 0, b, 0, 0, 0, ..] if are_nonzero_ascii(a, b) => true
    [0, 0, 0, a, 0, 0, 0, b, ..] if are_nonzero_ascii(a, b) => true
    else => false
  }
}

// Control characters count, since a colored log starts with one.
fn are_nonzero_ascii(a: u8, b: u8) -> Bool { [a, b].all(byte => byte is 1..=0x7f) }

// Text can begin with the letters of Parquet, Avro or ORC, so it takes a control byte to tell.
fn is_binary_records(start: [u8]) -> Bool {
  match start {
    ['P', 'A', 'R', '1', ..] | ['O', 'b', 'j', ..] | ['O', 'R', 'C', ..] =>
      start.first_items(8).any(byte => byte < 0x20 and byte is not '\t' | '\n' | '\r')
    else => false
  }
}

fn is_framed_snappy(start: [u8]) -> Bool {
  start is [0xff, 6, 0, 0, 's', 'N', 'a', 'P', 'p', 'Y', ..]
}

fn is_named_as_compressed(name: Str) -> Bool {
  lower = name.lower_ascii()
  compressed_endings.any(ending => lower.ends_with(ending))
}
