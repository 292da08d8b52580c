// A slow, plain audit for the tests to compare the command with. It follows the words of SPEC.md
// and NOTES.md, tries every position, and calls none of the program's code.
import codec
import server/scenarios { CommandResult }

pub data Commit { key: Text, window: Text }
pub data OutputFile { name: Text, text: Text }
pub data Options { watermark: Text? = none, partition: Text? = none, ignore_after: List<Text> = [] }

// `offset` counts from the start of all the output, and `name` is `file:line`. `window` is the one
// that the line closes, in the stream of `file`.
data Line { offset: Int, name: Text, text: Text, window: Name?, file: Source }

// `path` is below the folder.
data Source { path: Text, is_partitioned: Bool, partition: Text? }

// `name` is `file:line:column`.
data Position { offset: Int, name: Text, file: Source }

// Each key is lowercase and is committed once. The files are in the order that they have to be
// read.
pub fn audit(
  commits: [Commit],
  files: [OutputFile],
  options: Options = Options {},
) -> CommandResult {
  lines = lines_of(files, options)
  var findings = "", counts = List<Text>()
  for group in ["clean", "duplicated", "missing", "early"] {
    members = commits.filter(commit => group_of(commit, lines) == group)
    counts.push("{members.size} {group}")
    if group == "clean" { continue }
    for commit in members {
      findings.add("{group} {commit.key} window {commit.window}{evidence(group, commit, lines)}\n")
    }
  }

  uncommitted = uncommitted_in(lines, commits, options.ignore_after)
  for key, positions in uncommitted { findings.add("uncommitted {key} {describe(positions)}\n") }

  (verdict, exit_code) = if findings.is_empty() { ("PASS", 0) } else { ("FAIL", 1) }
  noun = if files.size == 1 { "file" } else { "files" }
  CommandResult {
    exit_code,
    stdout: "{findings}{partition_lines(commits, files, lines, options)}{verdict}: {commits.size} committed ({counts.join(", ")}), "
      + "{uncommitted.size} uncommitted, {files.size} {noun} read\n",
  }
}

fn partition_lines(
  commits: [Commit],
  files: [OutputFile],
  lines: [Line],
  options: Options,
) -> Text {
  if options.partition is none { return "" }
  of_files = files.map(file => source_of(file, options).partition)
  var partitions = List<Text?>(), text = ""
  for partition in of_files {
    if partition is not none { partitions.push_unique(partition) }
  }

  if of_files.has(none) { partitions.push(none) }
  for partition in partitions {
    text.add(if partition is some(name) { "partition {name}: " } else { "no partition: " })
    file_count = of_files.count(other => other == partition)
    text.add(if file_count == 1 { "1 file" } else { "{file_count} files" })
    printed_here = commits.filter(
      commit => positions_of(commit.key, lines)
        .any(position => position.file.partition == partition)
    )
    for group in ["clean", "early"] {
      text.add(", {printed_here.count(commit => group_of(commit, lines) == group)} {group}")
    }

    text.add("\n")
  }

  text
}

// Whether the file is Parquet, Avro, ORC or framed Snappy, or is named as compressed. A folder that
// has one gets no audit. `path` is below the folder.
pub fn is_packed(path: Str, contents: [u8]) -> Bool {
  if ["PAR1", "Obj", "ORC"].any(letters => contents.starts_with(letters)) {
    for at, byte in contents {
      if at < 8 and byte < 0x20 and not "\t\n\r".has(byte) { return true }
    }
  }

  if codec.hex(contents).starts_with("ff060000{codec.hex("sNaPpY")}") { return true }

  own_name = path.split('/').last() else panic("a path has a last part")
  own_name.cut_last('.') is (_, some(extension))
    and extension.upper_ascii() is "SNAPPY" | "DEFLATE" | "BR" | "LZO"
}

// Whether the line begins as a finding does. A folder that has one gets no audit.
pub fn is_finding(line: [u8]) -> Bool {
  [label, key, word, _, ..] = line.split(' ').list() else return false
  codec.from_hex(key.utf8_lossy()) is some(bytes)
    and bytes.size == 16
    and codec.hex(bytes).bytes == key
    and "{label.utf8_lossy()} {word.utf8_lossy()}" is "duplicated window" | "missing window"
      | "early window" | "uncommitted at"
}

pub fn is_form(form: Str) -> Bool {
  form.split_text(`{name}`) is [before, after]
    and not after.has('*')
    and "{before}{after}".replace("*", "") != ""
}

// `at` is where the name starts in the text that it was picked out of.
pub data Name { at: Int, text: Text }

pub fn name_in(form: Str, text: Str) -> Name? {
  [before, after] = form.split_text(`{name}`) else panic("the form is valid")
  var at = 0
  for piece in before.split('*') {
    while not text.bytes[at..].starts_with(piece) {
      if at == text.size { return none }
      at += 1
    }

    at += piece.size
  }

  var name = text[at..]
  if after != "" {
    (first, some(_)) = name.cut_text(after) else return none
    name = first
  }

  if name.words().list() == [name] { Name { at, text: name } } else { none }
}

fn lines_of(files: [OutputFile], options: Options) -> List<Line> {
  var lines = List<Line>(), offset = 0
  for file in files {
    source = source_of(file, options)
    for index, text in file.text.replace("\r\n", "\n").split('\n').list() {
      window = window_closed_by(text, options)
      lines.push(Line { offset, name: "{file.name}:{index + 1}", text, window, file: source })
      offset += text.size + 1
    }
  }

  lines
}

fn source_of(file: OutputFile, options: Options) -> Source {
  partition = if options.partition is some(form) { name_in(form, file.name)?.text } else { none }
  Source { path: file.name, is_partitioned: options.partition is not none, partition }
}

fn Source.shares_stream(self, other: Source) -> Bool {
  not @is_partitioned
    or @path == other.path
    or (@partition is not none and @partition == other.partition)
}

fn window_closed_by(line: Str, options: Options) -> Name? {
  if options.watermark is some(form) { return name_in(form, line) }
  ["WATERMARK", window] = line.words().list() else return none
  Name { at: line.trim_end().size - window.size, text: window }
}

fn Line.position(self, at: Int) -> Position {
  Position { offset: @offset + at, name: "{@name}:{at + 1}", file: @file }
}

fn positions_of(key: Str, lines: [Line]) -> List<Position> {
  var positions = List<Position>()
  for line in lines {
    lower = line.text.bytes.lower_ascii()
    for at in 0..lower.size {
      if lower[at..].starts_with(key) { positions.push(line.position(at)) }
    }
  }

  positions
}

fn watermark_of(window: Str, file: Source, lines: [Line]) -> Line? {
  lines.first_where(
    line => line.window is some(name) and name.text == window and line.file.shares_stream(file)
  )
}

fn group_of(commit: Commit, lines: [Line]) -> Str {
  positions = positions_of(commit.key, lines)
  offsets = positions.map(position => position.offset)
  if offsets.is_empty() { return "missing" }
  if offsets.any(one => offsets.any(other => other >= one + 32)) { return "duplicated" }
  watermark = watermark_of(commit.window, positions[0].file, lines) else return "early"
  closed_at = watermark.offset + watermark.text.size
  if offsets.all(offset => offset > closed_at) { "clean" } else { "early" }
}

fn evidence(group: Str, commit: Commit, lines: [Line]) -> Text {
  if group == "missing" { return "" }
  places = describe(positions_of(commit.key, lines))
  if group == "duplicated" { return ", {places}" }
  file = positions_of(commit.key, lines)[0].file
  scope: Text = if file.partition is some(name) {
    " in partition {name}"
  } else if file.is_partitioned {
    " in that file"
  } else {
    ""
  }

  match watermark_of(commit.window, file, lines) {
    some(watermark) => ", {places}, before the watermark at {watermark.name}"
    none => ", {places}, and no watermark closes its window{scope}"
  }
}

// A position that overlaps the copy before it isn't another copy.
fn describe(positions: [Position]) -> Text {
  var copies = List<Text>(), free_from = 0
  for position in positions {
    if position.offset < free_from { continue }
    copies.push(position.name)
    free_from = position.offset + 32
  }

  more = if copies.size > 2 { " and {copies.size - 2} more" } else { "" }
  "at {copies.first_items(2).join(" and ")}{more}"
}

// The offset that follows each place in the line where one of the texts is found.
fn ends_of(texts: [Text], line: [u8]) -> Set<Int> {
  var ends = Set<Int>()
  for text in texts {
    for at in 0..line.size {
      if line[at..].starts_with(text) { ends.add(at + text.size) }
    }
  }

  ends
}

fn uncommitted_in(
  lines: [Line],
  commits: [Commit],
  ignore_after: [Text],
) -> Map<Text, List<Position>> {
  var found = Map<Text, List<Position>>()
  for line in lines {
    var only_hex = ""
    for c in line.text.lower_ascii().bytes {
      only_hex.push(if c is '0'..='9' | 'a'..='f' { c } else { ' ' })
    }

    ignored = ends_of(ignore_after, line.text)
    var at = 0
    for run in only_hex.split(' ') {
      is_in_name = line.window is some(name) and name.at <= at <= name.at + name.text.size - 32
      if run.size == 32
          and not is_in_name
          and not ignored.has(at)
          and not commits.any(commit => commit.key == run) {
        found.get_or_insert(run, []).push(line.position(at))
      }

      at += run.size + 1
    }
  }

  found
}
