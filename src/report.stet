// The text of an audit's result: a line for each key that's wrong, one for each partition, and
// then a summary.
import printf
import ./keys { Key }
import ./ledger { Ledger }
import ./partitions { Row }
import ./streams { Stream }
import ./tally { Copies, Group, Place }

// The line begins with the label and the key.
spec fn lists(line: [u8], label: [u8], key: Key) -> Bool {
  line.starts_with(label + [' ']) and keys.is_written_at(key, line, label.size + 1)
}

// The labels and keys that have to be listed, in order.
spec fn findings(ledger: Ledger) -> [(Str, Key)] {
  claim result.is_empty() == ledger.passes()

  ledger.keys_in(:duplicated).map(key => ("duplicated", key))
    + ledger.keys_in(:missing).map(key => ("missing", key))
    + ledger.keys_in(:early).map(key => ("early", key))
    + ledger.uncommitted.keys().map(key => ("uncommitted", key))
}

// Whether the line begins as one of a report's findings does.
pub fn is_finding(line: [u8]) -> Bool {
  has_key_between(line, "duplicated ", " window ")
    or has_key_between(line, "missing ", " window ")
    or has_key_between(line, "early ", " window ")
    or has_key_between(line, "uncommitted ", " at ")
}

fn has_key_between(line: [u8], before: [u8], after: [u8]) -> Bool {
  end = before.size + keys.digit_count
  end <= line.size
    and line.starts_with(before)
    and line[before.size..end].all(byte => byte is '0'..='9' | 'a'..='f')
    and line[end..].starts_with(after)
}

// `files` has the names of the output files, in the order that they were read.
pub fn render(ledger: Ledger, files: [Text]) -> Text {
  claim result.bytes == lines(ledger, files).flat_map(line => line.bytes + ['\n'])

  var text = ""
  for line in lines(ledger, files) { text.add("{line}\n") }
  text
}

fn lines(ledger: Ledger, files: [Text]) -> List<Text> {
  // There's a line for each finding and each partition, then the summary, and nothing else.
  claim result.size == findings(ledger).size + partitions.rows(ledger).size + 1
  claim every i, (label, key) in findings(ledger) { lists(result[i], label, key) }
  claim every i, row in partitions.rows(ledger) {
    result[findings(ledger).size + i] == partition_line(row)
  }

  claim result.last() == summary(ledger, files.size)

  // The harms: a pass with a finding, a failure without one, or a name that forges a line.
  claim (result.size == partitions.rows(ledger).size + 1) == ledger.passes()
  claim every line in result { not line.has('\n') }

  // Nor can a failed report get past a later audit, if it's saved among the output.
  claim ledger.passes() or is_finding(result[0])

  ledger.keys_in(:duplicated).map(key => committed_line(ledger, key, files))
    + ledger.keys_in(:missing).map(key => committed_line(ledger, key, files))
    + ledger.keys_in(:early).map(key => committed_line(ledger, key, files))
    + ledger.uncommitted.keys().map(key => uncommitted_line(ledger, key, files))
    + partitions.rows(ledger).map(row => partition_line(row))
    + [summary(ledger, files.size)]
}

fn committed_line(ledger: Ledger, key: Key, files: [Text]) -> Text {
  require ledger.committed.has(key)
  claim lists(result, ledger.committed[key].tally.group().name, key) and not result.has('\n')
  claim ledger.committed[key].tally.group() is :clean or is_finding(result)

  commit = ledger.committed[key]
  window = printf.replace_control_chars(commit.window)
  finding(commit.tally.group().name, key, "window {window}{evidence(ledger, key, files)}")
}

fn uncommitted_line(ledger: Ledger, key: Key, files: [Text]) -> Text {
  claim lists(result, "uncommitted", key) and not result.has('\n') and is_finding(result)

  copies = ledger.uncommitted[key].copies else panic("an uncommitted key has been seen")
  finding("uncommitted", key, describe_copies(copies, files))
}

fn finding(label: Str, key: Key, details: Str) -> Text {
  claim lists(result, label, key)
  claim result.has('\n') == (label.has('\n') or details.has('\n'))
  claim if label is "duplicated" | "missing" | "early" and details.starts_with("window ") {
    is_finding(result)
  }

  claim if label == "uncommitted" and details.starts_with("at ") { is_finding(result) }

  "{label} {keys.to_hex(key)} {details}"
}

fn evidence(ledger: Ledger, key: Key, files: [Text]) -> Text {
  claim not result.has('\n')

  commit = ledger.committed[key]
  copies = commit.tally.copies else return ""
  seen = describe_copies(copies, files)
  if commit.tally.group() is not :early { return ", {seen}" }
  stream = ledger.streams[copies.first.file]
  watermark = ledger.watermark(stream, commit.window)
    else return ", {seen}, and no watermark closes its window{describe_scope(stream)}"
  ", {seen}, before the watermark at {describe_line(watermark, files)}"
}

fn describe_scope(stream: Stream) -> Text {
  match stream {
    :whole_folder => ""
    :partition(name) => " in partition {printf.replace_control_chars(name)}"
    :lone_file(_) => " in that file"
  }
}

fn describe_copies(copies: Copies, files: [Text]) -> Text {
  claim result.starts_with("at ") and not result.has('\n')

  first = describe_place(copies.first, files)
  second = copies.second else return "at {first}"
  more = if copies.count > 2 { " and {copies.count - 2} more" } else { "" }
  "at {first} and {describe_place(second, files)}{more}"
}

fn describe_place(place: Place, files: [Text]) -> Text {
  "{describe_line(place, files)}:{place.column}"
}

fn describe_line(place: Place, files: [Text]) -> Text {
  "{printf.replace_control_chars(files[place.file])}:{place.line}"
}

fn partition_line(row: Row) -> Text {
  claim result.ends_with(
    ": {row.counts.files} {if row.counts.files == 1 { "file" } else { "files" }}, {row.counts.clean} clean, {row.counts.early} early"
  )
  claim not result.has('\n')

  label: Text = match row.partition {
    some(name) => "partition {printf.replace_control_chars(name)}"
    none => "no partition"
  }

  counts = row.counts
  "{label}: {describe_files(counts.files)}, {counts.clean} clean, {counts.early} early"
}

fn describe_files(count: Size) -> Text { "{count} {if count == 1 { "file" } else { "files" }}" }

fn summary(ledger: Ledger, file_count: Size) -> Text {
  claim result
    == "{if ledger.passes() { "PASS" } else { "FAIL" }}: {ledger.committed.size} committed ({ledger.keys_in(:clean).size} clean, {ledger.keys_in(:duplicated).size} duplicated, {ledger.keys_in(:missing).size} missing, {ledger.keys_in(:early).size} early), {ledger.uncommitted.size} uncommitted, {file_count} {if file_count == 1 { "file" } else { "files" }} read"
  claim not result.has('\n')

  verdict = if ledger.passes() { "PASS" } else { "FAIL" }
  groups = Group.all.map(group => "{ledger.keys_in(group).size} {group.name}").join(", ")
  "{verdict}: {ledger.committed.size} committed ({groups}), {ledger.uncommitted.size} uncommitted, "
    + "{describe_files(file_count)} read"
}
