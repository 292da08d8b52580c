// The text of an audit's result: a line for each key that's wrong, and then a summary.
import printf
import ./keys { Key }
import ./ledger { Ledger }
import ./tally { Copies, Group, Place }

// `files` has the names of the output files, in the order that they were read.
pub fn render(ledger: Ledger, files: [Text]) -> Text {
  var text = ""
  for group in [Group.duplicated, Group.missing, Group.early] {
    for key in ledger.keys_in(group) {
      window = printf.replace_control_chars(ledger.committed[key].window)
      text.add("{group.name} {keys.to_hex(key)} window {window}{evidence(ledger, key, files)}\n")
    }
  }

  for key, seen in ledger.uncommitted {
    copies = seen.copies else panic("an uncommitted key has been seen")
    text.add("uncommitted {keys.to_hex(key)} {describe_copies(copies, files)}\n")
  }

  text + summary(ledger, files.size)
}

fn evidence(ledger: Ledger, key: Key, files: [Text]) -> Text {
  commit = ledger.committed[key]
  copies = commit.tally.copies else return ""
  seen = describe_copies(copies, files)
  if commit.tally.group() is not :early { return ", {seen}" }
  watermark =
    ledger.watermarks.get(commit.window) else return ", {seen}, and no watermark closes its window"
  ", {seen}, before the watermark at {describe_line(watermark, files)}"
}

fn describe_copies(copies: Copies, files: [Text]) -> Text {
  first = describe_place(copies.first, files)
  second = copies.second else return "at {first}"
  more = if copies.count > 2 { " and {copies.count - 2} more" } else { "" }
  "at {first} and {describe_place(second, files)}{more}"
}

fn describe_place(place: Place, files: [Text]) -> Text {
  "{describe_line(place, files)}:{place.column}"
}

fn describe_line(place: Place, files: [Text]) -> Text {
  "{printf.replace_control_chars(files[place.file])}:{place.line}"
}

fn summary(ledger: Ledger, file_count: Size) -> Text {
  verdict = if ledger.passes() { "PASS" } else { "FAIL" }
  groups = Group.all.map(group => "{ledger.keys_in(group).size} {group.name}").join(", ")
  "{verdict}: {ledger.committed.size} committed ({groups}), {ledger.uncommitted.size} uncommitted, "
    + "{file_count.with_noun("file")} read\n"
}
