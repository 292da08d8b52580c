// These tests run the real main on a simulated machine.
import system { FakeDisk }
import server/scenarios { CommandResult, run_command, start_command, write_file }

const a = "0123456789abcdef0123456789abcdef"
const b = "fedcba9876543210fedcba9876543210"

// The machine starts with a commit log and outputs that pass.
fn with_tool(scene: fn()) {
  log = "{a} w1\n{b} w2\n"
  first = "WATERMARK w1\r\nid={a}\r\nWATERMARK w2"
  files = [("log", log.bytes), ("out/part-1", first.bytes), ("out/part-2", b.bytes)]
  scenarios.run(main, autostart: false, files: files, scene)
}

fn passed(files: Int) -> CommandResult {
  CommandResult {
    stdout: "PASS: 2 committed (2 clean, 0 duplicated, 0 missing, 0 early), 0 uncommitted, {files} files read\n",
  }
}

fn refused(message: Str) -> CommandResult {
  CommandResult { exit_code: 2, stderr: "audit-once: {message}\n" }
}

test "a watermark covers the files after it" with scenarios {
  with_tool(() => { expect run_command("log out") == passed(2) })
}

test "part-10 is read after part-9" with scenarios {
  with_tool(() => {
    write_file("out/part-1", "")
    write_file("out/part-2", "")
    write_file("out/part-9", "WATERMARK w1\nWATERMARK w2\n")
    write_file("out/part-10", "{a} {b}")
    expect run_command("log out") == passed(4)
  })
}

test "a replay is found, even in a hidden subfolder" with scenarios {
  with_tool(() => {
    write_file("out/.retry/part-1", "again {a}")
    expect run_command("log out") == CommandResult {
      exit_code: 1,
      stdout: "duplicated {a} window w1, at .retry/part-1:1:7 and part-1:2:4\n"
        + "FAIL: 2 committed (1 clean, 1 duplicated, 0 missing, 0 early), 0 uncommitted, 3 files read\n",
    }
  })
}

test "a commit log inside the folder isn't read as output" with scenarios {
  with_tool(() => {
    write_file("out/log", "{a} w1\n{b} w2\n")
    expect run_command("out/log out") == passed(2)
  })
}

test "input that can't be used gives no verdict" with scenarios {
  with_tool(() => {
    expect run_command("x out") == refused("\"x\": no such file or folder")
    expect run_command("log x") == refused("\"x\": no such file or folder")
    expect run_command("log").exit_code == 2

    write_file("log", "{a} w1\n\n{b[1..]} w2\n")
    expect run_command("log out")
      == refused("line 3 of the commit log: the key isn't 32 hex digits")
  })
}

test "a folder that can't be listed in full gives no verdict" with scenarios {
  with_tool(() => {
    write_file("out/part-3", a)
    scenarios.main_host().edit_disk((edit disk) => { disk.denied = ["out/part-3"] })
    expect run_command("log out") == refused("\"out\": access is denied")
  })
}

test "a failed read isn't taken for the end of a file"
    with Fs, Disk, FileInfo, FileControl = FakeDisk.new() {
  Fs.files["out/part-1"] = copy a.bytes
  files = outputs.list("out", "log")
  Disk.read_at_yielding.answer_next(:failed(:denied))
  expect scan_files(CommitLog.new(), files) fails io.Error { reason: :denied, .. }
}

test "a report that nobody receives isn't a pass" with scenarios {
  with_tool(() => {
    process = start_command("log out")
    process.close_output()
    expect process.wait_for_exit(1m) == 2
  })
}

// The pieces that generated outputs are made of. They're joined with nothing between them, so keys
// touch, overlap and form by accident.
table Piece      | text: Str {
  plain_key      | "0123456789abcdef0123456789abcde0"
  upper_key      | "0123456789ABCDEF0123456789ABCDE0"
  periodic_key   | "abababababababababababababababab"
  period         | "ab"
  half_of_zeros  | "0000000000000000"
  stranger       | " 99999999999999999999999999999999 "
  space          | " "
  line_break     | "\n"
  watermark_1    | "\nWATERMARK w1\n"
  watermark_2    | "\nWATERMARK w2\n"
  open_watermark | "\nWATERMARK "
}

const commits: List<(Str, Str)> = [
  (Piece.plain_key.text, "w1"),
  (Piece.periodic_key.text, "w2"),
  ("00000000000000000000000000000000", "w1"),
]

// The model follows the spec's words, tries every position, and calls none of the program's code.
fn model_group(key: Str, window: Str, output: Str) -> Str {
  var positions = List<Int>(), closed_at: Int? = none, offset = 0
  for line in output.split('\n') {
    for at in 0..line.size {
      if line[at..].lower_ascii().starts_with(key) { positions.push(offset + at) }
    }

    if closed_at is none and line.words().list() == ["WATERMARK", window] { closed_at = offset }
    offset += line.size + 1
  }

  if positions.is_empty() { return "missing" }
  if positions.any(one => positions.any(other => other >= one + 32)) { return "duplicated" }
  if closed_at is some(at) and positions.all(position => position > at) { "clean" } else { "early" }
}

fn model_uncommitted(output: Str) -> List<Text> {
  var found = List<Text>()
  for line in output.lines() {
    if line.words().list() is ["WATERMARK", _] { continue }
    var only_hex = ""
    for c in line.lower_ascii().bytes {
      only_hex.push(if c is '0'..='9' | 'a'..='f' { c } else { ' ' })
    }

    for word in only_hex.words() {
      if word.size == 32 and not commits.any(((key, _)) => key == word) { found.push_unique(word) }
    }
  }

  found
}

test "the findings, the counts and the exit code match a plain model" (
  first: List<Piece>,
  second: List<Piece>,
) with scenarios {
  texts = [first, second].map(pieces => pieces.map(piece => piece.text).join(""))
  output = texts.join("\n")
  var findings = List<Text>(), counts = List<Text>()
  for group in ["clean", "duplicated", "missing", "early"] {
    members = commits.filter(((key, window)) => model_group(key, window, output) == group)
    counts.push("{members.size} {group}")
    if group != "clean" { findings.append(members.map(((key, _)) => "{group} {key}")) }
  }

  uncommitted = model_uncommitted(output)
  findings.append(uncommitted.map(key => "uncommitted {key}"))
  (verdict, exit_code) = if findings.is_empty() { ("PASS", 0) } else { ("FAIL", 1) }

  with_tool(() => {
    write_file("log", commits.map(((key, window)) => "{key} {window}\n").join(""))
    write_file("out/part-1", texts[0])
    write_file("out/part-2", texts[1])
    actual = run_command("log out")
    lines = actual.stdout.lines()
    expect lines[..lines.size - 1].map(line => line.words().list()[..2].join(" ")) == findings
    expect lines.last()
      == "{verdict}: 3 committed ({counts.join(", ")}), {uncommitted.size} uncommitted, 2 files read"
    expect actual.exit_code == exit_code
  })
}
