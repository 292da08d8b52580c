// What the tests share to run the real main on a simulated machine, and to spell out its results.
import shlex
import server/scenarios { CommandResult, run_command, write_file }
import ./main
import ./model

pub const k1 = "7c4e1a90d2b64f35b8a07e6d5c4b3a29"
pub const k2 = "e5093b7ac1f8462d9b3a8c7d6e5f4012"
pub const k3 = "b81d06f4937a42c5ae5f1b2c3d4e6f70"
pub const k4 = "04d7f2c86e1b49a3857c9d0e1f2a3b4c"
pub const k5 = "9f2b6c1d8e3a47d0b5c4a1e7f6d30982"

// These are forms for --watermark and for --partition.
pub const json_form = `"type":"watermark"*"window":"{name}"`
pub const by_task = `part-{name}-`

pub fn json_watermark(window: Str) -> Text {
  `{"type":"watermark","at":905,"window":"` + "{window}\"}\n"
}

pub fn commits_to(window: Str, keys: [Str]) -> List<model.Commit> {
  keys.map(key => model.Commit { key, window })
}

pub fn log_text(commits: [model.Commit]) -> Text {
  commits.map(commit => "{commit.key} {commit.window}\n").join("")
}

// The text of a commit log that has these keys in the windows w1 and w2.
pub fn log_of(w1: [Str], w2: [Str] = []) -> Text {
  log_text(commits_to("w1", w1) + commits_to("w2", w2))
}

pub fn output(name: Str, text: Str) -> model.OutputFile { model.OutputFile { name, text } }

pub fn ignoring(texts: List<Text>) -> model.Options { model.Options { ignore_after: texts } }

// `partitions` has the lines that come before the summary.
pub fn passed(keys: Int, files: Int, partitions: [Text] = []) -> CommandResult {
  groups = "{keys} clean, 0 duplicated, 0 missing, 0 early"
  summary =
    "PASS: {keys} committed ({groups}), 0 uncommitted, {files.with_noun("file", "files")} read"
  CommandResult { stdout: (partitions + [summary]).join("\n") + "\n" }
}

pub fn failed(lines: [Text]) -> CommandResult {
  CommandResult { exit_code: 1, stdout: lines.join("\n") + "\n" }
}

pub fn refused(message: Str) -> CommandResult {
  CommandResult { exit_code: 2, stderr: "audit-once: {message}\n" }
}

pub fn has_no_verdict(result: CommandResult) -> Bool {
  result.exit_code == 2 and result.stdout == ""
}

// The machine starts with only these files.
pub fn with_files(files: [(Str, [u8])], scene: fn()) {
  scenarios.run(main.main, autostart: false, files: files, scene)
}

// The machine starts with two keys and two output files, so that the command `log out` passes.
pub fn with_passing_job(scene: fn()) {
  log = log_of([k1], w2: [k2])
  first = "WATERMARK w1\r\nid={k1}\r\nWATERMARK w2"
  with_files([("log", log.bytes), ("out/part-1", first.bytes), ("out/part-2", k2.bytes)], scene)
}

// Runs the command on a machine that has only this commit log and these output files.
pub fn expect_audit(
  log: Str,
  files: [model.OutputFile],
  expected: CommandResult,
  options: model.Options = model.Options {},
) {
  var arguments: List<Text> = ["log", "out"]
  if options.watermark is some(form) { arguments.extend(["--watermark", form]) }
  if options.partition is some(form) { arguments.extend(["--partition", form]) }
  for text in options.ignore_after { arguments.extend(["--ignore-after", text]) }
  with_files([("log", log.bytes)], () => {
    scenarios.main_host().edit_disk((edit disk) => { disk.folders["out"] = true })
    for file in files { write_file("out/{file.name}", file.text) }
    expect run_command(shlex.join(arguments)) == expected
  })
}
