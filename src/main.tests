// These tests run the real main on a simulated machine.
import system { FakeDisk }
import server/scenarios { CommandResult, run_command, start_command, write_file }

const a = "0123456789abcdef0123456789abcdef"
const b = "fedcba9876543210fedcba9876543210"

// The machine starts with a commit log and outputs that pass.
fn with_tool(scene: fn()) {
  log = "{a} w1\n{b} w2\n"
  first = "WATERMARK w1\r\nid={a}\r\nWATERMARK w2"
  files = [("log", log.bytes), ("out/part-1", first.bytes), ("out/part-2", b.bytes)]
  scenarios.run(main, autostart: false, files: files, scene)
}

fn passed(files: Int) -> CommandResult {
  CommandResult {
    stdout: "PASS: 2 committed (2 clean, 0 duplicated, 0 missing, 0 early), 0 uncommitted, {files} files read\n",
  }
}

fn refused(message: Str) -> CommandResult {
  CommandResult { exit_code: 2, stderr: "audit-once: {message}\n" }
}

test "a watermark covers the files after it" with scenarios {
  with_tool(() => { expect run_command("log out") == passed(2) })
}

test "part-10 is read after part-9" with scenarios {
  with_tool(() => {
    write_file("out/part-1", "")
    write_file("out/part-2", "")
    write_file("out/part-9", "WATERMARK w1\nWATERMARK w2\n")
    write_file("out/part-10", "{a} {b}")
    expect run_command("log out") == passed(4)
  })
}

test "a replay is found, even in a hidden subfolder" with scenarios {
  with_tool(() => {
    write_file("out/.retry/part-1", "again {a}")
    expect run_command("log out") == CommandResult {
      exit_code: 1,
      stdout: "duplicated {a} window w1, at .retry/part-1:1:7 and part-1:2:4\n"
        + "FAIL: 2 committed (1 clean, 1 duplicated, 0 missing, 0 early), 0 uncommitted, 3 files read\n",
    }
  })
}

test "a commit log inside the folder isn't read as output" with scenarios {
  with_tool(() => {
    write_file("out/log", "{a} w1\n{b} w2\n")
    expect run_command("out/log out") == passed(2)
  })
}

test "input that can't be used gives no verdict" with scenarios {
  with_tool(() => {
    expect run_command("x out") == refused("\"x\": no such file or folder")
    expect run_command("log x") == refused("\"x\": no such file or folder")
    expect run_command("log").exit_code == 2

    write_file("log", "{a} w1\n\n{b[1..]} w2\n")
    expect run_command("log out")
      == refused("line 3 of the commit log: the key isn't 32 hex digits")
  })
}

test "a folder that can't be listed in full gives no verdict" with scenarios {
  with_tool(() => {
    write_file("out/part-3", a)
    scenarios.main_host().edit_disk((edit disk) => { disk.denied = ["out/part-3"] })
    expect run_command("log out") == refused("\"out\": access is denied")
  })
}

test "a failed read isn't taken for the end of a file"
    with Fs, Disk, FileInfo, FileControl = FakeDisk.new() {
  Fs.files["out/part-1"] = copy a.bytes
  files = outputs.list("out", "log")
  Disk.read_at_yielding.answer_next(:failed(:denied))
  expect scan_files(CommitLog.new(), files) fails io.Error { reason: :denied, .. }
}

test "a report that nobody receives isn't a pass" with scenarios {
  with_tool(() => {
    process = start_command("log out")
    process.close_output()
    expect process.wait_for_exit(1m) == 2
  })
}
