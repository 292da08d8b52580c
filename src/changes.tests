// The commit log or the output changes while the command runs.
import file_details
import io
import sim
import system
import tasks
import server/scenarios { CommandResult, run_command, start_command, write_file }
import ./helpers {
  commits_to, failed, has_no_verdict, k1, k2, k3, log_of, log_text, output, passed, refused,
  with_files, with_passing_job,
}
import ./model

// Audits once for each of the command's file operations, with `change` made just before that one.
// Each audit starts with a replay of k1 in part-3. Returns the results in order, without
// any that's the same as the one before it.
fn results_when_interrupted(change: concurrent fn()) -> List<CommandResult> {
  var results = List<CommandResult>()
  with_passing_job(() => {
    for operation in 1..100 {
      write_file("out/part-3", k1)
      scenarios.remove_file("out/part-4")
      (result, changed) =
        sim.pause_at_file_operation(operation, 1m, () => run_command("log out"), _ => change())

      if changed is none { return }
      results.push(result)
    }

    panic("the command has more file operations than were tried")
  })

  results.dedup()
  results
}

fn replayed_in(name: Str, files: Int) -> CommandResult {
  failed([
    "duplicated {k1} window w1, at part-1:2:4 and {name}:1:1",
    "FAIL: 2 committed (1 clean, 1 duplicated, 0 missing, 0 early), 0 uncommitted, {files} files read",
  ])
}

fn folder_changed() -> CommandResult { refused("the output folder changed during the audit") }

// What a change to part-3 gives, between the folder's first listing and its second. A read that
// finds the file shorter is reported as busy.
fn refusals(is_shorter: Bool) -> List<CommandResult> {
  changed = refused("\"out/part-3\": it has changed since it was read")
  if not is_shorter { return [folder_changed(), changed, folder_changed()] }
  [folder_changed(), changed, refused("\"out/part-3\": it's busy"), changed, folder_changed()]
}

// In these tests, only a change before the first look at a file or after the last leaves a verdict.
// The command's last file operation is a look at part-3.
test "a file that changes while it's read gives no verdict" with scenarios {
  size = each(1, 32, 100)  // It shrinks, keeps its size or grows.
  expect results_when_interrupted(() => write_file("out/part-3", "-".repeat(size)))
    == [passed(keys: 2, files: 3)] + refusals(size < 32)
}

test "a file that's rotated during the audit can't hide a replay" with scenarios {
  results = results_when_interrupted(() => {
    write_file("out/part-4", k1)
    write_file("out/part-3", "")
  })

  expect results == [replayed_in("part-4", 4)] + refusals(true)
}

test "a file that appears during the audit gives no verdict" with scenarios {
  expect results_when_interrupted(() => write_file("out/part-4", ""))
    == [replayed_in("part-3", 4), folder_changed(), replayed_in("part-3", 3)]
}

// Writes a file in place and gives it a fixed modification time, as `cp -p` can.
fn write_backdated(path: Path, text: Str) {
  io.open_to_write(path).write_at(0, text)
  time = system.FileTime.from_seconds(1_000_000_000)
  file_details.set_times(path, time, time)
}

test "two files of one size and age that swap names can't hide a replay" with scenarios {
  with_passing_job(() => {
    for operation in 1..100 {
      write_backdated("out/part-3", "-".repeat(32))
      write_backdated("out/part-4", k1)
      (result, changed) = sim.pause_at_file_operation(
        operation,
        1m,
        () => run_command("log out"),
        _ => {
          io.rename("out/part-3", "spare")
          io.rename("out/part-4", "out/part-3")
          io.rename("spare", "out/part-4")
        },
      )

      if changed is none { return }
      expect result != passed(keys: 2, files: 4)
    }

    panic("the command has more file operations than were tried")
  })
}

// Makes `change` just before the command's file operation number `at`, and again `gap` operations
// later. Returns the result, and how many of the two changes came before the command ended.
fn run_with_two_changes(
  command: Str,
  at: Int,
  gap: Int,
  change: concurrent fn(),
) -> (CommandResult, Int) {
  process = start_command(command)
  has_changed = tasks.Notify.new()
  var count = 0
  for operations in [at, gap] {
    // A pause ends with either closure, so the first has to last just as long as the second.
    (_, changed) = sim.pause_at_file_operation(
      operations,
      1m,
      () => has_changed.wait(1s),
      _ => {
        change()
        has_changed.wake_all()
      },
    )

    if changed is not none { count += 1 }
  }

  exit_code = process.wait_for_exit(1m) else panic("the command ends")
  (CommandResult { exit_code, stdout: process.stdout(), stderr: process.stderr() }, count)
}

fn swap_names(one: Path, other: Path) {
  io.rename(one, "spare")
  io.rename(other, one)
  io.rename("spare", other)
}

test "a subfolder that's swapped out and back can't hide a replay" with scenarios {
  set_time_limit(120s)
  with_passing_job(() => {
    write_file("out/s/part-2", k1)
    write_file("new/part-2", "")
    for at in 1..100 {
      for gap in 1..100 {
        (result, swaps) = run_with_two_changes("log out", at, gap, () => swap_names("out/s", "new"))
        if swaps == 0 { return }
        if swaps == 1 {
          swap_names("out/s", "new")
          break
        }

        expect result == replayed_in("s/part-2", 3) or result == folder_changed()
      }
    }

    panic("the command has more file operations than were tried")
  })
}

// Each makes a path lead to another file, and touches neither file.
table Swap      | one: Literal | other: Literal {
  nested_folder | "a/out/s/t"  | "b/out/s/t"
  whole_folder  | "a/out"      | "b/out"
  folder_link   | "out"        | "other-out"
  log_folder    | "a/commits"  | "b/commits"
  log_link      | "log"        | "other-log"
}

fn Swap.apply(self) { swap_names("{@one}", "{@other}") }

test "a verdict is of the files that the audit began with, whatever is swapped in meanwhile"
    with scenarios {
  set_time_limit(120s)
  swap = each(Swap.all)

  // The files are all of one age. The stand-in has the same size too, or else another name.
  stand_in = each("b/out/s/t/part-2", "b/out/s/t/part-3")
  files = [
    ("a/commits/log", log_of([k1]).bytes),
    ("a/out/part-1", "WATERMARK w1".bytes),
    ("a/out/s/t/part-2", k2.bytes),
    ("b/commits/log", log_of([k2]).bytes),
    ("b/out/part-1", "WATERMARK w1".bytes),
    (stand_in, k1.bytes),
    ("bad-log", "-".bytes),
  ]
  with_files(files, () => {
    file_details.make_symlink("a/out", "out")
    file_details.make_symlink("b/out", "other-out")
    file_details.make_symlink("a/commits/log", "log")
    file_details.make_symlink("b/commits/log", "other-log")
    undisturbed = run_command("log out")
    expect undisturbed.exit_code == 1

    // An audit has begun once it has looked at the commit log, which it does first. It has to know
    // the folder's files by the time that it reads a line, since reading them all can take long.
    before = sim.file_operations()
    expect run_command("bad-log out").stderr.contains("line 1 of the commit log")
    begun_at = if swap is :log_folder | :log_link { 2 } else { sim.file_operations() - before }

    for at in begun_at..100 {
      for gap in 1..100 {
        (result, swaps) = run_with_two_changes("log out", at, gap, () => swap.apply())
        expect result == undisturbed or has_no_verdict(result)
        if swaps == 0 { return }
        if swaps == 1 {
          swap.apply()
          break
        }
      }
    }

    panic("the command has more file operations than were tried")
  })
}

test "a key that's committed during the audit isn't called uncommitted" with scenarios {
  command = each("log out", "link out")
  with_passing_job(() => {
    file_details.make_symlink("log", "link")
    for operation in 1..100 {
      write_file("log", log_of([k1], w2: [k2]))
      write_file("out/part-3", "")
      (result, changed) = sim.pause_at_file_operation(
        operation,
        1m,
        () => run_command(command),
        _ => {
          write_file("log", log_of([k1], w2: [k2, k3]))
          write_file("out/part-3", k3)
        },
      )

      if changed is none {
        expect result == passed(keys: 2, files: 3)
        return
      }

      expect not result.stdout.contains("uncommitted {k3}")
    }

    panic("the command has more file operations than were tried")
  })
}

// Each is 32 bytes, so a file that goes from one to another keeps its size.
table Record | text: Str {
  blank      | "--------------------------------"
  watermark  | "WATERMARK w1                    "
  first_key  | k1
  second_key | k2
}

data Inputs { commits_first_key: Bool, parts: [Record; 3] }

// How a file gets its new contents. The last two keep its modification time.
type Rewrite = plain | in_place | by_rename

fn Inputs.files(self) -> List<model.OutputFile> {
  List.filled_by(3, i => output("part-{i}", @parts[i].text))
}

fn Inputs.commits(self) -> List<model.Commit> {
  commits_to("w1", [if @commits_first_key { k1 } else { k2 }])
}

fn Inputs.audit(self) -> CommandResult { model.audit(@commits(), @files()) }

fn Inputs.write(self, rewrite: Rewrite) {
  rewrite.apply("log", log_text(@commits()))
  for file in @files() { rewrite.apply("out/{file.name}", file.text) }
}

fn Rewrite.apply(self, path: Path, text: Str) {
  match self {
    :plain => io.open_to_write(path).write_at(0, text)
    :in_place => write_backdated(path, text)
    :by_rename => {
      write_backdated("spare", text)
      io.rename("spare", path)
    }
  }
}

fn expect_no_mixture(before: Inputs, after: Inputs, rewrite: Rewrite) {
  with_files([], () => {
    io.make_folders("out")
    for operation in 1..100 {
      before.write(:in_place)
      (result, changed) = sim.pause_at_file_operation(
        operation,
        1m,
        () => run_command("log out"),
        _ => after.write(rewrite),
      )

      if changed is none {
        expect result == before.audit()
        return
      }

      expect result == before.audit() or result == after.audit() or has_no_verdict(result)
    }

    panic("the command has more file operations than were tried")
  })
}

test "a verdict is never of a mixture of the inputs before and after a change" (
  before: Inputs,
  after: Inputs,
  rewrite: Rewrite,
) with scenarios {
  expect_no_mixture(before, after, rewrite)
}

// A rename gives the file that it replaces the same status-change time as the new one.
test "a commit log that's replaced by one of its size and age isn't taken for it" with scenarios {
  before = Inputs { commits_first_key: false, parts: [:blank, :blank, :blank] }
  after = Inputs { commits_first_key: true, parts: [:blank, :blank, :second_key] }
  expect_no_mixture(before, after, :by_rename)
}
