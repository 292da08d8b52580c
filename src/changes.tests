import sim
import server/scenarios { CommandResult, run_command, write_file }
import ./helpers {
  commits_to, failed, has_no_verdict, k1, k2, k3, log_of, log_text, output, passed, refused,
  with_files, with_passing_job,
}
import ./interruptions { change_at_each_operation, swap_at_each_pair, swap_names }
import ./model

fn replayed_in(name: Str, files: Int) -> CommandResult {
  failed([
    "duplicated {k1} window w1, at part-1:2:4 and {name}:1:1",
    "FAIL: 2 committed (1 clean, 1 duplicated, 0 missing, 0 early), 0 uncommitted, {files} files read",
  ])
}

fn folder_changed() -> CommandResult { refused("the output folder changed during the audit") }

fn part_3_changed() -> CommandResult { refused("\"out/part-3\": it has changed since it was read") }

// A read that finds the file shorter is reported as busy.
fn part_3_shrank() -> CommandResult { refused("\"out/part-3\": it's busy") }

// Writes a file in place and gives it a fixed modification time, as `cp -p` can.
fn write_backdated(path: Path, text: Str) {
  io.open_to_write(path).write_at(0, text)
  time = system.FileTime.from_seconds(1_000_000_000)
  file_details.set_times(path, time, time)
}

// Each audit starts with a replay of k1 in part-3. Returns the results as `change` comes later and
// later, without any that's the same as the one before it.
fn results_with_replay(change: concurrent fn()) -> List<CommandResult> {
  var results = List<CommandResult>()
  with_passing_job(() => {
    results = change_at_each_operation(
      prepare: () => {
        write_file("out/part-3", k1)
        scenarios.remove_file("out/part-4")
      },
      change: change,
    ).changed
  })

  results.dedup()
  results
}

// In the next four tests, only a change before the first look at a file or after the last leaves a
// verdict. The command's last file operation is a look at part-3.
test "a file that changes while it's read gives no verdict" with scenarios {
  size = each(32, 100)  // It keeps its size or grows.
  expect results_with_replay(() => write_file("out/part-3", "-".repeat(size)))
    == [passed(keys: 2, files: 3), folder_changed(), part_3_changed(), folder_changed()]
}

test "a file that shrinks while it's read gives no verdict" with scenarios {
  expect results_with_replay(() => write_file("out/part-3", "-")) == [
    passed(keys: 2, files: 3),
    folder_changed(),
    part_3_changed(),
    part_3_shrank(),
    part_3_changed(),
    folder_changed(),
  ]
}

test "a file that's rotated during the audit can't hide a replay" with scenarios {
  results = results_with_replay(() => {
    write_file("out/part-4", k1)
    write_file("out/part-3", "")
  })

  expect results == [
    replayed_in("part-4", files: 4),
    folder_changed(),
    part_3_changed(),
    part_3_shrank(),
    part_3_changed(),
    folder_changed(),
  ]
}

test "a file that appears during the audit gives no verdict" with scenarios {
  expect results_with_replay(() => write_file("out/part-4", ""))
    == [replayed_in("part-3", files: 4), folder_changed(), replayed_in("part-3", files: 3)]
}

test "two files of one size and age that swap names can't hide a replay" with scenarios {
  with_passing_job(() => {
    results = change_at_each_operation(
      prepare: () => {
        write_backdated("out/part-3", "-".repeat(32))
        write_backdated("out/part-4", k1)
      },
      change: () => swap_names("out/part-3", "out/part-4"),
    )
    for result in results.changed { expect result != passed(keys: 2, files: 4) }
  })
}

test "a subfolder that's swapped out and back can't hide a replay" with scenarios {
  set_time_limit(120s)
  with_passing_job(() => {
    write_file("out/s/part-2", k1)
    write_file("new/part-2", "")
    for result in swap_at_each_pair("out/s", "new").swapped_back {
      expect result == replayed_in("s/part-2", files: 3) or result == folder_changed()
    }
  })
}

// Each makes a path lead to another file, and touches neither file.
table Swap      | one: Literal | other: Literal {
  nested_folder | "a/out/s/t"  | "b/out/s/t"
  whole_folder  | "a/out"      | "b/out"
  folder_link   | "out"        | "other-out"
  log_folder    | "a/commits"  | "b/commits"
  log_link      | "log"        | "other-log"
}

test "a verdict is of the files that the audit began with, whatever is swapped in meanwhile"
    with scenarios {
  set_time_limit(120s)
  swap = each(Swap.all)

  // The files are all of one age. The stand-in has the same size too, or else another name.
  stand_in = each("b/out/s/t/part-2", "b/out/s/t/part-3")
  files = [
    ("a/commits/log", log_of([k1]).bytes),
    ("a/out/part-1", "WATERMARK w1".bytes),
    ("a/out/s/t/part-2", k2.bytes),
    ("b/commits/log", log_of([k2]).bytes),
    ("b/out/part-1", "WATERMARK w1".bytes),
    (stand_in, k1.bytes),
    ("bad-log", "-".bytes),
  ]
  with_files(files, () => {
    file_details.make_symlink("a/out", "out")
    file_details.make_symlink("b/out", "other-out")
    file_details.make_symlink("a/commits/log", "log")
    file_details.make_symlink("b/commits/log", "other-log")
    undisturbed = run_command("log out")
    expect undisturbed.exit_code == 1

    // An audit has begun once it has looked at the commit log, which it does first. It has to know
    // the folder's files by the time that it reads a line, since reading them all can take long.
    before = sim.file_operations()
    expect run_command("bad-log out").stderr.contains("line 1 of the commit log")
    begun_at = if swap is :log_folder | :log_link { 2 } else { sim.file_operations() - before }

    results = swap_at_each_pair("{swap.one}", "{swap.other}", from: begun_at)
    for result in results.swapped_back + results.left_swapped + [results.undisturbed] {
      expect result == undisturbed or has_no_verdict(result)
    }
  })
}

test "a key that's committed during the audit isn't called uncommitted" with scenarios {
  command = each("log out", "link out")
  with_passing_job(() => {
    file_details.make_symlink("log", "link")
    results = change_at_each_operation(
      prepare: () => {
        write_file("log", log_of([k1], w2: [k2]))
        write_file("out/part-3", "")
      },
      change: () => {
        write_file("log", log_of([k1], w2: [k2, k3]))
        write_file("out/part-3", k3)
      },
      command: command,
    )
    expect results.undisturbed == passed(keys: 2, files: 3)
    for result in results.changed { expect not result.stdout.contains("uncommitted {k3}") }
  })
}

// Each is 32 bytes, so a file that goes from one to another keeps its size.
table Record | text: Str {
  blank      | "--------------------------------"
  watermark  | "WATERMARK w1                    "
  first_key  | k1
  second_key | k2
}

data Inputs { commits_first_key: Bool, parts: [Record; 3] }

// How a file gets its new contents. The last two keep its modification time.
type Rewrite = plain | in_place | by_rename

fn Inputs.files(self) -> List<model.OutputFile> {
  List.filled_by(3, i => output("part-{i}", @parts[i].text))
}

fn Inputs.commits(self) -> List<model.Commit> {
  commits_to("w1", [if @commits_first_key { k1 } else { k2 }])
}

fn Inputs.audit(self) -> CommandResult { model.audit(@commits(), @files()) }

fn Inputs.write(self, rewrite: Rewrite) {
  rewrite.apply("log", log_text(@commits()))
  for file in @files() { rewrite.apply("out/{file.name}", file.text) }
}

fn Rewrite.apply(self, path: Path, text: Str) {
  match self {
    :plain => io.open_to_write(path).write_at(0, text)
    :in_place => write_backdated(path, text)
    :by_rename => {
      write_backdated("spare", text)
      io.rename("spare", path)
    }
  }
}

fn expect_no_mixture(before: Inputs, after: Inputs, rewrite: Rewrite) {
  with_files([], () => {
    io.make_folders("out")
    results = change_at_each_operation(
      prepare: () => before.write(:in_place),
      change: () => after.write(rewrite),
    )
    expect results.undisturbed == before.audit()
    for result in results.changed {
      expect result == before.audit() or result == after.audit() or has_no_verdict(result)
    }
  })
}

test "a verdict is never of a mixture of the inputs before and after a change" (
  before: Inputs,
  after: Inputs,
  rewrite: Rewrite,
) with scenarios {
  expect_no_mixture(before, after, rewrite)
}

// A rename gives the file that it replaces the same status-change time as the new one.
test "a commit log that's replaced by one of its size and age isn't taken for it" with scenarios {
  before = Inputs { commits_first_key: false, parts: [:blank, :blank, :blank] }
  after = Inputs { commits_first_key: true, parts: [:blank, :blank, :second_key] }
  expect_no_mixture(before, after, :by_rename)
}
