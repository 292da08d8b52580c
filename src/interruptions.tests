// Runs the command again and again, with a change to its files at each point that it could come.
import io
import sim
import tasks
import server/scenarios { CommandResult, run_command, start_command }

const max_operations = 100

// `changed` has a result for each of the command's file operations, in their order.
pub data Results { changed: List<CommandResult>, undisturbed: CommandResult }

// Runs the command once for each of its file operations, with `change` made just before that one,
// and then once with no change. `prepare` is called before each run.
pub fn change_at_each_operation(
  prepare: fn(),
  change: concurrent fn(),
  command: Str = "log out",
) -> Results {
  var changed = List<CommandResult>()
  for operation in 1..max_operations {
    prepare()
    (result, was_changed) =
      sim.pause_at_file_operation(operation, 1m, () => run_command(command), _ => change())

    if was_changed is none { return Results { changed, undisturbed: result } }
    changed.push(result)
  }

  panic("the command has more file operations than were tried")
}

// `left_swapped` has the results of the runs that ended between the two swaps.
pub data SwapResults {
  swapped_back: List<CommandResult>,
  left_swapped: List<CommandResult>,
  undisturbed: CommandResult,
}

// Runs `log out` once for each pair of its file operations, starting at number `from`. The two
// names are swapped just before the first of the pair, and swapped back just before the second.
pub fn swap_at_each_pair(one: Path, other: Path, from: Int = 1) -> SwapResults {
  var swapped_back = List<CommandResult>(), left_swapped = List<CommandResult>()
  for at in from..max_operations {
    for gap in 1..max_operations {
      (result, swaps) = run_with_two_changes(at, gap, () => swap_names(one, other))
      if swaps == 0 {
        return SwapResults { swapped_back, left_swapped, undisturbed: result }
      }

      if swaps == 1 {
        left_swapped.push(result)
        swap_names(one, other)
        break
      }

      swapped_back.push(result)
    }
  }

  panic("the command has more file operations than were tried")
}

pub fn swap_names(one: Path, other: Path) {
  io.rename(one, "spare")
  io.rename(other, one)
  io.rename("spare", other)
}

// Makes `change` just before the command's file operation number `at`, and again `gap` operations
// later. Returns the result, and how many of the two changes came before the command ended.
fn run_with_two_changes(at: Int, gap: Int, change: concurrent fn()) -> (CommandResult, Int) {
  process = start_command("log out")
  has_changed = tasks.Notify.new()
  var count = 0
  for operations in [at, gap] {
    // A pause ends with either closure, so the first has to last just as long as the second.
    (_, changed) = sim.pause_at_file_operation(
      operations,
      1m,
      () => has_changed.wait(1s),
      _ => {
        change()
        has_changed.wake_all()
      },
    )

    if changed is not none { count += 1 }
  }

  exit_code = process.wait_for_exit(1m) else panic("the command ends")
  (CommandResult { exit_code, stdout: process.stdout(), stderr: process.stderr() }, count)
}
