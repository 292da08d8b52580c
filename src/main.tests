// These tests run the real main on a simulated machine.
import codec
import file_details
import printf
import sim
import system { FakeDisk }
import tasks
import server/scenarios { CommandResult, run_command, start_command, write_file }
import ./encoding { Unsearchable }
import ./helpers {
  by_task, commits_to, expect_audit, failed, has_no_verdict, json_form, json_watermark, k1, k2, k3,
  k4, k5, log_of, log_text, output, passed, refused, with_files, with_passing_job,
}
import ./model

test "a watermark covers the files after it" with scenarios {
  with_passing_job(() => { expect run_command("log out") == passed(keys: 2, files: 2) })
}

test "part-10 is read after part-9" with scenarios {
  with_passing_job(() => {
    write_file("out/part-1", "")
    write_file("out/part-2", "")
    write_file("out/part-9", "WATERMARK w1\nWATERMARK w2\n")
    write_file("out/part-10", "{k1} {k2}")
    expect run_command("log out") == passed(keys: 2, files: 4)
  })
}

test "a replay is found, even in a hidden subfolder" with scenarios {
  with_passing_job(() => {
    write_file("out/.retry/part-1", "again {k1}")
    expect run_command("log out") == failed([
      "duplicated {k1} window w1, at .retry/part-1:1:7 and part-1:2:4",
      "FAIL: 2 committed (1 clean, 1 duplicated, 0 missing, 0 early), 0 uncommitted, 3 files read",
    ])
  })
}

test "a commit log inside the folder isn't read as output" with scenarios {
  with_passing_job(() => {
    write_file("out/log", log_of([k1], w2: [k2]))
    expect run_command("out/log out") == passed(keys: 2, files: 2)
  })
}

test "input that can't be used gives no verdict" with scenarios {
  with_passing_job(() => {
    expect run_command("x out") == refused("\"x\": no such file or folder")
    expect run_command("log x") == refused("\"x\": no such file or folder")
    expect run_command("log").exit_code == 2

    write_file("log", "{k1} w1\n\n{k2[1..]} w2\n")
    expect run_command("log out")
      == refused("line 3 of the commit log: the key isn't 32 hex digits")
  })
}

test "a folder that can't be listed in full gives no verdict" with scenarios {
  with_passing_job(() => {
    write_file("out/part-3", k1)
    scenarios.main_host().edit_disk((edit disk) => { disk.denied = ["out/part-3"] })
    expect run_command("log out") == refused("\"out\": access is denied")
  })
}

test "a disk that fails at any point gives no verdict" with scenarios {
  with_passing_job(() => {
    for call in 0..100 {
      scenarios.main_host().edit_disk((edit disk) => { disk.failing_calls = [call] })
      result = run_command("log out")
      var has_failed = false
      scenarios.main_host().edit_disk((edit disk) => { has_failed = disk.failing_calls.is_empty() })
      if not has_failed {
        expect call > 0 and result == passed(keys: 2, files: 2)
        return
      }

      expect has_no_verdict(result)
    }

    panic("the command makes more calls than were tried")
  })
}

test "a key is found wherever a read of its file ends" with scenarios {
  with_passing_job(() => {
    // Records of 33 bytes put a key across every boundary that's a power of two.
    write_file("out/part-2", "{k2}\n".repeat(5000))
    expect run_command("log out").stdout.lines()[0]
      == "duplicated {k2} window w2, at part-2:1:1 and part-2:2:1 and 4998 more"
  })
}

test "a replay is found in a line that isn't UTF-8" with scenarios {
  with_passing_job(() => {
    write_file("out/part-3", concat(["caf", [u8(0xe9), 0], k1]))
    expect run_command("log out").stdout.lines()[0]
      == "duplicated {k1} window w1, at part-1:2:4 and part-3:1:6"
  })
}

test "a byte-order mark hides neither a commit nor a watermark" with scenarios {
  with_passing_job(() => {
    write_file("log", "\u{feff}{k1} w1\r\n{k2} w2")
    write_file("out/part-2", "\u{feff}WATERMARK w2\n{k2}")
    write_file("out/part-1", "\u{feff}WATERMARK w1\n{k1}")
    expect run_command("log out") == passed(keys: 2, files: 2)
  })
}

// What each tool wrote for a line with one key, or for no input.
table Compressed | hex: Str {
  gzip           | "1f8b08000000000000033330343236313533b7b04c4c4a4e494d3340e3730100217218d521000000"
  zstd           | "28b52ffd2421bd000088303132333435363738396162636465660a010006994b5a22a94e"
  pzstd          | "502a4d18040000002400000028b52ffd0458bd000088303132333435363738396162636465660a010006994b5a22a94e"
  lz4            | "04224d186440a71a000000f80130313233343536373839616263646566100050636465660a00000000fe3003bd"
  legacy_lz4     | "02214c181a000000f80130313233343536373839616263646566100050636465660a"
  xz             | "fd377a585a000004e6d6b4460200210116000000742fe5a3e0002000175d00180c42926a67bc0ed1332ce4cc4229c09c34631410f0000000da1fd6fffd62c1240001332145c084981fb6f37d010000000004595a"
  bzip2          | "425a68393141592653599f243dee000001490000107fe03f00200020aaa69808c02869a6003887a8a49a8aacbbe7ec32d36e3a2ee48a70a1213e487bdc"
  fast_bzip2     | "425a68313141592653599f243dee000001490000107fe03f00200020aaa69808c02869a6003887a8a49a8aacbbe7ec32d36e3a2ee48a70a1213e487bdc"
  zip            | "504b03041400080008004e64275e00000000000000002100000001000000723330343236313533b7b04c4c4a4e494d3340e3730100504b0708217218d51600000021000000504b01021e031400080008004e64275e217218d51600000021000000010000000000000001000000a4810000000072504b050600000000010001002f000000450000000000"
  late_bzip2     | "425a683917724538509000000000425a68393141592653599f243dee000001490000107fe03f00200020aaa69808c02869a6003887a8a49a8aacbbe7ec32d36e3a2ee48a70a1213e487bdc"  // It follows an empty stream.
  limited_zip    | "504b0708504b0304140000000800a376275e217218d5160000002100000001000000723330343236313533b7b04c4c4a4e494d3340e3730100504b01021e03140000000800a376275e217218d51600000021000000010000000000000001000000a4810400000072504b050600000000010001002f000000390000000000"  // It had a size limit, and fit within it.
  unsplit_zip    | "504b3030504b0304140000000800a376275e217218d5160000002100000001000000723330343236313533b7b04c4c4a4e494d3340e3730100504b01021e03140000000800a376275e217218d51600000021000000010000000000000001000000a4810400000072504b050600000000010001002f000000390000000000"  // The same, with its marker changed by hand to PK00.
  empty_gzip     | "1f8b080000000000000303000000000000000000"
  empty_bzip2    | "425a683917724538509000000000"
  empty_zip      | "504b0506000000000000000000000000000000000000"
  empty_zip64    | "504b06062c000000000000002d002d0000000000000000000000000000000000000000000000000000000000000000000000000000000000504b060700000000000000000000000001000000504b0506000000000000000000000000000000000000"  // This one was made by hand.
}

test "a compressed file gives no verdict, whatever its name" with scenarios {
  name = each("part-0", "part-3.txt", "retry/part-1.gz")
  contents = codec.from_hex(each(Compressed.all).hex) else panic("the samples are hex")
  with_passing_job(() => {
    write_file("out/{name}", contents)
    expect run_command("log out") == refused("the output {name} is compressed, so unpack it first")
  })
}

test "a zip file that's split is refused by its first piece" with scenarios {
  with_passing_job(() => {
    write_file("out/part-3.z01", "PK\u{7}\u{8}PK\u{3}\u{4}\u{14}\0\0\0\u{8}\0Fu")
    write_file("out/part-3.zip", `[H\p$w^G@`)
    expect run_command("log out")
      == refused("the output part-3.z01 is compressed, so unpack it first")
  })
}

type WideEncoding = utf16_le | utf16_be | utf32_le | utf32_be

fn WideEncoding.encode(self, text: Str) -> List<u8> {
  match self {
    :utf16_le => text.to_utf16().flat_map(unit => copy unit.le_bytes()[..])
    :utf16_be => text.to_utf16().flat_map(unit => copy unit.be_bytes()[..])
    :utf32_le => text.char_list().flat_map(c => copy u32(Int(c)).le_bytes()[..])
    :utf32_be => text.char_list().flat_map(c => copy u32(Int(c)).be_bytes()[..])
  }
}

test "a replay in UTF-16 or UTF-32 gives no verdict" (text: Text) with scenarios {
  // Such a file is known by its byte-order mark, or else by the ASCII that it starts with.
  start = each("\u{feff}", "id=", "\r\n", "\u{1b}[32mid=", "\u{1e}\{\"id\":")
  contents = each(WideEncoding.all).encode("{start}{text} {k1}")
  with_passing_job(() => {
    write_file("out/part-3", contents)
    expect run_command("log out")
      == refused("the output part-3 is in UTF-16 or UTF-32, so convert it to UTF-8 first")
  })
}

test "wide text with no mark is refused exactly if it starts with two ASCII characters but NUL"
    with Fs, Disk, FileInfo, FileControl = FakeDisk.new() {
  wide = each(WideEncoding.all)
  for first in 0..=0x80 {
    for second in 0..=0x80 {
      Fs.files["part"] = wide.encode("{Char(u8(first))}{Char(u8(second))}id=")
      file = io.open("part")
      if [first, second].all(code => code is not 0 | 0x80) {
        expect encoding.check_searchable(file, "part") fails Unsearchable { encoding: :wide, .. }
      } else {
        expect encoding.check_searchable(file, "part") succeeds
      }
    }
  }
}

test "a log is searched, wherever a crash left a run of zeros in its start"
    with Fs, Disk, FileInfo, FileControl = FakeDisk.new() {
  text = each("WATERMARK w1", "\u{1b}[32mid={k1}")
  for from in 0..=10 {
    for to in from..=10 {
      Fs.files["part"] = concat([text[..from], "\0".repeat(to - from), text[to..]])
      expect encoding.check_searchable(io.open("part"), "part") succeeds
    }
  }
}

test "a replay in UTF-8 is found, however its file starts" (text: Text) with scenarios {
  // Some of these begin as a compressed file does. A crash can leave zeros in a log.
  start = each(
    "",
    "PK",
    "PK00",
    "PK00PK",
    "BZh9",
    "BZh9\u{17}rE8P",
    "(",
    "P*M",
    "\0".repeat(16),
    "x\0\0\0\0\0\0\0",
    "\u{1b}[32m",
    "\u{1b}\0\0\0\0\0\0\0",
  )
  with_passing_job(() => {
    write_file("out/part-3", "{start}{printf.replace_control_chars(text)} {k1}")
    expect run_command("log out").stdout.starts_with("duplicated {k1} window w1, at part-1:2:4 and")
  })
}

// A message quotes a name that isn't one plain word, as one with = or an accent isn't.
fn refused_file(name: Str, reason: Str) -> CommandResult {
  shown: Text = if name.has('=') or not name.is_ascii() { "\"{name}\"" } else { name }
  refused("the output {shown} {reason}")
}

fn refused_as_packed(name: Str) -> CommandResult {
  refused_file(name, "looks compressed or binary, so unpack it or convert it to text first")
}

table Packed | path: Str        | contents: Str {
  avro       | "part-2.avro"    | "Obj\u{1}\u{4}\u{16}avro.schema\u{10}\"string\"\u{14}avro.codec\u{e}deflate\0"
  parquet    | "day=2/part-2"   | "PAR1\u{15}\0\u{15}\u{14}\u{15}\u{18},\u{15}\u{2}\u{15}\0PAR1"
  orc        | "000000_0"       | "ORC\n\u{6}\u{12}\u{4}\u{8}\u{1}P\0ORC\u{17}"
  snappy     | "part-2.snappy"  | "\0\0\u{1}$\0\0\u{1}\u{6}"
  empty      | "part-2.DEFLATE" | ""
}

test "a packed file gives no verdict, beside correct ones or alone" with scenarios {
  file = each(Packed.all)
  with_passing_job(() => {
    write_file("out/{file.path}", file.contents)
    expect run_command("log out") == refused_as_packed(file.path)

    scenarios.remove_file("out/part-1")
    scenarios.remove_file("out/part-2")
    expect run_command("log out") == refused_as_packed(file.path)
  })
}

test "text that merely begins as Parquet, Avro or ORC does is audited" with scenarios {
  with_passing_job(() => {
    write_file("log", log_of([k1, k2, k3]))
    write_file("out/part-1", "WATERMARK w1\n")
    write_file("out/part-2", "PAR1\tid={k1}\n")
    write_file("out/part-3", "ORC\r\nid={k2}\r\n")
    write_file("out/part-4", "Object 1\u{1}{k3}\n")
    write_file("out/part-5", "ORCHARD {k1}\n")
    expect run_command("log out") == failed([
      "duplicated {k1} window w1, at part-2:1:9 and part-5:1:9",
      "FAIL: 3 committed (2 clean, 1 duplicated, 0 missing, 0 early), 0 uncommitted, 5 files read",
    ])
  })
}

test "checksums, zeros and a folder that's named as compressed are audited" with scenarios {
  with_passing_job(() => {
    write_file("out/.part-1.snappy.crc", "crc\0\0\0\u{2}\0\u{12}4Vx")
    write_file("out/_SUCCESS", "")
    write_file("out/part-2", "\0".repeat(12))
    write_file("out/unpacked.snappy/part-1", "id={k2}\n")
    expect run_command("log out") == passed(keys: 2, files: 5)
  })
}

test "a commit log inside the folder is skipped, even if it's named as compressed" with scenarios {
  with_passing_job(() => {
    write_file("out/commits.br", log_of([k1], w2: [k2]))
    expect run_command("out/commits.br out") == passed(keys: 2, files: 2)
  })
}

test "a failed read isn't taken for the end of a file"
    with Fs, Disk, FileInfo, FileControl = FakeDisk.new() {
  Fs.files["out/part-1"] = copy k1.bytes
  files = outputs.list("out", "log")

  // The first read is of the file's encoding, and the second is of its lines.
  if each(false, true) { Disk.read_at_yielding.answer_next(:ok(0)) }
  Disk.read_at_yielding.answer_next(:failed(:denied))
  expect scan_files(CommitLog.new(), files, Markers {}, none) fails io.Error { reason: :denied, .. }
}

// Audits once for each of the command's file operations, with `change` made just before that one.
// Each audit starts with a replay of k1 in part-3. Returns the results in order, without
// any that's the same as the one before it.
fn results_when_interrupted(change: concurrent fn()) -> List<CommandResult> {
  var results = List<CommandResult>()
  with_passing_job(() => {
    for operation in 1..100 {
      write_file("out/part-3", k1)
      scenarios.remove_file("out/part-4")
      (result, changed) =
        sim.pause_at_file_operation(operation, 1m, () => run_command("log out"), _ => change())

      if changed is none { return }
      results.push(result)
    }

    panic("the command has more file operations than were tried")
  })

  results.dedup()
  results
}

fn replayed_in(name: Str, files: Int) -> CommandResult {
  failed([
    "duplicated {k1} window w1, at part-1:2:4 and {name}:1:1",
    "FAIL: 2 committed (1 clean, 1 duplicated, 0 missing, 0 early), 0 uncommitted, {files} files read",
  ])
}

fn folder_changed() -> CommandResult { refused("the output folder changed during the audit") }

// What a change to part-3 gives, between the folder's first listing and its second. A read that
// finds the file shorter is reported as busy.
fn refusals(is_shorter: Bool) -> List<CommandResult> {
  changed = refused("\"out/part-3\": it has changed since it was read")
  if not is_shorter { return [folder_changed(), changed, folder_changed()] }
  [folder_changed(), changed, refused("\"out/part-3\": it's busy"), changed, folder_changed()]
}

// In these tests, only a change before the first look at a file or after the last leaves a verdict.
// The command's last file operation is a look at part-3.
test "a file that changes while it's read gives no verdict" with scenarios {
  size = each(1, 32, 100)  // It shrinks, keeps its size or grows.
  expect results_when_interrupted(() => write_file("out/part-3", "-".repeat(size)))
    == [passed(keys: 2, files: 3)] + refusals(size < 32)
}

test "a file that's rotated during the audit can't hide a replay" with scenarios {
  results = results_when_interrupted(() => {
    write_file("out/part-4", k1)
    write_file("out/part-3", "")
  })

  expect results == [replayed_in("part-4", 4)] + refusals(true)
}

test "a file that appears during the audit gives no verdict" with scenarios {
  expect results_when_interrupted(() => write_file("out/part-4", ""))
    == [replayed_in("part-3", 4), folder_changed(), replayed_in("part-3", 3)]
}

// Writes a file in place and gives it a fixed modification time, as `cp -p` can.
fn write_backdated(path: Path, text: Str) {
  io.open_to_write(path).write_at(0, text)
  time = system.FileTime.from_seconds(1_000_000_000)
  file_details.set_times(path, time, time)
}

test "two files of one size and age that swap names can't hide a replay" with scenarios {
  with_passing_job(() => {
    for operation in 1..100 {
      write_backdated("out/part-3", "-".repeat(32))
      write_backdated("out/part-4", k1)
      (result, changed) = sim.pause_at_file_operation(
        operation,
        1m,
        () => run_command("log out"),
        _ => {
          io.rename("out/part-3", "spare")
          io.rename("out/part-4", "out/part-3")
          io.rename("spare", "out/part-4")
        },
      )

      if changed is none { return }
      expect result != passed(keys: 2, files: 4)
    }

    panic("the command has more file operations than were tried")
  })
}

// Makes `change` just before the command's file operation number `at`, and again `gap` operations
// later. Returns the result, and how many of the two changes came before the command ended.
fn run_with_two_changes(
  command: Str,
  at: Int,
  gap: Int,
  change: concurrent fn(),
) -> (CommandResult, Int) {
  process = start_command(command)
  has_changed = tasks.Notify.new()
  var count = 0
  for operations in [at, gap] {
    // A pause ends with either closure, so the first has to last just as long as the second.
    (_, changed) = sim.pause_at_file_operation(
      operations,
      1m,
      () => has_changed.wait(1s),
      _ => {
        change()
        has_changed.wake_all()
      },
    )

    if changed is not none { count += 1 }
  }

  exit_code = process.wait_for_exit(1m) else panic("the command ends")
  (CommandResult { exit_code, stdout: process.stdout(), stderr: process.stderr() }, count)
}

fn swap_names(one: Path, other: Path) {
  io.rename(one, "spare")
  io.rename(other, one)
  io.rename("spare", other)
}

test "a subfolder that's swapped out and back can't hide a replay" with scenarios {
  set_time_limit(120s)
  with_passing_job(() => {
    write_file("out/s/part-2", k1)
    write_file("new/part-2", "")
    for at in 1..100 {
      for gap in 1..100 {
        (result, swaps) = run_with_two_changes("log out", at, gap, () => swap_names("out/s", "new"))
        if swaps == 0 { return }
        if swaps == 1 {
          swap_names("out/s", "new")
          break
        }

        expect result == replayed_in("s/part-2", 3) or result == folder_changed()
      }
    }

    panic("the command has more file operations than were tried")
  })
}

// Each makes a path lead to another file, and touches neither file.
table Swap      | one: Literal | other: Literal {
  nested_folder | "a/out/s/t"  | "b/out/s/t"
  whole_folder  | "a/out"      | "b/out"
  folder_link   | "out"        | "other-out"
  log_folder    | "a/commits"  | "b/commits"
  log_link      | "log"        | "other-log"
}

fn Swap.apply(self) { swap_names("{@one}", "{@other}") }

test "a verdict is of the files that the audit began with, whatever is swapped in meanwhile"
    with scenarios {
  set_time_limit(120s)
  swap = each(Swap.all)

  // The files are all of one age. The stand-in has the same size too, or else another name.
  stand_in = each("b/out/s/t/part-2", "b/out/s/t/part-3")
  files = [
    ("a/commits/log", log_of([k1]).bytes),
    ("a/out/part-1", "WATERMARK w1".bytes),
    ("a/out/s/t/part-2", k2.bytes),
    ("b/commits/log", log_of([k2]).bytes),
    ("b/out/part-1", "WATERMARK w1".bytes),
    (stand_in, k1.bytes),
    ("bad-log", "-".bytes),
  ]
  with_files(files, () => {
    file_details.make_symlink("a/out", "out")
    file_details.make_symlink("b/out", "other-out")
    file_details.make_symlink("a/commits/log", "log")
    file_details.make_symlink("b/commits/log", "other-log")
    undisturbed = run_command("log out")
    expect undisturbed.exit_code == 1

    // An audit has begun once it has looked at the commit log, which it does first. It has to know
    // the folder's files by the time that it reads a line, since reading them all can take long.
    before = sim.file_operations()
    expect run_command("bad-log out").stderr.contains("line 1 of the commit log")
    begun_at = if swap is :log_folder | :log_link { 2 } else { sim.file_operations() - before }

    for at in begun_at..100 {
      for gap in 1..100 {
        (result, swaps) = run_with_two_changes("log out", at, gap, () => swap.apply())
        expect result == undisturbed or has_no_verdict(result)
        if swaps == 0 { return }
        if swaps == 1 {
          swap.apply()
          break
        }
      }
    }

    panic("the command has more file operations than were tried")
  })
}

test "a key that's committed during the audit isn't called uncommitted" with scenarios {
  command = each("log out", "link out")
  with_passing_job(() => {
    file_details.make_symlink("log", "link")
    for operation in 1..100 {
      write_file("log", log_of([k1], w2: [k2]))
      write_file("out/part-3", "")
      (result, changed) = sim.pause_at_file_operation(
        operation,
        1m,
        () => run_command(command),
        _ => {
          write_file("log", log_of([k1], w2: [k2, k3]))
          write_file("out/part-3", k3)
        },
      )

      if changed is none {
        expect result == passed(keys: 2, files: 3)
        return
      }

      expect not result.stdout.contains("uncommitted {k3}")
    }

    panic("the command has more file operations than were tried")
  })
}

test "a report that nobody receives isn't a pass" with scenarios {
  with_passing_job(() => {
    process = start_command("log out")
    process.close_output()
    expect process.wait_for_exit(1m) == 2
  })
}

// These keys overlap themselves and each other.
table SampleKey | text: Str {
  plain         | "0123456789abcdef0123456789abcde0"
  zeros         | "00000000000000000000000000000000"
  periodic      | "abababababababababababababababab"
  shifted       | "babababababababababababababababa"
  nines         | "99999999999999999999999999999999"
}

// One name begins another, two differ only in case, and one looks like a key.
table SampleWindow | text: Str {
  first            | "w1"
  second           | "w2"
  tenth            | "w10"
  upper            | "W1"
  like_a_key       | "99999999999999999999999999999999"
}

// These are in the order that they have to be read.
table SampleName | text: Str {
  hidden         | ".retry/part-3"
  nested         | "part/2027/01/z"
  in_folder      | "part/z"
  first          | "part-1"
  second         | "part-2"
  ninth          | "part-09.txt"
  tenth          | "part-10"
  accented       | "é"
}

table Filler     | text: Str {
  space          | " "
  line_break     | "\n"
  windows_break  | "\r\n"
  period         | "ab"
  half_of_zeros  | "0000000000000000"
  accent         | "é"
  open_watermark | "\nWATERMARK "
}

// Each finds a window in some of the drawn lines. The last two can cut a key in two.
table SampleWatermarkForm | text: Str {
  to_the_end              | `WATERMARK {name}`
  spaced                  | ` {name} `
  with_stars              | `*W*K {name}`
  first_word              | `{name} `
  after_digits            | `01{name}`
  before_digits           | ` {name}e0`
}

// Each leaves some of the drawn files unmatched.
table SamplePartitionForm | text: Str {
  shared_start            | `p{name}t-`
  top_folder              | `{name}/`
  number                  | `*-{name}`
}

// Each is found before some of the drawn keys. The last two begin inside an earlier key.
table SampleIgnoredText | text: Str {
  space                 | " "
  two_spaces            | "  "
  accent                | "é"
  watermark             | "WATERMARK "
  hex_digits            | "ab"
  after_nines           | "99 "
  after_upper           | "B "
}

type SampleIgnoredTexts = List<SampleIgnoredText> where it.size <= 3

// Generated outputs join these with nothing between them, so keys touch, overlap and form by
// accident.
type Piece =
  | key(SampleKey)
  | upper_key(SampleKey)
  | spaced_key(SampleKey)
  | watermark(SampleWindow)
  | filler(Filler)

fn Piece.text(self) -> Text {
  match self {
    :key(key) => key.text
    :upper_key(key) => key.text.upper_ascii()
    :spaced_key(key) => " {key.text} "
    :watermark(window) => "\nWATERMARK {window.text}\n"
    :filler(filler) => filler.text
  }
}

test "the whole report and the exit code match a plain model" (
  log_lines: List<(SampleKey, SampleWindow)>,
  contents: List<(SampleName, List<Piece>)>,
  watermark: SampleWatermarkForm?,
  partition: SamplePartitionForm?,
  ignore_after: SampleIgnoredTexts,
) with scenarios {
  // A key that comes again repeats its first commit, in uppercase.
  var log = "", commits = List<model.Commit>()
  for (key, window) in log_lines {
    if commits.first_where(commit => commit.key == key.text) is some(earlier) {
      log.add("{earlier.key.upper_ascii()} {earlier.window}\n")
    } else {
      log.add("{key.text} {window.text}\n")
      commits.push(model.Commit { key: key.text, window: window.text })
    }
  }

  files = SampleName.all.filter_map(name => {
    (_, pieces) = try contents.first_where(((other, _)) => other == name)
    output(name.text, pieces.map(piece => piece.text()).join(""))
  })

  // Each folder is audited with and without the options.
  with_forms = model.Options { watermark: watermark?.text, partition: partition?.text }
  with_all = model.Options {
    ..with_forms,
    ignore_after: ignore_after.map(sample => copy sample.text),
  }

  options = each(model.Options {}, with_forms, with_all)
  expect_audit(log, files, model.audit(commits, files, options), options)
}

// What comes between a drawn file's number and the ending of its name.
table SampleStem  | text: Str {
  plain           | "-part"
  hidden          | "/.part"
  ending_alone    | "/"
  nested          | "/day=2/hour=3/part"
  in_named_folder | ".snappy/part"
}

table SampleEnding | text: Str {
  text_file        | ".txt"
  avro             | ".avro"
  checksum         | ".snappy.crc"
  no_dot           | "-br"
  longer           | ".lzo2"
  snappy           | ".snappy"
  deflate          | ".DEFLATE"
  brotli           | ".br"
  lzo              | ".Lzo"
}

table SampleStart | hex: Str {
  plain           | "6964"
  checksum        | "637263"
  parquet         | "50415231"
  avro            | "4f626a"
  orc             | "4f5243"
  lowercase_orc   | "6f7263"
  indented_orc    | "204f5243"
  snappy          | "ff060000734e61507059"
  part_of_snappy  | "ff060000734e615070"
}

type SampleByte = u8 where it <= '!'
type SampleBytes = List<SampleByte> where it.size <= 6
data SampleFile { stem: SampleStem, ending: SampleEnding, start: SampleStart, bytes: SampleBytes }
type SampleFiles = List<SampleFile> where 1 <= it.size <= 3

test "a folder is refused if any of its files is packed, and is audited otherwise" (
  samples: SampleFiles,
) with scenarios {
  with_files([], () => {
    write_file("log", log_of([k1]))
    var files = List<model.OutputFile>(), packed = List<Text>()
    for number, sample in samples {
      name = "{number}{sample.stem.text}{sample.ending.text}"
      start = codec.from_hex(sample.start.hex) else panic("the samples are hex")
      contents = concat([start, sample.bytes.map(byte => u8(byte)), "\nWATERMARK w1\nid={k1}\n"])
      write_file("out/{name}", contents)
      files.push(output(name, contents.utf8_lossy()))
      if model.is_packed(name, contents) { packed.push(name) }
    }

    expect run_command("log out") == match packed.first() {
      some(name) => refused_as_packed(name)
      none => model.audit(commits_to("w1", [k1]), files)
    }
  })
}

type Fault = no_fault | lost | repeated | moved_up
type Seeds = List<u64> where it.size <= 4
type Windows = List<Seeds> where it.size <= 12

// Random output seldom passes, so this starts from a pipeline that works.
test "a correct pipeline passes, until one of its records is lost, repeated or moved up" (
  windows: Windows,
  planted: Fault,
  choice: Size,
) with scenarios {
  var commits = List<model.Commit>(), files = List<model.OutputFile>()
  for number, seeds in windows {
    var text = "WATERMARK w{number}\n"
    for seed in seeds {
      key = "{seed.hex(16)}{commits.size.hex(16)}"
      commits.push(model.Commit { key, window: "w{number}" })
      text.add("id={key}\n")
    }

    files.push(output("part-{number}", text))
  }

  fault = if commits.is_empty() { Fault.no_fault } else { planted }
  if fault is not :no_fault {
    record = "id={commits[choice % commits.size].key}\n"
    if fault is not :repeated {
      for edit file in files { file.text = file.text.replace(record, "") }
    }

    if fault is not :lost { files[0].text.insert(0, record) }
  }

  expected = model.audit(commits, files)
  expect (expected.exit_code == 0) == (fault is :no_fault)
  expect_audit(log_text(commits), files, expected)
}

// Each is 32 bytes, so a file that goes from one to another keeps its size.
table Record | text: Str {
  blank      | "--------------------------------"
  watermark  | "WATERMARK w1                    "
  first_key  | k1
  second_key | k2
}

data Inputs { commits_first_key: Bool, parts: [Record; 3] }

// How a file gets its new contents. The last two keep its modification time.
type Rewrite = plain | in_place | by_rename

fn Inputs.files(self) -> List<model.OutputFile> {
  List.filled_by(3, i => output("part-{i}", @parts[i].text))
}

fn Inputs.commits(self) -> List<model.Commit> {
  commits_to("w1", [if @commits_first_key { k1 } else { k2 }])
}

fn Inputs.audit(self) -> CommandResult { model.audit(@commits(), @files()) }

fn Inputs.write(self, rewrite: Rewrite) {
  rewrite.apply("log", log_text(@commits()))
  for file in @files() { rewrite.apply("out/{file.name}", file.text) }
}

fn Rewrite.apply(self, path: Path, text: Str) {
  match self {
    :plain => io.open_to_write(path).write_at(0, text)
    :in_place => write_backdated(path, text)
    :by_rename => {
      write_backdated("spare", text)
      io.rename("spare", path)
    }
  }
}

fn expect_no_mixture(before: Inputs, after: Inputs, rewrite: Rewrite) {
  with_files([], () => {
    io.make_folders("out")
    for operation in 1..100 {
      before.write(:in_place)
      (result, changed) = sim.pause_at_file_operation(
        operation,
        1m,
        () => run_command("log out"),
        _ => after.write(rewrite),
      )

      if changed is none {
        expect result == before.audit()
        return
      }

      expect result == before.audit() or result == after.audit() or has_no_verdict(result)
    }

    panic("the command has more file operations than were tried")
  })
}

test "a verdict is never of a mixture of the inputs before and after a change" (
  before: Inputs,
  after: Inputs,
  rewrite: Rewrite,
) with scenarios {
  expect_no_mixture(before, after, rewrite)
}

// A rename gives the file that it replaces the same status-change time as the new one.
test "a commit log that's replaced by one of its size and age isn't taken for it" with scenarios {
  before = Inputs { commits_first_key: false, parts: [:blank, :blank, :blank] }
  after = Inputs { commits_first_key: true, parts: [:blank, :blank, :second_key] }
  expect_no_mixture(before, after, :by_rename)
}

test "with --watermark, only a line that matches the form closes a window" with scenarios {
  near_misses = """
    WATERMARK w1
    \{"type":"watermark","at":905,"window":"w1
    \{"window":"w1","type":"watermark"}
    \{"type":"watermark","window":"","prior":\{"window":"w1"}}
    """
  files = [
    output("part-1", "{near_misses}\nid={k1}\n{json_watermark("w2")}"),
    output("part-2", "id={k2}\n"),
  ]
  expected = failed([
    "early {k1} window w1, at part-1:5:4, and no watermark closes its window",
    "FAIL: 2 committed (1 clean, 0 duplicated, 0 missing, 1 early), 0 uncommitted, 2 files read",
  ])
  expect_audit(log_of([k1], w2: [k2]), files, expected, model.Options { watermark: json_form })
}

test "keys on a watermark record count, apart from uncommitted ones in its name" with scenarios {
  text = "{k1} closed=w1\r\nid={k2}\r\n{k3} closed=run-{k4}\r\nclosed=w2 {k5}\r\n"
  expected = failed([
    "early {k1} window w1, at part-1:1:1, before the watermark at part-1:1",
    "uncommitted {k3} at part-1:3:1",
    "uncommitted {k5} at part-1:4:11",
    "FAIL: 2 committed (1 clean, 0 duplicated, 0 missing, 1 early), 2 uncommitted, 1 file read",
  ])
  options = model.Options { watermark: `closed={name}` }
  expect_audit(log_of([k1, k2]), [output("part-1", text)], expected, options)
}

test "an uncommitted key is listed if even one digit is outside the window's name" with scenarios {
  with_passing_job(() => {
    write_file("log", "")
    write_file("out/part-1", "")
    write_file("out/part-2", "<{k1}>")
    expect run_command(`--watermark '<{name}>' log out`).exit_code == 0

    form = each(`<7{name}>`, `<{name}9>`)
    expect run_command("--watermark '{form}' log out").stdout.lines()[0]
      == "uncommitted {k1} at part-2:1:2"
  })
}

test "a form can begin with a dash, and match a line that isn't UTF-8" with scenarios {
  with_passing_job(() => {
    write_file("out/part-1", concat(["--end:w1;", [u8(0xff)], "\n{k1}\n--end:w2;"]))
    expect run_command(`--watermark '--end:{name};' log out`) == passed(keys: 2, files: 2)

    // A window has to be UTF-8, so this isn't a watermark record.
    write_file("out/part-3", concat(["--end:", [u8(0xff)], "{k3};"]))
    expect run_command(`--watermark '--end:{name};' log out`).stdout.lines()[0]
      == "uncommitted {k3} at part-3:1:8"
  })
}

test "a bad form, or an option that's given twice, gives no verdict" with scenarios {
  option = each("--watermark", "--partition")
  value =
    each(`'WATERMARK {name}*'`, `'*{name}'`, "''", `'part-{name}-' ` + option + ` 'task={name}/'`)
  with_passing_job(() => {
    result = run_command("{option} {value} log out")
    expect has_no_verdict(result) and result.stderr.contains(option)
  })
}

test "a partition's files are one stream, even with others between them" with scenarios {
  event = `{"type":"event","window":"w1","id":"`
  files = [
    output("_SUCCESS", ""),
    output("hour=1/part-2-0", "{json_watermark("w1")}{event}{k1}\"}\n"),
    output("hour=1/part-10-0", json_watermark("w1") + json_watermark("w2")),
    output("hour=2/part-2-1", "{json_watermark("w2")}{event.replace("w1", "w2")}{k3}\"}\n"),
    output("hour=2/part-10-1", "{event}{k2}\"}\n"),
  ]
  expected = passed(keys: 3, files: 5, partitions: [
    "partition 2: 2 files, 2 clean, 0 early",
    "partition 10: 2 files, 1 clean, 0 early",
    "no partition: 1 file, 0 clean, 0 early",
  ])
  options = model.Options { watermark: json_form, partition: by_task }
  expect_audit(log_of([k1, k2], w2: [k3]), files, expected, options)
}

test "only early keys are judged by partition" with scenarios {
  stranger = "3a8d5e7f10c24b96a7d1e0f4c2b85967"
  files = [
    output("part-0-0", "WATERMARK w1\nid={k1}\nid={k4}\n"),
    output("part-1-0", "id={k2}\n"),
    output("part-1-1", "WATERMARK w1\nid={k4}\nWATERMARK w1\n"),
    output("part-01-2", "id={k3}\nid={stranger}\n"),
  ]
  expected = failed([
    "duplicated {k4} window w1, at part-0-0:3:4 and part-1-1:2:4",
    "missing {k5} window w1",
    "early {k2} window w1, at part-1-0:1:4, before the watermark at part-1-1:1",
    "early {k3} window w1, at part-01-2:1:4, and no watermark closes its window in partition 01",
    "uncommitted {stranger} at part-01-2:2:4",
    "partition 0: 1 file, 1 clean, 0 early",
    "partition 1: 2 files, 0 clean, 1 early",
    "partition 01: 1 file, 0 clean, 1 early",
    "FAIL: 5 committed (1 clean, 1 duplicated, 1 missing, 2 early), 1 uncommitted, 4 files read",
  ])
  expect_audit(log_of([k1, k2, k3, k4, k5]), files, expected, model.Options { partition: by_task })
}

test "a file that doesn't match is a stream by itself" with scenarios {
  files = [
    output("backfill-1", "WATERMARK w1\nid={k1}\n"),
    output("backfill-2", "id={k2}\n"),
    output("east/day/1", "WATERMARK w1\n"),
    output("east/day/2", "id={k3}\n"),
  ]
  expected = failed([
    "early {k2} window w1, at backfill-2:1:4, and no watermark closes its window in that file",
    "partition east: 2 files, 1 clean, 0 early",
    "no partition: 2 files, 1 clean, 1 early",
    "FAIL: 3 committed (2 clean, 0 duplicated, 0 missing, 1 early), 0 uncommitted, 4 files read",
  ])
  options = model.Options { partition: `{name}/` }
  expect_audit(log_of([k1, k2, k3]), files, expected, options)
}

test "a file of a refused kind is still refused with the options" with scenarios {
  name = each("part-1-0.br", "unmatched.br")
  with_passing_job(() => {
    write_file("out/{name}", "")
    expect run_command("--watermark '{json_form}' --partition '{by_task}' log out")
      == refused_as_packed(name)
  })
}

table SampleTask | text: Str {
  first          | "part-3-"
  padded         | "part-03-"
  tenth          | "part-10-"
  unmatched      | "backfill-"
}

// Unlike a Piece, each event has a key of its own, so that keys are clean or early.
type TaskRecord = event(SampleWindow) | watermark(SampleWindow)
type TaskRecords = List<TaskRecord> where it.size <= 6
type TaskFiles = List<(SampleTask, TaskRecords)> where it.size <= 8

test "a parallel job matches the model, and --partition clears no key" (job: TaskFiles)
    with scenarios {
  var commits = List<model.Commit>(), files = List<model.OutputFile>()
  for hour, (task, records) in job {
    var text = ""
    for record in records {
      match record {
        :event(window) => {
          key = commits.size.hex(32)
          commits.push(model.Commit { key, window: window.text })
          text.add("id={key}\n")
        }
        :watermark(window) => text.add(json_watermark(window.text))
      }
    }

    files.push(output("hour={hour}/{task.text}{hour}", text))
  }

  whole = model.Options { watermark: json_form }
  apart = model.Options { ..whole, partition: by_task }
  options = each(whole, apart)
  expect_audit(log_text(commits), files, model.audit(commits, files, options), options)

  before = model.audit(commits, files, whole).stdout
  after = model.audit(commits, files, apart).stdout
  for commit in commits {
    if before.contains("early {commit.key}") { expect after.contains("early {commit.key}") }
  }
}

const trace_1 = "4bf92f3577b34da6a3ce929d0e0e4736"
const trace_2 = "0af7651916cd43dd8448eb211c80319c"
const digest = "d41d8cd98f00b204e9800998ecf8427e"

fn ignoring(texts: List<Text>) -> model.Options { model.Options { ignore_after: texts } }

test "a job with trace ids passes with --ignore-after, and fails without it" with scenarios {
  log = log_of([k1, k2])
  first = """
    \{"type":"watermark","trace":"{trace_1}","window":"w1"}
    \{"id":"{k1}","trace":"{trace_1}"}
    """
  second = """
    \{"type":"watermark","window":"w1"}
    \{"trace":"{trace_2}","id":"{k2}"}
    """
  files = [output("part-0-0", "{first}\n"), output("part-1-0", "{second}\n")]
  with_option = passed(keys: 2, files: 2, partitions: [
    "partition 0: 1 file, 1 clean, 0 early",
    "partition 1: 1 file, 1 clean, 0 early",
  ])
  options = model.Options { watermark: json_form, partition: by_task, ignore_after: [`"trace":"`] }
  expect_audit(log, files, with_option, options)

  without_it = failed([
    "uncommitted {trace_1} at part-0-0:1:30 and part-0-0:2:51",
    "uncommitted {trace_2} at part-1-0:2:11",
    "FAIL: 2 committed (2 clean, 0 duplicated, 0 missing, 0 early), 2 uncommitted, 2 files read",
  ])
  expect_audit(log, files, without_it, model.Options { watermark: json_form })
}

test "--ignore-after can be repeated, and its text can begin with a dash" with scenarios {
  record = "trace={trace_1} id={k1} trace={trace_2.upper_ascii()} content-md5:{digest}"
  files = [output("part-1", "WATERMARK w1\n{record}\n")]
  options = ignoring(["trace=", "-md5:", "trace="])
  expect_audit(log_of([k1]), files, passed(keys: 1, files: 1), options)
}

test "an ignored id is listed with its other places alone, in their order" with scenarios {
  files = [
    output("part-1", "WATERMARK w1\ntrace={trace_1} id={k1}\ntrace={trace_1} id={k4}\n"),
    output("part-2", "id={trace_1} trace={trace_1}\ntrace={k4}\nid={trace_1}\n"),
  ]
  expected = failed([
    "uncommitted {k4} at part-1:3:43",
    "uncommitted {trace_1} at part-2:1:4 and part-2:3:4",
    "FAIL: 1 committed (1 clean, 0 duplicated, 0 missing, 0 early), 2 uncommitted, 2 files read",
  ])
  expect_audit(log_of([k1]), files, expected, ignoring(["trace="]))
}

test "an id is ignored only straight after the exact text, on the same line" with scenarios {
  records = "Trace={trace_1}\ntrace= {trace_2}\ntrace=\n{digest}\nspan={k4}\ns*={k4}\n"
  files = [output("part-1", "WATERMARK w1\nid={k1}\n{records}")]
  expected = failed([
    "uncommitted {trace_1} at part-1:3:7",
    "uncommitted {trace_2} at part-1:4:8",
    "uncommitted {digest} at part-1:6:1",
    "uncommitted {k4} at part-1:7:6",
    "FAIL: 1 committed (1 clean, 0 duplicated, 0 missing, 0 early), 4 uncommitted, 1 file read",
  ])
  expect_audit(log_of([k1]), files, expected, ignoring(["trace=", "s*="]))

  // Nor does it help to take in the line break, a placeholder or the id's own first digit.
  near_miss = each("trace=\n", `{name}=`, "Trace=4")
  expect_audit(log_of([k1]), files, expected, ignoring(["trace=", "s*=", near_miss]))
}

test "the other findings keep their places among ignored ids" with scenarios {
  text = """
    trace={trace_1} id={k3}
    WATERMARK w1
    trace={trace_2} id={k1}
    trace={digest} id={k1}
    trace={k4} id={k5}
    """
  expected = failed([
    "duplicated {k1} window w1, at part-1:3:43 and part-1:4:43",
    "missing {k2} window w1",
    "early {k3} window w1, at part-1:1:43, before the watermark at part-1:2",
    "FAIL: 4 committed (1 clean, 1 duplicated, 1 missing, 1 early), 0 uncommitted, 1 file read",
  ])
  files = [output("part-1", "{text}\n")]
  expect_audit(log_of([k1, k2, k3, k5]), files, expected, ignoring(["trace="]))
}

test "a watermark whose window holds an ignored id still closes it" with scenarios {
  files = [output("part-1", "WATERMARK run={k4}\nrun={k4} id={k1}\n")]
  expect_audit("{k1} run={k4}\n", files, passed(keys: 1, files: 1), ignoring(["run="]))
}

test "--ignore-after can't hide a committed key that's replayed or early" with scenarios {
  text = """
    trace={k2} trace={k3}
    WATERMARK w1
    id={k1} trace={k1}
    id={k2} trace={k4}
    """
  expected = failed([
    "duplicated {k1} window w1, at part-1:3:4 and part-1:3:43",
    "duplicated {k2} window w1, at part-1:1:7 and part-1:4:4",
    "early {k3} window w1, at part-1:1:46, before the watermark at part-1:2",
    "FAIL: 4 committed (1 clean, 2 duplicated, 0 missing, 1 early), 0 uncommitted, 1 file read",
  ])
  expect_audit(log_of([k1, k2, k3, k4]), [output("part-1", text)], expected, ignoring(["trace="]))
}

test "an empty text to ignore after gives no verdict" with scenarios {
  options = each("--ignore-after ''", "--ignore-after=", "--ignore-after trace= --ignore-after ''")
  with_passing_job(() => {
    result = run_command("{options} log out")
    expect has_no_verdict(result) and result.stderr.contains("--ignore-after")
  })
}

// One label ends another, and two differ only in case.
table SampleLabel | text: Str {
  id              | "id="
  trace           | "trace="
  upper           | "TRACE="
  longer          | "retrace="
  spaced          | "trace= "
  starred         | "t*="
}

type Fields = List<(SampleLabel, SampleKey)> where it.size <= 4
type LabeledRecords = List<Fields> where it.size <= 6
type SampleLabels = List<SampleLabel> where it.size <= 3

// Unlike a Piece, each id here is a whole run, so that many are ignored and many are listed.
test "labeled ids match the model, and --ignore-after changes only uncommitted findings" (
  records: LabeledRecords,
  ignored: SampleLabels,
) with scenarios {
  var lines =
    records.map(fields => fields.map(((label, key)) => "{label.text}{key.text}").join(" "))
  lines.insert(lines.size / 2, "WATERMARK w1")
  files = [output("part-1", lines.join("\n"))]
  commits = commits_to("w1", [SampleKey.plain.text, SampleKey.zeros.text])
  options = ignoring(ignored.map(label => copy label.text))
  expected = model.audit(commits, files, options)
  expect_audit(log_text(commits), files, expected, options)

  before = model.audit(commits, files).stdout.lines()
  for line in before[..before.size - 1] {
    if not line.starts_with("uncommitted") { expect expected.stdout.lines().has(line) }
  }
}

fn refused_as_report(name: Str) -> CommandResult {
  refused_file(name, "has an audit's findings, so move the report out of the folder")
}

test "a saved report can't turn a lost key into a pass" with scenarios {
  expected = failed([
    "missing {k2} window w1",
    "FAIL: 2 committed (1 clean, 0 duplicated, 1 missing, 0 early), 0 uncommitted, 2 files read",
  ])
  log = log_of([k1, k2])
  part = output("part-1", "WATERMARK w1\nid={k1}\n")
  expect_audit(log, [part, output("report-1.txt", "")], expected)

  saved = output("report-1.txt", expected.stdout)
  expect_audit(log, [part, saved], refused_as_report(saved.name))
}

test "a finding on any line refuses its file, whatever the options" with scenarios {
  file = each(
    output(
      "x-evidence/audits.log",
      "Audit of Monday\r\nduplicated {k2} window w1, at part-1:3:4 and part-2:1:4\r\n",
    ),
    output("notes", "Audit of Monday\nuncommitted {k4} at part-1:3:4"),
    output("marked", "\u{feff}early {k2} window "),
  )
  options = each(model.Options {}, ignoring(["uncommitted "]), model.Options {
    watermark: ` window {name},`,
    partition: `{name}/`,
  })

  files = [output("part-1", "WATERMARK w1\nid={k1}\n"), file]
  expect_audit(log_of([k1, k2]), files, refused_as_report(file.name), options)
}

test "a passing report, and lines that are only like findings, are audited" with scenarios {
  text = """
    WATERMARK w1
    early {k1} arrived
    status=missing {k2} window w1
    Missing {k3} window w1
    duplicated {k4.upper_ascii()} window w1
    uncommitted {k5} window w1
    """
  passing = passed(keys: 5, files: 2)
  files = [output("part-1", "{text}\n"), output("report-1.txt", passing.stdout)]
  expect_audit(log_of([k1, k2, k3, k4, k5]), files, passing)
}

// `stray` is an event that was printed and never committed.
type Event = committed(Fault, SampleWindow) | stray
type Events = List<Event> where it.size <= 4

// The report is the command's own, so this follows any change to its wording.
test "whatever report is saved in the folder, the next audit passes only if the first did" (
  events: Events,
  saved_as: SampleName,
  is_partitioned: Bool,
) with scenarios {
  var commits = List<model.Commit>(), before = "", after = ""
  for number, event in events {
    record = "id={number.hex(32)}\n"
    :committed(fault, window) = event else {
      after.add(record)
      continue
    }

    commits.push(model.Commit { key: number.hex(32), window: window.text })
    if fault is :moved_up { before.add(record) }
    after.add("WATERMARK {window.text}\n")
    if fault is :no_fault | :repeated { after.add(record) }
    if fault is :repeated { after.add(record) }
  }

  command = if is_partitioned { "--partition '{by_task}' log out" } else { "log out" }
  log = log_text(commits)
  files = [("log", log.bytes), ("out/part-0-0", before.bytes), ("out/part-0-1", after.bytes)]
  with_files(files, () => {
    first = run_command(command)
    write_file("out/{saved_as.text}", first.stdout)
    second = run_command(command)
    if events.all(event => event is :committed(:no_fault, _)) {
      expect first.exit_code == 0 and second.exit_code == 0
    } else {
      expect first.exit_code == 1
      expect second == refused_as_report(saved_as.text)
    }
  })
}
