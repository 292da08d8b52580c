import codec
import printf
import system { FakeDisk }
import server/scenarios { CommandResult, run_command, write_file }
import ./helpers {
  by_task, commits_to, expect_audit, failed, ignoring, json_form, k1, k2, k3, k4, k5, log_of,
  log_text, output, passed, refused, with_files, with_passing_job,
}
import ./model
import ./samples { Fault, SampleName, SampleWindow }

// A message quotes a name that isn't one plain word, as one with = or an accent isn't.
fn refused_file(name: Str, reason: Str) -> CommandResult {
  shown: Text = if name.has('=') or not name.is_ascii() { "\"{name}\"" } else { name }
  refused("the output {shown} {reason}")
}

fn refused_as_packed(name: Str) -> CommandResult {
  refused_file(name, "looks compressed or binary, so unpack it or convert it to text first")
}

fn refused_as_report(name: Str) -> CommandResult {
  refused_file(name, "has an audit's findings, so move the report out of the folder")
}

// Checks one file by itself, which is much quicker than running the command.
fn check_sample(name: Str, contents: [u8]) {
  with Fs, Disk, FileInfo, FileControl = FakeDisk.new() {
    Fs.files["sample"] = copy contents
    check_searchable(io.open("sample"), name)
  }
}

// Compressed files

// What each tool wrote for a line with one key, or for no input.
table Compressed | hex: Str {
  gzip           | "1f8b08000000000000033330343236313533b7b04c4c4a4e494d3340e3730100217218d521000000"
  zstd           | "28b52ffd2421bd000088303132333435363738396162636465660a010006994b5a22a94e"
  pzstd          | "502a4d18040000002400000028b52ffd0458bd000088303132333435363738396162636465660a010006994b5a22a94e"
  lz4            | "04224d186440a71a000000f80130313233343536373839616263646566100050636465660a00000000fe3003bd"
  legacy_lz4     | "02214c181a000000f80130313233343536373839616263646566100050636465660a"
  xz             | "fd377a585a000004e6d6b4460200210116000000742fe5a3e0002000175d00180c42926a67bc0ed1332ce4cc4229c09c34631410f0000000da1fd6fffd62c1240001332145c084981fb6f37d010000000004595a"
  bzip2          | "425a68393141592653599f243dee000001490000107fe03f00200020aaa69808c02869a6003887a8a49a8aacbbe7ec32d36e3a2ee48a70a1213e487bdc"
  fast_bzip2     | "425a68313141592653599f243dee000001490000107fe03f00200020aaa69808c02869a6003887a8a49a8aacbbe7ec32d36e3a2ee48a70a1213e487bdc"
  zip            | "504b03041400080008004e64275e00000000000000002100000001000000723330343236313533b7b04c4c4a4e494d3340e3730100504b0708217218d51600000021000000504b01021e031400080008004e64275e217218d51600000021000000010000000000000001000000a4810000000072504b050600000000010001002f000000450000000000"
  late_bzip2     | "425a683917724538509000000000425a68393141592653599f243dee000001490000107fe03f00200020aaa69808c02869a6003887a8a49a8aacbbe7ec32d36e3a2ee48a70a1213e487bdc"  // It follows an empty stream.
  limited_zip    | "504b0708504b0304140000000800a376275e217218d5160000002100000001000000723330343236313533b7b04c4c4a4e494d3340e3730100504b01021e03140000000800a376275e217218d51600000021000000010000000000000001000000a4810400000072504b050600000000010001002f000000390000000000"  // It had a size limit, and fit within it.
  unsplit_zip    | "504b3030504b0304140000000800a376275e217218d5160000002100000001000000723330343236313533b7b04c4c4a4e494d3340e3730100504b01021e03140000000800a376275e217218d51600000021000000010000000000000001000000a4810400000072504b050600000000010001002f000000390000000000"  // The same, with its marker changed by hand to PK00.
  empty_gzip     | "1f8b080000000000000303000000000000000000"
  empty_bzip2    | "425a683917724538509000000000"
  empty_zip      | "504b0506000000000000000000000000000000000000"
  empty_zip64    | "504b06062c000000000000002d002d0000000000000000000000000000000000000000000000000000000000000000000000000000000000504b060700000000000000000000000001000000504b0506000000000000000000000000000000000000"  // This one was made by hand.
}

test "a compressed file gives no verdict, whatever its name" with scenarios {
  name = each("part-0", "part-3.txt", "retry/part-1.gz")
  contents = codec.from_hex(each(Compressed.all).hex) else panic("the samples are hex")
  with_passing_job(() => {
    write_file("out/{name}", contents)
    expect run_command("log out") == refused("the output {name} is compressed, so unpack it first")
  })
}

test "a zip file that's split is refused by its first piece" with scenarios {
  with_passing_job(() => {
    write_file("out/part-3.z01", "PK\u{7}\u{8}PK\u{3}\u{4}\u{14}\0\0\0\u{8}\0Fu")
    write_file("out/part-3.zip", `[H\p$w^G@`)
    expect run_command("log out")
      == refused("the output part-3.z01 is compressed, so unpack it first")
  })
}

// UTF-16 and UTF-32

type WideEncoding = utf16_le | utf16_be | utf32_le | utf32_be

fn WideEncoding.encode(self, text: Str) -> List<u8> {
  match self {
    :utf16_le => text.to_utf16().flat_map(unit => copy unit.le_bytes()[..])
    :utf16_be => text.to_utf16().flat_map(unit => copy unit.be_bytes()[..])
    :utf32_le => text.char_list().flat_map(c => copy u32(Int(c)).le_bytes()[..])
    :utf32_be => text.char_list().flat_map(c => copy u32(Int(c)).be_bytes()[..])
  }
}

test "a replay in UTF-16 or UTF-32 gives no verdict" (text: Text) with scenarios {
  // Such a file is known by its byte-order mark, or else by the ASCII that it starts with.
  start = each("\u{feff}", "id=", "\r\n", "\u{1b}[32mid=", "\u{1e}\{\"id\":")
  contents = each(WideEncoding.all).encode("{start}{text} {k1}")
  with_passing_job(() => {
    write_file("out/part-3", contents)
    expect run_command("log out")
      == refused("the output part-3 is in UTF-16 or UTF-32, so convert it to UTF-8 first")
  })
}

test "wide text with no mark is refused exactly if it starts with two ASCII characters but NUL" {
  wide = each(WideEncoding.all)
  for first in 0..=0x80 {
    for second in 0..=0x80 {
      contents = wide.encode("{Char(u8(first))}{Char(u8(second))}id=")
      if [first, second].all(code => code is not 0 | 0x80) {
        expect check_sample("part", contents) fails RefusedFile { kind: :wide_text, .. }
      } else {
        expect check_sample("part", contents) succeeds
      }
    }
  }
}

test "a log is searched, wherever a crash left a run of zeros in its start" {
  text = each("WATERMARK w1", "\u{1b}[32mid={k1}")
  for from in 0..=10 {
    for to in from..=10 {
      contents = concat([text[..from], "\0".repeat(to - from), text[to..]])
      expect check_sample("part", contents) succeeds
    }
  }
}

test "a replay in UTF-8 is found, however its file starts" (text: Text) with scenarios {
  // Some of these begin as a compressed file does. A crash can leave zeros in a log.
  start = each(
    "",
    "PK",
    "PK00",
    "PK00PK",
    "BZh9",
    "BZh9\u{17}rE8P",
    "(",
    "P*M",
    "\0".repeat(16),
    "x\0\0\0\0\0\0\0",
    "\u{1b}[32m",
    "\u{1b}\0\0\0\0\0\0\0",
  )
  with_passing_job(() => {
    write_file("out/part-3", "{start}{printf.replace_control_chars(text)} {k1}")
    expect run_command("log out").stdout.starts_with("duplicated {k1} window w1, at part-1:2:4 and")
  })
}

// Parquet, Avro, ORC, framed Snappy, and names that end as compressed

table Packed | path: Str        | contents: Str {
  avro       | "part-2.avro"    | "Obj\u{1}\u{4}\u{16}avro.schema\u{10}\"string\"\u{14}avro.codec\u{e}deflate\0"
  parquet    | "day=2/part-2"   | "PAR1\u{15}\0\u{15}\u{14}\u{15}\u{18},\u{15}\u{2}\u{15}\0PAR1"
  orc        | "000000_0"       | "ORC\n\u{6}\u{12}\u{4}\u{8}\u{1}P\0ORC\u{17}"
  snappy     | "part-2.snappy"  | "\0\0\u{1}$\0\0\u{1}\u{6}"
  empty      | "part-2.DEFLATE" | ""
}

test "a packed file gives no verdict, beside correct ones or alone" with scenarios {
  file = each(Packed.all)
  with_passing_job(() => {
    write_file("out/{file.path}", file.contents)
    expect run_command("log out") == refused_as_packed(file.path)

    scenarios.remove_file("out/part-1")
    scenarios.remove_file("out/part-2")
    expect run_command("log out") == refused_as_packed(file.path)
  })
}

test "text that merely begins as Parquet, Avro or ORC does is audited" with scenarios {
  with_passing_job(() => {
    write_file("log", log_of([k1, k2, k3]))
    write_file("out/part-1", "WATERMARK w1\n")
    write_file("out/part-2", "PAR1\tid={k1}\n")
    write_file("out/part-3", "ORC\r\nid={k2}\r\n")
    write_file("out/part-4", "Object 1\u{1}{k3}\n")
    write_file("out/part-5", "ORCHARD {k1}\n")
    expect run_command("log out") == failed([
      "duplicated {k1} window w1, at part-2:1:9 and part-5:1:9",
      "FAIL: 3 committed (2 clean, 1 duplicated, 0 missing, 0 early), 0 uncommitted, 5 files read",
    ])
  })
}

test "checksums, zeros and a folder that's named as compressed are audited" with scenarios {
  with_passing_job(() => {
    write_file("out/.part-1.snappy.crc", "crc\0\0\0\u{2}\0\u{12}4Vx")
    write_file("out/_SUCCESS", "")
    write_file("out/part-2", "\0".repeat(12))
    write_file("out/unpacked.snappy/part-1", "id={k2}\n")
    expect run_command("log out") == passed(keys: 2, files: 5)
  })
}

test "a commit log inside the folder is skipped, even if it's named as compressed" with scenarios {
  with_passing_job(() => {
    write_file("out/commits.br", log_of([k1], w2: [k2]))
    expect run_command("out/commits.br out") == passed(keys: 2, files: 2)
  })
}

test "a file of a refused kind is still refused with the options" with scenarios {
  name = each("part-1-0.br", "unmatched.br")
  with_passing_job(() => {
    write_file("out/{name}", "")
    expect run_command("--watermark '{json_form}' --partition '{by_task}' log out")
      == refused_as_packed(name)
  })
}

// What comes between a drawn file's number and the ending of its name.
table SampleStem  | text: Str {
  plain           | "-part"
  hidden          | "/.part"
  ending_alone    | "/"
  nested          | "/day=2/hour=3/part"
  in_named_folder | ".snappy/part"
}

table SampleEnding | text: Str {
  text_file        | ".txt"
  avro             | ".avro"
  checksum         | ".snappy.crc"
  no_dot           | "-br"
  longer           | ".lzo2"
  snappy           | ".snappy"
  deflate          | ".DEFLATE"
  brotli           | ".br"
  lzo              | ".Lzo"
}

table SampleStart | hex: Str {
  plain           | "6964"
  checksum        | "637263"
  parquet         | "50415231"
  avro            | "4f626a"
  orc             | "4f5243"
  lowercase_orc   | "6f7263"
  indented_orc    | "204f5243"
  snappy          | "ff060000734e61507059"
  part_of_snappy  | "ff060000734e615070"
}

type SampleByte = u8 where it <= '!'
type SampleBytes = List<SampleByte> where it.size <= 6
data SampleFile { stem: SampleStem, ending: SampleEnding, start: SampleStart, bytes: SampleBytes }
type SampleFiles = List<SampleFile> where 1 <= it.size <= 3

test "a folder is refused if any of its files is packed, and is audited otherwise" (
  samples: SampleFiles,
) with scenarios {
  with_files([], () => {
    write_file("log", log_of([k1]))
    var files = List<model.OutputFile>(), packed = List<Text>()
    for number, sample in samples {
      name = "{number}{sample.stem.text}{sample.ending.text}"
      start = codec.from_hex(sample.start.hex) else panic("the samples are hex")
      contents = concat([start, sample.bytes.map(byte => u8(byte)), "\nWATERMARK w1\nid={k1}\n"])
      write_file("out/{name}", contents)
      files.push(output(name, contents.utf8_lossy()))
      if model.is_packed(name, contents) { packed.push(name) }
    }

    expect run_command("log out") == match packed.first() {
      some(name) => refused_as_packed(name)
      none => model.audit(commits_to("w1", [k1]), files)
    }
  })
}

// The next three tests try the edges of each rule in full, which drawn folders seldom reach.
fn expect_as_model(name: Str, contents: [u8]) {
  if model.is_packed(name, contents) {
    expect check_sample(name, contents) fails RefusedFile { .. }
  } else {
    expect check_sample(name, contents) succeeds
  }
}

test "any byte at any place in a file's start is judged as the model does" {
  letters = each("PAR1", "Obj", "ORC")
  for at in 0..12 {
    for byte in 0..=255 {
      var contents = copy letters.pad_end(12, '-').bytes
      contents[at] = u8(byte)
      expect_as_model("part", contents)
      expect_as_model("part", contents[..at + 1])
    }
  }
}

test "framed Snappy is known by all ten of its bytes" {
  signature = concat([[u8(0xff), 6, 0, 0], "sNaPpY"])
  for size in 0..=signature.size { expect_as_model("part", signature[..size]) }
  for at in 0..signature.size {
    var contents = copy signature
    contents[at] ^= 0x20
    expect_as_model("part", contents)
  }
}

test "a name is judged by its own ending, in any case, whatever the file holds" {
  contents = each("", "WATERMARK w1\n")
  for extension in ["snappy", "deflate", "br", "lzo", "txt"] {
    mixed = "{extension[..1].upper_ascii()}{extension[1..]}"
    for spelling in [Text(extension), extension.upper_ascii(), mixed] {
      for before in ["", "part", ".", "part.", "day=2/é.txt."] {
        for after in ["", "x", ".crc", "/part"] {
          expect_as_model("{before}{spelling}{after}", contents)
        }
      }
    }
  }
}

// Saved reports

test "a saved report can't turn a lost key into a pass" with scenarios {
  expected = failed([
    "missing {k2} window w1",
    "FAIL: 2 committed (1 clean, 0 duplicated, 1 missing, 0 early), 0 uncommitted, 2 files read",
  ])
  log = log_of([k1, k2])
  part = output("part-1", "WATERMARK w1\nid={k1}\n")
  expect_audit(log, [part, output("report-1.txt", "")], expected)

  saved = output("report-1.txt", expected.stdout)
  expect_audit(log, [part, saved], refused_as_report(saved.name))
}

test "a finding on any line refuses its file, whatever the options" with scenarios {
  file = each(
    output(
      "x-evidence/audits.log",
      "Audit of Monday\r\nduplicated {k2} window w1, at part-1:3:4 and part-2:1:4\r\n",
    ),
    output("notes", "Audit of Monday\nuncommitted {k4} at part-1:3:4"),
    output("marked", "\u{feff}early {k2} window "),
  )
  options = each(model.Options {}, ignoring(["uncommitted "]), model.Options {
    watermark: ` window {name},`,
    partition: `{name}/`,
  })

  files = [output("part-1", "WATERMARK w1\nid={k1}\n"), file]
  expect_audit(log_of([k1, k2]), files, refused_as_report(file.name), options)
}

test "of two refused files, the one that's read first is named" with scenarios {
  files = [
    output("part-1", "WATERMARK w1\nid={k1}\n"),
    output("part-9.txt", "Audit of Monday\nmissing {k2} window w1\n"),
    output("part-10.br", ""),
  ]
  expect_audit(log_of([k1]), files, refused_as_report("part-9.txt"))
}

test "a passing report, and lines that are only like findings, are audited" with scenarios {
  text = """
    WATERMARK w1
    early {k1} arrived
    status=missing {k2} window w1
    Missing {k3} window w1
    duplicated {k4.upper_ascii()} window w1
    uncommitted {k5} window w1
    """
  passing = passed(keys: 5, files: 2)
  files = [output("part-1", "{text}\n"), output("report-1.txt", passing.stdout)]
  expect_audit(log_of([k1, k2, k3, k4, k5]), files, passing)
}

// `stray` is an event that was printed and never committed.
type Event = committed(Fault, SampleWindow) | stray
type Events = List<Event> where it.size <= 4

// The report is the command's own, so this follows any change to its wording.
test "whatever report is saved in the folder, the next audit passes only if the first did" (
  events: Events,
  saved_as: SampleName,
  is_partitioned: Bool,
) with scenarios {
  var commits = List<model.Commit>(), before = "", after = ""
  for number, event in events {
    record = "id={number.hex(32)}\n"
    :committed(fault, window) = event else {
      after.add(record)
      continue
    }

    commits.push(model.Commit { key: number.hex(32), window: window.text })
    if fault is :moved_up { before.add(record) }
    after.add("WATERMARK {window.text}\n")
    if fault is :no_fault | :repeated { after.add(record) }
    if fault is :repeated { after.add(record) }
  }

  command = if is_partitioned { "--partition '{by_task}' log out" } else { "log out" }
  log = log_text(commits)
  files = [("log", log.bytes), ("out/part-0-0", before.bytes), ("out/part-0-1", after.bytes)]
  with_files(files, () => {
    first = run_command(command)
    write_file("out/{saved_as.text}", first.stdout)
    second = run_command(command)
    if events.all(event => event is :committed(:no_fault, _)) {
      expect first.exit_code == 0 and second.exit_code == 0
    } else {
      expect first.exit_code == 1
      expect second == refused_as_report(saved_as.text)
    }
  })
}
