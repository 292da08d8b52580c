// The command with --watermark. How a form picks a name is in forms.tests.
import server/scenarios { run_command, write_file }
import ./helpers {
  expect_audit, failed, json_form, json_watermark, k1, k2, k3, k4, k5, log_of, output, passed,
  with_passing_job,
}
import ./model

test "with --watermark, only a line that matches the form closes a window" with scenarios {
  near_misses = """
    WATERMARK w1
    \{"type":"watermark","at":905,"window":"w1
    \{"window":"w1","type":"watermark"}
    \{"type":"watermark","window":"","prior":\{"window":"w1"}}
    """
  files = [
    output("part-1", "{near_misses}\nid={k1}\n{json_watermark("w2")}"),
    output("part-2", "id={k2}\n"),
  ]
  expected = failed([
    "early {k1} window w1, at part-1:5:4, and no watermark closes its window",
    "FAIL: 2 committed (1 clean, 0 duplicated, 0 missing, 1 early), 0 uncommitted, 2 files read",
  ])
  expect_audit(log_of([k1], w2: [k2]), files, expected, model.Options { watermark: json_form })
}

test "keys on a watermark record count, apart from uncommitted ones in its name" with scenarios {
  text = "{k1} closed=w1\r\nid={k2}\r\n{k3} closed=run-{k4}\r\nclosed=w2 {k5}\r\n"
  expected = failed([
    "early {k1} window w1, at part-1:1:1, before the watermark at part-1:1",
    "uncommitted {k3} at part-1:3:1",
    "uncommitted {k5} at part-1:4:11",
    "FAIL: 2 committed (1 clean, 0 duplicated, 0 missing, 1 early), 2 uncommitted, 1 file read",
  ])
  options = model.Options { watermark: `closed={name}` }
  expect_audit(log_of([k1, k2]), [output("part-1", text)], expected, options)
}

test "an uncommitted key is listed if even one digit is outside the window's name" with scenarios {
  with_passing_job(() => {
    write_file("log", "")
    write_file("out/part-1", "")
    write_file("out/part-2", "<{k1}>")
    expect run_command(`--watermark '<{name}>' log out`).exit_code == 0

    form = each(`<7{name}>`, `<{name}9>`)
    expect run_command("--watermark '{form}' log out").stdout.lines()[0]
      == "uncommitted {k1} at part-2:1:2"
  })
}

test "a form can begin with a dash, and match a line that isn't UTF-8" with scenarios {
  with_passing_job(() => {
    write_file("out/part-1", concat(["--end:w1;", [u8(0xff)], "\n{k1}\n--end:w2;"]))
    expect run_command(`--watermark '--end:{name};' log out`) == passed(keys: 2, files: 2)

    // A window has to be UTF-8, so this isn't a watermark record.
    write_file("out/part-3", concat(["--end:", [u8(0xff)], "{k3};"]))
    expect run_command(`--watermark '--end:{name};' log out`).stdout.lines()[0]
      == "uncommitted {k3} at part-3:1:8"
  })
}
