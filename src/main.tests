// The command line, and the exit code of an audit that can't be done.
import server/scenarios { run_command, start_command }
import ./helpers { has_no_verdict, refused, with_passing_job }

test "input that can't be used gives no verdict" with scenarios {
  with_passing_job(() => {
    expect run_command("x out") == refused("\"x\": no such file or folder")
    expect run_command("log x") == refused("\"x\": no such file or folder")
    expect run_command("log").exit_code == 2
  })
}

test "a bad form, or an option that's given twice, gives no verdict" with scenarios {
  option = each("--watermark", "--partition")
  value =
    each(`'WATERMARK {name}*'`, `'*{name}'`, "''", `'part-{name}-' ` + option + ` 'task={name}/'`)
  with_passing_job(() => {
    result = run_command("{option} {value} log out")
    expect has_no_verdict(result) and result.stderr.contains(option)
  })
}

test "an empty text to ignore after gives no verdict" with scenarios {
  options = each("--ignore-after ''", "--ignore-after=", "--ignore-after trace= --ignore-after ''")
  with_passing_job(() => {
    result = run_command("{options} log out")
    expect has_no_verdict(result) and result.stderr.contains("--ignore-after")
  })
}

test "a report that nobody receives isn't a pass" with scenarios {
  with_passing_job(() => {
    process = start_command("log out")
    process.close_output()
    expect process.wait_for_exit(1m) == 2
  })
}
