// These tests run the real main on a simulated machine.
import server/scenarios { CommandResult, run_command, start_command }

const small_dump = "main\n  button \"Go\"\n  link \"Old\" hidden\n"

const small_report = """
  Transcript (2)
    line 1  main
    line 2  "Go", button

  Name sources (1)
    line 2  button: "Go" from own label

  Unnamed controls (0)

  """

fn with_tool(scene: fn()) {
  scenarios.run(main, autostart: false, files: [("in", small_dump)], scene)
}

test "a dump is read from a file or from standard input" with scenarios {
  with_tool(() => {
    expect run_command("in") == CommandResult { stdout: small_report }
    expect run_command("", input: small_dump) == CommandResult { stdout: small_report }
    expect run_command("-", input: small_dump) == CommandResult { stdout: small_report }
    expect run_command("--help").stdout.contains("usage")
  })
}

test "an unnamed control exits with 1, unless it's hidden" with scenarios {
  with_tool(() => {
    run = run_command("", input: "button #x")
    expect run.exit_code == 1 and run.stdout.contains("controls (1)\n  line 1  button #x\n")
    expect run_command("", input: "button #x hidden").exit_code == 0
    expect run_command("", input: "").exit_code == 0
  })
}

test "a button that has only an icon exits with 1" with scenarios {
  with_tool(() => {
    run = run_command("", input: "button #close\n  text \"\u{f00d}\"\n")
    expect run.exit_code == 1 and run.stdout.ends_with("controls (1)\n  line 1  button #close\n")
  })
}

test "warnings come last, and don't change the exit code" with scenarios {
  with_tool(() => {
    run = run_command("", input: "main owns=x")
    expect run.exit_code == 0
    expect run.stdout.ends_with(
      "\n\nWarnings (1)\n  line 1  owns #x is ignored: no element has that id\n"
    )
  })
}

test "input that can't be read exits with 2, and prints no report" with scenarios {
  with_tool(() => {
    expect run_command("x")
      == CommandResult { exit_code: 2, stderr: "axread: \"x\": no such file or folder\n" }
    expect run_command("", input: [0xff])
      == CommandResult { exit_code: 2, stderr: "axread: the dump isn't UTF-8 text\n" }
    expect run_command("", input: "main\n  button \"Go")
      == CommandResult { exit_code: 2, stderr: "axread: line 2: a closing quote is missing\n" }
  })
}

test "control characters in a dump never reach the terminal" with scenarios {
  with_tool(() => {
    output = run_command("", input: "button \"a\u{1b}[2J\" x=\u{202e}").stdout
    expect output.contains(`"a\u{001b}[2J", button, x \u{202e}`)
    expect not output.contains("\u{1b}")
    expect run_command("", input: "button \u{1b}").stderr.ends_with(`found \u{001b}` + "\n")
  })
}

test "a reader that goes away ends the tool with 141" with scenarios {
  with_tool(() => {
    process = start_command("in")
    process.close_output()
    expect process.wait_for_exit(1m) == 141
  })
}

test "a dump whose lines end in a lone CR doesn't pass as having no unnamed control"
    with scenarios {
  with_tool(() => {
    refusal = CommandResult {
      exit_code: 2,
      stderr: "axread: line 1: a line must end with LF or CR LF\n",
    }

    expect run_command("", input: "// A dump\rmain\r  button\r") == refusal
    expect run_command("", input: "main\r  button\r") == refusal
    expect run_command("", input: "button\rtext \"Go\"\r") == refusal
  })
}

test "a space after a comma doesn't drop an id from a list" with scenarios {
  with_tool(() => {
    dump = """
      text #name "Name"
      textbox labelledby=name, description
      text #description "as on passport"
      """

    message = "a list of ids can't end in a comma"
    expect run_command("", input: dump)
      == CommandResult { exit_code: 2, stderr: "axread: line 2: {message}\n" }
    expect run_command("", input: "button #a \"Go\"\nmain\n  group hidden aria-owns=a,\n")
      == CommandResult { exit_code: 2, stderr: "axread: line 3: {message}\n" }
  })
}

test "a bare alt, or a for with two ids, refuses the dump" with scenarios {
  with_tool(() => {
    expect run_command("", input: "link\n  img alt\n")
      == CommandResult { exit_code: 2, stderr: "axread: line 2: alt needs a value, as in alt=x\n" }
    expect run_command("", input: "label \"Name\" for=\"first last\"\ntextbox #first\n")
      == CommandResult { exit_code: 2, stderr: "axread: line 1: expected one id\n" }
  })
}
