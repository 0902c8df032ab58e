// The command's input, options and exit codes.
import server/scenarios { CommandResult, run_command, start_command }
import ./helpers { refused, small_dump, with_tool }

const small_report = """
  Transcript (2)
    line 1  main
    line 2  "Go", button

  Name sources (1)
    line 2  button: "Go" from own label

  Unnamed controls (0)

  """

test "a dump is read from a file or from standard input" with scenarios {
  with_tool(() => {
    expect run_command("in") == CommandResult { stdout: small_report }
    expect run_command("", input: small_dump) == CommandResult { stdout: small_report }
    expect run_command("-", input: small_dump) == CommandResult { stdout: small_report }
    expect run_command("--help").stdout.contains("usage")
  })
}

test "an unnamed control exits with 1, unless it's hidden" with scenarios {
  with_tool(() => {
    run = run_command("", input: "button #x")
    expect run.exit_code == 1 and run.stdout.contains("controls (1)\n  line 1  button #x\n")
    expect run_command("", input: "button #x hidden").exit_code == 0
    expect run_command("", input: "").exit_code == 0
  })
}

test "input that can't be read exits with 2, and prints no report" with scenarios {
  with_tool(() => {
    expect run_command("x") == refused("\"x\": no such file or folder")
    expect run_command("", input: [0xff]) == refused("the dump isn't UTF-8 text")
    expect run_command("", input: "main\n  button \"Go")
      == refused("line 2: a closing quote is missing")
  })
}

test "a reader that goes away ends the tool with 141" with scenarios {
  with_tool(() => {
    process = start_command("in")
    process.close_output()
    expect process.wait_for_exit(1m) == 141
  })
}

test "--max-words takes only a whole number from 1 to 1000" with scenarios {
  with_tool(() => {
    expect run_command("in --max-words 1000") == CommandResult { stdout: small_report }
    for value in [" 0", " 1001", " few", " -1", " 2.5", " 99999999999999999999", "=", ""] {
      run = run_command("in --max-words{value}")
      expect run.exit_code == 2 and run.stdout == "" and run.stderr.contains("--max-words")
    }
  })
}

test "the last --max-words counts, but each has to be valid" with scenarios {
  with_tool(() => {
    run = run_command("--max-words 1 --max-words 2", input: `button "Place my order"`)
    expect run.exit_code == 0 and run.stdout.contains(`"Place my" (+1 word), button`)
    expect run_command("in --max-words 0 --max-words 2") == run_command("in --max-words 0")
  })
}

test "the help describes --max-words" with scenarios {
  with_tool(() => {
    help = run_command("--help").stdout
    expect help.contains("--max-words N") and help.contains("as in Japanese, is one word")
  })
}
