import server/scenarios { run_command }
import ./helpers { printed, with_tool }

test "control characters in a dump never reach the terminal" with scenarios {
  with_tool(() => {
    output = run_command("", input: "button \"a\u{1b}[2J\" x=\u{202e}").stdout
    expect output.contains(`"a\u{001b}[2J", button, x \u{202e}`)
    expect not output.contains("\u{1b}")
    expect run_command("", input: "button \u{1b}").stderr.ends_with(`found \u{001b}` + "\n")
  })
}

test "no section prints a control character from a label, an id or a value" {
  dump = """
    button value="\\n  line 9  x"
      text #a\u{1b} "b\u{7}"
    link #c\u{202e} owns=d\u{1b}
    """

  expect printed(dump).lines() == [
    `Transcript (3)`,
    `  line 1  "b\u{0007}", button, value "\u{000a}  line 9  x"`,
    `  line 2  (text read with line 1)`,
    `  line 3  (unnamed), link`,
    "",
    `Name sources (1)`,
    `  line 1  button: "b\u{0007}" from children's text`,
    `    - "b\u{0007}" is text #a\u{001b} on line 2`,
    "",
    `Unnamed controls (1)`,
    `  line 3  link #c\u{202e}`,
    "",
    `Warnings (1)`,
    `  line 3  owns #d\u{001b} is ignored: no element has that id`,
  ]
}

test "the states of a text that's read with another line are escaped too" {
  dump = """
    button value="a\\nb"
      text "Go\u{1b}[2J" description="x\u{202e}y"
    """

  expect printed(dump).lines() == [
    `Transcript (2)`,
    `  line 1  "Go\u{001b}[2J", button, value "a\u{000a}b"`,
    `  line 2  (text read with line 1), description "x\u{202e}y"`,
    "",
    `Name sources (1)`,
    `  line 1  button: "Go\u{001b}[2J" from children's text`,
    `    - "Go\u{001b}[2J" is text on line 2`,
    "",
    `Unnamed controls (0)`,
  ]
}
