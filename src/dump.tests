import server/scenarios { CommandResult, run_command }
import ./helpers { refused, with_tool }

test "indentation of any width gives each element its parent" {
  step = each(" ", "    ", "\t", "\u{a0}\u{a0}")
  margin = each("", "  ")
  lines = ["main", "{step}list", "{step}{step}listitem", "{step}button", "dialog"]
  dump = parse_dump(lines.map(line => "{margin}{line}").join("\n"))
  expect dump.parents == [none, 0, 1, 0, none]
}

test "blank lines, comments, CR LF and a byte-order mark are skipped, but lines are counted" {
  dump = parse_dump("\u{feff}// A dump\r\nmain\r\n   \r\n // why\r\n  button\r\n")
  expect dump.elements.map(element => element.line) == [2, 5]
  expect dump.parents == [none, 0]
  expect parse_dump("").elements.is_empty()
}

test "a dump may have a byte-order mark, CR LF, tabs, comments and ARIA's spelling" with scenarios {
  lines = [
    "\u{feff}// From a bug report",
    `FORM aria-label="Pay"`,
    "",
    "\tTextBox aria-labelledby=\"card\" ARIA-required // why",
    "\ttext id=card \"Card number\" aria-hidden=true",
    "\tbutton id=pay",
    "",
  ]

  stdout = """
    Transcript (3)
      line 2  "Pay", form
      line 4  "Card number", textbox, required
      line 6  (unnamed), button

    Name sources (2)
      line 2  form: "Pay" from own label
      line 4  textbox: "Card number" from referenced label
        - "Card number" is hidden text #card on line 5

    Unnamed controls (1)
      line 6  button #pay

    """

  with_tool(() => {
    expect run_command("-", input: lines.join("\r\n")) == CommandResult { exit_code: 1, stdout }
  })
}

test "indentation that doesn't line up is refused" {
  text = each("a\n    b\n  c", "a\n\tb\n    c", " a\n b\nc")
  expect parse_dump(text) fails Mistake { line: 3, .. }
}

test "a line that's indented between two levels gets no parent by a guess" with scenarios {
  with_tool(() => {
    expect run_command("", input: "form\n    textbox \"Name\"\n  button \"Send\"\n")
      == refused("line 3: the indentation doesn't line up with the lines above")
  })
}

test "whatever is inside a hidden element is hidden" {
  dump = parse_dump("a\n b hidden\n  c hidden=false\n   d\n e")
  expect dump.is_hidden == [false, true, true, true, false]
}

test "an id stands for the first element that has it" {
  dump = parse_dump("a\nb #x\nc #x")
  expect dump.find("x") == 1 and dump.find("X") is none
}

// Unicode's line breaks, apart from LF and CR LF. An editor may start a new line at any of them.
const other_breaks: List<Text> = ["\u{b}", "\u{c}", "\r", "\u{85}", "\u{2028}", "\u{2029}"]

test "another kind of line break never merges, swallows or indents the element after it" {
  first =
    each("", " ", "// why", "list", "list #a", `list "A"`, "list busy ", "list x=1", "list // why")
  indent = each("", "  ")
  for line_break in other_breaks {
    expect parse_dump("main\n{first}{line_break}{indent}button\n") fails Mistake {
      line: 2,
      message: "a line must end with LF or CR LF",
      severity: :syntax_error,
    }
  }
}

test "another kind of line break is just a space in a label, or with nothing after it" {
  for line_break in other_breaks {
    lines = ["// why", "", "main // why", " button \"A{line_break}B\""]
    dump = parse_dump(lines.map(line => "{line}{line_break} \r\n").join(""))
    expect dump.elements
      == [Element { line: 3, role: "main" }, Element { line: 4, role: "button", label: "A B" }]
    expect dump.parents == [none, 0]
  }
}

test "a dump whose lines end in a lone CR doesn't pass as having no unnamed control"
    with scenarios {
  with_tool(() => {
    refusal = refused("line 1: a line must end with LF or CR LF")

    expect run_command("", input: "// A dump\rmain\r  button\r") == refusal
    expect run_command("", input: "main\r  button\r") == refusal
    expect run_command("", input: "button\rtext \"Go\"\r") == refusal
  })
}
