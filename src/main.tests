// These tests run the real main on a simulated machine.
import server/scenarios { CommandResult, run_command, start_command, write_file }
import ./helpers { refused, small_dump, with_tool }

const small_report = """
  Transcript (2)
    line 1  main
    line 2  "Go", button

  Name sources (1)
    line 2  button: "Go" from own label

  Unnamed controls (0)

  """

test "a dump is read from a file or from standard input" with scenarios {
  with_tool(() => {
    expect run_command("in") == CommandResult { stdout: small_report }
    expect run_command("", input: small_dump) == CommandResult { stdout: small_report }
    expect run_command("-", input: small_dump) == CommandResult { stdout: small_report }
    expect run_command("--help").stdout.contains("usage")
  })
}

test "an unnamed control exits with 1, unless it's hidden" with scenarios {
  with_tool(() => {
    run = run_command("", input: "button #x")
    expect run.exit_code == 1 and run.stdout.contains("controls (1)\n  line 1  button #x\n")
    expect run_command("", input: "button #x hidden").exit_code == 0
    expect run_command("", input: "").exit_code == 0
  })
}

test "a button that has only an icon exits with 1" with scenarios {
  with_tool(() => {
    run = run_command("", input: "button #close\n  text \"\u{f00d}\"\n")
    expect run.exit_code == 1 and run.stdout.ends_with("controls (1)\n  line 1  button #close\n")
  })
}

test "warnings come last, and don't change the exit code" with scenarios {
  with_tool(() => {
    run = run_command("", input: "main owns=x")
    expect run.exit_code == 0
    expect run.stdout.ends_with(
      "\n\nWarnings (1)\n  line 1  owns #x is ignored: no element has that id\n"
    )
  })
}

test "input that can't be read exits with 2, and prints no report" with scenarios {
  with_tool(() => {
    expect run_command("x") == refused("\"x\": no such file or folder")
    expect run_command("", input: [0xff]) == refused("the dump isn't UTF-8 text")
    expect run_command("", input: "main\n  button \"Go")
      == refused("line 2: a closing quote is missing")
  })
}

test "control characters in a dump never reach the terminal" with scenarios {
  with_tool(() => {
    output = run_command("", input: "button \"a\u{1b}[2J\" x=\u{202e}").stdout
    expect output.contains(`"a\u{001b}[2J", button, x \u{202e}`)
    expect not output.contains("\u{1b}")
    expect run_command("", input: "button \u{1b}").stderr.ends_with(`found \u{001b}` + "\n")
  })
}

test "a reader that goes away ends the tool with 141" with scenarios {
  with_tool(() => {
    process = start_command("in")
    process.close_output()
    expect process.wait_for_exit(1m) == 141
  })
}

test "--max-words shortens names, but not plain text or the name sources" with scenarios {
  dump = """
    label
      checkbox checked=false
      text "I agree to the terms of sale & to getting an e-mail about each of my orders"
    button "Save and continue later"
    button
      text "Place my order"
    """

  stdout = """
    Transcript (6)
      line 1  label
      line 2  "I agree to" (+14 words), checkbox, not checked
      line 3  "I agree to the terms of sale & to getting an e-mail about each of my orders"
      line 4  "Save and continue" (+1 word), button
      line 5  "Place my order", button
      line 6  (text read with line 5)

    Name sources (3)
      line 2  checkbox: "I agree to the terms of sale & to getting an e-mail about each of my orders" from label element
        - "I agree to the terms of sale & to getting an e-mail about each of my orders" is text on line 3, inside label on line 1
      line 4  button: "Save and continue later" from own label
      line 5  button: "Place my order" from children's text
        - "Place my order" is text on line 6

    Unnamed controls (0)

    """

  with_tool(() => {
    expect run_command("--max-words 3", input: dump) == CommandResult { stdout }

    rest = "the terms of sale & to getting an e-mail about each of my orders"
    whole = stdout.replace(`" (+14 words)`, " {rest}\"").replace(`" (+1 word)`, ` later"`)
    expect run_command("", input: dump) == CommandResult { stdout: whole }
  })
}

test "--max-words leaves states, warnings and the exit code alone" with scenarios {
  dump = """
    dialog labelledby=t modal
      heading #t "Change your delivery address" level=2
      textbox placeholder="Street and house number" value="12 Long Acre Road" required
      button title="Close this dialog"
      button #help
    """

  stdout = """
    Transcript (5)
      line 1  "Change your" (+2 words), dialog, modal
      line 2  "Change your" (+2 words), heading, level 2
      line 3  "Street and" (+2 words), textbox, value "12 Long Acre Road", required
      line 4  "Close this" (+1 word), button
      line 5  (unnamed), button

    Name sources (4)
      line 1  dialog: "Change your delivery address" from referenced label
        - "Change your delivery address" is heading #t on line 2
      line 2  heading #t: "Change your delivery address" from own label
      line 3  textbox: "Street and house number" from placeholder
      line 4  button: "Close this dialog" from title

    Unnamed controls (1)
      line 5  button #help

    Warnings (2)
      line 3  this textbox is named only by its placeholder
      line 4  this button is named only by its title

    """

  with_tool(() => {
    write_file("form.txt", dump)
    expect run_command("form.txt --max-words 2") == CommandResult { exit_code: 1, stdout }
  })
}

test "--max-words counts words across a name's parts" with scenarios {
  dump = """
    link title="Opens in a new browser tab"
      img alt="Red trail shoe"
      heading "Ridge Runner 2" level=3
    button labelledby=a,b
    text #a "Add to basket" hidden
    text #b "Ridge Runner 2 in red"
    """

  stdout = """
    Transcript (5)
      line 1  "Red trail shoe Ridge" (+2 words), link, title "Opens in a new browser tab"
      line 2  "Red trail shoe", img
      line 3  "Ridge Runner 2", heading, level 3
      line 4  "Add to basket Ridge" (+4 words), button
      line 6  "Ridge Runner 2 in red"

    Name sources (4)
      line 1  link: "Red trail shoe Ridge Runner 2" from children's text
        - "Red trail shoe" is img on line 2
        - "Ridge Runner 2" is heading on line 3
      line 2  img: "Red trail shoe" from own label
      line 3  heading: "Ridge Runner 2" from own label
      line 4  button: "Add to basket Ridge Runner 2 in red" from referenced label
        - "Add to basket" is hidden text #a on line 5
        - "Ridge Runner 2 in red" is text #b on line 6

    Unnamed controls (0)

    """

  with_tool(() => {
    write_file("card.txt", dump)
    expect run_command("--max-words 4 card.txt") == CommandResult { stdout }
  })
}

test "--max-words splits a name only at its spaces" with scenarios {
  dump = """
    button "  \\"Drafts\\"   folder   options "
    menuitem "Save as…"
    menuitem "Print…"
    link "利用規約に同意する"
    generic "Order summary"
    """

  stdout = """
    Transcript (5)
      line 1  "\\"Drafts\\"" (+2 words), button
      line 2  "Save" (+1 word), menuitem
      line 3  "Print…", menuitem
      line 4  "利用規約に同意する", link
      line 5  "Order" (+1 word)

    Name sources (5)
      line 1  button: "\\"Drafts\\" folder options" from own label
      line 2  menuitem: "Save as…" from own label
      line 3  menuitem: "Print…" from own label
      line 4  link: "利用規約に同意する" from own label
      line 5  generic: "Order summary" from own label

    Unnamed controls (0)

    """

  with_tool(() => {
    expect run_command("--max-words 1", input: dump) == CommandResult { stdout }
  })
}

test "--max-words takes only a whole number from 1 to 1000" with scenarios {
  with_tool(() => {
    expect run_command("in --max-words 1000") == CommandResult { stdout: small_report }
    for value in [" 0", " 1001", " few", " -1", " 2.5", " 99999999999999999999", "=", ""] {
      run = run_command("in --max-words{value}")
      expect run.exit_code == 2 and run.stdout == "" and run.stderr.contains("--max-words")
    }
  })
}

test "the last --max-words counts, but each has to be valid" with scenarios {
  with_tool(() => {
    run = run_command("--max-words 1 --max-words 2", input: `button "Place my order"`)
    expect run.exit_code == 0 and run.stdout.contains(`"Place my" (+1 word), button`)
    expect run_command("in --max-words 0 --max-words 2") == run_command("in --max-words 0")
  })
}

test "the help describes --max-words" with scenarios {
  with_tool(() => {
    help = run_command("--help").stdout
    expect help.contains("--max-words N") and help.contains("as in Japanese, is one word")
  })
}

test "a popup doesn't name the control that it's in" with scenarios {
  dump = """
    button owns=m
      img
    menu #m
      menuitem "Cut"
      menuitem "Copy"
    combobox
      listbox "Suggestions"
        option "France"
    button title="Calendar"
      generic
        dialog
          text "Pick a date"
    """

  stdout = """
    Transcript (12)
      line 1   (unnamed), button
      line 2   img
      line 3   menu
      line 4   "Cut", menuitem
      line 5   "Copy", menuitem
      line 6   (unnamed), combobox
      line 7   "Suggestions", listbox
      line 8   "France", option
      line 9   "Calendar", button
      line 10  (silent generic)
      line 11  dialog
      line 12  "Pick a date"

    Name sources (5)
      line 4   menuitem: "Cut" from own label
      line 5   menuitem: "Copy" from own label
      line 7   listbox: "Suggestions" from own label
      line 8   option: "France" from own label
      line 9   button: "Calendar" from title

    Unnamed controls (2)
      line 1   button
      line 6   combobox

    Warnings (1)
      line 9   this button is named only by its title

    """

  with_tool(() => {
    expect run_command("", input: dump) == CommandResult { exit_code: 1, stdout }
  })
}

test "a tree item isn't named by the items under it" with scenarios {
  dump = """
    tree "Files"
      treeitem expanded
        text "Docs"
        group "Files in Docs"
          treeitem "a.txt"
      treeitem
        generic
          treeitem "b.txt"
    button
      group
        text "Upload"
    """

  stdout = """
    Transcript (11)
      line 1   "Files", tree
      line 2   "Docs", treeitem, expanded
      line 3   (text read with line 2)
      line 4   "Files in Docs", group
      line 5   "a.txt", treeitem
      line 6   (unnamed), treeitem
      line 7   (silent generic)
      line 8   "b.txt", treeitem
      line 9   "Upload", button
      line 10  group
      line 11  (text read with line 9)

    Name sources (6)
      line 1   tree: "Files" from own label
      line 2   treeitem: "Docs" from children's text
        - "Docs" is text on line 3
      line 4   group: "Files in Docs" from own label
      line 5   treeitem: "a.txt" from own label
      line 8   treeitem: "b.txt" from own label
      line 9   button: "Upload" from children's text
        - "Upload" is text on line 11

    Unnamed controls (1)
      line 6   treeitem

    """

  with_tool(() => {
    expect run_command("", input: dump) == CommandResult { exit_code: 1, stdout }
  })
}

test "a popup can have a name, and a reference straight to it gets its words" with scenarios {
  dump = """
    menuitem #f
      text "File"
      menu #m labelledby=f
        menuitem "Open"
    button labelledby=d
    dialog #d hidden
      text "Settings"
    label
      checkbox
      text "Repeat"
      listbox "Days"
        option "Monday"
    """

  stdout = """
    Transcript (10)
      line 1   "File", menuitem
      line 2   (text read with line 1)
      line 3   "File", menu
      line 4   "Open", menuitem
      line 5   "Settings", button
      line 8   label
      line 9   "Repeat", checkbox
      line 10  "Repeat"
      line 11  "Days", listbox
      line 12  "Monday", option

    Name sources (7)
      line 1   menuitem #f: "File" from children's text
        - "File" is text on line 2
      line 3   menu #m: "File" from referenced label
        - "File" is text on line 2, inside menuitem #f on line 1
      line 4   menuitem: "Open" from own label
      line 5   button: "Settings" from referenced label
        - "Settings" is hidden text on line 7, inside hidden dialog #d on line 6
      line 9   checkbox: "Repeat" from label element
        - "Repeat" is text on line 10, inside label on line 8
      line 11  listbox: "Days" from own label
      line 12  option: "Monday" from own label

    Unnamed controls (0)

    """

  with_tool(() => {
    expect run_command("", input: dump) == CommandResult { stdout }
  })
}

test "a text that's read with another line keeps its states" with scenarios {
  dump = """
    link
      text "WHO" title="World Health Organization"
    cell
      text "42" description="Over budget" invalid
      text title="euros" disabled=false
    textbox "Sum" value=1,000 title=Don't description="'net'," valuetext=""
    """

  stdout = """
    Transcript (6)
      line 1  "WHO", link
      line 2  (text read with line 1), title "World Health Organization"
      line 3  "42 euros", cell
      line 4  (text read with line 3), description "Over budget", invalid
      line 5  (text read with line 3)
      line 6  "Sum", textbox, value "1,000", title "Don't", description "'net',", valuetext ""

    Name sources (4)
      line 1  link: "WHO" from children's text
        - "WHO" is text on line 2
      line 3  cell: "42 euros" from children's text
        - "42" is text on line 4
        - "euros" is the title of text on line 5
      line 5  text: "euros" from title
      line 6  textbox: "Sum" from own label

    Unnamed controls (0)

    """

  with_tool(() => {
    expect run_command("", input: dump) == CommandResult { stdout }
  })
}

test "the limits that README.md states give no warning" with scenarios {
  (dump, exit_code, shown) = each(
    ("button title=Show hidden", 0, "Transcript (0)"),
    ("textbox #t labelledby=t\n text \"typed\"", 0, `"typed", textbox`),
    ("group #g\n combobox labelledby=g\n  option \"France\"", 0, `"France", combobox`),
    ("button value=Submit", 1, `(unnamed), button, value "Submit"`),
    ("main", 0, "Unnamed controls (0)"),
  )

  with_tool(() => {
    run = run_command("", input: dump)
    expect run.exit_code == exit_code and run.stdout.contains(shown)
    expect not run.stdout.contains("Warnings")
  })
}

test "neither a label in a control's own popup nor a tree's items name the control" with scenarios {
  dump = """
    button #b
      dialog
        label "Pick" for=b
    button labelledby=t
    tree #t
      treeitem "Docs"
    """

  stdout = """
    Transcript (6)
      line 1  (unnamed), button
      line 2  dialog
      line 3  "Pick", label
      line 4  (unnamed), button
      line 5  tree
      line 6  "Docs", treeitem

    Name sources (2)
      line 3  label: "Pick" from own label
      line 6  treeitem: "Docs" from own label

    Unnamed controls (2)
      line 1  button #b
      line 4  button

    Warnings (1)
      line 4  labelledby #t supplies no text

    """

  with_tool(() => {
    expect run_command("", input: dump) == CommandResult { exit_code: 1, stdout }
  })
}
