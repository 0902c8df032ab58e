// These tests run the real main on a simulated machine.
import server/scenarios { CommandResult, run_command, start_command }
import ./helpers { refused, small_dump, with_tool }

const small_report = """
  Transcript (2)
    line 1  main
    line 2  "Go", button

  Name sources (1)
    line 2  button: "Go" from own label

  Unnamed controls (0)

  """

test "a dump is read from a file or from standard input" with scenarios {
  with_tool(() => {
    expect run_command("in") == CommandResult { stdout: small_report }
    expect run_command("", input: small_dump) == CommandResult { stdout: small_report }
    expect run_command("-", input: small_dump) == CommandResult { stdout: small_report }
    expect run_command("--help").stdout.contains("usage")
  })
}

test "an unnamed control exits with 1, unless it's hidden" with scenarios {
  with_tool(() => {
    run = run_command("", input: "button #x")
    expect run.exit_code == 1 and run.stdout.contains("controls (1)\n  line 1  button #x\n")
    expect run_command("", input: "button #x hidden").exit_code == 0
    expect run_command("", input: "").exit_code == 0
  })
}

test "input that can't be read exits with 2, and prints no report" with scenarios {
  with_tool(() => {
    expect run_command("x") == refused("\"x\": no such file or folder")
    expect run_command("", input: [0xff]) == refused("the dump isn't UTF-8 text")
    expect run_command("", input: "main\n  button \"Go")
      == refused("line 2: a closing quote is missing")
  })
}

test "a reader that goes away ends the tool with 141" with scenarios {
  with_tool(() => {
    process = start_command("in")
    process.close_output()
    expect process.wait_for_exit(1m) == 141
  })
}

test "--max-words takes only a whole number from 1 to 1000" with scenarios {
  with_tool(() => {
    expect run_command("in --max-words 1000") == CommandResult { stdout: small_report }
    for value in [" 0", " 1001", " few", " -1", " 2.5", " 99999999999999999999", "=", ""] {
      run = run_command("in --max-words{value}")
      expect run.exit_code == 2 and run.stdout == "" and run.stderr.contains("--max-words")
    }
  })
}

test "the last --max-words counts, but each has to be valid" with scenarios {
  with_tool(() => {
    run = run_command("--max-words 1 --max-words 2", input: `button "Place my order"`)
    expect run.exit_code == 0 and run.stdout.contains(`"Place my" (+1 word), button`)
    expect run_command("in --max-words 0 --max-words 2") == run_command("in --max-words 0")
  })
}

test "the help describes --max-words" with scenarios {
  with_tool(() => {
    help = run_command("--help").stdout
    expect help.contains("--max-words N") and help.contains("as in Japanese, is one word")
  })
}

test "a popup doesn't name the control that it's in" with scenarios {
  dump = """
    button owns=m
      img
    menu #m
      menuitem "Cut"
      menuitem "Copy"
    combobox
      listbox "Suggestions"
        option "France"
    button title="Calendar"
      generic
        dialog
          text "Pick a date"
    """

  stdout = """
    Transcript (12)
      line 1   (unnamed), button
      line 2   img
      line 3   menu
      line 4   "Cut", menuitem
      line 5   "Copy", menuitem
      line 6   (unnamed), combobox
      line 7   "Suggestions", listbox
      line 8   "France", option
      line 9   "Calendar", button
      line 10  (silent generic)
      line 11  dialog
      line 12  "Pick a date"

    Name sources (5)
      line 4   menuitem: "Cut" from own label
      line 5   menuitem: "Copy" from own label
      line 7   listbox: "Suggestions" from own label
      line 8   option: "France" from own label
      line 9   button: "Calendar" from title

    Unnamed controls (2)
      line 1   button
      line 6   combobox

    Warnings (1)
      line 9   this button is named only by its title

    """

  with_tool(() => {
    expect run_command("", input: dump) == CommandResult { exit_code: 1, stdout }
  })
}

test "a tree item isn't named by the items under it" with scenarios {
  dump = """
    tree "Files"
      treeitem expanded
        text "Docs"
        group "Files in Docs"
          treeitem "a.txt"
      treeitem
        generic
          treeitem "b.txt"
    button
      group
        text "Upload"
    """

  stdout = """
    Transcript (11)
      line 1   "Files", tree
      line 2   "Docs", treeitem, expanded
      line 3   (text read with line 2)
      line 4   "Files in Docs", group
      line 5   "a.txt", treeitem
      line 6   (unnamed), treeitem
      line 7   (silent generic)
      line 8   "b.txt", treeitem
      line 9   "Upload", button
      line 10  group
      line 11  (text read with line 9)

    Name sources (6)
      line 1   tree: "Files" from own label
      line 2   treeitem: "Docs" from children's text
        - "Docs" is text on line 3
      line 4   group: "Files in Docs" from own label
      line 5   treeitem: "a.txt" from own label
      line 8   treeitem: "b.txt" from own label
      line 9   button: "Upload" from children's text
        - "Upload" is text on line 11

    Unnamed controls (1)
      line 6   treeitem

    """

  with_tool(() => {
    expect run_command("", input: dump) == CommandResult { exit_code: 1, stdout }
  })
}

test "a popup can have a name, and a reference straight to it gets its words" with scenarios {
  dump = """
    menuitem #f
      text "File"
      menu #m labelledby=f
        menuitem "Open"
    button labelledby=d
    dialog #d hidden
      text "Settings"
    label
      checkbox
      text "Repeat"
      listbox "Days"
        option "Monday"
    """

  stdout = """
    Transcript (10)
      line 1   "File", menuitem
      line 2   (text read with line 1)
      line 3   "File", menu
      line 4   "Open", menuitem
      line 5   "Settings", button
      line 8   label
      line 9   "Repeat", checkbox
      line 10  "Repeat"
      line 11  "Days", listbox
      line 12  "Monday", option

    Name sources (7)
      line 1   menuitem #f: "File" from children's text
        - "File" is text on line 2
      line 3   menu #m: "File" from referenced label
        - "File" is text on line 2, inside menuitem #f on line 1
      line 4   menuitem: "Open" from own label
      line 5   button: "Settings" from referenced label
        - "Settings" is hidden text on line 7, inside hidden dialog #d on line 6
      line 9   checkbox: "Repeat" from label element
        - "Repeat" is text on line 10, inside label on line 8
      line 11  listbox: "Days" from own label
      line 12  option: "Monday" from own label

    Unnamed controls (0)

    """

  with_tool(() => {
    expect run_command("", input: dump) == CommandResult { stdout }
  })
}

test "neither a label in a control's own popup nor a tree's items name the control" with scenarios {
  dump = """
    button #b
      dialog
        label "Pick" for=b
    button labelledby=t
    tree #t
      treeitem "Docs"
    """

  stdout = """
    Transcript (6)
      line 1  (unnamed), button
      line 2  dialog
      line 3  "Pick", label
      line 4  (unnamed), button
      line 5  tree
      line 6  "Docs", treeitem

    Name sources (2)
      line 3  label: "Pick" from own label
      line 6  treeitem: "Docs" from own label

    Unnamed controls (2)
      line 1  button #b
      line 4  button

    Warnings (1)
      line 4  labelledby #t supplies no text

    """

  with_tool(() => {
    expect run_command("", input: dump) == CommandResult { exit_code: 1, stdout }
  })
}
