import server/scenarios { run_command }
import ./dump { parse_dump }
import ./helpers { printed, with_tool }
import ./tree { Tree }

fn warned(text: Str) -> List<Text> {
  dump = parse_dump(text)
  ownership = Ownership(dump)
  warnings = find_warnings(dump, ownership, Names(dump, Tree(ownership)))
  warnings.map(warning => "{dump.elements[warning.element].line}: {warning.message}")
}

test "a reference that leads nowhere, to nothing or to another reference" {
  expect warned("button labelledby=gone,empty,next\ntext #empty\ntext #next \"A\" labelledby=next")
    == [
      "1: labelledby #gone is ignored: no element has that id",
      "1: labelledby #empty supplies no text",
      "1: labelledby #next leads to another labelledby, which isn't followed",
    ]
}

test "an ignored link, a repeated id and an unknown role, in the order of their lines" {
  expect warned("main #a owns=a\nmain #a hidden\nbuton\nbuton hidden labelledby=gone") == [
    "1: owns #a is ignored: it would put an element inside itself",
    "2: #a is already the id of line 1, which references use",
    "3: buton isn't a known role, so it isn't checked for a name",
  ]
}

test "a field that only its children name" {
  expect warned("listbox\n option \"Red\"")
    == ["1: a browser wouldn't name this listbox from its children's text"]
  expect warned("listbox \"Color\"\n option\n  text \"Red\"").is_empty()
}

test "a word that was probably meant as something other than a state" {
  expect warned("button Save hiden disabled controls=x") == [
    "1: save isn't a known attribute, so it's taken as a state",
    "1: hiden isn't a known attribute, so it's taken as a state",
  ]
}

test "a visible for that gives no target, with the first reason that applies" {
  expect warned("text for=gone\nlabel for=gone\nlabel #l for=l\nlabel for=gone hidden") == [
    "1: for #gone is ignored: only a label can have it",
    "2: for #gone is ignored: no element has that id",
    "3: for #l is ignored: a label can't name that role",
  ]
  expect warned("label for=a\nlabel for=b\nmeter #a\nswitch #b hidden").is_empty()
}

test "each ownership link that's ignored says why" {
  dump = """
    group #a owns=b,gone,h
    group #b owns=a
      button "Go"
    main owns=b
    note #h hidden owns=a
    link #b "Help"
    """

  expect printed(dump) == """
    Transcript (5)
      line 1  group
      line 2  group
      line 3  "Go", button
      line 4  main
      line 6  "Help", link

    Name sources (2)
      line 3  button: "Go" from own label
      line 6  link #b: "Help" from own label

    Unnamed controls (0)

    Warnings (6)
      line 1  owns #gone is ignored: no element has that id
      line 1  owns #h is ignored: that element is hidden
      line 2  owns #a is ignored: it would put an element inside itself
      line 4  owns #b is ignored: an earlier link owns that element
      line 5  owns #a is ignored: the owner is hidden
      line 6  #b is already the id of line 2, which references use

    """
}

test "what gets a warning is still read" {
  dump = """
    checkbox "All" checked=mixed disabled=false
    button "More" expanded=false pressed=false hiden
    buton
    listbox
      option "Red" selected=false
    """

  expect printed(dump) == """
    Transcript (5)
      line 1  "All", checkbox, partly checked
      line 2  "More", button, collapsed, not pressed, hiden
      line 3  buton
      line 4  "Red", listbox
      line 5  "Red", option, not selected

    Name sources (4)
      line 1  checkbox: "All" from own label
      line 2  button: "More" from own label
      line 4  listbox: "Red" from children's text
        - "Red" is option on line 5
      line 5  option: "Red" from own label

    Unnamed controls (0)

    Warnings (3)
      line 2  hiden isn't a known attribute, so it's taken as a state
      line 3  buton isn't a known role, so it isn't checked for a name
      line 4  a browser wouldn't name this listbox from its children's text

    """
}

test "warnings come last, and don't change the exit code" with scenarios {
  with_tool(() => {
    run = run_command("", input: "main owns=x")
    expect run.exit_code == 0
    expect run.stdout.ends_with(
      "\n\nWarnings (1)\n  line 1  owns #x is ignored: no element has that id\n"
    )
  })
}

test "the limits that README.md states give no warning" with scenarios {
  (dump, exit_code, shown) = each(
    ("button title=Show hidden", 0, "Transcript (0)"),
    ("textbox #t labelledby=t\n text \"typed\"", 0, `"typed", textbox`),
    ("group #g\n combobox labelledby=g\n  option \"France\"", 0, `"France", combobox`),
    ("button value=Submit", 1, `(unnamed), button, value "Submit"`),
    ("main", 0, "Unnamed controls (0)"),
  )

  with_tool(() => {
    run = run_command("", input: dump)
    expect run.exit_code == exit_code and run.stdout.contains(shown)
    expect not run.stdout.contains("Warnings")
  })
}
