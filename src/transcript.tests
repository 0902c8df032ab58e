import ./helpers { printed }

test "text is only read with a name that it's both inside and part of" {
  expect printed("link\n text \"A\"").contains("line 2  (text read with line 1)\n")
  expect printed("link \"B\"\n text \"A\"").contains("line 2  \"A\"\n")
  expect printed("link\n img labelledby=a\ntext #a \"A\"").contains("line 3  \"A\"\n")
}

test "a button's own text isn't repeated when a reference names it" {
  dump = """
    button #del labelledby=del,file
      text "Delete"
    text #file "report.pdf"
    """

  expect printed(dump) == """
    Transcript (3)
      line 1  "Delete report.pdf", button
      line 2  (text read with line 1)
      line 3  "report.pdf"

    Name sources (1)
      line 1  button #del: "Delete report.pdf" from referenced label
        - "Delete" is text on line 2, inside button #del on line 1
        - "report.pdf" is text #file on line 3

    Unnamed controls (0)

    """
}

test "text that isn't part of the name around it is read in full" {
  dump = """
    checkbox labelledby=t checked=false
      text #t "Send me news"
      text "Once a month"
    """

  expect printed(dump) == """
    Transcript (3)
      line 1  "Send me news", checkbox, not checked
      line 2  (text read with line 1)
      line 3  "Once a month"

    Name sources (1)
      line 1  checkbox: "Send me news" from referenced label
        - "Send me news" is text #t on line 2

    Unnamed controls (0)

    """
}

test "text is read with the nearest element that has it in its name" {
  dump = """
    link labelledby=title,price
      heading #title level=3
        text "Blue kettle"
      generic #price
        text "20 euros"
    """

  expect printed(dump) == """
    Transcript (5)
      line 1  "Blue kettle 20 euros", link
      line 2  "Blue kettle", heading, level 3
      line 3  (text read with line 2)
      line 4  (silent generic)
      line 5  (text read with line 1)

    Name sources (2)
      line 1  link: "Blue kettle 20 euros" from referenced label
        - "Blue kettle" is text on line 3, inside heading #title on line 2
        - "20 euros" is text on line 5, inside generic #price on line 4
      line 2  heading #title: "Blue kettle" from children's text
        - "Blue kettle" is text on line 3

    Unnamed controls (0)

    """
}

test "a child's text isn't repeated when a sibling refers to it first" {
  dump = """
    button
      img labelledby=t
      text #t "Print"
    """

  expect printed(dump) == """
    Transcript (3)
      line 1  "Print", button
      line 2  "Print", img
      line 3  (text read with line 1)

    Name sources (2)
      line 1  button: "Print" from children's text
        - "Print" is text #t on line 3
      line 2  img: "Print" from referenced label
        - "Print" is text #t on line 3

    Unnamed controls (0)

    """
}

test "what's around a text is judged after ownership links are followed" {
  dump = """
    button labelledby=a,b owns=b
      text #a "Save"
    group owns=a
    text #b "draft"
    """

  expect printed(dump) == """
    Transcript (4)
      line 1  "Save draft", button
      line 4  (text read with line 1)
      line 3  group
      line 2  "Save"

    Name sources (1)
      line 1  button: "Save draft" from referenced label
        - "Save" is text #a on line 2
        - "draft" is text #b on line 4

    Unnamed controls (0)

    """
}

test "a dialog is read through, even the text that labels it" {
  dump = """
    dialog labelledby=t
      text #t "Discard changes?"
      button #x
    """

  expect printed(dump) == """
    Transcript (3)
      line 1  "Discard changes?", dialog
      line 2  "Discard changes?"
      line 3  (unnamed), button

    Name sources (1)
      line 1  dialog: "Discard changes?" from referenced label
        - "Discard changes?" is text #t on line 2

    Unnamed controls (1)
      line 3  button #x

    """
}

test "a control, a heading, a cell, a header, a tooltip or a text speaks for the text in it" {
  role = each(
    "tab",
    "textbox",
    "heading",
    "cell",
    "gridcell",
    "rowheader",
    "columnheader",
    "tooltip",
    "text",
  )
  expect printed("{role} labelledby=t\n text #t \"A\"")
    .contains("line 2  (text read with line 1)\n")
}

test "a container is read through, unless a control around it has the text in its name" {
  role = each("group", "generic", "img", "buton")
  inside = "\n {role} labelledby=t\n  text #t \"A\""
  expect printed("main" + inside).contains("line 3  \"A\"\n")
  expect printed("link" + inside).contains("line 3  (text read with line 1)\n")
}

test "no text is read with a line that shows no name" {
  dump = """
    button
      text #a "A" labelledby=a,b
        text #b "B"
    """

  expect printed(dump).starts_with("""
    Transcript (3)
      line 1  "A B", button
      line 2  (text read with line 1)
      line 3  (text read with line 1)

    """)
}

test "a text doesn't repeat words that it gets from its children or a reference" {
  dump = """
    button
      text
        text "Save"
        text "draft"
    link
      text labelledby=t
    text #t "Help"
    """

  expect printed(dump) == """
    Transcript (7)
      line 1  "Save draft", button
      line 2  (text read with line 1)
      line 3  (text read with line 1)
      line 4  (text read with line 1)
      line 5  "Help", link
      line 6  (text read with line 5)
      line 7  "Help"

    Name sources (4)
      line 1  button: "Save draft" from children's text
        - "Save" is text on line 3
        - "draft" is text on line 4
      line 2  text: "Save draft" from children's text
        - "Save" is text on line 3
        - "draft" is text on line 4
      line 5  link: "Help" from children's text
        - "Help" is text #t on line 7
      line 6  text: "Help" from referenced label
        - "Help" is text #t on line 7

    Unnamed controls (0)

    """
}

test "a text shows its whole name if any part is new, however that's spelled" {
  dump = """
    button labelledby=a
      text
        text #a "Delete"
        text "for good"
    button "Save"
      text
        text "Save"
    """

  expect printed(dump) == """
    Transcript (7)
      line 1  "Delete", button
      line 2  "Delete for good"
      line 3  (text read with line 2)
      line 4  (text read with line 2)
      line 5  "Save", button
      line 6  "Save"
      line 7  (text read with line 6)

    Name sources (4)
      line 1  button: "Delete" from referenced label
        - "Delete" is text #a on line 3
      line 2  text: "Delete for good" from children's text
        - "Delete" is text #a on line 3
        - "for good" is text on line 4
      line 5  button: "Save" from own label
      line 6  text: "Save" from children's text
        - "Save" is text on line 7

    Unnamed controls (0)

    """
}

test "a text with its own words and a labelledby is judged by its name" {
  dump = """
    button labelledby=a
      text #a "Open" labelledby=b
    link
      text "More" labelledby=b
    text #b "Annual report" hidden
    """

  expect printed(dump) == """
    Transcript (4)
      line 1  "Open", button
      line 2  "Annual report"
      line 3  "Annual report", link
      line 4  (text read with line 3)

    Name sources (4)
      line 1  button: "Open" from referenced label
        - "Open" is text #a on line 2
      line 2  text #a: "Annual report" from referenced label
        - "Annual report" is hidden text #b on line 5
      line 3  link: "Annual report" from children's text
        - "Annual report" is hidden text #b on line 5
      line 4  text: "Annual report" from referenced label
        - "Annual report" is hidden text #b on line 5

    Unnamed controls (0)

    Warnings (1)
      line 1  labelledby #a leads to another labelledby, which isn't followed

    """
}
