// Whole reports on dumps that name their controls as HTML does.
import ./helpers { printed }

test "a title or a placeholder that's a part of a name says so" {
  dump = """
    link
      img title="Home"
    link
      group title="Tip"
        text "Docs"
    button labelledby=icon
    generic #icon hidden
      img title="Delete"
    cell
      textbox #qty placeholder="Quantity"
    checkbox labelledby=qty
    """

  expect printed(dump) == """
    Transcript (9)
      line 1   "Home", link
      line 2   "Home", img
      line 3   "Docs", link
      line 4   "Tip", group
      line 5   (text read with line 3)
      line 6   "Delete", button
      line 9   "Quantity", cell
      line 10  "Quantity", textbox
      line 11  (unnamed), checkbox

    Name sources (7)
      line 1   link: "Home" from children's text
        - "Home" is the title of img on line 2
      line 2   img: "Home" from title
      line 3   link: "Docs" from children's text
        - "Docs" is text on line 5
      line 4   group: "Tip" from title
      line 6   button: "Delete" from referenced label
        - "Delete" is the title of hidden img on line 8, inside hidden generic #icon on line 7
      line 9   cell: "Quantity" from children's text
        - "Quantity" is the placeholder of textbox #qty on line 10
      line 10  textbox #qty: "Quantity" from placeholder

    Unnamed controls (1)
      line 11  checkbox

    Warnings (2)
      line 10  this textbox is named only by its placeholder
      line 11  labelledby #qty supplies no text

    """
}

test "a title or a placeholder is a state, as it's written, unless it's the name's source" {
  expect printed(`textbox title=A placeholder=" B"`)
    .contains(`"A", textbox, placeholder " B"` + "\n")
  expect printed(`textbox title="" placeholder=B`).contains(`"B", textbox, title ""` + "\n")
  expect printed(`button #a labelledby=a title=A`).contains(`"A", button, title "A"` + "\n")
}

test "a for that gives no target names nothing, whatever its label wraps" {
  dump = """
    label for=gone
      text "Name"
      textbox
    label "Help" for=help
    link #help
    text "Age" for=age
    spinbutton #age
    label "Old" for=gone hidden
    """

  expect printed(dump) == """
    Transcript (7)
      line 1  label
      line 2  "Name"
      line 3  (unnamed), textbox
      line 4  "Help", label
      line 5  (unnamed), link
      line 6  "Age"
      line 7  (unnamed), spinbutton

    Name sources (1)
      line 4  label: "Help" from own label

    Unnamed controls (3)
      line 3  textbox
      line 5  link #help
      line 7  spinbutton #age

    Warnings (3)
      line 1  for #gone is ignored: no element has that id
      line 4  for #help is ignored: a label can't name that role
      line 6  for #age is ignored: only a label can have it

    """
}
