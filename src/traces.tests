import ./helpers { printed }

test "a title or a placeholder that's a part of a name says so" {
  dump = """
    link
      img title="Home"
    link
      group title="Tip"
        text "Docs"
    button labelledby=icon
    generic #icon hidden
      img title="Delete"
    cell
      textbox #qty placeholder="Quantity"
    checkbox labelledby=qty
    """

  expect printed(dump) == """
    Transcript (9)
      line 1   "Home", link
      line 2   "Home", img
      line 3   "Docs", link
      line 4   "Tip", group
      line 5   (text read with line 3)
      line 6   "Delete", button
      line 9   "Quantity", cell
      line 10  "Quantity", textbox
      line 11  (unnamed), checkbox

    Name sources (7)
      line 1   link: "Home" from children's text
        - "Home" is the title of img on line 2
      line 2   img: "Home" from title
      line 3   link: "Docs" from children's text
        - "Docs" is text on line 5
      line 4   group: "Tip" from title
      line 6   button: "Delete" from referenced label
        - "Delete" is the title of hidden img on line 8, inside hidden generic #icon on line 7
      line 9   cell: "Quantity" from children's text
        - "Quantity" is the placeholder of textbox #qty on line 10
      line 10  textbox #qty: "Quantity" from placeholder

    Unnamed controls (1)
      line 11  checkbox

    Warnings (2)
      line 10  this textbox is named only by its placeholder
      line 11  labelledby #qty supplies no text

    """
}
