// Whole reports on dumps that name their controls as HTML does.
import ./helpers { printed }

test "a for that gives no target names nothing, whatever its label wraps" {
  dump = """
    label for=gone
      text "Name"
      textbox
    label "Help" for=help
    link #help
    text "Age" for=age
    spinbutton #age
    label "Old" for=gone hidden
    """

  expect printed(dump) == """
    Transcript (7)
      line 1  label
      line 2  "Name"
      line 3  (unnamed), textbox
      line 4  "Help", label
      line 5  (unnamed), link
      line 6  "Age"
      line 7  (unnamed), spinbutton

    Name sources (1)
      line 4  label: "Help" from own label

    Unnamed controls (3)
      line 3  textbox
      line 5  link #help
      line 7  spinbutton #age

    Warnings (3)
      line 1  for #gone is ignored: no element has that id
      line 4  for #help is ignored: a label can't name that role
      line 6  for #age is ignored: only a label can have it

    """
}

test "a checkout form has only its one unnamed control listed" {
  dump = """
    form "Checkout"
      label for=email
        text "Email"
      textbox #email placeholder="you@example.com" required
      label
        text "I accept the"
        link
          text "terms"
        checkbox checked=false
      label
        text "Country"
        combobox value="France"
          option "France" selected
          option "Spain"
      searchbox placeholder="Search"
      button title="Close"
      link
        img alt="Home"
      button #pay
        img alt=""
    """

  expect printed(dump) == """
    Transcript (20)
      line 1   "Checkout", form
      line 2   label
      line 3   "Email"
      line 4   "Email", textbox, placeholder "you@example.com", required
      line 5   label
      line 6   "I accept the"
      line 7   "terms", link
      line 8   (text read with line 7)
      line 9   "I accept the terms", checkbox, not checked
      line 10  label
      line 11  "Country"
      line 12  "Country", combobox, value "France"
      line 13  "France", option, selected
      line 14  "Spain", option
      line 15  "Search", searchbox
      line 16  "Close", button
      line 17  "Home", link
      line 18  "Home", img
      line 19  (unnamed), button
      line 20  img

    Name sources (11)
      line 1   form: "Checkout" from own label
      line 4   textbox #email: "Email" from label element
        - "Email" is text on line 3, inside label on line 2
      line 7   link: "terms" from children's text
        - "terms" is text on line 8
      line 9   checkbox: "I accept the terms" from label element
        - "I accept the" is text on line 6, inside label on line 5
        - "terms" is text on line 8, inside label on line 5
      line 12  combobox: "Country" from label element
        - "Country" is text on line 11, inside label on line 10
      line 13  option: "France" from own label
      line 14  option: "Spain" from own label
      line 15  searchbox: "Search" from placeholder
      line 16  button: "Close" from title
      line 17  link: "Home" from children's text
        - "Home" is img on line 18
      line 18  img: "Home" from own label

    Unnamed controls (1)
      line 19  button #pay

    Warnings (2)
      line 15  this searchbox is named only by its placeholder
      line 16  this button is named only by its title

    """
}

test "a name comes from the first source that has something to say" {
  dump = """
    label "One" for=a
    textbox #a "Own" labelledby=ref
    label "Two" for=b
    textbox #b "Own" alt="Alt" title="Tip"
    label "Three" for=c
    button #c title="Tip"
      text "Go"
    combobox title="  Sort   by " placeholder="Choose"
      option "Price"
    textbox title="" placeholder="Note"
      text "typed"
    text #ref "Referenced" hidden
    """

  expect printed(dump) == """
    Transcript (11)
      line 1   "One", label
      line 2   "Referenced", textbox
      line 3   "Two", label
      line 4   "Own", textbox, title "Tip"
      line 5   "Three", label
      line 6   "Three", button, title "Tip"
      line 7   "Go"
      line 8   "Sort by", combobox, placeholder "Choose"
      line 9   "Price", option
      line 10  "Note", textbox, title ""
      line 11  "typed"

    Name sources (9)
      line 1   label: "One" from own label
      line 2   textbox #a: "Referenced" from referenced label
        - "Referenced" is hidden text #ref on line 12
      line 3   label: "Two" from own label
      line 4   textbox #b: "Own" from own label
      line 5   label: "Three" from own label
      line 6   button #c: "Three" from label element
        - "Three" is label on line 5
      line 8   combobox: "Sort by" from title
      line 9   option: "Price" from own label
      line 10  textbox: "Note" from placeholder

    Unnamed controls (0)

    Warnings (2)
      line 8   this combobox is named only by its title
      line 10  this textbox is named only by its placeholder

    """
}

test "labels join in line order, hidden or not, and leave out their target" {
  dump = """
    label for=pin hidden
      text "PIN"
    label owns=pin
      text "four digits"
      text "secret" hidden
      textbox hidden
    textbox #pin
      text "1234"
    label
      textbox #empty title="Amount"
    label "Range"
      spinbutton #low
      spinbutton #high
    """

  expect printed(dump) == """
    Transcript (9)
      line 3   label
      line 4   "four digits"
      line 7   "PIN four digits", textbox
      line 8   "1234"
      line 9   label
      line 10  "Amount", textbox
      line 11  "Range", label
      line 12  "Range", spinbutton
      line 13  (unnamed), spinbutton

    Name sources (4)
      line 7   textbox #pin: "PIN four digits" from label element
        - "PIN" is hidden text on line 2, inside hidden label on line 1
        - "four digits" is text on line 4, inside label on line 3
      line 10  textbox #empty: "Amount" from title
      line 11  label: "Range" from own label
      line 12  spinbutton #low: "Range" from label element
        - "Range" is label on line 11

    Unnamed controls (1)
      line 13  spinbutton #high

    Warnings (1)
      line 10  this textbox is named only by its title

    """
}

test "a label element reaches a parent's name, but not a reference" {
  dump = """
    cell
      checkbox #all
    label for=all
      text "Select all"
    button labelledby=all
    button #save
      label for=save
        text "Save"
    label "Upload"
      progressbar value=40
    """

  expect printed(dump) == """
    Transcript (10)
      line 1   "Select all", cell
      line 2   "Select all", checkbox
      line 3   label
      line 4   "Select all"
      line 5   (unnamed), button
      line 6   "Save", button
      line 7   label
      line 8   (text read with line 6)
      line 9   "Upload", label
      line 10  "Upload", progressbar, value "40"

    Name sources (5)
      line 1   cell: "Select all" from children's text
        - "Select all" is text on line 4, inside label on line 3
      line 2   checkbox #all: "Select all" from label element
        - "Select all" is text on line 4, inside label on line 3
      line 6   button #save: "Save" from children's text
        - "Save" is text on line 8
      line 9   label: "Upload" from own label
      line 10  progressbar: "Upload" from label element
        - "Upload" is label on line 9

    Unnamed controls (1)
      line 5   button

    Warnings (1)
      line 5   labelledby #all supplies no text

    """
}

test "a wrapper that holds only the target supplies its title, once, to the labels around it" {
  dump = """
    label title=Outer
      label
        group title=Tip
          button
            text "Go"
    """

  expect printed(dump).contains("""
      line 4  button: "Tip" from label element
        - "Tip" is the title of group on line 3, inside label on line 1

    Unnamed controls (0)
    """)
}
