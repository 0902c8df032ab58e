// Which element a label element names, and what it supplies.
import ./dump { parse_dump }
import ./helpers { first_name, printed }

// Returns a label's line and its target's, for each label that has one.
fn links(text: Str) -> List<(Int, Int)> {
  dump = parse_dump(text)
  var found = List<(Int, Int)>()
  for target, labels in find_labels(dump, Tree(Ownership(dump))) {
    for label in labels { found.push((label + 1, target + 1)) }
  }

  found
}

test "with for, a label's target is the first element with that id, or nothing" {
  expect links("label for=a\n button\nradio #a\nradio #a") == [(1, 3)]
  expect links("label for=a hidden\nradio #a hidden") == [(1, 2)]
  expect links("label for={each("a", "gone")}\n button\nlink #a\nradio #a").is_empty()
  expect links("group for=a\n radio #a").is_empty()
}

test "without for, it's the first visible element inside that a label can name" {
  expect links("label\n link\n radio hidden\n group\n  meter\n   switch\n button") == [(1, 5)]
  expect links("label\n text\nbutton").is_empty()
  expect links("label hidden\n button").is_empty()
}

test "what's inside a label is judged after ownership links" {
  expect links("label owns=a\n radio #a\n radio") == [(1, 3)]
  expect links("label\n radio #a\ngroup owns=a").is_empty()
}

test "a target's labels are in line order, and not in reading order" {
  expect links("label #inner\n radio\nlabel owns=inner") == [(1, 2), (3, 2)]
}

test "a for that gives no target names nothing, whatever its label wraps" {
  dump = """
    label for=gone
      text "Name"
      textbox
    label "Help" for=help
    link #help
    text "Age" for=age
    spinbutton #age
    label "Old" for=gone hidden
    """

  expect printed(dump) == """
    Transcript (7)
      line 1  label
      line 2  "Name"
      line 3  (unnamed), textbox
      line 4  "Help", label
      line 5  (unnamed), link
      line 6  "Age"
      line 7  (unnamed), spinbutton

    Name sources (1)
      line 4  label: "Help" from own label

    Unnamed controls (3)
      line 3  textbox
      line 5  link #help
      line 7  spinbutton #age

    Warnings (3)
      line 1  for #gone is ignored: no element has that id
      line 4  for #help is ignored: a label can't name that role
      line 6  for #age is ignored: only a label can have it

    """
}

test "labels join in line order, hidden or not, and leave out their target" {
  dump = """
    label for=pin hidden
      text "PIN"
    label owns=pin
      text "four digits"
      text "secret" hidden
      textbox hidden
    textbox #pin
      text "1234"
    label
      textbox #empty title="Amount"
    label "Range"
      spinbutton #low
      spinbutton #high
    """

  expect printed(dump) == """
    Transcript (9)
      line 3   label
      line 4   "four digits"
      line 7   "PIN four digits", textbox
      line 8   "1234"
      line 9   label
      line 10  "Amount", textbox
      line 11  "Range", label
      line 12  "Range", spinbutton
      line 13  (unnamed), spinbutton

    Name sources (4)
      line 7   textbox #pin: "PIN four digits" from label element
        - "PIN" is hidden text on line 2, inside hidden label on line 1
        - "four digits" is text on line 4, inside label on line 3
      line 10  textbox #empty: "Amount" from title
      line 11  label: "Range" from own label
      line 12  spinbutton #low: "Range" from label element
        - "Range" is label on line 11

    Unnamed controls (1)
      line 13  spinbutton #high

    Warnings (1)
      line 10  this textbox is named only by its title

    """
}

test "a label inside its target supplies nothing, even its own label" {
  expect first_name([`button #b`, ` label "A" for=b`]) == "A (children's text)"
  expect first_name([`button #b`, ` label "A" for=b hidden`]) == "no name"
}

test "a label element supplies its title, but not what it refers to" {
  expect first_name([`radio #a`, `label for=a title=Tip labelledby=r`, `text #r "R"`])
    == "Tip (label element)"
}

test "a wrapper that holds only the target supplies its title, once, to the labels around it" {
  dump = """
    label title=Outer
      label
        group title=Tip
          button
            text "Go"
    """

  expect printed(dump).contains("""
      line 4  button: "Tip" from label element
        - "Tip" is the title of group on line 3, inside label on line 1

    Unnamed controls (0)
    """)
}

test "a label element reaches a parent's name, but not a reference" {
  dump = """
    cell
      checkbox #all
    label for=all
      text "Select all"
    button labelledby=all
    button #save
      label for=save
        text "Save"
    label "Upload"
      progressbar value=40
    """

  expect printed(dump) == """
    Transcript (10)
      line 1   "Select all", cell
      line 2   "Select all", checkbox
      line 3   label
      line 4   "Select all"
      line 5   (unnamed), button
      line 6   "Save", button
      line 7   label
      line 8   (text read with line 6)
      line 9   "Upload", label
      line 10  "Upload", progressbar, value "40"

    Name sources (5)
      line 1   cell: "Select all" from children's text
        - "Select all" is text on line 4, inside label on line 3
      line 2   checkbox #all: "Select all" from label element
        - "Select all" is text on line 4, inside label on line 3
      line 6   button #save: "Save" from children's text
        - "Save" is text on line 8
      line 9   label: "Upload" from own label
      line 10  progressbar: "Upload" from label element
        - "Upload" is label on line 9

    Unnamed controls (1)
      line 5   button

    Warnings (1)
      line 5   labelledby #all supplies no text

    """
}
