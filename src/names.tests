// Which source names an element. Label elements and popups have their own files.
import ./helpers { first_name, printed }

test "a referenced label beats an own label, which beats the children's text" {
  role = each("button", "textbox")
  child = ` text "Child"`
  expect first_name(["{role} \"Own\" labelledby=r", child, `text #r "Ref"`])
    == "Ref (referenced label)"
  expect first_name(["{role} \"Own\"", child]) == "Own (own label)"
  expect first_name([role, child]) == "Child (children's text)"
  expect first_name([role]) == "no name"
}

test "a source with nothing to say gives way to the next" {
  expect first_name([`button "Own" labelledby=gone,r`, `text #r " "`]) == "Own (own label)"
  expect first_name([`button "" labelledby=gone`, ` text "Child"`]) == "Child (children's text)"
}

test "a name comes from the first source that has something to say" {
  dump = """
    label "One" for=a
    textbox #a "Own" labelledby=ref
    label "Two" for=b
    textbox #b "Own" alt="Alt" title="Tip"
    label "Three" for=c
    button #c title="Tip"
      text "Go"
    combobox title="  Sort   by " placeholder="Choose"
      option "Price"
    textbox title="" placeholder="Note"
      text "typed"
    text #ref "Referenced" hidden
    """

  expect printed(dump) == """
    Transcript (11)
      line 1   "One", label
      line 2   "Referenced", textbox
      line 3   "Two", label
      line 4   "Own", textbox, title "Tip"
      line 5   "Three", label
      line 6   "Three", button, title "Tip"
      line 7   "Go"
      line 8   "Sort by", combobox, placeholder "Choose"
      line 9   "Price", option
      line 10  "Note", textbox, title ""
      line 11  "typed"

    Name sources (9)
      line 1   label: "One" from own label
      line 2   textbox #a: "Referenced" from referenced label
        - "Referenced" is hidden text #ref on line 12
      line 3   label: "Two" from own label
      line 4   textbox #b: "Own" from own label
      line 5   label: "Three" from own label
      line 6   button #c: "Three" from label element
        - "Three" is label on line 5
      line 8   combobox: "Sort by" from title
      line 9   option: "Price" from own label
      line 10  textbox: "Note" from placeholder

    Unnamed controls (0)

    Warnings (2)
      line 8   this combobox is named only by its title
      line 10  this textbox is named only by its placeholder

    """
}

test "references are joined in their own order, and may include the control" {
  expect first_name([`button #b "Delete" labelledby=b,gone,y,x`, `text #x "X"`, `text #y "Y"`])
    == "Delete Y X (referenced label)"
}

test "children's text is traced through containers, references and ownership" {
  expect first_name([
    `link owns=d`,
    ` generic`,
    `  text "A"`,
    `  img "B"`,
    `   text "not this"`,
    ` img "nor this" labelledby=c`,
    `text #d "D"`,
    `text #c "C"`,
  ]) == "A B C D (children's text)"
}

test "a child that another element owns no longer names its old parent" {
  expect first_name([`button`, ` text #t "Go"`, `group owns=t`]) == "no name"
}

test "a container isn't named by its children, but a heading is" {
  expect first_name([`dialog`, ` text "A"`]) == "no name"
  expect first_name([`heading`, ` text "A"`]) == "A (children's text)"
}

test "hidden text only counts inside a referenced element that's hidden itself" {
  inside = [` text "A"`, ` text "B" hidden`]
  expect first_name([`button`] + inside) == "A (children's text)"
  expect first_name([`button labelledby=r`, `label #r`] + inside) == "A (referenced label)"
  expect first_name([`button labelledby=r`, `label #r hidden`] + inside) == "A B (referenced label)"
}

test "references don't chain, so circles end" {
  expect first_name([`button #a "A" labelledby=b`, `button #b "B" labelledby=a`])
    == "B (referenced label)"
  expect first_name([`button #a labelledby=b`, `button #b labelledby=a`]) == "no name"
  expect first_name([`button #a labelledby=a`]) == "no name"
}

test "no element is heard twice in one name" {
  expect first_name([`button #a`, ` text "Go"`, ` img labelledby=a`]) == "Go (children's text)"
  expect first_name([`button labelledby=r,r`, `text #r "Go"`]) == "Go (referenced label)"
  expect first_name([`button`, ` text "Go"`, ` text "Go"`]) == "Go Go (children's text)"
}

test "a title comes after the children's text, but a field's title and placeholder come before it" {
  child = ` text "Child"`
  expect first_name([`button title=Tip`, child]) == "Child (children's text)"
  expect first_name([`group title=Tip`, child]) == "Tip (title)"
  expect first_name([`textbox placeholder=Hint title=" A  tip "`, child]) == "A tip (title)"
  expect first_name([`textbox placeholder=" A  hint" title=" "`, child]) == "A hint (placeholder)"
  expect first_name(["textbox placeholder=\u{f00d}", child]) == "Child (children's text)"
}

test "a referenced field supplies its children before its title, and never its placeholder" {
  button = `button labelledby=r`
  expect first_name([button, `textbox #r title=Tip`, ` text "A"`]) == "A (referenced label)"
  expect first_name([button, `textbox #r title=Tip`]) == "Tip (referenced label)"
  expect first_name([button, `group #r`, ` textbox placeholder=Hint`]) == "no name"
}

test "a value or a description doesn't name a control" {
  attribute = each(`value="A"`, `description="A"`, "describedby=a")
  expect printed("textbox {attribute}\ntext #a \"A\"")
    .ends_with("\nUnnamed controls (1)\n  line 1  textbox\n")
}

test "a checkout form has only its one unnamed control listed" {
  dump = """
    form "Checkout"
      label for=email
        text "Email"
      textbox #email placeholder="you@example.com" required
      label
        text "I accept the"
        link
          text "terms"
        checkbox checked=false
      label
        text "Country"
        combobox value="France"
          option "France" selected
          option "Spain"
      searchbox placeholder="Search"
      button title="Close"
      link
        img alt="Home"
      button #pay
        img alt=""
    """

  expect printed(dump) == """
    Transcript (20)
      line 1   "Checkout", form
      line 2   label
      line 3   "Email"
      line 4   "Email", textbox, placeholder "you@example.com", required
      line 5   label
      line 6   "I accept the"
      line 7   "terms", link
      line 8   (text read with line 7)
      line 9   "I accept the terms", checkbox, not checked
      line 10  label
      line 11  "Country"
      line 12  "Country", combobox, value "France"
      line 13  "France", option, selected
      line 14  "Spain", option
      line 15  "Search", searchbox
      line 16  "Close", button
      line 17  "Home", link
      line 18  "Home", img
      line 19  (unnamed), button
      line 20  img

    Name sources (11)
      line 1   form: "Checkout" from own label
      line 4   textbox #email: "Email" from label element
        - "Email" is text on line 3, inside label on line 2
      line 7   link: "terms" from children's text
        - "terms" is text on line 8
      line 9   checkbox: "I accept the terms" from label element
        - "I accept the" is text on line 6, inside label on line 5
        - "terms" is text on line 8, inside label on line 5
      line 12  combobox: "Country" from label element
        - "Country" is text on line 11, inside label on line 10
      line 13  option: "France" from own label
      line 14  option: "Spain" from own label
      line 15  searchbox: "Search" from placeholder
      line 16  button: "Close" from title
      line 17  link: "Home" from children's text
        - "Home" is img on line 18
      line 18  img: "Home" from own label

    Unnamed controls (1)
      line 19  button #pay

    Warnings (2)
      line 15  this searchbox is named only by its placeholder
      line 16  this button is named only by its title

    """
}
