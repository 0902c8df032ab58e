import ./dump { parse_dump }
import ./ownership { Ownership }

// Returns the first element's name and its source.
fn first_name(lines: [Str]) -> Text {
  dump = parse_dump(lines.join("\n"))
  name = Names(dump, Tree(Ownership(dump))).name(dump, 0) else return "no name"
  "{name.text} ({name.source.description})"
}

test "a referenced label beats an own label, which beats the children's text" {
  role = each("button", "textbox")
  child = ` text "Child"`
  expect first_name(["{role} \"Own\" labelledby=r", child, `text #r "Ref"`])
    == "Ref (referenced label)"
  expect first_name(["{role} \"Own\"", child]) == "Own (own label)"
  expect first_name([role, child]) == "Child (children's text)"
  expect first_name([role]) == "no name"
}

test "a source with nothing to say gives way to the next" {
  expect first_name([`button "Own" labelledby=gone,r`, `text #r " "`]) == "Own (own label)"
  expect first_name([`button "" labelledby=gone`, ` text "Child"`]) == "Child (children's text)"
}

test "references are joined in their own order, and may include the control" {
  expect first_name([`button #b "Delete" labelledby=b,gone,y,x`, `text #x "X"`, `text #y "Y"`])
    == "Delete Y X (referenced label)"
}

test "children's text is traced through containers, references and ownership" {
  expect first_name([
    `link owns=d`,
    ` generic`,
    `  text "A"`,
    `  img "B"`,
    `   text "not this"`,
    ` img "nor this" labelledby=c`,
    `text #d "D"`,
    `text #c "C"`,
  ]) == "A B C D (children's text)"
}

test "a child that another element owns no longer names its old parent" {
  expect first_name([`button`, ` text #t "Go"`, `group owns=t`]) == "no name"
}

test "a container isn't named by its children, but a heading is" {
  expect first_name([`dialog`, ` text "A"`]) == "no name"
  expect first_name([`heading`, ` text "A"`]) == "A (children's text)"
}

test "hidden text only counts inside a referenced element that's hidden itself" {
  inside = [` text "A"`, ` text "B" hidden`]
  expect first_name([`button`] + inside) == "A (children's text)"
  expect first_name([`button labelledby=r`, `label #r`] + inside) == "A (referenced label)"
  expect first_name([`button labelledby=r`, `label #r hidden`] + inside) == "A B (referenced label)"
}

test "references don't chain, so circles end" {
  expect first_name([`button #a "A" labelledby=b`, `button #b "B" labelledby=a`])
    == "B (referenced label)"
  expect first_name([`button #a labelledby=b`, `button #b labelledby=a`]) == "no name"
  expect first_name([`button #a labelledby=a`]) == "no name"
}

test "no element is heard twice in one name" {
  expect first_name([`button #a`, ` text "Go"`, ` img labelledby=a`]) == "Go (children's text)"
  expect first_name([`button labelledby=r,r`, `text #r "Go"`]) == "Go (referenced label)"
  expect first_name([`button`, ` text "Go"`, ` text "Go"`]) == "Go Go (children's text)"
}

test "a title comes after the children's text, but a field's title and placeholder come before it" {
  child = ` text "Child"`
  expect first_name([`button title=Tip`, child]) == "Child (children's text)"
  expect first_name([`group title=Tip`, child]) == "Tip (title)"
  expect first_name([`textbox placeholder=Hint title=" A  tip "`, child]) == "A tip (title)"
  expect first_name([`textbox placeholder=" A  hint" title=" "`, child]) == "A hint (placeholder)"
  expect first_name(["textbox placeholder=\u{f00d}", child]) == "Child (children's text)"
}

test "a referenced field supplies its children before its title, and never its placeholder" {
  button = `button labelledby=r`
  expect first_name([button, `textbox #r title=Tip`, ` text "A"`]) == "A (referenced label)"
  expect first_name([button, `textbox #r title=Tip`]) == "Tip (referenced label)"
  expect first_name([button, `group #r`, ` textbox placeholder=Hint`]) == "no name"
}

test "a label inside its target supplies nothing, even its own label" {
  expect first_name([`button #b`, ` label "A" for=b`]) == "A (children's text)"
  expect first_name([`button #b`, ` label "A" for=b hidden`]) == "no name"
}

test "a label element supplies its title, but not what it refers to" {
  expect first_name([`radio #a`, `label for=a title=Tip labelledby=r`, `text #r "R"`])
    == "Tip (label element)"
}

test "a group only stands apart if its parent is a treeitem, once links are followed" {
  expect first_name([`treeitem owns=g`, `group #g "A"`]) == "no name"
  expect first_name([`treeitem`, ` generic`, `  group "A"`]) == "A (children's text)"
  expect first_name([`button owns=g`, `treeitem`, ` group #g "A"`]) == "A (children's text)"
}

test "a reference or a label element can lead into a popup" {
  expect first_name([`button labelledby=t`, ` menu`, `  text #t "A"`, `  text "B"`])
    == "A (referenced label)"
  expect first_name([`button #b`, `dialog`, ` label "A" for=b`]) == "A (label element)"
}

test "a label in a popup still supplies nothing to a target that's around it" {
  expect first_name([`button #b`, ` dialog`, `  label "A" for=b`]) == "no name"
}

test "a popup can be or hold a label's target" {
  expect first_name([`listbox #a`, ` option "B"`, `label owns=a`, ` text "A"`])
    == "A (label element)"
  expect first_name([`radio #a title=B`, `label`, ` text "A"`, ` dialog owns=a`, `  text "C"`])
    == "A (label element)"
}
