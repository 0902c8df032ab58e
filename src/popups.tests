// A popup or a subtree keeps its words to itself. roles.tests tries which roles are one.
import server/scenarios { CommandResult, run_command }
import ./helpers { first_name, with_tool }

test "a popup doesn't name the control that it's in" with scenarios {
  dump = """
    button owns=m
      img
    menu #m
      menuitem "Cut"
      menuitem "Copy"
    combobox
      listbox "Suggestions"
        option "France"
    button title="Calendar"
      generic
        dialog
          text "Pick a date"
    """

  stdout = """
    Transcript (12)
      line 1   (unnamed), button
      line 2   img
      line 3   menu
      line 4   "Cut", menuitem
      line 5   "Copy", menuitem
      line 6   (unnamed), combobox
      line 7   "Suggestions", listbox
      line 8   "France", option
      line 9   "Calendar", button
      line 10  (silent generic)
      line 11  dialog
      line 12  "Pick a date"

    Name sources (5)
      line 4   menuitem: "Cut" from own label
      line 5   menuitem: "Copy" from own label
      line 7   listbox: "Suggestions" from own label
      line 8   option: "France" from own label
      line 9   button: "Calendar" from title

    Unnamed controls (2)
      line 1   button
      line 6   combobox

    Warnings (1)
      line 9   this button is named only by its title

    """

  with_tool(() => {
    expect run_command("", input: dump) == CommandResult { exit_code: 1, stdout }
  })
}

test "a tree item isn't named by the items under it" with scenarios {
  dump = """
    tree "Files"
      treeitem expanded
        text "Docs"
        group "Files in Docs"
          treeitem "a.txt"
      treeitem
        generic
          treeitem "b.txt"
    button
      group
        text "Upload"
    """

  stdout = """
    Transcript (11)
      line 1   "Files", tree
      line 2   "Docs", treeitem, expanded
      line 3   (text read with line 2)
      line 4   "Files in Docs", group
      line 5   "a.txt", treeitem
      line 6   (unnamed), treeitem
      line 7   (silent generic)
      line 8   "b.txt", treeitem
      line 9   "Upload", button
      line 10  group
      line 11  (text read with line 9)

    Name sources (6)
      line 1   tree: "Files" from own label
      line 2   treeitem: "Docs" from children's text
        - "Docs" is text on line 3
      line 4   group: "Files in Docs" from own label
      line 5   treeitem: "a.txt" from own label
      line 8   treeitem: "b.txt" from own label
      line 9   button: "Upload" from children's text
        - "Upload" is text on line 11

    Unnamed controls (1)
      line 6   treeitem

    """

  with_tool(() => {
    expect run_command("", input: dump) == CommandResult { exit_code: 1, stdout }
  })
}

test "a group only stands apart if its parent is a treeitem, once links are followed" {
  expect first_name([`treeitem owns=g`, `group #g "A"`]) == "no name"
  expect first_name([`treeitem`, ` generic`, `  group "A"`]) == "A (children's text)"
  expect first_name([`button owns=g`, `treeitem`, ` group #g "A"`]) == "A (children's text)"
}

test "a popup can have a name, and a reference straight to it gets its words" with scenarios {
  dump = """
    menuitem #f
      text "File"
      menu #m labelledby=f
        menuitem "Open"
    button labelledby=d
    dialog #d hidden
      text "Settings"
    label
      checkbox
      text "Repeat"
      listbox "Days"
        option "Monday"
    """

  stdout = """
    Transcript (10)
      line 1   "File", menuitem
      line 2   (text read with line 1)
      line 3   "File", menu
      line 4   "Open", menuitem
      line 5   "Settings", button
      line 8   label
      line 9   "Repeat", checkbox
      line 10  "Repeat"
      line 11  "Days", listbox
      line 12  "Monday", option

    Name sources (7)
      line 1   menuitem #f: "File" from children's text
        - "File" is text on line 2
      line 3   menu #m: "File" from referenced label
        - "File" is text on line 2, inside menuitem #f on line 1
      line 4   menuitem: "Open" from own label
      line 5   button: "Settings" from referenced label
        - "Settings" is hidden text on line 7, inside hidden dialog #d on line 6
      line 9   checkbox: "Repeat" from label element
        - "Repeat" is text on line 10, inside label on line 8
      line 11  listbox: "Days" from own label
      line 12  option: "Monday" from own label

    Unnamed controls (0)

    """

  with_tool(() => {
    expect run_command("", input: dump) == CommandResult { stdout }
  })
}

test "a reference or a label element can lead into a popup" {
  expect first_name([`button labelledby=t`, ` menu`, `  text #t "A"`, `  text "B"`])
    == "A (referenced label)"
  expect first_name([`button #b`, `dialog`, ` label "A" for=b`]) == "A (label element)"
}

test "a label in a popup still supplies nothing to a target that's around it" {
  expect first_name([`button #b`, ` dialog`, `  label "A" for=b`]) == "no name"
}

test "neither a label in a control's own popup nor a tree's items name the control" with scenarios {
  dump = """
    button #b
      dialog
        label "Pick" for=b
    button labelledby=t
    tree #t
      treeitem "Docs"
    """

  stdout = """
    Transcript (6)
      line 1  (unnamed), button
      line 2  dialog
      line 3  "Pick", label
      line 4  (unnamed), button
      line 5  tree
      line 6  "Docs", treeitem

    Name sources (2)
      line 3  label: "Pick" from own label
      line 6  treeitem: "Docs" from own label

    Unnamed controls (2)
      line 1  button #b
      line 4  button

    Warnings (1)
      line 4  labelledby #t supplies no text

    """

  with_tool(() => {
    expect run_command("", input: dump) == CommandResult { exit_code: 1, stdout }
  })
}

test "a popup can be or hold a label's target" {
  expect first_name([`listbox #a`, ` option "B"`, `label owns=a`, ` text "A"`])
    == "A (label element)"
  expect first_name([`radio #a title=B`, `label`, ` text "A"`, ` dialog owns=a`, `  text "C"`])
    == "A (label element)"
}
