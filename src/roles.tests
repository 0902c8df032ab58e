// What each role means for the report. The roles are written out here, and not taken from the code.
import ./helpers { printed }

const fields = "combobox listbox searchbox slider spinbutton textbox"
const other_controls = """
  button checkbox link menuitem menuitemcheckbox menuitemradio option radio switch tab treeitem
  """

const content = "cell columnheader gridcell heading rowheader text tooltip"
const containers = """
  alert alertdialog application article banner blockquote caption code comment complementary
  contentinfo definition deletion dialog directory document emphasis feed figure form generic grid
  group image img insertion label list listitem log main mark marquee math menu menubar meter
  navigation none note paragraph presentation progressbar radiogroup region row rowgroup scrollbar
  search separator status strong subscript suggestion superscript table tablist tabpanel term time
  timer toolbar tree treegrid
  """

const all_roles = "{fields} {other_controls} {content} {containers}"

test "every control with nothing to say is unnamed, unless it's hidden" {
  for role in "{fields} {other_controls}".words() {
    expect printed(role) == """
      Transcript (1)
        line 1  (unnamed), {role}

      Name sources (0)

      Unnamed controls (1)
        line 1  {role}

      """
    expect printed(role.upper_ascii()) == printed(role)
    expect printed("{role} hidden") == printed("")
  }
}

test "no other role is listed as unnamed, or is called unknown" {
  for role in "{content} {containers}".words() {
    expect printed(role).ends_with("\nUnnamed controls (0)\n")
  }
}

test "every role but a container is named by its children, and only a field is warned of that" {
  for role in all_roles.words() {
    output = printed("{role}\n text \"Go\"")
    is_named = not containers.words().has(role)
    expect output.contains("line 1  {role}: \"Go\" from children's text\n") == is_named
    expect output.contains("line 2  (text read with line 1)\n") == is_named
    expect output.contains("a browser wouldn't name this {role}") == fields.words().has(role)
  }
}

test "a title names any role, and a placeholder just a field, with a warning for a control" {
  for role in all_roles.words() {
    is_field = fields.words().has(role)
    titled = printed("{role} title=A")
    expect titled.contains("line 1  {role}: \"A\" from title\n\n")
    expect titled.contains("this {role} is named only by its title\n")
      == (is_field or other_controls.words().has(role))

    prompted = printed("{role} placeholder=A")
    expect prompted.contains("line 1  {role}: \"A\" from placeholder\n\n") == is_field
    expect prompted.contains("this {role} is named only by its placeholder\n") == is_field
    expect prompted.contains(`placeholder "A"`) == not is_field
  }
}

test "a label element can name just a field, and six other roles" {
  for role in all_roles.words() {
    can_be_named = "{fields} button checkbox meter progressbar radio switch".words().has(role)
    named = "line 2  {role} #a: \"A\" from label element\n"
    expect printed("label \"A\"\n {role} #a").contains(named) == can_be_named

    output = printed("label \"A\" for=a\n{role} #a")
    expect output.contains(named) == can_be_named
    expect output.contains("a label can't name that role") == not can_be_named
  }
}

test "every role but a popup's or a tree item's adds to the words of what's around it" {
  for role in all_roles.words() {
    adds = not "menu listbox tree grid dialog treeitem".words().has(role)
    for around in ["button", "button labelledby=r\nnote #r hidden", "button #b\nlabel for=b"] {
      for words in [` "A"`, " title=A", "\n   text \"A\""] {
        output = printed("{around}\n generic\n  {role}{words}")
        expect output.contains("line 1  {if adds { `"A"` } else { "(unnamed)" }}, button\n")
      }
    }

    expect printed("treeitem\n {role} \"A\"").contains("line 1  \"A\", treeitem\n")
      == (adds and role != "group")
    expect printed("button labelledby=r\n {role} #r\n  text \"A\"")
      .contains("line 1  \"A\", button\n")
  }
}
