import server/scenarios { CommandResult, run_command }
import ./element { parse_element }
import ./helpers { keys_with_words, printed, with_tool }

fn announced(line: Str) -> Text {
  element = parse_element(line, 1)
  text = element.label else return announce(element, none, none)
  announce(element, ShownName { text }, :own_label)
}

test "the name comes first, then the role and the states" {
  expect announced(`heading level=2 "A \"b\" \\"`) == `"A \"b\" \\", heading, level 2`
  expect announced(`textbox "A" required value=true describedby=hint`)
    == `"A", textbox, required, value "true"`
}

test "the count of the words left out follows the closing quote" {
  button = parse_element("button disabled", 1)
  expect announce(button, ShownName { text: `"A"`, words_left_out: 1 }, :own_label)
    == `"\"A\"" (+1 word), button, disabled`
  expect announce(button, ShownName { text: "A", words_left_out: 1200 }, :own_label)
    == `"A" (+1200 words), button, disabled`
}

test "only a control is called unnamed" {
  expect announced("button") == "(unnamed), button" and announced("list") == "list"
}

test "text and plain containers have no role to say" {
  expect announced(`text "Hello"`) == `"Hello"`
  expect announced("generic") == "(silent generic)"
  expect announced("none") == "(silent none)"
    and announced("presentation") == "(silent presentation)"
}

test "a state that's off is only said where a user would hear it" {
  expect announced(`checkbox "A" checked=false disabled=false`) == `"A", checkbox, not checked`
  expect announced(`button "A" expanded=False pressed=mixed`)
    == `"A", button, collapsed, partly pressed`
  expect announced(`tab "A" pressed=false selected=false`) == `"A", tab, not pressed, not selected`
}

test "the ids in other references are never said" {
  key = each("activedescendant", "controls", "describedby", "details", "errormessage", "flowto")
  expect announced("list {key}=x") == "list" and attribute_kind(key) != :unknown
}

test "a slider's or a field's words aren't taken for a state that's on or off" {
  expect announced(`slider "Blend" valuetext="Mixed"`) == `"Blend", slider, valuetext "Mixed"`
  expect announced(`textbox "Answer" placeholder="False"`)
    == `"Answer", textbox, placeholder "False"`
  expect announced(`radio "A" description="True"`) == `"A", radio, description "True"`
}

test "an attribute that holds words says them in the same way, whatever they are" {
  for key in keys_with_words.words() {
    ordinary = announced("slider {key}=Warm")
    expect ordinary.contains("Warm")
    for token in "True False Mixed Undefined None On Off Yes No 0 1".words() {
      for word in ["{token}", token.lower_ascii(), token.upper_ascii()] {
        expect announced("slider {key}={word}") == ordinary.replace("Warm", word)
      }
    }
  }
}

table Fragment | text: Str {
  word         | "Name"
  state        | ", required"
  quote        | `"`
  backslash    | `\`
}

test "an attribute's words read back whole from its quotes" (fragments: List<Fragment>) {
  value = fragments.map(fragment => fragment.text).join("")
  for key in keys_with_words.words() {
    element = Element { line: 1, role: "group", states: [State { key, value }] }
    spoken = announce(element, none, none)
    shown = spoken.trim_prefix("group, {key} ")
    expect shown.starts_with(`"`)
    read_back = parse_element("group {key}={shown}", 1)
    expect Element { ..read_back, title: none, placeholder: none } == element
  }
}

test "a placeholder or a description can't pass for a state" {
  dump = """
    textbox labelledby="a, b" placeholder="Name, required"
    slider "Heat" valuetext="Mixed" description="Say \\"hot\\"" required
    searchbox "Find" placeholder="" keyshortcuts=Alt+F
    text #a "Full" hidden
    text #b "name" hidden
    """

  expect printed(dump) == """
    Transcript (3)
      line 1  "Full name", textbox, placeholder "Name, required"
      line 2  "Heat", slider, valuetext "Mixed", description "Say \\"hot\\"", required
      line 3  "Find", searchbox, placeholder "", keyshortcuts "Alt+F"

    Name sources (3)
      line 1  textbox: "Full name" from referenced label
        - "Full" is hidden text #a on line 4
        - "name" is hidden text #b on line 5
      line 2  slider: "Heat" from own label
      line 3  searchbox: "Find" from own label

    Unnamed controls (0)

    """
}

test "a title or a placeholder is a state, as it's written, unless it's the name's source" {
  expect printed(`textbox title=A placeholder=" B"`)
    .contains(`"A", textbox, placeholder " B"` + "\n")
  expect printed(`textbox title="" placeholder=B`).contains(`"B", textbox, title ""` + "\n")
  expect printed(`button #a labelledby=a title=A`).contains(`"A", button, title "A"` + "\n")
}

test "a text that's read with another line keeps its states" with scenarios {
  dump = """
    link
      text "WHO" title="World Health Organization"
    cell
      text "42" description="Over budget" invalid
      text title="euros" disabled=false
    textbox "Sum" value=1,000 title=Don't description="'net'," valuetext=""
    """

  stdout = """
    Transcript (6)
      line 1  "WHO", link
      line 2  (text read with line 1), title "World Health Organization"
      line 3  "42 euros", cell
      line 4  (text read with line 3), description "Over budget", invalid
      line 5  (text read with line 3)
      line 6  "Sum", textbox, value "1,000", title "Don't", description "'net',", valuetext ""

    Name sources (4)
      line 1  link: "WHO" from children's text
        - "WHO" is text on line 2
      line 3  cell: "42 euros" from children's text
        - "42" is text on line 4
        - "euros" is the title of text on line 5
      line 5  text: "euros" from title
      line 6  textbox: "Sum" from own label

    Unnamed controls (0)

    """

  with_tool(() => {
    expect run_command("", input: dump) == CommandResult { stdout }
  })
}
