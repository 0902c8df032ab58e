// What a screen reader says for one element: its name, its role, and then its states.
import ./element { Element, State, holds_words }
import ./names { Source }
import ./roles { kind_of }
import ./shortening { ShownName }

pub fn announce(element: Element, name: ShownName?, source: Source? = none) -> Text {
  var parts = List<Text>()
  if name is some(shown) {
    parts.push(quoted_with_count(shown))
  } else if kind_of(element.role).is_control {
    parts.push("(unnamed)")
  }

  if element.role is not "text" | "generic" | "none" | "presentation" { parts.push(element.role) }
  parts.append(spoken_states(element, source))
  if parts.is_empty() { "(silent {element.role})" } else { parts.join(", ") }
}

// A text whose name is read with another line still has states of its own.
pub fn announce_read_with(element: Element, line: Int, source: Source?) -> Text {
  (["(text read with line {line})"] + spoken_states(element, source)).join(", ")
}

fn quoted_with_count(name: ShownName) -> Text {
  if name.words_left_out == 0 { return quoted(name.text) }
  noun = if name.words_left_out == 1 { "word" } else { "words" }
  "{quoted(name.text)} (+{name.words_left_out} {noun})"
}

pub fn quoted(text: Str) -> Text { `"` + text.replace(`\`, `\\`).replace(`"`, `\"`) + `"` }

// `source` is that of the element's name, which isn't said again as a state.
pub fn spoken_states(element: Element, source: Source?) -> List<Text> {
  element.states.filter_map(state => spoken_state(state, source))
}

fn spoken_state(state: State, source: Source?) -> Text? {
  if state.key == "title" and source == :title { return none }
  if state.key == "placeholder" and source == :placeholder { return none }
  if holds_words(state.key) { return "{state.key} {quoted(state.value)}" }
  if is_other_reference(state.key) { return none }

  match state.value.lower_ascii() {
    "true" => state.key
    "false" => match state.key {
      "checked" | "pressed" | "selected" => "not {state.key}"
      "expanded" => "collapsed"
      else => none
    }
    "mixed" => "partly {state.key}"
    else => "{state.key} {state.value}"
  }
}

// These hold ids, which nobody hears, and they change neither a name nor the reading order.
fn is_other_reference(key: Str) -> Bool {
  key is "activedescendant" | "controls" | "describedby" | "details" | "errormessage" | "flowto"
}

pub fn is_known_state(key: Str) -> Bool { known_states.has(key) or is_other_reference(key) }

// ARIA's states and properties, and a few that browsers' dumps have.
const known_states: Set<Text> = Set.of(
  """
    atomic autocomplete braillelabel brailleroledescription busy checked colcount colindex
    colindextext collapsed colspan current description disabled editable expanded focusable focused
    haspopup invalid keyshortcuts level live modal multiline multiselectable orientation placeholder
    posinset pressed readonly relevant required roledescription rowcount rowindex rowindextext
    rowspan selected setsize sort title value valuemax valuemin valuenow valuetext visited
    """.words()
    .map(key => "{key}")
)
