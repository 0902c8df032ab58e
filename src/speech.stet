// What a screen reader says for one element: its name, its role, and then its states.
import ./attributes { attribute_kind }
import ./element { Element, State }
import ./names { Source }
import ./roles { kind_of }
import ./shortening { ShownName }

pub fn announce(element: Element, name: ShownName?, source: Source?) -> Text {
  var parts = List<Text>()
  if name is some(shown) {
    parts.push(quoted_with_count(shown))
  } else if kind_of(element.role).is_control {
    parts.push("(unnamed)")
  }

  if element.role is not "text" | "generic" | "none" | "presentation" { parts.push(element.role) }
  parts.append(spoken_states(element, source))
  if parts.is_empty() { "(silent {element.role})" } else { parts.join(", ") }
}

// A text whose name is read with another line still has states of its own.
pub fn announce_read_with(element: Element, line: Int, source: Source?) -> Text {
  (["(text read with line {line})"] + spoken_states(element, source)).join(", ")
}

fn quoted_with_count(name: ShownName) -> Text {
  if name.words_left_out == 0 { return quoted(name.text) }
  noun = if name.words_left_out == 1 { "word" } else { "words" }
  "{quoted(name.text)} (+{name.words_left_out} {noun})"
}

pub fn quoted(text: Str) -> Text { `"` + text.replace(`\`, `\\`).replace(`"`, `\"`) + `"` }

// `source` is that of the element's name, which isn't said again as a state.
pub fn spoken_states(element: Element, source: Source?) -> List<Text> {
  element.states.filter_map(state => spoken_state(state, source))
}

fn spoken_state(state: State, source: Source?) -> Text? {
  match attribute_kind(state.key) {
    :title if source == :title => none
    :placeholder if source == :placeholder => none
    :title | :placeholder | :other_words => "{state.key} {quoted(state.value)}"
    :other_reference => none
    else => spoken_setting(state)
  }
}

fn spoken_setting(state: State) -> Text? {
  match state.value.lower_ascii() {
    "true" => state.key
    "false" => match state.key {
      "checked" | "pressed" | "selected" => "not {state.key}"
      "expanded" => "collapsed"
      else => none
    }
    "mixed" => "partly {state.key}"
    else => "{state.key} {state.value}"
  }
}
