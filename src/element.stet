// One line of a dump, such as `button #save "Save" labelledby=title disabled`.
import scan
import unicode
import ./attributes { Attribute, Form, attribute_kind, standard_key }
import ./mistakes { Mistake, Mistakes }
import ./tidying { tidied }

// A state that's written without a value, such as `checked`, has the value "true".
pub data State { key: Text, value: Text }

pub data Element {
  line: Int,
  role: Text,
  id: Text? = none,
  // These three are as a name would have them, so one with nothing to say counts as none. A title
  // and a placeholder are also among the states, as they're written.
  label: Text? = none,  // Its label, or else its alt.
  title: Text? = none,
  placeholder: Text? = none,
  labelled_by: List<Text> = [],
  label_for: Text? = none,
  owns: List<Text> = [],
  is_marked_hidden: Bool = false,
  states: List<State> = [],
}

// How a report refers to the element, as in `button #save`.
pub fn Element.role_and_id(self) -> Text {
  if @id is some(id) { "{@role} #{id}" } else { @role }
}

const word_chars = ascii_set_where(c => c is 'a'..='z' | 'A'..='Z' | '0'..='9' | '-' | '_')

// Reads a line whose indentation has been removed.
pub fn parse_element(text: Str, line: Int) -> Element {
  claim if succeeds { result.line == line }

  var input = scan.new(text)
  role = input.eat_while(word_chars)
  if role.is_empty() {
    fail Mistake { line, message: "expected a role, such as button" }
  }

  var mistakes = Mistakes()
  if not role[0].is_letter() {
    message = "a role must begin with a letter from A to Z, but found {role}"
    mistakes.add(Mistake { line, message, severity: :slip })
  }

  var element = Element { line, role: role.lower_ascii() }, keys = Set<Text>()
  loop {
    decreases input.remaining()

    gap = input.eat_chars_while(c => c.is_space())
    if input.is_at_end() { break }
    refuse_line_breaks(gap, line)
    if input.rest.starts_with("//") {
      refuse_line_breaks(unicode.trim(input.rest), line)
      break
    }

    if gap.is_empty() {
      fail Mistake { line, message: "expected a space before {next_word(input)}" }
    }

    attribute = parse_attribute(edit input, line)
    if attribute.mistake(line) is some(mistake) { mistakes.add(mistake) }
    if not keys.add(attribute.key) {
      fail Mistake { line, message: "{attribute.key} is given twice" }
    }

    element.set(attribute)
  }

  mistakes.finish()
  element
}

// An editor may start a new line at any of these, so one mustn't pass for a space or a comment.
pub fn refuse_line_breaks(text: Str, line: Int) {
  if text.chars.any(c => c is '\u{b}' | '\u{c}' | '\r' | '\u{85}' | '\u{2028}' | '\u{2029}') {
    fail Mistake { line, message: "a line must end with LF or CR LF" }
  }
}

fn parse_attribute(edit input: scan.Scanner, line: Int) -> Attribute {
  claim input.remaining() <= (old input).remaining()

  if input.eat("#") {
    value = parse_value(edit input, line)
    return Attribute { key: "id", kind: :id, value, form: :after_hash }
  }

  if input.peek() == '"' {
    value = parse_value(edit input, line)
    return Attribute { key: "label", kind: :label, value, form: :quoted }
  }

  key = standard_key(input.eat_while(word_chars))
  if key.is_empty() {
    fail Mistake { line, message: "expected an attribute, but found {next_word(input)}" }
  }

  kind = attribute_kind(key)
  if not input.eat("=") { return Attribute { key, kind, value: "true", form: :bare } }

  form: Form = if input.peek() == '"' { :quoted } else { :unquoted }
  Attribute { key, kind, value: parse_value(edit input, line), form }
}

fn parse_value(edit input: scan.Scanner, line: Int) -> Text {
  if not input.eat("\"") {
    word = input.eat_chars_while(c => not c.is_space() and c != '"')
    if word.is_empty() {
      fail Mistake { line, message: "expected a value after = or #" }
    }

    return word
  }

  var value = ""
  loop {
    match input.next() {
      none => fail Mistake { line, message: "a closing quote is missing" }
      some('"') => return value
      some('\\') => value.push_char(match input.next() {
        some('"') => '"'
        some('\\') => '\\'
        some('n') => '\n'
        some('t') => '\t'
        else => fail Mistake { line, message: `a backslash must come before ", \, n or t` }
      })
      some(c) => value.push_char(c)
    }
  }
}

fn next_word(input: scan.Scanner) -> Text {
  (word, _) = unicode.split_prefix_where(input.rest, c => not c.is_space())
  if word.is_empty() { "nothing" } else { word }
}

fn Element.set(edit self, attribute: Attribute) {
  Attribute { key, kind, value, .. } = attribute
  match kind {
    :id | :label_for => {
      [id] = split_ids(value) else fail Mistake { line: @line, message: "expected one id" }
      if kind == :id { @id = id } else { @label_for = id }
    }
    :label => if tidied(value) is some(label) { @label = label }
    :alt => if @label is none { @label = tidied(value) }
    :labelled_by => @labelled_by = split_ids(value)
    :owns => @owns = split_ids(value)
    :hidden => @is_marked_hidden = match value.lower_ascii() {
      "true" => true
      "false" => false
      else => fail Mistake { line: @line, message: "hidden must be true or false" }
    }
    :title | :placeholder | :other_words | :other_reference | :setting | :unknown => {
      if kind == :title { @title = tidied(value) }
      if kind == :placeholder { @placeholder = tidied(value) }
      @states.push(State { key, value })
    }
  }
}

fn split_ids(list: Str) -> List<Text> {
  var ids = List<Text>()
  for word in unicode.split_where(list, c => c.is_space() or c == ',') {
    id = word.trim_prefix("#")
    if not id.is_empty() { ids.push(id) }
  }

  ids
}
