// The attributes that a dump can have, what each one holds, and how it may be written.
import ./mistakes { Mistake, Severity }

// `if_bare` is the mistake, if it's one, of writing an attribute with no value. Names and the
// reading order can't be worked out without an id or a name's words, so that's a syntax error.
// Other words are only read out, so all that goes wrong is that "true" is heard in their place.
pub table AttributeKind | keys: Str            | if_bare: Severity? {
  id                    | "id"                 | :syntax_error
  label_for             | "for"                | :syntax_error
  labelled_by           | "labelledby"         | :syntax_error
  owns                  | "owns"               | :syntax_error
  label                 | "label"              | :syntax_error
  alt                   | "alt"                | :syntax_error
  title                 | "title"              | :syntax_error
  placeholder           | "placeholder"        | :syntax_error
  other_words           | other_word_keys      | :slip
  other_reference       | other_reference_keys | none
  hidden                | "hidden"             | none
  setting               | setting_keys         | none
  unknown               | ""                   | none
}

// These hold a page's own words, so "False" or "Mixed" is something to say and not a setting.
const other_word_keys = """
  braillelabel brailleroledescription colindextext description keyshortcuts roledescription
  rowindextext value valuetext
  """

// These hold ids, which nobody hears, and they change neither a name nor the reading order.
const other_reference_keys = "activedescendant controls describedby details errormessage flowto"

// The rest of ARIA's states and properties, and a few that browsers' dumps have.
const setting_keys = """
  atomic autocomplete busy checked colcount colindex collapsed colspan current disabled editable
  expanded focusable focused haspopup invalid level live modal multiline multiselectable orientation
  posinset pressed readonly relevant required rowcount rowindex rowspan selected setsize sort
  valuemax valuemin valuenow visited
  """

const kind_by_key: Map<Text, AttributeKind> =
  Map.of_pairs(AttributeKind.all.flat_map(kind => kind.keys.words().map(key => ("{key}", kind))))

pub fn attribute_kind(key: Str) -> AttributeKind { kind_by_key.get(key) else :unknown }

// The one spelling of a key that the table and the report use.
pub fn standard_key(written: Str) -> Text {
  lower = written.lower_ascii()
  key = lower.trim_prefix("aria-")
  if key == "labeledby" { "labelledby" } else { key }
}

// How a value was written, as in `title="Go"`, `title=Go`, `#go` and `busy`.
pub type Form = quoted | unquoted | after_hash | bare

// A bare attribute has the value "true".
pub data Attribute { key: Text, kind: AttributeKind, value: Text, form: Form }

// What's wrong with the way that this attribute is written, if anything.
pub fn Attribute.mistake(self, line: Int) -> Mistake? {
  match @form {
    :quoted | :after_hash => none
    :unquoted => @stray_punctuation(line)
    :bare => {
      severity = try @kind.if_bare
      Mistake { line, message: "{@key} needs a value, as in {@key}=x", severity }
    }
  }
}

// Other quotes would become part of an unquoted value, and so would a comma that follows it.
fn Attribute.stray_punctuation(self, line: Int) -> Mistake? {
  ends_in_comma = @value.ends_with(",")

  // A space ends an unquoted list, so the id after `a, ` would be lost, and pass for a state.
  if ends_in_comma and @kind is :labelled_by | :owns {
    return Mistake { line, message: "a list of ids can't end in a comma" }
  }

  problem: Str = if @value.chars.first() is some('\'' | '‘' | '’' | '“' | '”') {
    "begins with a quote, but not a straight double one"
  } else if ends_in_comma {
    "can't end in a comma unless it's quoted"
  } else {
    return none
  }

  Mistake { line, message: "the value of {@key} {problem}", severity: :slip }
}
