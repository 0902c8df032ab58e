// The attributes that a dump can have, and what each one holds.

pub table AttributeKind | keys: Str {
  id                    | "id"
  label_for             | "for"
  labelled_by           | "labelledby"
  owns                  | "owns"
  label                 | "label"
  alt                   | "alt"
  title                 | "title"
  placeholder           | "placeholder"
  other_words           | other_word_keys
  other_reference       | other_reference_keys
  hidden                | "hidden"
  setting               | setting_keys
  unknown               | ""
}

// These hold a page's own words, so "False" or "Mixed" is something to say and not a setting.
const other_word_keys = """
  braillelabel brailleroledescription colindextext description keyshortcuts roledescription
  rowindextext value valuetext
  """

// These hold ids, which nobody hears, and they change neither a name nor the reading order.
const other_reference_keys = "activedescendant controls describedby details errormessage flowto"

// The rest of ARIA's states and properties, and a few that browsers' dumps have.
const setting_keys = """
  atomic autocomplete busy checked colcount colindex collapsed colspan current disabled editable
  expanded focusable focused haspopup invalid level live modal multiline multiselectable orientation
  posinset pressed readonly relevant required rowcount rowindex rowspan selected setsize sort
  valuemax valuemin valuenow visited
  """

const kind_by_key: Map<Text, AttributeKind> =
  Map.of_pairs(AttributeKind.all.flat_map(kind => kind.keys.words().map(key => ("{key}", kind))))

pub fn attribute_kind(key: Str) -> AttributeKind { kind_by_key.get(key) else :unknown }

// The one spelling of a key that the table and the report use.
pub fn standard_key(written: Str) -> Text {
  lower = written.lower_ascii()
  key = lower.trim_prefix("aria-")
  if key == "labeledby" { "labelledby" } else { key }
}
