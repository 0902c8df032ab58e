// Dumps for tests to generate, as a row for each line.
import random

// With so few ids, references often clash, dangle and circle.
pub type Id = a | b | c | d
pub type Role = button | textbox | text | group | label | meter | menu | listbox | treeitem

// What a label, an alt, a title or a placeholder has in it.
pub type Wording = absent | blank | glyph | words
pub type Small = Int where 0 <= it <= 3

pub data Row {
  depth: Small,
  role: Role,
  id: Id?,
  label: Wording,
  labelled_by: (Id?, Id?),
  owns: (Id?, Id?),
  // Just one of four rolls hides a row. A Bool would hide half of them, and all that's inside
  // those, which would leave little to read.
  hiding_roll: Small,
  alt: Wording = :absent,
  title: Wording = :absent,
  placeholder: Wording = :absent,
  label_for: Id? = none,
  is_invalid: Bool = false,
}

const roll_that_hides = 3

pub fn Row.is_marked_hidden(self) -> Bool { @hiding_roll == roll_that_hides }

pub fn listed(pair: (Id?, Id?)) -> List<Id> { [pair.0, pair.1].filter_map(id => id) }

fn joined(pair: (Id?, Id?)) -> Text { listed(pair).map(id => "{id.name}").join(",") }

// A row can only be one level deeper than the one above it.
pub fn depth(rows: [Row], at: Int) -> Int {
  if at == 0 { 0 } else { min(rows[at].depth, depth(rows, at - 1) + 1) }
}

// Each word is a letter for its attribute and the number of its line, so a name shows where each of
// its words came from. An alt and a title have two words, so that a name can be cut inside a part.
pub fn words_for(letter: Str, at: Int) -> Text {
  word = "{letter}{at + 1}"
  if letter is "a" | "t" { "{word} {word}-more" } else { word }
}

fn value_of(wording: Wording, letter: Str, at: Int) -> Text? {
  match wording {
    :absent => none
    :blank => " "
    :glyph => "\u{f00d} \u{7}"
    :words => words_for(letter, at)
  }
}

pub fn states_of(row: Row, at: Int) -> List<(Text, Text)> {
  var states = List<(Text, Text)>()
  if value_of(row.title, "t", at) is some(value) { states.push(("title", value)) }
  if value_of(row.placeholder, "p", at) is some(value) { states.push(("placeholder", value)) }
  states
}

pub fn written(rows: [Row]) -> Text {
  var text = ""
  for at, row in rows {
    text.add("{"  ".repeat(depth(rows, at))}{row.role.name}")
    if row.id is some(id) { text.add(" #{id.name}") }
    if value_of(row.alt, "a", at) is some(value) { text.add(" alt=\"{value}\"") }
    if value_of(row.label, "w", at) is some(value) { text.add(" \"{value}\"") }
    for (key, value) in states_of(row, at) { text.add(" {key}=\"{value}\"") }
    if row.is_invalid { text.add(" invalid") }
    if row.label_for is some(id) { text.add(" for={id.name}") }
    if row.is_marked_hidden() { text.add(" hidden") }
    text.add(" labelledby=\"{joined(row.labelled_by)}\" owns=\"{joined(row.owns)}\"\n")
  }

  text
}

// A row of a form, which has many label elements and few own words.
pub fn form_row(edit rng: random.Rng) -> Row {
  roles = [Role.label, :label, :label, :button, :textbox, :text, :group, :meter]
  labels = [Wording.words, :blank, :absent, :absent]
  Row {
    depth: min(rng.below(7), 3),
    role: roles[rng.below(8)],
    id: Id.all.get(rng.below(6)),
    label: labels[rng.below(4)],
    title: labels[rng.below(3)],
    placeholder: labels[rng.below(4)],
    labelled_by: (Id.all.get(rng.below(30)), none),
    label_for: Id.all.get(rng.below(8)),
    owns: (Id.all.get(rng.below(16)), none),
    hiding_roll: if rng.below(12) == 0 { roll_that_hides } else { 0 },
  }
}
