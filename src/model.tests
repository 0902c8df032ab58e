// Compares whole reports with a slow model that's written from the rules, on generated dumps.
import random
import tasks
import ./helpers { printed }
import ./shortening { MaxWords }

// With so few ids, references often clash, dangle and circle.
type Id = a | b | c | d
type Role = button | textbox | text | group | label | meter | menu | listbox | treeitem
type Wording = absent | blank | glyph | words
type Small = Int where 0 <= it <= 3
type FewWords = Int where 1 <= it <= 4

data Row {
  depth: Small,
  role: Role,
  id: Id?,
  label: Wording,
  labelled_by: (Id?, Id?),
  owns: (Id?, Id?),
  hidden_if_3: Small,
  alt: Wording = :absent,
  title: Wording = :absent,
  placeholder: Wording = :absent,
  label_for: Id? = none,
  is_invalid: Bool = false,
}

fn listed(pair: (Id?, Id?)) -> List<Id> { [pair.0, pair.1].filter_map(id => id) }

fn joined(pair: (Id?, Id?)) -> Text { listed(pair).map(id => "{id.name}").join(",") }

// A row can only be one level deeper than the one above it.
fn depth(rows: [Row], at: Int) -> Int {
  if at == 0 { 0 } else { min(rows[at].depth, depth(rows, at - 1) + 1) }
}

// Each word is a letter for its attribute and the number of its line, so a name shows where each of
// its words came from. An alt and a title have two words, so that a name can be cut inside a part.
fn words_for(letter: Str, at: Int) -> Text {
  word = "{letter}{at + 1}"
  if letter is "a" | "t" { "{word} {word}-more" } else { word }
}

fn value_of(wording: Wording, letter: Str, at: Int) -> Text? {
  match wording {
    :absent => none
    :blank => " "
    :glyph => "\u{f00d} \u{7}"
    :words => words_for(letter, at)
  }
}

fn states_of(row: Row, at: Int) -> List<(Text, Text)> {
  var states = List<(Text, Text)>()
  if value_of(row.title, "t", at) is some(value) { states.push(("title", value)) }
  if value_of(row.placeholder, "p", at) is some(value) { states.push(("placeholder", value)) }
  states
}

fn own_label(row: Row, at: Int) -> Text? {
  if row.label == :words { return words_for("w", at) }
  if row.alt == :words { words_for("a", at) } else { none }
}

fn written(rows: [Row]) -> Text {
  var text = ""
  for at, row in rows {
    text.add("{"  ".repeat(depth(rows, at))}{row.role.name}")
    if row.id is some(id) { text.add(" #{id.name}") }
    if value_of(row.alt, "a", at) is some(value) { text.add(" alt=\"{value}\"") }
    if value_of(row.label, "w", at) is some(value) { text.add(" \"{value}\"") }
    for (key, value) in states_of(row, at) { text.add(" {key}=\"{value}\"") }
    if row.is_invalid { text.add(" invalid") }
    if row.label_for is some(id) { text.add(" for={id.name}") }
    if row.hidden_if_3 == 3 { text.add(" hidden") }
    text.add(" labelledby=\"{joined(row.labelled_by)}\" owns=\"{joined(row.owns)}\"\n")
  }

  text
}

type Model { rows: List<Row>, top: List<Int>, children: List<List<Int>>, is_hidden: List<Bool> }

fn Model.new(rows: [Row]) -> Model {
  var model = Model { rows, top: [], children: rows.map(_ => List<Int>()), is_hidden: [] }
  depths = List.filled_by(rows.size, at => depth(rows, at))
  for at, row in rows {
    parent = depths[..at].find_last_where(above => above < depths[at])
    if parent is some(above) { model.children[above].push(at) } else { model.top.push(at) }
    model.is_hidden.push(row.hidden_if_3 == 3 or (parent is some(above) and model.is_hidden[above]))
  }

  var owned = List<Int>()
  for owner, row in rows {
    for target in model.targets(row.owns) {
      if model.is_hidden[owner] or model.is_hidden[target] or owned.has(target) { continue }
      if model.subtree(target).has(owner) { continue }
      model.top.retain(other => other != target)
      for edit siblings in model.children { siblings.retain(other => other != target) }
      model.children[owner].push(target)
      owned.push(target)
    }
  }

  model
}

fn Model.targets(self, ids: (Id?, Id?)) -> List<Int> {
  listed(ids).filter_map(id => @rows.find_where(row => row.id == id))
}

fn Model.subtree(self, at: Int) -> List<Int> {
  [at] + @children[at].flat_map(child => @subtree(child))
}

// The children that can add to a row's words.
fn Model.contributors(self, at: Int) -> List<Int> {
  @children[at].filter(child => match @rows[child].role {
    :menu | :listbox | :treeitem => false
    :group => @rows[at].role != :treeitem
    else => true
  })
}

data Word { row: Int, text: Text, reference: Int? = none }

fn word_of(wording: Wording, letter: Str, at: Int) -> List<Word> {
  if wording == :words { [Word { row: at, text: words_for(letter, at) }] } else { [] }
}

// The text of a referenced row or a label, as if the rows in `gone` weren't there.
fn Model.supplied_by(self, at: Int, with_hidden: Bool, gone: [Int]) -> List<Word> {
  if gone.has(at) or (@is_hidden[at] and not with_hidden) { return [] }
  if own_label(@rows[at], at) is some(text) { return [Word { row: at, text }] }
  inside = @contributors(at).flat_map(child => @supplied_by(child, with_hidden, gone))
  if inside.is_empty() { word_of(@rows[at].title, "t", at) } else { inside }
}

fn can_have_label(role: Role) -> Bool { role is :button | :textbox | :listbox | :meter }

fn is_control(role: Role) -> Bool { role is :button | :textbox | :listbox | :treeitem }

fn is_container(role: Role) -> Bool { role is :group | :label | :meter | :menu }

fn Model.label_target(self, at: Int) -> Int? {
  if @rows[at].role != :label { return none }
  candidates = if @rows[at].label_for is some(id) {
    @targets((id, none))
  } else {
    @subtree(at).filter(other => not @is_hidden[other])
  }

  candidates.first_where(other => can_have_label(@rows[other].role))
}

fn Model.label_element_words(self, at: Int) -> List<Word> {
  var words = List<Word>()
  for label in 0..@rows.size {
    if @label_target(label) != at { continue }
    for word in @supplied_by(label, @is_hidden[label], @subtree(at)) {
      words.push(Word { ..word, reference: label })
    }
  }

  words
}

fn Model.children_words(self, at: Int) -> List<Word> {
  @contributors(at).filter(child => not @is_hidden[child]).flat_map(child => @added_by(child))
}

fn Model.added_by(self, child: Int) -> List<Word> {
  (name, source) = @name(child)
  if not is_container(@rows[child].role) or source is not "title" | "nothing" { return name }
  inside = @children_words(child)
  if inside.is_empty() { name } else { inside }
}

fn Model.name(self, at: Int) -> (List<Word>, Text) {
  row = @rows[at]
  referenced = @targets(row.labelled_by).flat_map(target => {
    @supplied_by(target, @is_hidden[target], []).map(word => Word { ..word, reference: target })
  })

  if not referenced.is_empty() { return (referenced, "referenced label") }
  if own_label(row, at) is some(text) { return ([Word { row: at, text }], "own label") }
  from_label_elements = @label_element_words(at)
  if not from_label_elements.is_empty() { return (from_label_elements, "label element") }

  title: (List<Word>, Text) = (word_of(row.title, "t", at), "title")
  placeholder: (List<Word>, Text) = (word_of(row.placeholder, "p", at), "placeholder")
  others: List<(List<Word>, Text)> = match row.role {
    :textbox | :listbox => [title, placeholder, (@children_words(at), "children's text")]
    :button | :text | :treeitem => [(@children_words(at), "children's text"), title]
    :group | :label | :meter | :menu => [title]
  }

  others.first_where(other => not other.0.is_empty()) else ([], "nothing")
}

fn first_mentions(words: [Word]) -> List<Word> {
  var kept = List<Word>()
  for word in words {
    if not kept.any(other => other.row == word.row) { kept.push(word) }
  }

  kept
}

fn Model.reading_order(self) -> List<Int> {
  @top.flat_map(root => @subtree(root)).filter(at => not @is_hidden[at])
}

// The rows around this one, with the nearest last, apart from containers.
fn Model.speakers_around(self, at: Int) -> List<Int> {
  @reading_order().filter(other => {
    other != at and @subtree(other).has(at) and not is_container(@rows[other].role)
  })
}

fn split_up(parts: [Word]) -> List<Text> {
  parts.flat_map(part => part.text.words().map(word => "{word}"))
}

// The words of a row's name that the transcript shows, and how many it leaves out.
fn Model.shown(self, at: Int, max_words: MaxWords?) -> (List<Text>, Int) {
  var words = split_up(first_mentions(@name(at).0)), left_out = 0
  while max_words is some(most) and words.size > most and @rows[at].role != :text {
    _ = words.pop()
    left_out += 1
  }

  (words, left_out)
}

// The nearest row around a named text that shows a name with every part of that text's in it.
fn Model.read_with(self, at: Int, max_words: MaxWords?) -> Int? {
  (parts, _) = @name(at)
  if @rows[at].role != :text or parts.is_empty() { return none }
  @speakers_around(at).last_where(around => {
    (shown, _) = @shown(around, max_words)
    split_up(parts).all(word => shown.has(word)) and @read_with(around, max_words) is none
  })
}

fn Model.role_and_id(self, at: Int) -> Text {
  if @rows[at].id is some(id) { "{@rows[at].role.name} #{id.name}" } else { @rows[at].role.name }
}

fn Model.place(self, at: Int) -> Text {
  "{if @is_hidden[at] { "hidden " } else { "" }}{@role_and_id(at)} on line {at + 1}"
}

fn Model.trace(self, word: Word) -> Text {
  of = match word.text[0] {
    't' => "the title of "
    'p' => "the placeholder of "
    else => ""
  }

  text = "    - \"{word.text}\" is {of}{@place(word.row)}"
  if word.reference is some(at) and at != word.row { "{text}, inside {@place(at)}" } else { text }
}

fn Model.spoken_states(self, at: Int) -> List<Text> {
  (_, source) = @name(at)
  var said = List<Text>()
  for (key, value) in states_of(@rows[at], at) {
    if key != source { said.push("{key} \"{value.replace("\u{7}", `\u{0007}`)}\"") }
  }

  if @rows[at].is_invalid { said.push("invalid") }
  said
}

// The report as far as its warnings.
fn Model.report(self, max_words: MaxWords?) -> Text {
  var transcript = List<Text>(), sources = List<Text>(), unnamed = List<Text>()
  for at in @reading_order() {
    role = @rows[at].role
    (found, source) = @name(at)
    words = first_mentions(found)
    name = "\"{words.map(word => word.text).join(" ")}\""
    start = "  line {"{at + 1}".pad_end("{@rows.size}".size)}  "

    var said = List<Text>()
    if not words.is_empty() {
      (shown, left_out) = @shown(at, max_words)
      said.push(
        "\"{shown.join(" ")}\"" + match left_out {
          0 => ""
          1 => " (+1 word)"
          else => " (+{left_out} words)"
        }
      )
    } else if is_control(role) {
      said.push("(unnamed)")
    }

    if role != :text { said.push(role.name) }
    if @read_with(at, max_words) is some(around) { said = ["(text read with line {around + 1})"] }
    said.append(@spoken_states(at))
    if said.is_empty() { said = ["(silent text)"] }
    transcript.push(start + said.join(", "))

    heading = "{start}{@role_and_id(at)}: {name} from {source}"
    if words.is_empty() {
      if is_control(role) { unnamed.push(start + @role_and_id(at)) }
    } else if source is not "own label" | "title" | "placeholder" {
      sources.push(([heading] + words.map(word => @trace(word))).join("\n"))
    } else if role != :text or source != "own label" {
      sources.push(heading)
    }
  }

  [
    section("Transcript", transcript),
    section("Name sources", sources),
    section("Unnamed controls", unnamed),
  ].join("\n")
}

fn section(heading: Str, entries: [Text]) -> Text {
  "{heading} ({entries.size})\n" + entries.map(entry => "{entry}\n").join("")
}

fn expect_report_matches_model(rows: [Row], max_words: MaxWords? = none) {
  (before_warnings, _) = printed(written(rows), max_words).cut_text("\nWarnings (")
  expect before_warnings == Model(rows).report(max_words)
}

test "the report matches the model" (rows: List<Row>) { expect_report_matches_model(rows) }

test "a shortened report matches the model" (rows: List<Row>, max_words: FewWords) {
  expect_report_matches_model(rows, max_words)
  expect_no_text_repeated_or_lost(rows, max_words)
}

test "shortening changes nothing after the transcript" (rows: List<Row>, max_words: FewWords) {
  dump = written(rows)
  expect printed(dump, max_words).cut_text("\n\n").1 == printed(dump).cut_text("\n\n").1
}

// Generated dumps seldom have a label that wins, so these have many labels and few own words.
test "the report matches the model on forms that are full of labels" {
  var rng = random.new(1)
  var from_label_elements = 0
  for _ in 0..5000 {
    rows = List.filled_by(10, _ => form_row(edit rng))
    expect_report_matches_model(rows)
    expect_no_text_repeated_or_lost(rows)
    from_label_elements += Int(printed(written(rows)).contains("from label element"))
  }

  expect from_label_elements > 1000
}

test "shortened reports match the model on forms, and often cut a text from a name" {
  var rng = random.new(2)
  var with_cut_text = 0
  for _ in 0..5000 {
    rows = List.filled_by(10, _ => form_row(edit rng))
    max_words: MaxWords = rng.below(3) + 1
    expect_report_matches_model(rows, max_words)
    expect_no_text_repeated_or_lost(rows, max_words)
    with_cut_text += Int(read_with_count(rows, max_words) < read_with_count(rows, none))
  }

  expect with_cut_text > 100
}

test "the report matches the model on forms with popups and trees among their labels" {
  roles = [Role.menu, :listbox, :treeitem, :treeitem, :group]
  var rng = random.new(3)
  for _ in 0..5000 {
    expect_report_matches_model(List.filled_by(10, _ => {
      row = form_row(edit rng)
      Row { ..row, role: roles.get(rng.below(12)) else row.role }
    }))
  }
}

fn read_with_count(rows: [Row], max_words: MaxWords?) -> Int {
  printed(written(rows), max_words).count("(text read with")
}

fn form_row(edit rng: random.Rng) -> Row {
  roles = [Role.label, :label, :label, :button, :textbox, :text, :group, :meter]
  labels = [Wording.words, :blank, :absent, :absent]
  Row {
    depth: min(rng.below(7), 3),
    role: roles[rng.below(8)],
    id: Id.all.get(rng.below(6)),
    label: labels[rng.below(4)],
    title: labels[rng.below(3)],
    placeholder: labels[rng.below(4)],
    labelled_by: (Id.all.get(rng.below(30)), none),
    label_for: Id.all.get(rng.below(8)),
    owns: (Id.all.get(rng.below(16)), none),
    hidden_if_3: if rng.below(12) == 0 { 3 } else { 0 },
  }
}

// Each line of a report's section that's about a row, as that row and what the line says.
fn entries_of(section_text: Str) -> List<(Int, Text)> {
  section_text.lines().filter(line => line.starts_with("  line ")).map(line => {
    (number, rest) = line.trim_prefix("  line ").cut(' ')
    said = rest else panic("a line says something")
    ((number.to_int() else panic("a line has a number")) - 1, "{said.trim()}")
  })
}

fn name_in(said: Str) -> Set<Text> {
  if said.starts_with("(text read with") { return Set() }
  Set.of((said.split('"').get(1) else "").words().map(word => "{word}"))
}

// This goes by what the report says, and not by how names are worked out.
fn expect_no_text_repeated_or_lost(rows: [Row], max_words: MaxWords? = none) {
  model = Model(rows)
  report = printed(written(rows), max_words)
  sections = report.split_text("\n\n").map(each => entries_of(each))
  expect sections[0].map(line => line.0) == model.reading_order()

  said = Map.of_pairs(sections[0])
  sources = Map.of_pairs(sections[1])
  for at, line in said {
    own_words = if own_label(rows[at], at) is some(word) { "\"{word}\"" } else { "" }
    name = name_in(sources.get(at) else own_words)
    heard_in = model.speakers_around(at).last_where(around => name_in(said[around]).has_all(name))
    if rows[at].role == :text and not name.is_empty() and heard_in is some(around) {
      expect line == (["(text read with line {around + 1})"] + model.spoken_states(at)).join(", ")
    } else {
      expect not line.starts_with("(text read with")
    }
  }
}

test "a text is read with a line just when that line is around it and says its words" (
  rows: List<Row>,
) {
  expect_no_text_repeated_or_lost(rows)
}

// Generated dumps seldom have one text inside another, with references among them.
test "no text is repeated or lost, however three nested rows refer to each other" {
  references: List<(Id?, Id?)> = [(none, none), (:a, none), (:b, none), (:c, none), (:b, :c)]
  var choices = List<Row>()
  for role in [Role.button, :text, :group] {
    for label in [Wording.absent, :words] {
      for labelled_by in references {
        choices.push(Row {
          depth: 3,
          role,
          id: none,
          label,
          labelled_by,
          owns: (none, none),
          hidden_if_3: 0,
        })
      }
    }
  }

  for outer in choices {
    for middle in choices {
      for inner in choices {
        expect_no_text_repeated_or_lost([
          Row { ..outer, id: :a },
          Row { ..middle, id: :b },
          Row { ..inner, id: :c },
        ])
      }
    }
  }
}

const sample: [u8] = embed "../examples/sign-in.txt"

// Changes one byte of a valid dump, or cuts the dump off there.
test "a damaged dump is reported on or refused, and never hangs" (position: u16, new_byte: u8?) {
  var input = copy sample
  index = Int(position) % input.size
  if new_byte is some(byte) { input[index] = byte } else { input.truncate(index) }
  output = tasks.isolated(
    limits: tasks.Limits { cpu: :total(1s), memory: 1 << 28 },
    () => printed(input.utf8_lossy()) catch e { "Refused: {e.message}" },
  )

  expect output.starts_with("Transcript") or output.starts_with("Refused")
}
