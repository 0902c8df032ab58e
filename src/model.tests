// Compares whole reports with a slow model that's written from the rules, on generated dumps.
import tasks
import ./helpers { printed }

// With so few ids, references often clash, dangle and circle.
type Id = a | b | c | d
type Role = button | textbox | text | group
type Label = absent | blank | glyph | words
type Small = Int where 0 <= it <= 3

data Row {
  depth: Small,
  role: Role,
  id: Id?,
  label: Label,
  labelled_by: (Id?, Id?),
  owns: (Id?, Id?),
  hidden_if_3: Small,
}

fn listed(pair: (Id?, Id?)) -> List<Id> { [pair.0, pair.1].filter_map(id => id) }

fn joined(pair: (Id?, Id?)) -> Text { listed(pair).map(id => "{id.name}").join(",") }

// A row can only be one level deeper than the one above it.
fn depth(rows: [Row], at: Int) -> Int {
  if at == 0 { 0 } else { min(rows[at].depth, depth(rows, at - 1) + 1) }
}

// Each label is the number of its line, so a name shows where each of its words came from.
fn written(rows: [Row]) -> Text {
  var text = ""
  for at, row in rows {
    text.add("{"  ".repeat(depth(rows, at))}{row.role.name}")
    if row.id is some(id) { text.add(" #{id.name}") }
    match row.label {
      :absent => {}
      :blank => text.add(` " "`)
      :glyph => text.add(" \"\u{f00d} \u{7}\"")
      :words => text.add(" \"w{at + 1}\"")
    }

    if row.hidden_if_3 == 3 { text.add(" hidden") }
    text.add(" labelledby=\"{joined(row.labelled_by)}\" owns=\"{joined(row.owns)}\"\n")
  }

  text
}

type Model { rows: List<Row>, top: List<Int>, children: List<List<Int>>, is_hidden: List<Bool> }

fn Model.new(rows: [Row]) -> Model {
  var model = Model { rows, top: [], children: rows.map(_ => List<Int>()), is_hidden: [] }
  depths = List.filled_by(rows.size, at => depth(rows, at))
  for at, row in rows {
    parent = depths[..at].find_last_where(above => above < depths[at])
    if parent is some(above) { model.children[above].push(at) } else { model.top.push(at) }
    model.is_hidden.push(row.hidden_if_3 == 3 or (parent is some(above) and model.is_hidden[above]))
  }

  var owned = List<Int>()
  for owner, row in rows {
    for target in model.targets(row.owns) {
      if model.is_hidden[owner] or model.is_hidden[target] or owned.has(target) { continue }
      if model.subtree(target).has(owner) { continue }
      model.top.retain(other => other != target)
      for edit siblings in model.children { siblings.retain(other => other != target) }
      model.children[owner].push(target)
      owned.push(target)
    }
  }

  model
}

fn Model.targets(self, ids: (Id?, Id?)) -> List<Int> {
  listed(ids).filter_map(id => @rows.find_where(row => row.id == id))
}

fn Model.subtree(self, at: Int) -> List<Int> {
  [at] + @children[at].flat_map(child => @subtree(child))
}

// The rows whose labels make up the text of a referenced row.
fn Model.label_text(self, at: Int, with_hidden: Bool) -> List<Int> {
  if @is_hidden[at] and not with_hidden { return [] }
  if @rows[at].label == :words { return [at] }
  @children[at].flat_map(child => @label_text(child, with_hidden))
}

data Word { row: Int, reference: Int? }

fn Model.name(self, at: Int) -> (List<Word>, Text) {
  referenced = @targets(@rows[at].labelled_by).flat_map(target => {
    @label_text(target, @is_hidden[target]).map(row => Word { row, reference: target })
  })

  if not referenced.is_empty() { return (referenced, "referenced label") }
  if @rows[at].label == :words { return ([Word { row: at, reference: none }], "own label") }
  visible = @children[at].filter(child => not @is_hidden[child])
  (visible.flat_map(child => @name(child).0), "children's text")
}

fn first_mentions(words: [Word]) -> List<Word> {
  var kept = List<Word>()
  for word in words {
    if not kept.any(other => other.row == word.row) { kept.push(word) }
  }

  kept
}

fn Model.reading_order(self) -> List<Int> {
  @top.flat_map(root => @subtree(root)).filter(at => not @is_hidden[at])
}

// The rows around this one, with the nearest last, apart from containers.
fn Model.speakers_around(self, at: Int) -> List<Int> {
  @reading_order().filter(other => {
    other != at and @subtree(other).has(at) and @rows[other].role != :group
  })
}

// The nearest row around a named text that shows a name with every part of that text's in it.
fn Model.read_with(self, at: Int) -> Int? {
  (parts, _) = @name(at)
  if @rows[at].role != :text or parts.is_empty() { return none }
  @speakers_around(at).last_where(around => {
    (shown, _) = @name(around)
    parts.all(part => shown.any(word => word.row == part.row)) and @read_with(around) is none
  })
}

fn Model.title(self, at: Int) -> Text {
  if @rows[at].id is some(id) { "{@rows[at].role.name} #{id.name}" } else { @rows[at].role.name }
}

fn Model.place(self, at: Int) -> Text {
  "{if @is_hidden[at] { "hidden " } else { "" }}{@title(at)} on line {at + 1}"
}

fn Model.trace(self, word: Word) -> Text {
  text = "    - \"w{word.row + 1}\" is {@place(word.row)}"
  if word.reference is some(at) and at != word.row { "{text}, inside {@place(at)}" } else { text }
}

// The report as far as its warnings.
fn Model.report(self) -> Text {
  var transcript = List<Text>(), sources = List<Text>(), unnamed = List<Text>()
  for at in @reading_order() {
    role = @rows[at].role
    (found, source) = @name(at)
    is_by_children = source == "children's text"
    words = if role == :group and is_by_children { List<Word>() } else { first_mentions(found) }
    name = "\"{words.map(word => "w{word.row + 1}").join(" ")}\""
    start = "  line {"{at + 1}".pad_end("{@rows.size}".size)}  "

    transcript.push(
      start + match role {
        :text if @read_with(at) is some(around) => "(text read with line {around + 1})"
        :text => if words.is_empty() { "(silent text)" } else { name }
        :group => if words.is_empty() { "group" } else { "{name}, group" }
        else => "{if words.is_empty() { "(unnamed)" } else { name }}, {role.name}"
      }
    )

    heading = "{start}{@title(at)}: {name} from {source}"
    if words.is_empty() {
      if role is :button | :textbox { unnamed.push(start + @title(at)) }
    } else if source != "own label" {
      sources.push(([heading] + words.map(word => @trace(word))).join("\n"))
    } else if role != :text {
      sources.push(heading)
    }
  }

  [
    section("Transcript", transcript),
    section("Name sources", sources),
    section("Unnamed controls", unnamed),
  ].join("\n")
}

fn section(title: Str, entries: [Text]) -> Text {
  "{title} ({entries.size})\n" + entries.map(entry => "{entry}\n").join("")
}

test "the report matches the model" (rows: List<Row>) {
  (before_warnings, _) = printed(written(rows)).cut_text("\nWarnings (")
  expect before_warnings == Model(rows).report()
}

// Each line of a report's section that's about a row, as that row and what the line says.
fn entries_of(section_text: Str) -> List<(Int, Text)> {
  section_text.lines().filter(line => line.starts_with("  line ")).map(line => {
    (number, rest) = line.trim_prefix("  line ").cut(' ')
    said = rest else panic("a line says something")
    ((number.to_int() else panic("a line has a number")) - 1, "{said.trim()}")
  })
}

fn name_in(said: Str) -> Set<Text> {
  Set.of((said.split('"').get(1) else "").words().map(word => "{word}"))
}

// This goes by what the report says, and not by how names are worked out.
fn expect_no_text_repeated_or_lost(rows: [Row]) {
  model = Model(rows)
  report = printed(written(rows))
  sections = report.split_text("\n\n").map(each => entries_of(each))
  expect sections[0].map(line => line.0) == model.reading_order()

  said = Map.of_pairs(sections[0])
  sources = Map.of_pairs(sections[1])
  for at, line in said {
    own_words = if rows[at].label == :words { "\"w{at + 1}\"" } else { "" }
    name = name_in(sources.get(at) else own_words)
    heard_in = model.speakers_around(at).last_where(around => name_in(said[around]).has_all(name))
    if rows[at].role == :text and not name.is_empty() and heard_in is some(around) {
      expect line == "(text read with line {around + 1})"
    } else {
      expect not line.starts_with("(text read with")
    }
  }
}

test "a text is folded just when a line around it says its words" (rows: List<Row>) {
  expect_no_text_repeated_or_lost(rows)
}

// Generated dumps seldom have one text inside another, with references among them.
test "no text is repeated or lost, however three nested rows refer to each other" {
  references: List<(Id?, Id?)> = [(none, none), (:a, none), (:b, none), (:c, none), (:b, :c)]
  var choices = List<Row>()
  for role in [Role.button, :text, :group] {
    for label in [Label.absent, :words] {
      for labelled_by in references {
        choices.push(Row {
          depth: 3,
          role,
          id: none,
          label,
          labelled_by,
          owns: (none, none),
          hidden_if_3: 0,
        })
      }
    }
  }

  for outer in choices {
    for middle in choices {
      for inner in choices {
        expect_no_text_repeated_or_lost([
          Row { ..outer, id: :a },
          Row { ..middle, id: :b },
          Row { ..inner, id: :c },
        ])
      }
    }
  }
}

const sample: [u8] = embed "../examples/sign-in.txt"

// Changes one byte of a valid dump, or cuts the dump off there.
test "a damaged dump is reported on or refused, and never hangs" (position: u16, new_byte: u8?) {
  var input = copy sample
  index = Int(position) % input.size
  if new_byte is some(byte) { input[index] = byte } else { input.truncate(index) }
  output = tasks.isolated(
    limits: tasks.Limits { cpu: :total(1s), memory: 1 << 28 },
    () => printed(input.utf8_lossy()) catch e { "Refused: {e.message}" },
  )

  expect output.starts_with("Transcript") or output.starts_with("Refused")
}
