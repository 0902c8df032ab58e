// A slow model of the report. It's written from the rules, and shares no code with the program.
import ./generator { Id, Role, Row, Wording, depth, listed, states_of, words_for }
import ./shortening { MaxWords }

pub fn own_label(row: Row, at: Int) -> Text? {
  if row.label == :words { return words_for("w", at) }
  if row.alt == :words { words_for("a", at) } else { none }
}

pub type Model { rows: List<Row>, top: List<Int>, children: List<List<Int>>, is_hidden: List<Bool> }

pub fn Model.new(rows: [Row]) -> Model {
  var model = Model { rows, top: [], children: rows.map(_ => List<Int>()), is_hidden: [] }
  depths = List.filled_by(rows.size, at => depth(rows, at))
  for at, row in rows {
    parent = depths[..at].find_last_where(above => above < depths[at])
    if parent is some(above) { model.children[above].push(at) } else { model.top.push(at) }
    model.is_hidden.push(
      row.is_marked_hidden() or (parent is some(above) and model.is_hidden[above])
    )
  }

  var owned = List<Int>()
  for owner, row in rows {
    for target in model.targets(row.owns) {
      if model.is_hidden[owner] or model.is_hidden[target] or owned.has(target) { continue }
      if model.subtree(target).has(owner) { continue }
      model.top.retain(other => other != target)
      for edit siblings in model.children { siblings.retain(other => other != target) }
      model.children[owner].push(target)
      owned.push(target)
    }
  }

  model
}

fn Model.targets(self, ids: (Id?, Id?)) -> List<Int> {
  listed(ids).filter_map(id => @rows.find_where(row => row.id == id))
}

fn Model.subtree(self, at: Int) -> List<Int> {
  [at] + @children[at].flat_map(child => @subtree(child))
}

// The children that can add to a row's words.
fn Model.contributors(self, at: Int) -> List<Int> {
  @children[at].filter(child => match @rows[child].role {
    :menu | :listbox | :treeitem => false
    :group => @rows[at].role != :treeitem
    else => true
  })
}

data Word { row: Int, text: Text, reference: Int? = none }

fn word_of(wording: Wording, letter: Str, at: Int) -> List<Word> {
  if wording == :words { [Word { row: at, text: words_for(letter, at) }] } else { [] }
}

// The text of a referenced row or a label, as if the rows in `gone` weren't there.
fn Model.supplied_by(self, at: Int, with_hidden: Bool, gone: [Int]) -> List<Word> {
  if gone.has(at) or (@is_hidden[at] and not with_hidden) { return [] }
  if own_label(@rows[at], at) is some(text) { return [Word { row: at, text }] }
  inside = @contributors(at).flat_map(child => @supplied_by(child, with_hidden, gone))
  if inside.is_empty() { word_of(@rows[at].title, "t", at) } else { inside }
}

fn can_have_label(role: Role) -> Bool { role is :button | :textbox | :listbox | :meter }

fn is_control(role: Role) -> Bool { role is :button | :textbox | :listbox | :treeitem }

fn is_container(role: Role) -> Bool { role is :group | :label | :meter | :menu }

fn Model.label_target(self, at: Int) -> Int? {
  if @rows[at].role != :label { return none }
  candidates = if @rows[at].label_for is some(id) {
    @targets((id, none))
  } else {
    @subtree(at).filter(other => not @is_hidden[other])
  }

  candidates.first_where(other => can_have_label(@rows[other].role))
}

fn Model.label_element_words(self, at: Int) -> List<Word> {
  var words = List<Word>()
  for label in 0..@rows.size {
    if @label_target(label) != at { continue }
    for word in @supplied_by(label, @is_hidden[label], @subtree(at)) {
      words.push(Word { ..word, reference: label })
    }
  }

  words
}

fn Model.children_words(self, at: Int) -> List<Word> {
  @contributors(at).filter(child => not @is_hidden[child]).flat_map(child => @added_by(child))
}

fn Model.added_by(self, child: Int) -> List<Word> {
  (name, source) = @name(child)
  if not is_container(@rows[child].role) or source is not "title" | "nothing" { return name }
  inside = @children_words(child)
  if inside.is_empty() { name } else { inside }
}

fn Model.name(self, at: Int) -> (List<Word>, Text) {
  row = @rows[at]
  referenced = @targets(row.labelled_by).flat_map(target => {
    @supplied_by(target, @is_hidden[target], []).map(word => Word { ..word, reference: target })
  })

  if not referenced.is_empty() { return (referenced, "referenced label") }
  if own_label(row, at) is some(text) { return ([Word { row: at, text }], "own label") }
  from_label_elements = @label_element_words(at)
  if not from_label_elements.is_empty() { return (from_label_elements, "label element") }

  title: (List<Word>, Text) = (word_of(row.title, "t", at), "title")
  placeholder: (List<Word>, Text) = (word_of(row.placeholder, "p", at), "placeholder")
  others: List<(List<Word>, Text)> = match row.role {
    :textbox | :listbox => [title, placeholder, (@children_words(at), "children's text")]
    :button | :text | :treeitem => [(@children_words(at), "children's text"), title]
    :group | :label | :meter | :menu => [title]
  }

  others.first_where(other => not other.0.is_empty()) else ([], "nothing")
}

fn first_mentions(words: [Word]) -> List<Word> {
  var kept = List<Word>()
  for word in words {
    if not kept.any(other => other.row == word.row) { kept.push(word) }
  }

  kept
}

pub fn Model.reading_order(self) -> List<Int> {
  @top.flat_map(root => @subtree(root)).filter(at => not @is_hidden[at])
}

// The rows around this one, with the nearest last, apart from containers.
pub fn Model.speakers_around(self, at: Int) -> List<Int> {
  @reading_order().filter(other => {
    other != at and @subtree(other).has(at) and not is_container(@rows[other].role)
  })
}

fn split_up(parts: [Word]) -> List<Text> {
  parts.flat_map(part => part.text.words().map(word => "{word}"))
}

// The words of a row's name that the transcript shows, and how many it leaves out.
fn Model.shown(self, at: Int, max_words: MaxWords?) -> (List<Text>, Int) {
  var words = split_up(first_mentions(@name(at).0)), left_out = 0
  while max_words is some(most) and words.size > most and @rows[at].role != :text {
    _ = words.pop()
    left_out += 1
  }

  (words, left_out)
}

// The nearest row around a named text that shows a name with every part of that text's in it.
fn Model.read_with(self, at: Int, max_words: MaxWords?) -> Int? {
  (parts, _) = @name(at)
  if @rows[at].role != :text or parts.is_empty() { return none }
  @speakers_around(at).last_where(around => {
    (shown, _) = @shown(around, max_words)
    split_up(parts).all(word => shown.has(word)) and @read_with(around, max_words) is none
  })
}

fn Model.role_and_id(self, at: Int) -> Text {
  if @rows[at].id is some(id) { "{@rows[at].role.name} #{id.name}" } else { @rows[at].role.name }
}

fn Model.place(self, at: Int) -> Text {
  "{if @is_hidden[at] { "hidden " } else { "" }}{@role_and_id(at)} on line {at + 1}"
}

fn Model.trace(self, word: Word) -> Text {
  of = match word.text[0] {
    't' => "the title of "
    'p' => "the placeholder of "
    else => ""
  }

  text = "    - \"{word.text}\" is {of}{@place(word.row)}"
  if word.reference is some(at) and at != word.row { "{text}, inside {@place(at)}" } else { text }
}

pub fn Model.spoken_states(self, at: Int) -> List<Text> {
  (_, source) = @name(at)
  var said = List<Text>()
  for (key, value) in states_of(@rows[at], at) {
    if key != source { said.push("{key} \"{value.replace("\u{7}", `\u{0007}`)}\"") }
  }

  if @rows[at].is_invalid { said.push("invalid") }
  said
}

// The report as far as its warnings.
pub fn Model.report(self, max_words: MaxWords?) -> Text {
  var transcript = List<Text>(), sources = List<Text>(), unnamed = List<Text>()
  for at in @reading_order() {
    role = @rows[at].role
    (found, source) = @name(at)
    words = first_mentions(found)
    name = "\"{words.map(word => word.text).join(" ")}\""
    start = "  line {"{at + 1}".pad_end("{@rows.size}".size)}  "

    var said = List<Text>()
    if not words.is_empty() {
      (shown, left_out) = @shown(at, max_words)
      said.push(
        "\"{shown.join(" ")}\"" + match left_out {
          0 => ""
          1 => " (+1 word)"
          else => " (+{left_out} words)"
        }
      )
    } else if is_control(role) {
      said.push("(unnamed)")
    }

    if role != :text { said.push(role.name) }
    if @read_with(at, max_words) is some(around) { said = ["(text read with line {around + 1})"] }
    said.append(@spoken_states(at))
    if said.is_empty() { said = ["(silent text)"] }
    transcript.push(start + said.join(", "))

    heading = "{start}{@role_and_id(at)}: {name} from {source}"
    if words.is_empty() {
      if is_control(role) { unnamed.push(start + @role_and_id(at)) }
    } else if source is not "own label" | "title" | "placeholder" {
      sources.push(([heading] + words.map(word => @trace(word))).join("\n"))
    } else if role != :text or source != "own label" {
      sources.push(heading)
    }
  }

  [
    section("Transcript", transcript),
    section("Name sources", sources),
    section("Unnamed controls", unnamed),
  ].join("\n")
}

fn section(heading: Str, entries: [Text]) -> Text {
  "{heading} ({entries.size})\n" + entries.map(entry => "{entry}\n").join("")
}
