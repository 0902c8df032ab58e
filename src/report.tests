// Tries whole reports on generated dumps, mostly by comparing them with the slow model's.
import random
import tasks
import ./generator { Id, Role, Row, Wording, form_row, written }
import ./helpers { printed }
import ./model { Model, own_label }
import ./shortening { MaxWords }

type FewWords = Int where 1 <= it <= 4

fn expect_report_matches_model(rows: [Row], max_words: MaxWords? = none) {
  (before_warnings, _) = printed(written(rows), max_words).cut_text("\nWarnings (")
  expect before_warnings == Model(rows).report(max_words)
}

test "the report matches the model" (rows: List<Row>) { expect_report_matches_model(rows) }

test "a shortened report matches the model" (rows: List<Row>, max_words: FewWords) {
  expect_report_matches_model(rows, max_words)
  expect_no_text_repeated_or_lost(rows, max_words)
}

test "shortening changes nothing after the transcript" (rows: List<Row>, max_words: FewWords) {
  dump = written(rows)
  expect printed(dump, max_words).cut_text("\n\n").1 == printed(dump).cut_text("\n\n").1
}

// Generated dumps seldom have a label that wins, so these have many labels and few own words.
test "the report matches the model on forms that are full of labels" {
  var rng = random.new(1)
  var from_label_elements = 0
  for _ in 0..5000 {
    rows = List.filled_by(10, _ => form_row(edit rng))
    expect_report_matches_model(rows)
    expect_no_text_repeated_or_lost(rows)
    from_label_elements += Int(printed(written(rows)).contains("from label element"))
  }

  expect from_label_elements > 1000
}

test "shortened reports match the model on forms, and often cut a text from a name" {
  var rng = random.new(2)
  var with_cut_text = 0
  for _ in 0..5000 {
    rows = List.filled_by(10, _ => form_row(edit rng))
    max_words: MaxWords = rng.below(3) + 1
    expect_report_matches_model(rows, max_words)
    expect_no_text_repeated_or_lost(rows, max_words)
    with_cut_text += Int(read_with_count(rows, max_words) < read_with_count(rows, none))
  }

  expect with_cut_text > 100
}

test "the report matches the model on forms with popups and trees among their labels" {
  roles = [Role.menu, :listbox, :treeitem, :treeitem, :group]
  var rng = random.new(3)
  for _ in 0..5000 {
    expect_report_matches_model(List.filled_by(10, _ => {
      row = form_row(edit rng)
      Row { ..row, role: roles.get(rng.below(12)) else row.role }
    }))
  }
}

fn read_with_count(rows: [Row], max_words: MaxWords?) -> Int {
  printed(written(rows), max_words).count("(text read with")
}

// Each line of a report's section that's about a row, as that row and what the line says.
fn entries_of(section_text: Str) -> List<(Int, Text)> {
  section_text.lines().filter(line => line.starts_with("  line ")).map(line => {
    (number, rest) = line.trim_prefix("  line ").cut(' ')
    said = rest else panic("a line says something")
    ((number.to_int() else panic("a line has a number")) - 1, "{said.trim()}")
  })
}

fn name_in(said: Str) -> Set<Text> {
  if said.starts_with("(text read with") { return Set() }
  Set.of((said.split('"').get(1) else "").words().map(word => "{word}"))
}

// This goes by what the report says, and not by how names are worked out.
fn expect_no_text_repeated_or_lost(rows: [Row], max_words: MaxWords? = none) {
  model = Model(rows)
  report = printed(written(rows), max_words)
  sections = report.split_text("\n\n").map(each => entries_of(each))
  expect sections[0].map(line => line.0) == model.reading_order()

  said = Map.of_pairs(sections[0])
  sources = Map.of_pairs(sections[1])
  for at, line in said {
    own_words = if own_label(rows[at], at) is some(word) { "\"{word}\"" } else { "" }
    name = name_in(sources.get(at) else own_words)
    heard_in = model.speakers_around(at).last_where(around => name_in(said[around]).has_all(name))
    if rows[at].role == :text and not name.is_empty() and heard_in is some(around) {
      expect line == (["(text read with line {around + 1})"] + model.spoken_states(at)).join(", ")
    } else {
      expect not line.starts_with("(text read with")
    }
  }
}

test "a text is read with a line just when that line is around it and says its words" (
  rows: List<Row>,
) {
  expect_no_text_repeated_or_lost(rows)
}

// Generated dumps seldom have one text inside another, with references among them.
test "no text is repeated or lost, however three nested rows refer to each other" {
  references: List<(Id?, Id?)> = [(none, none), (:a, none), (:b, none), (:c, none), (:b, :c)]
  var choices = List<Row>()
  for role in [Role.button, :text, :group] {
    for label in [Wording.absent, :words] {
      for labelled_by in references {
        choices.push(Row {
          depth: 3,
          role,
          id: none,
          label,
          labelled_by,
          owns: (none, none),
          hiding_roll: 0,
        })
      }
    }
  }

  for outer in choices {
    for middle in choices {
      for inner in choices {
        expect_no_text_repeated_or_lost([
          Row { ..outer, id: :a },
          Row { ..middle, id: :b },
          Row { ..inner, id: :c },
        ])
      }
    }
  }
}

const sample: [u8] = embed "../examples/sign-in.txt"

// Changes one byte of a valid dump, or cuts the dump off there.
test "a damaged dump is reported on or refused, and never hangs" (position: u16, new_byte: u8?) {
  var input = copy sample
  index = Int(position) % input.size
  if new_byte is some(byte) { input[index] = byte } else { input.truncate(index) }
  output = tasks.isolated(
    limits: tasks.Limits { cpu: :total(1s), memory: 1 << 28 },
    () => printed(input.utf8_lossy()) catch e { "Refused: {e.message}" },
  )

  expect output.starts_with("Transcript") or output.starts_with("Refused")
}
