// All that the command prints about a dump.
part lemmas/report

import ./dump { Dump }
import ./names { Name, Names, Source, is_name_of }
import ./naming_rules {
  is_traced, name_words, nothing_shows_in_unnamed, pieces_have_words, pieces_of,
  shows_label_or_title_in, source_of, spoken,
}
import ./ownership { Ownership }
import ./phrases { Piece, mentions }
import ./roles { is_container_role, is_control_role, is_field_role, kind_of }
import ./shortening { MaxWords, ShownName, shortened, whole_pieces, word_limit }
import ./speakers { Speakers }
import ./speech { announce, announce_read_with, quoted, spoken_states }
import ./traces { trace_of }
import ./transcript_rules {
  finds_last_speaker, is_shown_name, last_speaker, no_text_is_lost, read_with, shown_pieces,
  speaks_for,
}
import ./tree { Tree, later_is_nearer, visits_each_visible_once }
import ./warnings { Warning, find_warnings }
import ./terminal { printable, with_line_feed }

pub type Report {
  dump: Dump,
  tree: Tree,
  names: Names,
  reading_order: List<Size>,
  pub readonly unnamed: List<Size>,
  warnings: List<Warning>,
}
  claim visits_each_visible_once(@reading_order, @dump)
  // They're read from the top down, with an owned element after its owner's own children.
  claim @tree.ownership.follows_links_of(@dump) and @tree.ownership.places_fairly(@dump)
  claim @reading_order == @tree.order.filter(index => not @dump.is_hidden[index])
  claim @tree.is_in_order(@reading_order)
  claim @names.has_right_words(@dump, @tree.ownership)
  // Just the visible controls that have no name are listed as unnamed, and each is listed once.
  claim every index in @unnamed { index < @dump.elements.size }
  claim every index, element in @dump.elements {
    @unnamed.count_of(index) == Int(
      not @dump.is_hidden[index]
        and is_control_role(element.role)
        and source_of(@dump, @tree.ownership, index) is none
    )
  }
  // Nobody is sent to mend a control that has a label, or has visible text or a title anywhere
  // within it but in a popup or a subtree, or a field that has a placeholder.
  claim every index in @unnamed { @dump.elements[index].label is none }
  claim every index in @unnamed {
    every inner: Size {
      not shows_label_or_title_in(@dump, @tree.ownership, inner, index)
    }
  }
  claim every index in @unnamed {
    if is_field_role(@dump.elements[index].role) { @dump.elements[index].placeholder is none }
  }
  claim every warning in @warnings { warning.element < @dump.elements.size }

pub fn Report.new(take dump: Dump) -> Report {
  claim identical(result.dump, old dump)
  claim terminates
  claim never panics

  ownership = Ownership(dump)
  tree = Tree(ownership)
  names = Names(dump, tree)
  reading_order = tree.reading_order(dump)
  unnamed = reading_order.filter(index => is_unnamed_control(dump, names, index))
  prove every index in unnamed {
    every inner: Size { not shows_label_or_title_in(dump, ownership, inner, index) }
  } by {
    nothing_shows_in_unnamed(dump, ownership, index)
  }

  warnings = find_warnings(dump, ownership, names)
  Report { dump, tree, names, reading_order, unnamed, warnings }
}

fn is_unnamed_control(dump: Dump, names: Names, index: Size) -> Bool {
  kind_of(dump.elements[index].role).is_control and names.source(index) is none
}

// Passes the report to `print` a line at a time, since it can be far longer than the dump.
pub fn Report.write<E>(self, max_words: MaxWords?, print: fn(Str) fails E) fails E {
  claim if succeeds {
    Report.write_transcript.calls.size == 1 and Report.write_sources.calls.size == 1
  }

  claim before Report.write_transcript(_, limit, _) { limit == max_words }

  @write_transcript(max_words, print)
  @write_sources(print)
  print("")
  print("Unnamed controls ({@unnamed.size})")
  for index in @unnamed { print(@row(index, @dump.elements[index].role_and_id())) }

  if @warnings.is_empty() { return }
  print("")
  print("Warnings ({@warnings.size})")
  for warning in @warnings { print(@row(warning.element, warning.message)) }
}

// The whole report at once. The command's `print` waits for its reader, so it's here that writing a
// report is proved to end, and not to panic.
pub fn Report.whole_text(self, max_words: MaxWords?) -> Text {
  claim terminates
  claim never panics

  var output = ""
  @write(max_words, line => output.add(with_line_feed(line)))
  output
}

// What the transcript has for one element.
type Entry = announced(ShownName?) | read_with_line(Int)

fn Report.write_transcript<E>(self, max_words: MaxWords?, print: fn(Str) fails E) fails E {
  // Each visible element has exactly one entry, in reading order, and it's the right one.
  claim before Report.write_entry(_, index, entry, _) {
    @reading_order.get(Report.write_entry.calls.size) == index
      and @is_right_entry(Report.write_entry.calls.size, max_words, entry)
  }

  claim if succeeds { Report.write_entry.calls.size == @reading_order.size }

  print("Transcript ({@reading_order.size})")

  var speakers = Speakers(@dump.elements.size)
  for at, index in @reading_order {
    invariant Report.write_entry.calls.size == at
    invariant @has_speakers_before(at, max_words, speakers)

    @write_entry(index, @next_entry(at, max_words, edit speakers), print)
  }
}

// A screen reader doesn't repeat text that it has just said in the name of an element around it.
fn Report.next_entry(self, at: Size, max_words: MaxWords?, edit speakers: Speakers) -> Entry {
  proved require at < @reading_order.size, @has_speakers_before(at, max_words, speakers)
  claim @is_right_entry(at, max_words, result)
  claim @has_speakers_before(at + 1, max_words, speakers)
  claim never panics

  index = @reading_order[at]
  role = @dump.elements[index].role
  proof pieces_have_words(@dump, @tree.ownership, index)
  proof closed_lines_stay_closed(@tree, @reading_order, at)
  proof no_text_is_lost(@dump, @tree.ownership, max_words, @reading_order, at)
  name = @names.name(@dump, index) else return :announced(none)
  prove is_name_of(name, @dump, @tree.ownership, index)
  limit = word_limit(role, max_words)
  shown = shortened(name.text, limit)

  // A container is read through, even where its label is inside it.
  if not kind_of(role).is_named_by_children { return :announced(shown) }

  // Elements are read from the outside in, so the last line around a text is the nearest.
  prove every part, lines in speakers.by_part {
    every other in lines { speakers.has(other, part) and other < at }
  }

  speakers.drop_closed(name.pieces, other => @is_around(other, at))
  proof speakers_are_right(self, at, max_words, speakers)
  if role == "text"
      and speakers.last_with_all(name.pieces, other => @is_around(other, at)) is some(around) {
    return :read_with_line(@dump.elements[@reading_order[around]].line)
  }

  // A text would be lost if it were read with a line that has left out some of its words.
  speakers.add(at, whole_pieces(@dump, name.pieces, limit))
  :announced(shown)
}

fn Report.is_around(self, outer: Size, inner: Size) -> Bool {
  require outer < @reading_order.size, inner < @reading_order.size

  @tree.is_inside(@reading_order[inner], @reading_order[outer])
}

spec fn Report.is_right_entry(self, at: Size, max_words: MaxWords?, entry: Entry) -> Bool {
  require at < @reading_order.size

  other = read_with(@dump, @tree.ownership, max_words, @reading_order, at)
  match entry {
    :read_with_line(line) => other is some(around) and line == @line_at(around)
    :announced(name) =>
      other is none and is_shown_name(name, @dump, @tree.ownership, max_words, @reading_order[at])
  }
}

spec fn Report.line_at(self, at: Size) -> Int {
  require at < @reading_order.size

  @dump.elements[@reading_order[at]].line
}

fn Report.write_entry<E>(self, index: Size, entry: Entry, print: fn(Str) fails E) fails E {
  proved require index < @dump.elements.size

  // Whatever its entry, an element's row ends with all its spoken states.
  claim before Report.row(_, about, said) {
    about == index
      and said.ends_with(
        spoken_states(@dump.elements[index], source_of(@dump, @tree.ownership, index)).join(", ")
      )
  }

  element = @dump.elements[index]
  source = @names.source(index)
  print(@row(index, match entry {
    :announced(name) => announce(element, name, source)
    :read_with_line(line) => announce_read_with(element, line, source)
  }))
}

fn Report.write_sources<E>(self, print: fn(Str) fails E) fails E {
  // Each visible element's name is listed once, with the source and the parts that the rules give.
  spec expected = @reading_order.filter(index => is_traced(@dump, @tree.ownership, index))
  claim before Report.write_source(_, index, name, _) {
    expected.get(Report.write_source.calls.size) == index
      and is_name_of(name, @dump, @tree.ownership, index)
      and name.text == spoken(@dump, name.pieces)
  }

  claim if succeeds { Report.write_source.calls.size == expected.size }

  named = @reading_order.filter(index => @has_name_to_trace(index))
  prove named == expected
  print("")
  print("Name sources ({named.size})")
  for index in named {
    prove @reading_order.has(index)
    proof pieces_have_words(@dump, @tree.ownership, index)
    name = @names.name(@dump, index) else panic("an element with a source has a name")
    @write_source(index, name, print)
  }
}

fn Report.write_source<E>(self, index: Size, name: Name, print: fn(Str) fails E) fails E {
  // Each part is traced once, in order. An own label, a title or a placeholder is on the element's
  // own line.
  claim before trace_of(_, piece) { name.pieces.get(trace_of.calls.size) == piece }
  claim if succeeds and name.source is not :own_label | :title | :placeholder {
    trace_of.calls.size == name.pieces.size
  }

  role_and_id = @dump.elements[index].role_and_id()
  print(@row(index, "{role_and_id}: {quoted(name.text)} from {name.source.description}"))
  if not name.source.lists_parts { return }
  for piece in name.pieces { print("    - {printable(trace_of(@dump, piece))}") }
}

// Plain text isn't worth listing as its own source.
fn Report.has_name_to_trace(self, index: Size) -> Bool {
  require index < @dump.elements.size
  claim result == is_traced(@dump, @tree.ownership, index)

  source = @names.source(index) else return false
  source != :own_label or @dump.elements[index].role != "text"
}

// Puts an element's line number before some text about it.
fn Report.row(self, index: Size, text: Str) -> Text {
  // Nothing in a dump can split a row, and so pass for another element's.
  claim not result.has('\n')

  width = "{@dump.elements[@dump.elements.size - 1].line}".size
  number = "{@dump.elements[index].line}".pad_end(width)
  "  line {number}  {printable(text)}"
}
