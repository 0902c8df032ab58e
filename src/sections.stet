// Writes a report out, a section at a time.
import ./dump { Dump }
import ./names { Name, is_name_of }
import ./naming_rules { is_traced, pieces_have_words, source_of, spoken }
import ./report { Report }
import ./shortening { MaxWords }
import ./speakers { Speakers }
import ./speech { announce, announce_read_with, quoted, spoken_states }
import ./terminal { printable, with_line_feed }
import ./traces { trace_of }
import ./transcript { Entry, has_speakers_before, is_right_entry, next_entry }

// Passes the report to `print` a line at a time, since it can be far longer than the dump.
pub fn write_report<E>(report: Report, max_words: MaxWords?, print: fn(Str) fails E) fails E {
  claim if succeeds {
    write_transcript.calls.size == 1 and write_sources.calls.size == 1
  }

  claim before write_transcript(_, limit, _) { limit == max_words }

  write_transcript(report, max_words, print)
  write_sources(report, print)
  print("")
  print("Unnamed controls ({report.unnamed.size})")
  for index in report.unnamed {
    print(row(report.dump, index, report.dump.elements[index].role_and_id()))
  }

  if report.warnings.is_empty() { return }
  print("")
  print("Warnings ({report.warnings.size})")
  for warning in report.warnings { print(row(report.dump, warning.element, warning.message)) }
}

// The whole report at once. The command's `print` waits for its reader, so it's here that writing a
// report is proved to end, and not to panic.
pub fn whole_text(report: Report, max_words: MaxWords?) -> Text {
  claim terminates
  claim never panics

  var output = ""
  write_report(report, max_words, line => output.add(with_line_feed(line)))
  output
}

fn write_transcript<E>(report: Report, max_words: MaxWords?, print: fn(Str) fails E) fails E {
  // Each visible element has exactly one entry, in reading order, and it's the right one.
  claim before write_entry(_, index, entry, _) {
    report.reading_order.get(write_entry.calls.size) == index
      and is_right_entry(report, write_entry.calls.size, max_words, entry)
  }

  claim if succeeds { write_entry.calls.size == report.reading_order.size }

  print("Transcript ({report.reading_order.size})")

  var speakers = Speakers(report.dump.elements.size)
  for at, index in report.reading_order {
    invariant write_entry.calls.size == at
    invariant has_speakers_before(report, at, max_words, speakers)

    write_entry(report, index, next_entry(report, at, max_words, edit speakers), print)
  }
}

fn write_entry<E>(report: Report, index: Size, entry: Entry, print: fn(Str) fails E) fails E {
  proved require index < report.dump.elements.size

  // Whatever its entry, an element's row ends with all its spoken states.
  spec expected_source = source_of(report.dump, report.tree.ownership, index)
  claim before row(_, about, said) {
    about == index
      and said.ends_with(spoken_states(report.dump.elements[index], expected_source).join(", "))
  }

  element = report.dump.elements[index]
  source = report.names.source(index)
  print(row(report.dump, index, match entry {
    :announced(name) => announce(element, name, source)
    :read_with_line(line) => announce_read_with(element, line, source)
  }))
}

fn write_sources<E>(report: Report, print: fn(Str) fails E) fails E {
  // Each visible element's name is listed once, with the source and the parts that the rules give.
  spec expected =
    report.reading_order.filter(index => is_traced(report.dump, report.tree.ownership, index))
  claim before write_source(_, index, name, _) {
    expected.get(write_source.calls.size) == index
      and is_name_of(name, report.dump, report.tree.ownership, index)
      and name.text == spoken(report.dump, name.pieces)
  }

  claim if succeeds { write_source.calls.size == expected.size }

  named = report.reading_order.filter(index => has_name_to_trace(report, index))
  prove named == expected
  print("")
  print("Name sources ({named.size})")
  for index in named {
    prove report.reading_order.has(index)
    proof pieces_have_words(report.dump, report.tree.ownership, index)
    name = report.names.name(report.dump, index) else panic("an element with a source has a name")
    write_source(report.dump, index, name, print)
  }
}

fn write_source<E>(dump: Dump, index: Size, name: Name, print: fn(Str) fails E) fails E {
  // Each part is traced once, in order. An own label, a title or a placeholder is on the element's
  // own line.
  claim before trace_of(_, piece) { name.pieces.get(trace_of.calls.size) == piece }
  claim if succeeds and name.source is not :own_label | :title | :placeholder {
    trace_of.calls.size == name.pieces.size
  }

  role_and_id = dump.elements[index].role_and_id()
  print(row(dump, index, "{role_and_id}: {quoted(name.text)} from {name.source.description}"))
  if not name.source.lists_parts { return }
  for piece in name.pieces { print("    - {printable(trace_of(dump, piece))}") }
}

// Plain text isn't worth listing as its own source.
fn has_name_to_trace(report: Report, index: Size) -> Bool {
  require index < report.dump.elements.size
  claim result == is_traced(report.dump, report.tree.ownership, index)

  source = report.names.source(index) else return false
  source != :own_label or report.dump.elements[index].role != "text"
}

// Puts an element's line number before some text about it.
fn row(dump: Dump, index: Size, text: Str) -> Text {
  // Nothing in a dump can split a row, and so pass for another element's.
  claim not result.has('\n')

  width = "{dump.elements[dump.elements.size - 1].line}".size
  number = "{dump.elements[index].line}".pad_end(width)
  "  line {number}  {printable(text)}"
}
