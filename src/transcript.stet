// Decides whether each element's line shows its name, or is read with another line.
part lemmas/transcript

import ./names { is_name_of }
import ./naming_rules { name_words, pieces_have_words, pieces_of, source_of }
import ./phrases { mentions }
import ./report { Report }
import ./roles { is_container_role, kind_of }
import ./shortening { MaxWords, ShownName, shortened, whole_pieces, word_limit }
import ./speakers { Speakers }
import ./transcript_rules {
  finds_last_speaker, is_shown_name, last_speaker, no_text_is_lost, read_with, shown_pieces,
}
import ./tree { Tree, later_is_nearer }

// What the transcript has for one element.
pub type Entry = announced(ShownName?) | read_with_line(Int)

// A screen reader doesn't repeat text that it has just said in the name of an element around it.
pub fn next_entry(
  report: Report,
  at: Size,
  max_words: MaxWords?,
  edit speakers: Speakers,
) -> Entry {
  proved require at < report.reading_order.size,
    has_speakers_before(report, at, max_words, speakers)
  claim is_right_entry(report, at, max_words, result)
  claim has_speakers_before(report, at + 1, max_words, speakers)
  claim never panics

  dump = report.dump
  order = report.reading_order
  spec ownership = report.tree.ownership
  index = order[at]
  role = dump.elements[index].role
  proof pieces_have_words(dump, ownership, index)
  proof closed_lines_stay_closed(report.tree, order, at)
  proof no_text_is_lost(dump, ownership, max_words, order, at)
  name = report.names.name(dump, index) else return :announced(none)
  prove is_name_of(name, dump, ownership, index)
  limit = word_limit(role, max_words)
  shown = shortened(name.text, limit)

  // A container is read through, even where its label is inside it.
  if not kind_of(role).is_named_by_children { return :announced(shown) }

  proof speakers_are_earlier(report, at, max_words, speakers)
  speakers.drop_closed(name.pieces, other => is_around(report, other, at))

  // Elements are read from the outside in, so the last line around a text is the nearest.
  proof speakers_are_earlier(report, at, max_words, speakers)
  proof speakers_are_right(report, at, max_words, speakers)
  if role == "text"
      and speakers.last_with_all(name.pieces, other => is_around(report, other, at))
        is some(around) {
    return :read_with_line(dump.elements[order[around]].line)
  }

  // A text would be lost if it were read with a line that has left out some of its words.
  speakers.add(at, whole_pieces(dump, name.pieces, limit))
  :announced(shown)
}

fn is_around(report: Report, outer: Size, inner: Size) -> Bool {
  require outer < report.reading_order.size, inner < report.reading_order.size

  report.tree.is_inside(report.reading_order[inner], report.reading_order[outer])
}

pub spec fn is_right_entry(report: Report, at: Size, max_words: MaxWords?, entry: Entry) -> Bool {
  require at < report.reading_order.size

  dump = report.dump
  ownership = report.tree.ownership
  order = report.reading_order
  other = read_with(dump, ownership, max_words, order, at)
  match entry {
    :read_with_line(line) => other is some(around) and line == dump.elements[order[around]].line
    :announced(name) => other is none and is_shown_name(name, dump, ownership, max_words, order[at])
  }
}
