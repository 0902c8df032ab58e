// Why looking a text's parts up in `Speakers` finds the line that the rules read it with.
part of transcript

// Whether this line shows a name that has this part, and isn't a container's.
spec fn shows_part(report: Report, at: Size, max_words: MaxWords?, part: Size) -> Bool {
  dump = report.dump
  ownership = report.tree.ownership
  order = report.reading_order
  at < order.size
    and read_with(dump, ownership, max_words, order, at) is none
    and not is_container_role(dump.elements[order[at]].role)
    and source_of(dump, ownership, order[at]) is not none
    and mentions(shown_pieces(dump, ownership, max_words, order[at]), part)
}

// Whether `speakers` has only what earlier lines show, and all that the ones around this line do.
pub spec fn has_speakers_before(
  report: Report,
  at: Size,
  max_words: MaxWords?,
  speakers: Speakers,
) -> Bool {
  require at <= report.reading_order.size

  order = report.reading_order
  speakers.by_part.size == report.dump.elements.size and every other: Size, part: Size {
    if other < at and shows_part(report, other, max_words, part) {
      speakers.has(other, part)
        or at == order.size
        or not report.tree.ownership.is_inside(order[at], order[other])
    } else {
      not speakers.has(other, part)
    }
  }
}

// Once the transcript has left an element, it never goes back inside it.
proof fn closed_lines_stay_closed(tree: Tree, order: [Size], at: Size) {
  require tree.is_in_order(order), at < order.size
  claim every other in 0..at {
    if at + 1 < order.size and tree.ownership.is_inside(order[at + 1], order[other]) {
      tree.ownership.is_inside(order[at], order[other])
    }
  } by {
    later_is_nearer(tree, order[at + 1], order[other])
  }
}

proof fn speakers_are_earlier(report: Report, at: Size, max_words: MaxWords?, speakers: Speakers) {
  require at < report.reading_order.size, has_speakers_before(report, at, max_words, speakers)
  claim every part, lines in speakers.by_part {
    every other in lines { speakers.has(other, part) and other < at }
  }
}

proof fn speakers_are_right(report: Report, at: Size, max_words: MaxWords?, speakers: Speakers) {
  require at < report.reading_order.size, has_speakers_before(report, at, max_words, speakers)

  spec dump = report.dump
  spec ownership = report.tree.ownership
  spec order = report.reading_order
  spec pieces = pieces_of(dump, ownership, order[at])

  require source_of(dump, ownership, order[at]) is not none

  spec found = last_speaker(dump, ownership, max_words, order, at, order[at])
  claim if found is some(line) {
    speakers.has_all(line, pieces) and ownership.is_inside(order[at], order[line])
  }

  claim every line in 0..order.size {
    if speakers.has_all(line, pieces) and ownership.is_inside(order[at], order[line]) {
      found is some(last) and line <= last
    }
  }

  finds_last_speaker(dump, ownership, max_words, order, at, order[at])
  prove mentions(pieces, name_words(dump, ownership, order[at])[0].element)
}
