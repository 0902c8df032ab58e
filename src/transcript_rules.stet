// What each line of a transcript has to say. Only claims use this. `order` is the reading order,
// and lines are referred to by their positions in it.
part lemmas/transcript_rules

import ./dump { Dump }
import ./naming_rules { is_element, pieces_of, source_of, spoken, words }
import ./ownership { Ownership }
import ./phrases { Piece, mentions }
import ./roles { is_container_role }
import ./shortening { MaxWords, ShownName }
import ./tree { Tree, later_is_nearer }

pub spec fn word_count(name: [u8]) -> Int { name.parts(' ').size }

// Whether this has just the name's first words and a count of the rest, or all of a name that fits.
pub spec fn is_shortening(shown: ShownName, name: [u8], limit: MaxWords?) -> Bool {
  if limit is some(kept) and word_count(name) > kept {
    shown.text.bytes.parts(' ') == name.parts(' ')[..kept]
      and shown.words_left_out == word_count(name) - kept
  } else {
    shown.text == name and shown.words_left_out == 0
  }
}

// As many of the first parts as have no more words than the limit when they're spoken together.
pub spec fn pieces_within(dump: Dump, pieces: [Piece], limit: MaxWords?) -> [Piece] {
  claim result.size <= pieces.size and result == pieces[..result.size]

  kept = limit else return pieces
  if pieces.size == 0 or word_count(spoken(dump, pieces)) <= kept { return pieces }
  pieces_within(dump, pieces[..pieces.size - 1], limit)
}

spec fn limit_of(dump: Dump, max_words: MaxWords?, index: Size) -> MaxWords? {
  if dump.elements.get(index)?.role == "text" { none } else { max_words }
}

// Whether this is what the transcript shows of the element's name, or is none because it has none.
pub spec fn is_shown_name(
  name: ShownName?,
  dump: Dump,
  ownership: Ownership,
  max_words: MaxWords?,
  index: Size,
) -> Bool {
  is_element(dump, ownership, index)
    and (name is none) == (source_of(dump, ownership, index) is none)
    and if name is some(shown) {
      is_shortening(
        shown,
        spoken(dump, pieces_of(dump, ownership, index)),
        limit_of(dump, max_words, index),
      )
    }
}

// The parts of the element's name that the transcript shows every word of.
pub spec fn shown_pieces(
  dump: Dump,
  ownership: Ownership,
  max_words: MaxWords?,
  index: Size,
) -> [Piece] {
  require is_element(dump, ownership, index)

  pieces_within(dump, pieces_of(dump, ownership, index), limit_of(dump, max_words, index))
}

// Whether `inner` is inside `outer`, which isn't a container, and has a name whose every part is in
// what's shown of `outer`'s name.
pub spec fn speaks_for(
  dump: Dump,
  ownership: Ownership,
  max_words: MaxWords?,
  outer: Size,
  inner: Size,
) -> Bool {
  is_element(dump, ownership, outer)
    and ownership.is_inside(inner, outer)
    and not is_container_role(dump.elements[outer].role)
    and source_of(dump, ownership, outer) is not none
    and source_of(dump, ownership, inner) is not none
    and every piece in pieces_of(dump, ownership, inner) {
      mentions(shown_pieces(dump, ownership, max_words, outer), piece.element)
    }
}

// The line that the text at this position is read with. Any other line shows its element's name.
pub spec fn read_with(
  dump: Dump,
  ownership: Ownership,
  max_words: MaxWords?,
  order: [Size],
  at: Size,
) -> Size? {
  require at < order.size
  claim if result is some(other) { other < at }
  decreases (at, 1)

  if dump.elements.get(order[at])?.role != "text" { return none }
  last_speaker(dump, ownership, max_words, order, at, order[at])
}

// The last of the first `count` lines that shows a name which speaks for this element.
pub spec fn last_speaker(
  dump: Dump,
  ownership: Ownership,
  max_words: MaxWords?,
  order: [Size],
  count: Size,
  inner: Size,
) -> Size? {
  require count <= order.size
  claim if result is some(other) { other < count }
  decreases (count, 0)

  if count == 0 { return none }
  last: Size = count - 1
  shows_name = read_with(dump, ownership, max_words, order, last) is none
  if shows_name and speaks_for(dump, ownership, max_words, order[last], inner) { return last }
  last_speaker(dump, ownership, max_words, order, last, inner)
}

// A text that's read with another line is inside that line's element, and every part of its name
// is in the name that the line shows.
pub proof fn no_text_is_lost(
  dump: Dump,
  ownership: Ownership,
  max_words: MaxWords?,
  order: [Size],
  at: Size,
) {
  require at < order.size
  claim if read_with(dump, ownership, max_words, order, at) is some(other) {
    read_with(dump, ownership, max_words, order, other) is none
      and speaks_for(dump, ownership, max_words, order[other], order[at])
  }

  // This doesn't go by `speaks_for`, so that it checks that rule too.
  claim if read_with(dump, ownership, max_words, order, at) is some(other) {
    ownership.is_inside(order[at], order[other])
      and source_of(dump, ownership, order[other]) is not none
      and every word in words(dump, ownership, order[at]) {
        mentions(shown_pieces(dump, ownership, max_words, order[other]), word.element)
      }
  }
}

// A part that counts as shown has each of its words in the text that's shown. This goes by the
// words themselves, so that it checks the counting in `pieces_within`.
pub proof fn no_word_is_lost(dump: Dump, pieces: [Piece], limit: MaxWords?, shown: ShownName) {
  require is_shortening(shown, spoken(dump, pieces), limit)

  spec whole = pieces_within(dump, pieces, limit)
  claim every piece in whole {
    every word in spoken(dump, [piece]).parts(' ') { shown.text.bytes.parts(' ').has(word) }
  }

  if whole.size > 0 {
    name_has_words_of_parts(dump, whole)
    first_parts_have_first_words(dump, pieces, whole.size)
  }
}

// A text whose whole name is in one that's shown around it is read with that line, or a nearer one.
pub proof fn no_text_is_repeated(
  dump: Dump,
  tree: Tree,
  max_words: MaxWords?,
  order: [Size],
  at: Size,
  around: Size,
) {
  require tree.is_in_order(order), at < order.size, around < order.size
  require dump.elements.get(order[at])?.role == "text"
  require read_with(dump, tree.ownership, max_words, order, around) is none
  require speaks_for(dump, tree.ownership, max_words, order[around], order[at])
  claim read_with(dump, tree.ownership, max_words, order, at) is some(other)
    and (other == around or tree.ownership.is_inside(order[other], order[around]))

  later_is_nearer(tree, order[at], order[around])
  finds_last_speaker(dump, tree.ownership, max_words, order, at, order[at])
}

pub proof fn finds_last_speaker(
  dump: Dump,
  ownership: Ownership,
  max_words: MaxWords?,
  order: [Size],
  count: Size,
  inner: Size,
) {
  require count <= order.size

  spec found = last_speaker(dump, ownership, max_words, order, count, inner)
  claim every other in (found else 0)..count {
    (found == other)
      == (read_with(dump, ownership, max_words, order, other) is none
        and speaks_for(dump, ownership, max_words, order[other], inner))
  }

  if count > 0 {
    finds_last_speaker(dump, ownership, max_words, order, count - 1, inner)
  }
}
