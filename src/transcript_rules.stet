// What each line of a transcript has to say. Only claims use this. `order` is the reading order,
// and lines are referred to by their positions in it.
import ./dump { Dump }
import ./naming_rules { is_element, pieces_of, source_of, words }
import ./ownership { Ownership }
import ./phrases { mentions }
import ./roles { is_container_role }
import ./tree { Tree, later_is_nearer }

// Whether `inner` is inside `outer`, which isn't a container, and has a name whose every part is in
// `outer`'s name.
pub spec fn speaks_for(dump: Dump, ownership: Ownership, outer: Size, inner: Size) -> Bool {
  is_element(dump, ownership, outer)
    and ownership.is_inside(inner, outer)
    and not is_container_role(dump.elements[outer].role)
    and source_of(dump, ownership, outer) is not none
    and source_of(dump, ownership, inner) is not none
    and every piece in pieces_of(dump, ownership, inner) {
      mentions(pieces_of(dump, ownership, outer), piece.element)
    }
}

// The line that the text at this position is read with. Any other line shows its element's name.
pub spec fn read_with(dump: Dump, ownership: Ownership, order: [Size], at: Size) -> Size? {
  require at < order.size
  claim if result is some(other) { other < at }
  decreases (at, 1)

  if dump.elements.get(order[at])?.role != "text" { return none }
  last_speaker(dump, ownership, order, at, order[at])
}

// The last of the first `count` lines that shows a name which speaks for this element.
pub spec fn last_speaker(
  dump: Dump,
  ownership: Ownership,
  order: [Size],
  count: Size,
  inner: Size,
) -> Size? {
  require count <= order.size
  claim if result is some(other) { other < count }
  decreases (count, 0)

  if count == 0 { return none }
  last: Size = count - 1
  shows_name = read_with(dump, ownership, order, last) is none
  if shows_name and speaks_for(dump, ownership, order[last], inner) { return last }
  last_speaker(dump, ownership, order, last, inner)
}

// A text that's read with another line is inside that line's element, and all that it would have
// said is in the name that the line shows.
pub proof fn no_text_is_lost(dump: Dump, ownership: Ownership, order: [Size], at: Size) {
  require at < order.size
  claim if read_with(dump, ownership, order, at) is some(other) {
    read_with(dump, ownership, order, other) is none
      and speaks_for(dump, ownership, order[other], order[at])
  }

  // This doesn't go by `speaks_for`, so that it checks that rule too.
  claim if read_with(dump, ownership, order, at) is some(other) {
    ownership.is_inside(order[at], order[other])
      and source_of(dump, ownership, order[other]) is not none
      and every word in words(dump, ownership, order[at]) {
        mentions(pieces_of(dump, ownership, order[other]), word.element)
      }
  }
}

// A text whose whole name is in one that's shown around it is read with that line, or a nearer one.
pub proof fn no_text_is_repeated(dump: Dump, tree: Tree, order: [Size], at: Size, around: Size) {
  require tree.is_in_order(order), at < order.size, around < order.size
  require dump.elements.get(order[at])?.role == "text"
  require read_with(dump, tree.ownership, order, around) is none
  require speaks_for(dump, tree.ownership, order[around], order[at])
  claim read_with(dump, tree.ownership, order, at) is some(other)
    and (other == around or tree.ownership.is_inside(order[other], order[around]))

  later_is_nearer(tree, order[at], order[around])
  finds_last_speaker(dump, tree.ownership, order, at, order[at])
}

pub proof fn finds_last_speaker(
  dump: Dump,
  ownership: Ownership,
  order: [Size],
  count: Size,
  inner: Size,
) {
  require count <= order.size

  spec found = last_speaker(dump, ownership, order, count, inner)
  claim every other in (found else 0)..count {
    (found == other)
      == (read_with(dump, ownership, order, other) is none
        and speaks_for(dump, ownership, order[other], inner))
  }

  if count > 0 { finds_last_speaker(dump, ownership, order, count - 1, inner) }
}
