// Why the rules lose no text, and bring in none from elsewhere.
part of naming_rules

proof fn children_add_up(dump: Dump, ownership: Ownership, index: Size, count: Int, piece: Piece) {
  require is_element(dump, ownership, index), 0 <= count <= ownership.children_of(index).size

  spec children = ownership.children_of(index)[..count]
  claim supplied_by_children(dump, ownership, index, count, none).has(piece)
    == any child in children {
      is_heard_in(dump, child, index) and supplied_words(dump, ownership, child, none).has(piece)
    }

  claim words_of_children(dump, ownership, index, count).has(piece) == any child in children {
    is_heard_in(dump, child, index) and words(dump, ownership, child).has(piece)
  }

  if count > 0 { children_add_up(dump, ownership, index, count - 1, piece) }
}

proof fn text_rises(dump: Dump, ownership: Ownership, inner: Size, outer: Size) {
  require ownership.places_fairly(dump), is_within(ownership, inner, outer)
  require is_element(dump, ownership, inner), is_element(dump, ownership, outer)
  claim if dump.is_hidden[outer] { dump.is_hidden[inner] }
  claim if is_heard_in(dump, inner, outer)
      and supplied_words(dump, ownership, inner, none).size > 0 {
    supplied_words(dump, ownership, outer, none).size > 0
  }

  claim if is_heard_in(dump, inner, outer) and words(dump, ownership, inner).size > 0 {
    words(dump, ownership, outer).size > 0
  }

  decreases ownership.ranks.of[inner]

  if inner != outer and ownership.parents[inner] is some(above) {
    prove ownership.children_of(above).has(inner)
    count = ownership.children_of(above).size
    if supplied_words(dump, ownership, inner, none).first() is some(piece) {
      children_add_up(dump, ownership, above, count, piece)
    }

    if words(dump, ownership, inner).first() is some(piece) {
      children_add_up(dump, ownership, above, count, piece)
    }

    text_rises(dump, ownership, above, outer)
  }
}

proof fn supplies_from_within(dump: Dump, ownership: Ownership, index: Size, piece: Piece) {
  require is_element(dump, ownership, index),
    supplied_words(dump, ownership, index, none).has(piece)
  claim piece.through is none and has_label_in(dump, ownership, piece.element, index)
  decreases ownership.height(index)

  children_add_up(dump, ownership, index, ownership.children_of(index).size, piece)
  prove every child in ownership.children_of(index) {
    if is_heard_in(dump, child, index) and supplied_words(dump, ownership, child, none).has(piece) {
      piece.through is none and has_label_in(dump, ownership, piece.element, index)
    }
  } by {
    supplies_from_within(dump, ownership, child, piece)
    inside_a_child(ownership, piece.element, index)
  }
}

proof fn references_come_from_targets(dump: Dump, ownership: Ownership, ids: [Text], piece: Piece) {
  require ownership.parents.size == dump.elements.size
  claim if referenced_words(dump, ownership, ids).has(piece) {
    piece.through is some(target)
      and refers_to(dump, ids, target)
      and has_label_in(dump, ownership, piece.element, target)
  }

  if ids.last() is some(last) {
    references_come_from_targets(dump, ownership, ids[..ids.size - 1], piece)
    if dump.find(last) is some(target) {
      prove every supplied in supplied_words(dump, ownership, target, none) {
        supplied.through is none and has_label_in(dump, ownership, supplied.element, target)
      } by {
        supplies_from_within(dump, ownership, target, supplied)
      }
    }
  }
}

proof fn words_come_from_within(dump: Dump, ownership: Ownership, index: Size, piece: Piece) {
  require is_element(dump, ownership, index), words(dump, ownership, index).has(piece)

  spec ids = dump.elements[index].labelled_by
  claim has_label_in(dump, ownership, piece.element, piece.through else index)
  claim comes_from(dump, ownership, piece, index)
  claim if referenced_words(dump, ownership, ids).size > 0 {
    piece.through is some(target) and refers_to(dump, ids, target)
  } else if dump.elements[index].label is none {
    ownership.children_of(index).any(child => comes_from(dump, ownership, piece, child))
  }

  decreases ownership.height(index)

  references_come_from_targets(dump, ownership, ids, piece)
  children_add_up(dump, ownership, index, ownership.children_of(index).size, piece)
  prove every child in ownership.children_of(index) {
    if is_heard_in(dump, child, index) and words(dump, ownership, child).has(piece) {
      has_label_in(dump, ownership, piece.element, piece.through else index)
        and comes_from(dump, ownership, piece, child)
        and comes_from(dump, ownership, piece, index)
    }
  } by {
    words_come_from_within(dump, ownership, child, piece)
    prove every inner in 0..dump.elements.size {
      if is_within(ownership, inner, child) { is_within(ownership, inner, index) }
    } by {
      inside_a_child(ownership, inner, index)
    }
  }
}

pub proof fn nothing_shows_in_unnamed(dump: Dump, ownership: Ownership, index: Size) {
  require ownership.places_fairly(dump), is_element(dump, ownership, index)
  require source_of(dump, ownership, index) is none,
    not is_container_role(dump.elements[index].role)
  claim every inner: Size { not shows_label_in(dump, ownership, inner, index) } by {
    if shows_label_in(dump, ownership, inner, index) {
      text_inside_is_heard(dump, ownership, inner, index)
    }
  }
}

// Each part of a name has a label to print, and lines to trace it to.
pub proof fn pieces_have_labels(dump: Dump, ownership: Ownership, index: Size) {
  require is_element(dump, ownership, index)
  claim every piece in pieces_of(dump, ownership, index) {
    dump.elements.get(piece.element)?.label is not none
      and (piece.through else index) < dump.elements.size
  } by {
    pieces_come_from_the_source(dump, ownership, index, piece)
  }
}
