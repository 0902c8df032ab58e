// Why the rules lose no text, and bring in none from elsewhere.
part of naming_rules

proof fn children_add_up(
  dump: Dump,
  ownership: Ownership,
  index: Size,
  count: Int,
  piece: Piece,
  left_out: Size?,
) {
  require is_element(dump, ownership, index), 0 <= count <= ownership.children_of(index).size

  spec children = ownership.children_of(index)[..count]
  claim supplied_by_children(dump, ownership, index, count, left_out).has(piece)
    == any child in children {
      is_heard_in(dump, child, index)
        and supplied_words(dump, ownership, child, left_out).has(piece)
    }

  claim words_of_children(dump, ownership, index, count).has(piece) == any child in children {
    is_heard_in(dump, child, index) and words(dump, ownership, child).has(piece)
  }

  if count > 0 {
    children_add_up(dump, ownership, index, count - 1, piece, left_out)
  }
}

proof fn reaches_parent(dump: Dump, ownership: Ownership, inner: Size, child: Size, parent: Size) {
  require inner < ownership.parents.size, reaches(dump, ownership, inner, child)
  require ownership.has_parent(child, parent), not stands_apart(dump, child, parent)
  claim reaches(dump, ownership, inner, parent)
  decreases ownership.ranks.of[inner]

  if inner != child and ownership.parents[inner] is some(above) {
    reaches_parent(dump, ownership, above, child, parent)
  }
}

proof fn nothing_reaches_past(
  dump: Dump,
  ownership: Ownership,
  inner: Size,
  popup: Size,
  parent: Size,
  outer: Size,
) {
  require inner < ownership.parents.size, is_within(ownership, inner, popup)
  require ownership.has_parent(popup, parent), stands_apart(dump, popup, parent)
  claim if reaches(dump, ownership, inner, outer) { is_within(ownership, outer, popup) }
  decreases ownership.ranks.of[inner]

  if inner != popup and ownership.parents[inner] is some(above) {
    nothing_reaches_past(dump, ownership, above, popup, parent, outer)
  }
}

proof fn text_rises(dump: Dump, ownership: Ownership, inner: Size, outer: Size, left_out: Size?) {
  require is_element(dump, ownership, inner), is_element(dump, ownership, outer)
  require ownership.places_fairly(dump), reaches(dump, ownership, inner, outer)
  claim if dump.is_hidden[outer] { dump.is_hidden[inner] }
  claim if is_as_visible(dump, inner, outer)
      and supplied_words(dump, ownership, inner, left_out).size > 0 {
    supplied_words(dump, ownership, outer, left_out).size > 0
  }

  claim if is_as_visible(dump, inner, outer) and words(dump, ownership, inner).size > 0 {
    words(dump, ownership, outer).size > 0
  }

  decreases ownership.ranks.of[inner]

  if inner != outer and ownership.parents[inner] is some(above) {
    prove ownership.children_of(above).has(inner)
    count = ownership.children_of(above).size
    if supplied_words(dump, ownership, inner, left_out).first() is some(piece) {
      children_add_up(dump, ownership, above, count, piece, left_out)
    }

    if words(dump, ownership, inner).first() is some(piece) {
      children_add_up(dump, ownership, above, count, piece, left_out)
    }

    text_rises(dump, ownership, above, outer, left_out)
  }
}

spec fn is_supplied_from(
  dump: Dump,
  ownership: Ownership,
  piece: Piece,
  index: Size,
  left_out: Size?,
) -> Bool {
  piece.through is none
    and has_label_or_title_in(dump, ownership, piece.element, index)
    and not is_left_out(ownership, piece.element, left_out)
}

proof fn supplies_from_within(
  dump: Dump,
  ownership: Ownership,
  index: Size,
  piece: Piece,
  left_out: Size?,
) {
  require is_element(dump, ownership, index),
    supplied_words(dump, ownership, index, left_out).has(piece)
  claim is_supplied_from(dump, ownership, piece, index, left_out)
  decreases ownership.height(index)

  children_add_up(dump, ownership, index, ownership.children_of(index).size, piece, left_out)
  prove every child in ownership.children_of(index) {
    if is_heard_in(dump, child, index)
        and supplied_words(dump, ownership, child, left_out).has(piece) {
      is_supplied_from(dump, ownership, piece, index, left_out)
    }
  } by {
    supplies_from_within(dump, ownership, child, piece, left_out)
    reaches_parent(dump, ownership, piece.element, child, index)
  }
}

proof fn references_have_words(dump: Dump, ownership: Ownership, ids: [Text]) {
  require ownership.parents.size == dump.elements.size
  claim (referenced_words(dump, ownership, ids).size > 0)
    == ids.any(id => leads_to_words(dump, ownership, id))

  if ids.size > 0 { references_have_words(dump, ownership, ids[..ids.size - 1]) }
}

proof fn references_come_from_targets(dump: Dump, ownership: Ownership, ids: [Text], piece: Piece) {
  require ownership.parents.size == dump.elements.size
  claim if referenced_words(dump, ownership, ids).has(piece) {
    piece.through is some(target)
      and refers_to(dump, ids, target)
      and has_label_or_title_in(dump, ownership, piece.element, target)
  }

  if ids.last() is some(last) {
    references_come_from_targets(dump, ownership, ids[..ids.size - 1], piece)
    if dump.find(last) is some(target) {
      prove every supplied in supplied_words(dump, ownership, target, none) {
        supplied.through is none
          and has_label_or_title_in(dump, ownership, supplied.element, target)
      } by {
        supplies_from_within(dump, ownership, target, supplied, none)
      }
    }
  }
}

proof fn each_label_counts(
  dump: Dump,
  ownership: Ownership,
  target: Size,
  labels: [Size],
  label: Size,
) {
  require is_element(dump, ownership, label),
    supplied_words(dump, ownership, label, target).size > 0
  claim if labels.has(label) { supplied_by_labels(dump, ownership, target, labels).size > 0 }

  if labels.size > 0 {
    each_label_counts(dump, ownership, target, labels[..labels.size - 1], label)
  }
}

proof fn labels_supply_from_within(
  dump: Dump,
  ownership: Ownership,
  target: Size,
  labels: [Size],
  piece: Piece,
) {
  claim if supplied_by_labels(dump, ownership, target, labels).has(piece) {
    piece.through is some(label)
      and labels.has(label)
      and has_label_or_title_in(dump, ownership, piece.element, label)
      and not is_within(ownership, piece.element, target)
  }

  if labels.last() is some(last) {
    labels_supply_from_within(dump, ownership, target, labels[..labels.size - 1], piece)
    if is_element(dump, ownership, last) {
      prove every supplied in supplied_words(dump, ownership, last, target) {
        is_supplied_from(dump, ownership, supplied, last, target)
      } by {
        supplies_from_within(dump, ownership, last, supplied, target)
      }
    }
  }
}

proof fn words_come_from_within(dump: Dump, ownership: Ownership, index: Size, piece: Piece) {
  require is_element(dump, ownership, index), words(dump, ownership, index).has(piece)

  spec ids = dump.elements[index].labelled_by
  claim is_where_it_says(dump, ownership, piece, index)
  claim comes_from(dump, ownership, piece, index)
  claim if referenced_words(dump, ownership, ids).size > 0 {
    piece.through is some(target) and refers_to(dump, ids, target)
  } else if source_of(dump, ownership, index) == :label_element {
    piece.through is some(label)
      and target_of(dump, ownership, label) == index
      and not is_within(ownership, piece.element, index)
  } else if source_of(dump, ownership, index) == :children {
    ownership.children_of(index).any(child => comes_from(dump, ownership, piece, child))
  }

  decreases ownership.height(index)

  references_come_from_targets(dump, ownership, ids, piece)
  labels = labels_of(dump, ownership, index, dump.elements.size)
  labels_supply_from_within(dump, ownership, index, labels, piece)
  children_add_up(dump, ownership, index, ownership.children_of(index).size, piece, none)
  prove every child in ownership.children_of(index) {
    if is_heard_in(dump, child, index) and words(dump, ownership, child).has(piece) {
      is_where_it_says(dump, ownership, piece, index)
        and comes_from(dump, ownership, piece, child)
        and comes_from(dump, ownership, piece, index)
    }
  } by {
    words_come_from_within(dump, ownership, child, piece)
    if piece.through is none { reaches_parent(dump, ownership, piece.element, child, index) }
    prove every inner in 0..dump.elements.size {
      if is_within(ownership, inner, child) { is_within(ownership, inner, index) }
    } by {
      inside_a_child(ownership, inner, index)
    }
  }
}

pub proof fn nothing_shows_in_unnamed(dump: Dump, ownership: Ownership, index: Size) {
  require ownership.places_fairly(dump), is_element(dump, ownership, index)
  require source_of(dump, ownership, index) is none,
    not is_container_role(dump.elements[index].role)
  claim every inner: Size { not shows_label_or_title_in(dump, ownership, inner, index) } by {
    if shows_label_or_title_in(dump, ownership, inner, index) {
      text_inside_is_heard(dump, ownership, inner, index)
    }
  }
}

// Each part of a name has words to print, and lines to trace it to.
pub proof fn pieces_have_words(dump: Dump, ownership: Ownership, index: Size) {
  require is_element(dump, ownership, index)
  claim every piece in pieces_of(dump, ownership, index) {
    piece.element < dump.elements.size
      and has_own_words(dump.elements[piece.element])
      and (piece.through else index) < dump.elements.size
  } by {
    pieces_come_from_the_source(dump, ownership, index, piece)
  }
}
