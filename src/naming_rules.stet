// What each element's name has to be, in terms of the dump alone. Only claims use this. It's a slow
// and plain account of what names.stet does, so the two mustn't share code.
part lemmas/leaving_out, lemmas/naming_rules

import ./dump { Dump }
import ./element { Element }
import ./labels { labels_of, target_of }
import ./names { Source }
import ./ownership { Ownership }
import ./phrases { Piece, first_mentions, reached_through }
import ./roles { is_container_role, is_field_role }
import ./tree { inside_a_child }

pub spec fn is_element(dump: Dump, ownership: Ownership, index: Size) -> Bool {
  ownership.parents.size == dump.elements.size and index < dump.elements.size
}

// The first source that has something to say.
pub spec fn source_of(dump: Dump, ownership: Ownership, index: Size) -> Source? {
  require is_element(dump, ownership, index)

  element = dump.elements[index]
  if referenced_words(dump, ownership, element.labelled_by).size > 0 { return :referenced_label }
  if element.label is not none { return :own_label }
  if label_element_words(dump, ownership, index).size > 0 { return :label_element }
  if is_field_role(element.role) {
    if element.title is not none { return :title }
    if element.placeholder is not none { return :placeholder }
  }

  children = words_of_children(dump, ownership, index, ownership.children_of(index).size)
  if children.size > 0 and not is_container_role(element.role) { return :children }
  if element.title is not none { :title } else { none }
}

// The parts of an element's name, if it has one. No element is heard twice.
pub spec fn pieces_of(dump: Dump, ownership: Ownership, index: Size) -> [Piece] {
  require is_element(dump, ownership, index)

  first_mentions(name_words(dump, ownership, index))
}

// The words of an element's name, with any repeats.
pub spec fn name_words(dump: Dump, ownership: Ownership, index: Size) -> [Piece] {
  require is_element(dump, ownership, index)

  source = source_of(dump, ownership, index) else return []
  if source == :title { own_piece(index) } else { words(dump, ownership, index) }
}

// An element's own label, else its title, else its placeholder.
pub spec fn own_piece(index: Size) -> [Piece] { [Piece { element: index, through: none }] }

pub spec fn has_own_words(element: Element) -> Bool {
  element.label is not none or element.title is not none or element.placeholder is not none
}

// The words of the pieces' elements, joined by spaces.
pub spec fn spoken(dump: Dump, pieces: [Piece]) -> [u8] {
  pieces
    .map(piece => {
      element = dump.elements.get(piece.element)
      element?.label else element?.title else element?.placeholder else ""
    })
    .join(" ")
}

// Every name is listed with its source, apart from a text's own words.
pub spec fn is_traced(dump: Dump, ownership: Ownership, index: Size) -> Bool {
  is_element(dump, ownership, index)
    and source_of(dump, ownership, index) is some(source)
    and not (source == :own_label and dump.elements[index].role == "text")
}

// What a child adds to its parent's text: the words from the first source that has any. Here a
// container's children count too.
pub spec fn words(dump: Dump, ownership: Ownership, index: Size) -> [Piece] {
  require is_element(dump, ownership, index)
  decreases (ownership.height(index), ownership.children_of(index).size + 1)

  element = dump.elements[index]
  referenced = referenced_words(dump, ownership, element.labelled_by)
  if referenced.size > 0 { return referenced }
  if element.label is not none { return own_piece(index) }
  label_elements = label_element_words(dump, ownership, index)
  if label_elements.size > 0 { return label_elements }
  if is_field_role(element.role) and has_own_words(element) { return own_piece(index) }
  children = words_of_children(dump, ownership, index, ownership.children_of(index).size)
  if children.size == 0 and element.title is not none { own_piece(index) } else { children }
}

// The words of an element's first `count` children.
pub spec fn words_of_children(
  dump: Dump,
  ownership: Ownership,
  index: Size,
  count: Int,
) -> [Piece] {
  require is_element(dump, ownership, index), 0 <= count <= ownership.children_of(index).size
  decreases (ownership.height(index), count)

  if count == 0 { return [] }
  child = ownership.children_of(index)[count - 1]
  words_of_children(dump, ownership, index, count - 1)
    + if is_heard_in(dump, child, index) { words(dump, ownership, child) } else { [] }
}

// What these ids supply, in the order that they're listed.
pub spec fn referenced_words(dump: Dump, ownership: Ownership, ids: [Text]) -> [Piece] {
  require ownership.parents.size == dump.elements.size

  last = ids.last() else return []
  earlier = referenced_words(dump, ownership, ids[..ids.size - 1])
  target = dump.find(last) else return earlier
  earlier + reached_through(supplied_words(dump, ownership, target, none), target)
}

// What an element's label elements supply, in line order. Nobody hears a hidden element's name.
pub spec fn label_element_words(dump: Dump, ownership: Ownership, index: Size) -> [Piece] {
  require is_element(dump, ownership, index)

  if dump.is_hidden[index] { return [] }
  supplied_by_labels(dump, ownership, index, labels_of(dump, ownership, index, dump.elements.size))
}

// A label supplies what it would to a reference, with its target left out.
pub spec fn supplied_by_labels(
  dump: Dump,
  ownership: Ownership,
  target: Size,
  labels: [Size],
) -> [Piece] {
  last = labels.last() else return []
  earlier = supplied_by_labels(dump, ownership, target, labels[..labels.size - 1])
  if not is_element(dump, ownership, last) { return earlier }
  earlier + reached_through(supplied_words(dump, ownership, last, target), last)
}

// Leaving an element out takes all that's inside it too.
pub spec fn is_left_out(ownership: Ownership, index: Size, left_out: Size?) -> Bool {
  left_out is some(outer) and is_within(ownership, index, outer)
}

// A referenced element, hidden or not, supplies its own label, else what its children supply, else
// its title.
pub spec fn supplied_words(
  dump: Dump,
  ownership: Ownership,
  index: Size,
  left_out: Size?,
) -> [Piece] {
  require is_element(dump, ownership, index)
  decreases (ownership.height(index), ownership.children_of(index).size + 1)

  element = dump.elements[index]
  if is_left_out(ownership, index, left_out) { return [] }
  if element.label is not none { return own_piece(index) }
  count = ownership.children_of(index).size
  children = supplied_by_children(dump, ownership, index, count, left_out)
  if children.size == 0 and element.title is not none { own_piece(index) } else { children }
}

// What an element's first `count` children supply.
pub spec fn supplied_by_children(
  dump: Dump,
  ownership: Ownership,
  index: Size,
  count: Int,
  left_out: Size?,
) -> [Piece] {
  require is_element(dump, ownership, index), 0 <= count <= ownership.children_of(index).size
  decreases (ownership.height(index), count)

  if count == 0 { return [] }
  child = ownership.children_of(index)[count - 1]
  supplied_by_children(dump, ownership, index, count - 1, left_out)
    + if is_heard_in(dump, child, index) {
      supplied_words(dump, ownership, child, left_out)
    } else {
      []
    }
}

pub spec fn is_heard_in(dump: Dump, child: Size, parent: Size) -> Bool {
  is_as_visible(dump, child, parent) and not stands_apart(dump, child, parent)
}

// A hidden element only counts inside one that's hidden too.
spec fn is_as_visible(dump: Dump, inner: Size, outer: Size) -> Bool {
  dump.is_hidden.get(outer) == true or dump.is_hidden.get(inner) == false
}

// A popup or a subtree adds nothing to its parent's words.
pub spec fn stands_apart(dump: Dump, child: Size, parent: Size) -> Bool {
  element = dump.elements.get(child) else return false
  element.role is "menu" | "listbox" | "tree" | "grid" | "dialog" | "treeitem"
    or (element.role == "group" and dump.elements.get(parent)?.role == "treeitem")
}

// The rest checks the rules themselves, against what would mislead the reader of a report.

pub spec fn is_within(ownership: Ownership, inner: Size, outer: Size) -> Bool {
  inner == outer or ownership.is_inside(inner, outer)
}

// Whether `inner` is within `outer`, at any depth, with no popup or subtree on the way up to it.
spec fn reaches(dump: Dump, ownership: Ownership, inner: Size, outer: Size) -> Bool {
  require inner < ownership.parents.size
  claim if result { is_within(ownership, inner, outer) }
  decreases ownership.ranks.of[inner]

  if inner == outer { return true }
  above = ownership.parents[inner] else return false
  not stands_apart(dump, inner, above) and reaches(dump, ownership, above, outer)
}

// Whether `inner` has a label or a title that's visible and reaches `outer`.
pub spec fn shows_label_or_title_in(
  dump: Dump,
  ownership: Ownership,
  inner: Size,
  outer: Size,
) -> Bool {
  has_label_or_title_in(dump, ownership, inner, outer) and not dump.is_hidden[inner]
}

// Whether `inner` has words that reach `outer`, and aren't just a placeholder.
spec fn has_label_or_title_in(dump: Dump, ownership: Ownership, inner: Size, outer: Size) -> Bool {
  has_words_in(dump, ownership, inner, outer)
    and (dump.elements[inner].label is not none or dump.elements[inner].title is not none)
}

// Whether `inner` has words and reaches `outer`, and is only hidden if that is.
spec fn has_words_in(dump: Dump, ownership: Ownership, inner: Size, outer: Size) -> Bool {
  is_element(dump, ownership, inner)
    and has_own_words(dump.elements[inner])
    and reaches(dump, ownership, inner, outer)
    and (dump.is_hidden.get(outer) == true or not dump.is_hidden[inner])
}

spec fn refers_to(dump: Dump, ids: [Text], target: Size) -> Bool {
  ids.any(id => dump.find(id) == target)
}

spec fn leads_to_words(dump: Dump, ownership: Ownership, id: Str) -> Bool {
  require ownership.parents.size == dump.elements.size

  dump.find(id) is some(target) and supplied_words(dump, ownership, target, none).size > 0
}

// As SPEC.md says, a referenced label beats an element's own label, which beats its children's
// text. Any element with an own label supplies it to a reference, even if it's hidden.
pub proof fn sources_follow_precedence(dump: Dump, ownership: Ownership, index: Size) {
  require is_element(dump, ownership, index)

  spec element = dump.elements[index]
  spec source = source_of(dump, ownership, index)
  claim if element.label is not none { supplied_words(dump, ownership, index, none).size > 0 }
  claim if element.labelled_by.any(id => leads_to_words(dump, ownership, id)) {
    source == :referenced_label
  } else if element.label is not none {
    source == :own_label
  } else {
    source != :referenced_label and source != :own_label
  }

  references_have_words(dump, ownership, element.labelled_by)
}

// An element with text anywhere inside it, other than in a popup or a subtree, has something to
// say, and supplies text to a reference, even if it's hidden.
pub proof fn text_inside_is_heard(dump: Dump, ownership: Ownership, inner: Size, outer: Size) {
  require ownership.places_fairly(dump), is_element(dump, ownership, outer)
  require has_label_or_title_in(dump, ownership, inner, outer)
  claim supplied_words(dump, ownership, outer, none).size > 0
  claim words(dump, ownership, outer).size > 0

  text_rises(dump, ownership, inner, outer, none)
}

// A visible element is named if one of its labels has text, at any depth, that's outside it and
// isn't in a popup or a subtree of the label's.
pub proof fn label_element_text_is_heard(
  dump: Dump,
  ownership: Ownership,
  inner: Size,
  label: Size,
  target: Size,
) {
  require ownership.places_fairly(dump), target_of(dump, ownership, label) == target
  require has_label_or_title_in(dump, ownership, inner, label),
    not is_within(ownership, inner, target)
  require not dump.is_hidden[target]
  claim source_of(dump, ownership, target) is some(:referenced_label | :own_label | :label_element)

  text_rises(dump, ownership, inner, label, target)
  each_label_counts(
    dump,
    ownership,
    target,
    labels_of(dump, ownership, target, dump.elements.size),
    label,
  )
}

// A control's own content, such as its value or its options, never passes for its label.
pub proof fn labels_leave_their_target_out(dump: Dump, ownership: Ownership, index: Size) {
  require is_element(dump, ownership, index), source_of(dump, ownership, index) == :label_element
  claim every piece in pieces_of(dump, ownership, index) {
    piece.element != index and not ownership.is_inside(piece.element, index)
  } by {
    words_come_from_within(dump, ownership, index, piece)
  }
}

// Words in a popup or a subtree only reach the name of something around it through a referenced
// element or a label that is that popup, or is inside it.
pub proof fn popups_keep_their_words(
  dump: Dump,
  ownership: Ownership,
  popup: Size,
  parent: Size,
  outer: Size,
  piece: Piece,
) {
  require ownership.has_parent(popup, parent), stands_apart(dump, popup, parent)
  require is_element(dump, ownership, outer), ownership.is_inside(popup, outer)
  require pieces_of(dump, ownership, outer).has(piece), is_within(ownership, piece.element, popup)
  claim piece.through is some(supplier) and is_within(ownership, supplier, popup)

  pieces_come_from_the_source(dump, ownership, outer, piece)
  nothing_reaches_past(dump, ownership, piece.element, popup, parent, piece.through else outer)
  ancestors_nest(ownership, popup, outer, outer)
  if is_within(ownership, outer, popup) { ancestors_nest(ownership, outer, popup, popup) }
}

// Each part of a name is in the source that's reported for it. A part that's traced through a
// referenced element or a label is within that element, is only hidden if that is, and is never a
// placeholder.
pub proof fn pieces_come_from_the_source(
  dump: Dump,
  ownership: Ownership,
  index: Size,
  piece: Piece,
) {
  require is_element(dump, ownership, index), pieces_of(dump, ownership, index).has(piece)
  claim is_where_it_says(dump, ownership, piece, index)
  claim match source_of(dump, ownership, index) {
    some(:referenced_label) =>
      piece.through is some(target) and refers_to(dump, dump.elements[index].labelled_by, target)
    some(:label_element) =>
      piece.through is some(label) and target_of(dump, ownership, label) == index
    some(:own_label | :title | :placeholder) => piece == Piece { element: index, through: none }
    else => ownership.children_of(index).any(child => comes_from(dump, ownership, piece, child))
  }

  if source_of(dump, ownership, index) != :title {
    words_come_from_within(dump, ownership, index, piece)
  }
}

spec fn is_where_it_says(dump: Dump, ownership: Ownership, piece: Piece, index: Size) -> Bool {
  supplier = piece.through else return has_words_in(dump, ownership, piece.element, index)
  is_element(dump, ownership, supplier)
    and has_label_or_title_in(dump, ownership, piece.element, supplier)
}

// Whether a piece is from within this element, or is supplied to something that's within it.
spec fn comes_from(dump: Dump, ownership: Ownership, piece: Piece, index: Size) -> Bool {
  target = piece.through else return is_within(ownership, piece.element, index)
  any inner, element in dump.elements {
    is_within(ownership, inner, index)
      and (refers_to(dump, element.labelled_by, target)
        or target_of(dump, ownership, target) == inner)
  }
}
