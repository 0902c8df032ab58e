// What each element's name has to be, in terms of the dump alone. Only claims use this. It's a slow
// and plain account of what names.stet does, so the two mustn't share code.
import ./dump { Dump }
import ./names { Source }
import ./ownership { Ownership }
import ./phrases { Piece, first_mentions, reached_through }
import ./roles { is_container_role }

pub spec fn is_element(dump: Dump, ownership: Ownership, index: Size) -> Bool {
  ownership.parents.size == dump.elements.size and index < dump.elements.size
}

// A referenced label beats an element's own label, which beats its children's text.
pub spec fn source_of(dump: Dump, ownership: Ownership, index: Size) -> Source? {
  require is_element(dump, ownership, index)

  element = dump.elements[index]
  if referenced_words(dump, ownership, element.labelled_by).size > 0 { return :referenced_label }
  if element.label is not none { return :own_label }
  if is_container_role(element.role) or words(dump, ownership, index).size == 0 { return none }
  :children
}

// The parts of an element's name, if it has one. No element is heard twice.
pub spec fn pieces_of(dump: Dump, ownership: Ownership, index: Size) -> [Piece] {
  require is_element(dump, ownership, index)

  first_mentions(words(dump, ownership, index))
}

// The words from the first source that has any. A child adds these to its parent's text.
pub spec fn words(dump: Dump, ownership: Ownership, index: Size) -> [Piece] {
  require is_element(dump, ownership, index)
  decreases (ownership.height(index), ownership.children_of(index).size + 1)

  referenced = referenced_words(dump, ownership, dump.elements[index].labelled_by)
  if referenced.size > 0 { return referenced }
  if dump.elements[index].label is not none { return [Piece { element: index, through: none }] }
  words_of_children(dump, ownership, index, ownership.children_of(index).size)
}

// The words of an element's first `count` children.
pub spec fn words_of_children(
  dump: Dump,
  ownership: Ownership,
  index: Size,
  count: Int,
) -> [Piece] {
  require is_element(dump, ownership, index), 0 <= count <= ownership.children_of(index).size
  decreases (ownership.height(index), count)

  if count == 0 { return [] }
  child = ownership.children_of(index)[count - 1]
  words_of_children(dump, ownership, index, count - 1)
    + if is_heard_in(dump, child, index) { words(dump, ownership, child) } else { [] }
}

// What these ids supply, in the order that they're listed.
pub spec fn referenced_words(dump: Dump, ownership: Ownership, ids: [Text]) -> [Piece] {
  require ownership.parents.size == dump.elements.size

  last = ids.last() else return []
  earlier = referenced_words(dump, ownership, ids[..ids.size - 1])
  target = dump.find(last) else return earlier
  earlier + reached_through(supplied_words(dump, ownership, target), target)
}

// A referenced element, hidden or not, supplies its own label or else what its children supply.
pub spec fn supplied_words(dump: Dump, ownership: Ownership, index: Size) -> [Piece] {
  require is_element(dump, ownership, index)
  decreases (ownership.height(index), ownership.children_of(index).size + 1)

  if dump.elements[index].label is not none { return [Piece { element: index, through: none }] }
  supplied_by_children(dump, ownership, index, ownership.children_of(index).size)
}

// What an element's first `count` children supply.
pub spec fn supplied_by_children(
  dump: Dump,
  ownership: Ownership,
  index: Size,
  count: Int,
) -> [Piece] {
  require is_element(dump, ownership, index), 0 <= count <= ownership.children_of(index).size
  decreases (ownership.height(index), count)

  if count == 0 { return [] }
  child = ownership.children_of(index)[count - 1]
  supplied_by_children(dump, ownership, index, count - 1)
    + if is_heard_in(dump, child, index) { supplied_words(dump, ownership, child) } else { [] }
}

// A hidden child only counts inside a parent that's hidden too.
pub spec fn is_heard_in(dump: Dump, child: Size, parent: Size) -> Bool {
  dump.is_hidden.get(parent) == true or dump.is_hidden.get(child) == false
}
