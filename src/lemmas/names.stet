// Why joining the children's phrases gives the children's words.
part of names

proof fn children_supply(
  dump: Dump,
  ownership: Ownership,
  spelled: [List<Piece>],
  supplied: [PhraseId?],
  index: Size,
  count: Int,
  trimmed: Trimmed?,
  left_out: Size?,
) {
  require is_element(dump, ownership, index), supplied.size == dump.elements.size
  require 0 <= count <= ownership.children_of(index).size
  require every child in ownership.children_of(index) {
    says(
      spelled,
      supplied_by(child, supplied, trimmed),
      supplied_words(dump, ownership, child, left_out),
    )
  }

  spec heard =
    ownership.children_of(index)[..count].filter(child => is_heard_in(dump, child, index))
  claim joined(spelled, heard.filter_map(child => supplied_by(child, supplied, trimmed)))
    == supplied_by_children(dump, ownership, index, count, left_out)

  if count > 0 {
    children_supply(dump, ownership, spelled, supplied, index, count - 1, trimmed, left_out)
  }
}

proof fn children_say(
  dump: Dump,
  ownership: Ownership,
  spelled: [List<Piece>],
  added: [PhraseId?],
  index: Size,
  count: Int,
) {
  require is_element(dump, ownership, index), added.size == dump.elements.size
  require 0 <= count <= ownership.children_of(index).size
  require every child in ownership.children_of(index) {
    says(spelled, added[child], words(dump, ownership, child))
  }

  spec heard =
    ownership.children_of(index)[..count].filter(child => is_heard_in(dump, child, index))
  claim joined(spelled, heard.filter_map(child => added[child]))
    == words_of_children(dump, ownership, index, count)

  if count > 0 {
    children_say(dump, ownership, spelled, added, index, count - 1)
  }
}
