// Works out each element's spoken name, and where it came from.
part label_phrases, lemmas/names

import ./dump { Dump }
import ./element { Element }
import ./labels { find_labels, labels_of }
import ./naming_rules {
  has_own_words, is_cover, is_element, is_heard_in, is_left_out, is_within, label_element_words,
  name_words, nothing_to_leave_out, own_piece, pieces_of, referenced_words, source_of, spoken,
  step_up, supplied_by_children, supplied_by_labels, supplied_words, words, words_of_children,
}
import ./ownership { Ownership }
import ./phrases { PhraseId, Phrases, Piece, joined, joined_stays, says }
import ./roles { is_popup_or_subtree, kind_of }
import ./tree { Tree, children_come_later }

pub table Source   | description: Str   | lists_parts: Bool {
  referenced_label | "referenced label" | true
  own_label        | "own label"        | false
  label_element    | "label element"    | true
  children         | "children's text"  | true
  title            | "title"            | false
  placeholder      | "placeholder"      | false
}

pub data Name { text: Text, source: Source, pieces: List<Piece> }

data Choice { source: Source, phrase: PhraseId }

pub type Names { phrases: Phrases, supplied: List<PhraseId?>, choices: List<Choice?> }

// There are two passes, each from the leaves up. The first finds what each element supplies when
// it's referenced. That never follows a reference, so references can't go round in a circle.
pub fn Names.new(dump: Dump, tree: Tree) -> Names {
  require tree.children.size == dump.elements.size
  claim result.has_right_words(dump, tree.ownership)

  count = dump.elements.size
  var phrases = Phrases()
  own = own_phrases(edit phrases, dump)
  var supplied = List<PhraseId?>.filled(count, none)
  for at, index in reverse tree.order {
    invariant are_own_phrases(phrases.spelled, own, dump)
    invariant every other in tree.order[at..] {
      says(phrases.spelled, supplied[other], supplied_words(dump, tree.ownership, other, none))
    }

    proof children_come_later(tree, at)
    supplied[index] = supply(edit phrases, dump, tree, own, supplied, index, none, proof_only(none))
  }

  labels = find_labels(dump, tree)
  covers = find_covers(dump, tree)

  // `added` is what each element adds to its parent's text.
  var choices = List<Choice?>.filled(count, none), added = List<PhraseId?>.filled(count, none)
  for at, index in reverse tree.order {
    invariant are_own_phrases(phrases.spelled, own, dump)
    invariant are_supplied(phrases.spelled, supplied, dump, tree.ownership)
    invariant every other in tree.order[at..] {
      says(phrases.spelled, added[other], words(dump, tree.ownership, other))
    }

    invariant every other in tree.order[at..] {
      is_right_choice(phrases.spelled, choices[other], dump, tree.ownership, other)
    }

    proof children_come_later(tree, at)
    referenced = join_references(edit phrases, dump, tree.ownership, supplied, index)
    label_elements = if referenced is none and dump.elements[index].label is none {
      join_label_elements(
        edit phrases,
        dump,
        tree,
        own,
        supplied,
        labels[index],
        index,
        covers[index],
      )
    } else {
      none
    }

    children = join_children(edit phrases, dump, tree, added, index)
    choices[index] = choose(dump.elements[index], referenced, own[index], label_elements, children)
    added[index] = added_to_parent(dump.elements[index], choices[index], children)
  }

  Names { phrases, supplied, choices }
}

// The words that an element itself gives to a name, and the attribute that has them.
pub data OwnWords { text: Str, source: Source }

// Only the first of these is ever heard, in any name.
fn own_words(element: Element) -> OwnWords? {
  if element.label is some(text) { return OwnWords { text, source: :own_label } }
  if element.title is some(text) { return OwnWords { text, source: :title } }
  if element.placeholder is some(text) { return OwnWords { text, source: :placeholder } }
  none
}

// A phrase for each element that has words of its own.
fn own_phrases(edit phrases: Phrases, dump: Dump) -> List<PhraseId?> {
  proved require every index: Size { not phrases.has_own_phrase(index) }
  claim are_own_phrases(phrases.spelled, result, dump)

  var own = List<PhraseId?>.filled(dump.elements.size, none)
  for index, element in dump.elements {
    invariant every later in index..dump.elements.size { not phrases.has_own_phrase(later) }

    if own_words(element) is not none { own[index] = phrases.own(index) }
  }

  own
}

spec fn are_own_phrases(spelled: [List<Piece>], own: [PhraseId?], dump: Dump) -> Bool {
  own.size == dump.elements.size and every index, element in dump.elements {
    if has_own_words(element) { says(spelled, own[index], own_piece(index)) }
  }
}

spec fn are_supplied(
  spelled: [List<Piece>],
  supplied: [PhraseId?],
  dump: Dump,
  ownership: Ownership,
) -> Bool {
  ownership.parents.size == dump.elements.size
    and supplied.size == dump.elements.size
    and every index, phrase in supplied {
      says(spelled, phrase, supplied_words(dump, ownership, index, none))
    }
}

// Whether what each element supplies, and what it's called, are just what the rules say.
pub spec fn Names.has_right_words(self, dump: Dump, ownership: Ownership) -> Bool {
  ownership.parents.size == dump.elements.size
    and @supplied.size == dump.elements.size
    and @choices.size == dump.elements.size
    and every index in 0..dump.elements.size {
      says(@phrases.spelled, @supplied[index], supplied_words(dump, ownership, index, none))
        and is_right_choice(@phrases.spelled, @choices[index], dump, ownership, index)
    }
}

spec fn is_right_choice(
  spelled: [List<Piece>],
  choice: Choice?,
  dump: Dump,
  ownership: Ownership,
  index: Size,
) -> Bool {
  is_element(dump, ownership, index)
    and choice?.source == source_of(dump, ownership, index)
    and says(spelled, choice?.phrase, name_words(dump, ownership, index))
}

fn choose(
  element: Element,
  referenced: PhraseId?,
  own: PhraseId?,
  label_elements: PhraseId?,
  children: PhraseId?,
) -> Choice? {
  if referenced is not none { return offer(:referenced_label, referenced) }
  if element.label is not none { return offer(:own_label, own) }
  if label_elements is not none { return offer(:label_element, label_elements) }

  kind = kind_of(element.role)
  by_children = offer(:children, children, kind.is_named_by_children)
  by_title = offer(:title, own, element.title is not none)
  by_placeholder = offer(:placeholder, own, element.placeholder is not none)
  if kind == :field {
    by_title else by_placeholder else by_children
  } else {
    by_children else by_title
  }
}

fn offer(source: Source, phrase: PhraseId?, applies: Bool = true) -> Choice? {
  if applies { Choice { source, phrase: try phrase } } else { none }
}

// A container isn't named by its children's text, but passes that up in place of its title.
fn added_to_parent(element: Element, choice: Choice?, children: PhraseId?) -> PhraseId? {
  name = choice else return children
  is_container = not kind_of(element.role).is_named_by_children
  if is_container and name.source == :title { children else name.phrase } else { name.phrase }
}

// The children that add to an element's text. A visible element's hidden ones don't. A hidden
// element is only ever heard through a reference or a label, and then its hidden children count.
fn speaking_children(dump: Dump, tree: Tree, index: Size) -> List<Size> {
  claim result == tree.children[index].filter(child => is_heard_in(dump, child, index))

  tree.children[index].filter(child => {
    (dump.is_hidden[index] or not dump.is_hidden[child])
      and not is_popup_or_subtree(dump.elements[child].role, dump.elements[index].role)
  })
}

// A child that has a label's target within it, and what it supplies without that.
data Trimmed { child: Size, phrase: PhraseId? }

fn supplied_by(child: Size, supplied: [PhraseId?], trimmed: Trimmed?) -> PhraseId? {
  if trimmed is some(rest) and rest.child == child { rest.phrase } else { supplied[child] }
}

// An element's own label, else what its children supply, else its title.
fn supply(
  edit phrases: Phrases,
  dump: Dump,
  tree: Tree,
  own: [PhraseId?],
  supplied: [PhraseId?],
  index: Size,
  trimmed: Trimmed?,
  left_out: ProofOnly<Size?>,
) -> PhraseId? {
  proved require is_element(dump, tree.ownership, index), supplied.size == dump.elements.size
  proved require are_own_phrases(phrases.spelled, own, dump)
  proved require not is_left_out(tree.ownership, index, left_out)
  proved require every child in tree.children[index] {
    says(
      phrases.spelled,
      supplied_by(child, supplied, trimmed),
      supplied_words(dump, tree.ownership, child, left_out),
    )
  }

  claim says(phrases.spelled, result, supplied_words(dump, tree.ownership, index, left_out))
  claim (old phrases.spelled).is_prefix_of(phrases.spelled)

  element = dump.elements[index]
  if element.label is not none { return own[index] }

  spec count = tree.children[index].size
  proof children_supply(
    dump, tree.ownership, phrases.spelled, supplied, index, count, trimmed, left_out,
  )
  parts =
    speaking_children(dump, tree, index).filter_map(child => supplied_by(child, supplied, trimmed))
  if parts.is_empty() and element.title is not none { own[index] } else { phrases.join(parts) }
}

fn join_children(
  edit phrases: Phrases,
  dump: Dump,
  tree: Tree,
  added: [PhraseId?],
  index: Size,
) -> PhraseId? {
  proved require is_element(dump, tree.ownership, index), added.size == dump.elements.size
  proved require every child in tree.children[index] {
    says(phrases.spelled, added[child], words(dump, tree.ownership, child))
  }

  spec count = tree.children[index].size
  claim says(phrases.spelled, result, words_of_children(dump, tree.ownership, index, count))
  claim (old phrases.spelled).is_prefix_of(phrases.spelled)

  proof children_say(dump, tree.ownership, phrases.spelled, added, index, count)
  phrases.join(speaking_children(dump, tree, index).filter_map(child => added[child]))
}

fn join_references(
  edit phrases: Phrases,
  dump: Dump,
  ownership: ProofOnly<Ownership>,
  supplied: [PhraseId?],
  index: Size,
) -> PhraseId? {
  proved require is_element(dump, ownership, index), supplied.size == dump.elements.size
  proved require every target, phrase in supplied {
    says(phrases.spelled, phrase, supplied_words(dump, ownership, target, none))
  }

  claim says(
    phrases.spelled,
    result,
    referenced_words(dump, ownership, dump.elements[index].labelled_by),
  )
  claim (old phrases.spelled).is_prefix_of(phrases.spelled)

  ids = dump.elements[index].labelled_by
  var parts = List<PhraseId>()
  for at, id in ids {
    invariant every part in parts { part < phrases.spelled.size }
    invariant joined(phrases.spelled, parts) == referenced_words(dump, ownership, ids[..at])

    if dump.find(id) is some(target) and supplied[target] is some(phrase) {
      spec before = phrases.spelled
      part = phrases.reference(target, phrase)
      proof joined_stays(before, phrases.spelled, parts)
      parts.push(part)
    }
  }

  phrases.join(parts)
}

// Whether a reference to this element gets any text.
pub fn Names.supplies_words(self, index: Size) -> Bool { @supplied[index] is not none }

// Returns none if the element has no name.
pub fn Names.source(self, index: Size) -> Source? { @choices[index]?.source }

pub fn Names.name(self, dump: Dump, index: Size) -> Name? {
  claim result?.source == @source(index)
  claim if result is some(name) { name.text == spoken(dump, name.pieces) }
  claim every ownership: Ownership {
    if @has_right_words(dump, ownership) { is_name_of(result, dump, ownership, index) }
  }

  claim terminates

  choice = try @choices[index]
  pieces = @phrases.pieces(choice.phrase)
  text = pieces.map(piece => words_of(dump, piece).text).join(" ")
  Name { text, source: choice.source, pieces }
}

// Whether this has the source and the parts that the rules give the element's name.
pub spec fn is_name_of(found: Name?, dump: Dump, ownership: Ownership, index: Size) -> Bool {
  is_element(dump, ownership, index)
    and found?.source == source_of(dump, ownership, index)
    and if found is some(name) { name.pieces == pieces_of(dump, ownership, index) }
}

pub fn words_of(dump: Dump, piece: Piece) -> OwnWords {
  own_words(dump.elements[piece.element]) else panic("a piece has words")
}
