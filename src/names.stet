// Works out each element's spoken name, and where it came from.
part lemmas/names

import ./dump { Dump }
import ./element { Element }
import ./naming_rules {
  is_element, is_heard_in, pieces_of, referenced_words, source_of, spoken, supplied_by_children,
  supplied_words, words, words_of_children,
}
import ./ownership { Ownership }
import ./phrases { PhraseId, Phrases, Piece, joined, joined_stays, says }
import ./roles { kind_of }
import ./tree { Tree, children_come_later }

pub table Source   | description: Str {
  referenced_label | "referenced label"
  own_label        | "own label"
  children         | "children's text"
}

pub data Name { text: Text, source: Source, pieces: List<Piece> }

data Choice { source: Source, phrase: PhraseId }

pub type Names { phrases: Phrases, supplied: List<PhraseId?>, choices: List<Choice?> }

// There are two passes, each from the leaves up. The first finds what each element supplies when
// it's referenced. That never follows a reference, so references can't go round in a circle.
pub fn Names.new(dump: Dump, tree: Tree) -> Names {
  require tree.children.size == dump.elements.size
  claim result.follows_precedence(dump)
  claim result.has_right_words(dump, tree.ownership)

  count = dump.elements.size
  var phrases = Phrases()
  var own = List<PhraseId?>.filled(count, none), supplied = List<PhraseId?>.filled(count, none)
  for at, index in reverse tree.order {
    invariant every phrase in supplied { phrases.has(phrase) }
    invariant every other in tree.order[..at] { not phrases.has_label(other) }
    invariant every other in 0..count {
      if dump.elements[other].label is none { own[other] is none }
    }

    invariant every other in tree.order[at..] {
      if dump.elements[other].label is not none {
        own[other] is not none and supplied[other] == own[other]
      }
    }

    invariant every other in tree.order[at..] {
      says(phrases.spelled, supplied[other], supplied_words(dump, tree.ownership, other))
    }

    if dump.elements[index].label is not none { own[index] = phrases.label(index) }
    proof children_come_later(tree, at)
    supplied[index] = own[index] else join_supplied(edit phrases, dump, tree, supplied, index)
  }

  var choices = List<Choice?>.filled(count, none)
  for at, index in reverse tree.order {
    invariant every other in tree.order[at..] {
      has_right_source(choices[other], dump.elements[other], dump, supplied)
    }

    invariant every other in 0..count {
      says(phrases.spelled, supplied[other], supplied_words(dump, tree.ownership, other))
    }

    invariant every other in tree.order[at..] {
      says(phrases.spelled, choices[other]?.phrase, words(dump, tree.ownership, other))
    }

    proof children_come_later(tree, at)
    referenced = join_references(edit phrases, dump, tree.ownership, supplied, index)
    children = join_children(edit phrases, dump, tree, choices, index)
    choices[index] = choose(referenced, own[index], children)
  }

  Names { phrases, supplied, choices }
}

// A referenced label beats an element's own label, which beats its children's text. Any element
// with a label can supply it, even if it's hidden.
pub spec fn Names.follows_precedence(self, dump: Dump) -> Bool {
  @supplied.size == dump.elements.size
    and @choices.size == dump.elements.size
    and every index, element in dump.elements {
      (if element.label is not none { @supplied[index] is not none })
        and has_right_source(@choice(dump, index), element, dump, @supplied)
    }
}

// Whether what each element supplies, and what it's called, are just what the rules say.
pub spec fn Names.has_right_words(self, dump: Dump, ownership: Ownership) -> Bool {
  ownership.parents.size == dump.elements.size
    and @supplied.size == dump.elements.size
    and @choices.size == dump.elements.size
    and every index in 0..dump.elements.size {
      says(@phrases.spelled, @supplied[index], supplied_words(dump, ownership, index))
        and says(@phrases.spelled, @choices[index]?.phrase, words(dump, ownership, index))
        and has_right_source(@choices[index], dump.elements[index], dump, @supplied)
    }
}

spec fn has_right_source(
  choice: Choice?,
  element: Element,
  dump: Dump,
  supplied: [PhraseId?],
) -> Bool {
  if element.labelled_by.any(id => leads_to_text(id, dump, supplied)) {
    choice?.source == :referenced_label
  } else if element.label is not none {
    choice?.source == :own_label
  } else {
    choice is none or choice?.source == :children
  }
}

spec fn leads_to_text(id: Str, dump: Dump, supplied: [PhraseId?]) -> Bool {
  dump.find(id) is some(target) and target < supplied.size and supplied[target] is not none
}

fn choose(referenced: PhraseId?, own: PhraseId?, children: PhraseId?) -> Choice? {
  if referenced is some(phrase) { return Choice { source: :referenced_label, phrase } }
  if own is some(phrase) { return Choice { source: :own_label, phrase } }
  Choice { source: :children, phrase: try children }
}

// A visible element's hidden children add nothing to its text. A hidden element is only ever heard
// as a referenced label, and then all that's in it counts.
fn speaking_children(dump: Dump, tree: Tree, index: Size) -> List<Size> {
  claim result == tree.children[index].filter(child => is_heard_in(dump, child, index))

  tree.children[index].filter(child => dump.is_hidden[index] or not dump.is_hidden[child])
}

fn join_supplied(
  edit phrases: Phrases,
  dump: Dump,
  tree: Tree,
  supplied: [PhraseId?],
  index: Size,
) -> PhraseId? {
  proved require is_element(dump, tree.ownership, index), supplied.size == dump.elements.size
  proved require dump.elements[index].label is none
  proved require every child in tree.children[index] {
    says(phrases.spelled, supplied[child], supplied_words(dump, tree.ownership, child))
  }

  claim says(phrases.spelled, result, supplied_words(dump, tree.ownership, index))
  claim (old phrases.spelled).is_prefix_of(phrases.spelled)
  claim every other: Size { phrases.has_label(other) == (old phrases).has_label(other) }

  proof children_supply(
    dump,
    tree.ownership,
    phrases.spelled,
    supplied,
    index,
    tree.children[index].size,
  )
  phrases.join(speaking_children(dump, tree, index).filter_map(child => supplied[child]))
}

fn join_children(
  edit phrases: Phrases,
  dump: Dump,
  tree: Tree,
  choices: [Choice?],
  index: Size,
) -> PhraseId? {
  proved require is_element(dump, tree.ownership, index), choices.size == dump.elements.size
  proved require every child in tree.children[index] {
    says(phrases.spelled, choices[child]?.phrase, words(dump, tree.ownership, child))
  }

  spec count = tree.children[index].size
  claim says(phrases.spelled, result, words_of_children(dump, tree.ownership, index, count))
  claim (old phrases.spelled).is_prefix_of(phrases.spelled)

  proof children_say(dump, tree.ownership, phrases.spelled, choices, index, count)
  phrases.join(speaking_children(dump, tree, index).filter_map(child => choices[child]?.phrase))
}

fn join_references(
  edit phrases: Phrases,
  dump: Dump,
  ownership: ProofOnly<Ownership>,
  supplied: [PhraseId?],
  index: Size,
) -> PhraseId? {
  proved require is_element(dump, ownership, index), supplied.size == dump.elements.size
  proved require every target, phrase in supplied {
    says(phrases.spelled, phrase, supplied_words(dump, ownership, target))
  }

  claim says(
    phrases.spelled,
    result,
    referenced_words(dump, ownership, dump.elements[index].labelled_by),
  )
  claim (old phrases.spelled).is_prefix_of(phrases.spelled)
  claim (result is not none)
    == dump.elements[index].labelled_by.any(id => leads_to_text(id, dump, supplied))

  ids = dump.elements[index].labelled_by
  var parts = List<PhraseId>()
  for at, id in ids {
    invariant every part in parts { part < phrases.spelled.size }
    invariant joined(phrases.spelled, parts) == referenced_words(dump, ownership, ids[..at])

    if dump.find(id) is some(target) and supplied[target] is some(phrase) {
      spec before = phrases.spelled
      part = phrases.reference(target, phrase)
      proof joined_stays(before, phrases.spelled, parts)
      parts.push(part)
    }
  }

  phrases.join(parts)
}

// A container passes its children's text up to a control around it, but isn't named by that text.
fn Names.choice(self, dump: Dump, index: Size) -> Choice? {
  choice = try @choices[index]
  is_named_by_children = kind_of(dump.elements[index].role).is_named_by_children
  if choice.source == :children and not is_named_by_children { none } else { choice }
}

// Whether a reference to this element gets any text.
pub fn Names.supplies_label(self, index: Size) -> Bool { @supplied[index] is not none }

// Returns none if the element has no name.
pub fn Names.source(self, dump: Dump, index: Size) -> Source? { @choice(dump, index)?.source }

pub fn Names.name(self, dump: Dump, index: Size) -> Name? {
  claim result?.source == @source(dump, index)
  claim if result is some(name) { name.text == spoken(dump, name.pieces) }
  claim every ownership: Ownership {
    if @has_right_words(dump, ownership) { is_name_of(result, dump, ownership, index) }
  } by {
    source_is_right(self, dump, ownership, index)
  }

  claim terminates

  choice = try @choice(dump, index)
  pieces = @phrases.pieces(choice.phrase)
  Name { text: pieces.map(piece => text_of(dump, piece)).join(" "), source: choice.source, pieces }
}

// Whether this has the source and the parts that the rules give the element's name.
pub spec fn is_name_of(found: Name?, dump: Dump, ownership: Ownership, index: Size) -> Bool {
  is_element(dump, ownership, index)
    and found?.source == source_of(dump, ownership, index)
    and if found is some(name) { name.pieces == pieces_of(dump, ownership, index) }
}

pub fn text_of(dump: Dump, piece: Piece) -> Text {
  dump.elements[piece.element].label else panic("only an element with a label becomes a piece")
}
