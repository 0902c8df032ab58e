// Works out each element's spoken name, and where it came from.
import ./dump { Dump }
import ./element { Element }
import ./phrases { PhraseId, Phrases, Piece }
import ./roles { kind_of }
import ./tree { Tree }

pub table Source   | description: Str {
  referenced_label | "referenced label"
  own_label        | "own label"
  children         | "children's text"
}

pub data Name { text: Text, source: Source, pieces: List<Piece> }

data Choice { source: Source, phrase: PhraseId }

pub type Names { phrases: Phrases, supplied: List<PhraseId?>, choices: List<Choice?> }

// There are two passes, each from the leaves up. The first finds what each element supplies when
// it's referenced. That never follows a reference, so references can't go round in a circle.
pub fn Names.new(dump: Dump, tree: Tree) -> Names {
  require tree.children.size == dump.elements.size
  claim result.follows_precedence(dump)

  count = dump.elements.size
  var phrases = Phrases()
  var own = List<PhraseId?>.filled(count, none), supplied = List<PhraseId?>.filled(count, none)
  for at, index in reverse tree.order {
    invariant every phrase in own { phrases.has(phrase) }
    invariant every phrase in supplied { phrases.has(phrase) }
    invariant every other in tree.order[..at] { not phrases.has_label(other) }
    invariant every other in 0..count {
      if dump.elements[other].label is none { own[other] is none }
    }

    invariant every other in tree.order[at..] {
      if dump.elements[other].label is not none {
        own[other] is not none and supplied[other] is not none
      }
    }

    if dump.elements[index].label is not none { own[index] = phrases.label(index) }
    parts = speaking_children(dump, tree, index).filter_map(child => supplied[child])
    supplied[index] = own[index] else phrases.join(parts)
  }

  var choices = List<Choice?>.filled(count, none)
  for at, index in reverse tree.order {
    invariant every phrase in own { phrases.has(phrase) }
    invariant every phrase in supplied { phrases.has(phrase) }
    invariant every choice in choices { phrases.has(choice?.phrase) }
    invariant every other in tree.order[at..] {
      has_right_source(choices[other], dump.elements[other], dump, supplied)
    }

    referenced = join_references(edit phrases, dump, supplied, index)
    parts = speaking_children(dump, tree, index).filter_map(child => choices[child]?.phrase)
    choices[index] = choose(referenced, own[index], phrases.join(parts))
  }

  Names { phrases, supplied, choices }
}

// A referenced label beats an element's own label, which beats its children's text. Any element
// with a label can supply it, even if it's hidden.
pub spec fn Names.follows_precedence(self, dump: Dump) -> Bool {
  @supplied.size == dump.elements.size
    and @choices.size == dump.elements.size
    and every index, element in dump.elements {
      (if element.label is not none { @supplied[index] is not none })
        and has_right_source(@choice(dump, index), element, dump, @supplied)
    }
}

spec fn has_right_source(
  choice: Choice?,
  element: Element,
  dump: Dump,
  supplied: [PhraseId?],
) -> Bool {
  if element.labelled_by.any(id => leads_to_text(id, dump, supplied)) {
    choice?.source == :referenced_label
  } else if element.label is not none {
    choice?.source == :own_label
  } else {
    choice is none or choice?.source == :children
  }
}

spec fn leads_to_text(id: Str, dump: Dump, supplied: [PhraseId?]) -> Bool {
  dump.find(id) is some(target) and target < supplied.size and supplied[target] is not none
}

fn choose(referenced: PhraseId?, own: PhraseId?, children: PhraseId?) -> Choice? {
  if referenced is some(phrase) { return Choice { source: :referenced_label, phrase } }
  if own is some(phrase) { return Choice { source: :own_label, phrase } }
  Choice { source: :children, phrase: try children }
}

// A visible element's hidden children add nothing to its text. A hidden element is only ever heard
// as a referenced label, and then all that's in it counts.
fn speaking_children(dump: Dump, tree: Tree, index: Size) -> List<Size> {
  tree.children[index].filter(child => dump.is_hidden[index] or not dump.is_hidden[child])
}

fn join_references(
  edit phrases: Phrases,
  dump: Dump,
  supplied: [PhraseId?],
  index: Size,
) -> PhraseId? {
  proved require every phrase in supplied { phrases.has(phrase) }
  claim phrases.has(result) and (old phrases.spelled).is_prefix_of(phrases.spelled)
  claim (result is not none)
    == dump.elements[index].labelled_by.any(id => leads_to_text(id, dump, supplied))

  ids = dump.elements[index].labelled_by
  var parts = List<PhraseId>()
  for id in ids {
    invariant (old phrases.spelled).is_prefix_of(phrases.spelled)
    invariant every part in parts { part < phrases.spelled.size }

    if dump.find(id) is some(target) and supplied[target] is some(phrase) {
      parts.push(phrases.reference(target, phrase))
    }
  }

  phrases.join(parts)
}

// A container passes its children's text up to a control around it, but isn't named by that text.
fn Names.choice(self, dump: Dump, index: Size) -> Choice? {
  choice = try @choices[index]
  is_named_by_children = kind_of(dump.elements[index].role).is_named_by_children
  if choice.source == :children and not is_named_by_children { none } else { choice }
}

// Whether a reference to this element gets any text.
pub fn Names.supplies_label(self, index: Size) -> Bool { @supplied[index] is not none }

// Returns none if the element has no name.
pub fn Names.source(self, dump: Dump, index: Size) -> Source? { @choice(dump, index)?.source }

pub fn Names.name(self, dump: Dump, index: Size) -> Name? {
  claim result?.source == @source(dump, index)
  claim terminates

  choice = try @choice(dump, index)
  pieces = @phrases.pieces(choice.phrase)
  Name { text: pieces.map(piece => text_of(dump, piece)).join(" "), source: choice.source, pieces }
}

pub fn text_of(dump: Dump, piece: Piece) -> Text {
  dump.elements[piece.element].label else panic("only an element with a label becomes a piece")
}
