// The text of names, kept as a graph so that names can share it. A label's subtree is then walked
// once, however many controls refer to it, and a name costs nothing until it's spelled out.

pub type PhraseId = Size

// No phrase is empty. Where there's nothing to say, there's no phrase.
type Phrase =
  | label(element: Size)
  | reference(target: Size, phrase: PhraseId)
  | sequence(List<PhraseId>)

pub type Phrases { all: List<Phrase> = [] }

// One element's label as a part of a name. `through` is the referenced element that led to it.
pub data Piece { element: Size, through: Size? }

pub fn Phrases.new() -> Phrases { Phrases {} }

pub fn Phrases.label(edit self, element: Size) -> PhraseId { @add(:label(element)) }

pub fn Phrases.reference(edit self, target: Size, phrase: PhraseId) -> PhraseId {
  @add(:reference(target, phrase))
}

pub fn Phrases.join(edit self, take parts: List<PhraseId>) -> PhraseId? {
  claim (result is none) == (old parts).is_empty()

  match parts.size {
    0 => none
    1 => parts[0]  // This way, wrappers around a text add no steps to spelling it out.
    else => @add(:sequence(parts))
  }
}

fn Phrases.add(edit self, take phrase: Phrase) -> PhraseId {
  @all.push(phrase)
  @all.size - 1
}

// Spells a phrase out. A part that it reaches twice only counts the first time.
pub fn Phrases.pieces(self, start: PhraseId) -> List<Piece> {
  var pieces = List<Piece>(), seen = Set<PhraseId>()
  var waiting: List<(PhraseId, Size?)> = [(start, none)]
  while waiting.pop() is some((id, through)) {
    decreases (@all.size - seen.size, waiting.size)

    found = @all[id]
    if not seen.add(id) { continue }
    proof pigeonhole_in_range(seen.keys(), other => other, 0, @all.size)
    match found {
      :label(element) => pieces.push(Piece { element, through })
      :reference(target, phrase) => waiting.push((phrase, target))
      :sequence(parts) => for part in reverse parts { waiting.push((part, through)) }
    }
  }

  pieces
}
