// The text of names, kept as a graph so that names can share it. A label's subtree is then walked
// once, however many controls refer to it, and a name costs nothing until it's spelled out.
part lemmas/phrases

pub type PhraseId = Size

// No phrase is empty. Where there's nothing to say, there's no phrase.
type Phrase =
  | own(element: Size)  // Its label, else its title, else its placeholder.
  | reference(target: Size, phrase: PhraseId)
  | sequence(List<PhraseId>)

pub type Phrases {
  all: List<Phrase> = [],
  // What each phrase says, with any repeats.
  pub readonly spelled: ProofOnly<List<List<Piece>>> = proof_only([]),
}
  claim @spelled.size == @all.size
  claim every id, phrase in @all { spells(phrase, id, @spelled) }
  claim every pieces in @spelled { pieces.size > 0 }
  // An element has only one own phrase, so skipping a repeated phrase skips every repeated element.
  claim every id, phrase in @all {
    every earlier in 0..id { phrase is not :own(_) or @all[earlier] != phrase }
  }

// One element's label, title or placeholder as a part of a name. `through` is the referenced
// element or the label element that led to it.
pub data Piece { element: Size, through: Size? }

// A phrase is only made from earlier ones.
spec fn spells(phrase: Phrase, id: Int, spelled: [List<Piece>]) -> Bool {
  0 <= id < spelled.size and match phrase {
    :own(element) => spelled[id] == [Piece { element, through: none }]
    :reference(target, part) => part < id and spelled[id] == reached_through(spelled[part], target)
    :sequence(parts) => parts.all(part => part < id) and spelled[id] == joined(spelled, parts)
  }
}

pub spec fn reached_through(pieces: [Piece], target: Size?) -> [Piece] {
  pieces.map(piece => Piece { element: piece.element, through: piece.through else target })
}

pub spec fn joined(spelled: [List<Piece>], parts: [PhraseId]) -> [Piece] {
  last = parts.last() else return []
  joined(spelled, parts[..parts.size - 1]) + if last < spelled.size { spelled[last] } else { [] }
}

pub spec fn mentions(pieces: [Piece], element: Size) -> Bool {
  pieces.any(piece => piece.element == element)
}

// Keeps just the first piece from each element.
pub spec fn first_mentions(pieces: [Piece]) -> [Piece] {
  claim every piece in result { pieces.has(piece) }
  claim every piece in pieces { mentions(result, piece.element) }
  claim result.all_distinct(piece => piece.element)

  last = pieces.last() else return []
  earlier = pieces[..pieces.size - 1]
  first_mentions(earlier) + if mentions(earlier, last.element) { [] } else { [last] }
}

pub spec fn Phrases.has(self, phrase: PhraseId?) -> Bool { (phrase else -1) < @spelled.size }

pub spec fn Phrases.has_own_phrase(self, element: Size) -> Bool { @all.has(:own(element)) }

pub fn Phrases.new() -> Phrases { Phrases {} }

pub fn Phrases.own(edit self, element: Size) -> PhraseId {
  proved require not @has_own_phrase(element)
  claim result == old @spelled.size
  claim @spelled == old @spelled + [[Piece { element, through: none }]]
  claim every other: Size {
    @has_own_phrase(other) == (other == element or (old self).has_own_phrase(other))
  }

  @add(:own(element), proof_only([Piece { element, through: none }]))
}

pub fn Phrases.reference(edit self, target: Size, phrase: PhraseId) -> PhraseId {
  proved require phrase < @spelled.size
  claim result == old @spelled.size
  claim @spelled == old @spelled + [reached_through((old @spelled)[phrase], target)]

  @add(:reference(target, phrase), proof_only(reached_through(@spelled[phrase], target)))
}

pub fn Phrases.join(edit self, take parts: List<PhraseId>) -> PhraseId? {
  proved require every part in parts { part < @spelled.size }
  claim (result is none) == (old parts).is_empty()
  claim (old @spelled).is_prefix_of(@spelled)
  claim says(@spelled, result, joined(old @spelled, old parts))
  claim every other: Size { @has_own_phrase(other) == (old self).has_own_phrase(other) }

  spec pieces = joined(@spelled, parts)
  match parts.size {
    0 => none
    1 => parts[0]  // This way, wrappers around a text add no steps to spelling it out.
    else => @add(:sequence(parts), proof_only(pieces))
  }
}

// Whether this is a phrase for just these pieces, or is none because there are none.
pub spec fn says(spelled: [List<Piece>], phrase: PhraseId?, pieces: [Piece]) -> Bool {
  id = phrase else return pieces.size == 0
  id < spelled.size and spelled[id] == pieces and pieces.size > 0
}

fn Phrases.add(edit self, take phrase: Phrase, pieces: ProofOnly<List<Piece>>) -> PhraseId {
  proved require pieces.size > 0 and spells(phrase, @all.size, @spelled + [pieces])
  proved require phrase is not :own(_) or not @all.has(phrase)

  proof spellings_stay(@all, @spelled, pieces)
  @spelled = proof_only(@spelled + [pieces])
  @all.push(phrase)
  @all.size - 1
}

// Spells a phrase out. A part that it reaches twice only counts the first time.
pub fn Phrases.pieces(self, start: PhraseId) -> List<Piece> {
  require start < @all.size
  claim result == first_mentions(@spelled[start])

  var pieces = List<Piece>(), seen = Set<PhraseId>()
  var waiting: List<(PhraseId, Size?)> = [(start, none)]

  // `done` is as much of `whole` as has been spelled out or skipped.
  spec whole = @spelled[start]
  spec var done = whole[..0]
  prove reached_through(whole, none) == whole
  while waiting.pop() is some((id, through)) {
    invariant pieces == first_mentions(done)
    invariant is_on_track(@spelled, seen.keys(), done, waiting, whole)
    invariant has_seen_own_phrases(@all, seen.keys(), done)
    decreases (@all.size - seen.size, waiting.size)

    found = @all[id]
    proof after_pop(self, seen.keys(), done, waiting, whole, id, through)
    spec done = if seen.has(id) or found is :own(_) {
      done + reached_through(@spelled[id], through)
    } else {
      done
    }

    if not seen.add(id) { continue }
    proof pigeonhole_in_range(seen.keys(), other => other, 0, @all.size)
    match found {
      :own(element) => pieces.push(Piece { element, through })
      :reference(target, phrase) => waiting.push((phrase, target))
      :sequence(parts) => for at, part in reverse parts {
        invariant is_on_track(
          @spelled,
          seen.keys(),
          done + reached_through(joined(@spelled, parts[..at]), through),
          waiting,
          whole,
        )

        proof push_part(@spelled, seen.keys(), done, waiting, whole, parts[..at + 1], through)
        waiting.push((part, through))
      }
    }
  }

  pieces
}
