// Why skipping a phrase that has been seen drops the repeats, and nothing else.
part of phrases

type Waiting = (PhraseId, Size?)

pub proof fn joined_stays(spelled: [List<Piece>], longer: [List<Piece>], parts: [PhraseId]) {
  require spelled.is_prefix_of(longer), every part in parts { part < spelled.size }
  claim joined(longer, parts) == joined(spelled, parts)

  if parts.size > 0 { joined_stays(spelled, longer, parts[..parts.size - 1]) }
}

proof fn spellings_stay(all: [Phrase], spelled: [List<Piece>], added: [Piece]) {
  require every id, phrase in all { spells(phrase, id, spelled) }
  claim every id, phrase in all { spells(phrase, id, spelled + [added]) }
}

spec fn mentions_all(done: [Piece], pieces: [Piece]) -> Bool {
  every piece in pieces { mentions(done, piece.element) }
}

// Whether `done` has all that the seen phrases say, up to the phrase `last`. Later ones may be only
// partly spelled, but `last` can't lead to those.
spec fn has_finished(spelled: [List<Piece>], seen: [PhraseId], done: [Piece], last: Int) -> Bool {
  last < spelled.size and every id in seen { id > last or mentions_all(done, spelled[id]) }
}

// Whether the stack says all that's left of `whole`, and each phrase on it can be skipped if it has
// been seen when its turn comes.
spec fn is_on_track(
  spelled: [List<Piece>],
  seen: [PhraseId],
  done: [Piece],
  waiting: [Waiting],
  whole: [Piece],
) -> Bool {
  (id, through) = waiting.last() else return done == whole
  if not has_finished(spelled, seen, done, id) { return false }
  next = done + reached_through(spelled[id], through)
  is_on_track(spelled, seen, next, waiting[..waiting.size - 1], whole)
}

spec fn has_seen_own_phrases(all: [Phrase], seen: [PhraseId], done: [Piece]) -> Bool {
  all.size <= 1 << 56 and every id, phrase in all {
    if phrase is :own(element) and mentions(done, element) { seen.has(id) }
  }
}

proof fn repeats_add_nothing(done: [Piece], more: [Piece]) {
  require mentions_all(done, more)
  claim first_mentions(done + more) == first_mentions(done)

  if more.size > 0 { repeats_add_nothing(done, more[..more.size - 1]) }
}

proof fn mark_seen(
  spelled: [List<Piece>],
  seen: [PhraseId],
  done: [Piece],
  waiting: [Waiting],
  whole: [Piece],
  id: PhraseId,
) {
  require is_on_track(spelled, seen, done, waiting, whole)
  require id < spelled.size, mentions_all(done, spelled[id])
  claim is_on_track(spelled, seen + [id], done, waiting, whole)
  decreases waiting.size

  if waiting.last() is some((top, through)) {
    next = done + reached_through(spelled[top], through)
    mark_seen(spelled, seen, next, waiting[..waiting.size - 1], whole, id)
  }
}

// What each way of dealing with the phrase on top of the stack leaves true.
proof fn after_pop(
  phrases: Phrases,
  seen: [PhraseId],
  done: [Piece],
  waiting: [Waiting],
  whole: [Piece],
  id: PhraseId,
  through: Size?,
) {
  require id < phrases.all.size
  require is_on_track(phrases.spelled, seen, done, waiting + [(id, through)], whole)
  require has_seen_own_phrases(phrases.all, seen, done)

  spec spelled = phrases.spelled
  spec next = done + reached_through(spelled[id], through)
  claim if seen.has(id) {
    first_mentions(next) == first_mentions(done)
      and is_on_track(spelled, seen, next, waiting, whole)
      and has_seen_own_phrases(phrases.all, seen, next)
  }

  claim is_on_track(spelled, seen + [id], next, waiting, whole)
  claim has_finished(spelled, seen + [id], done, id - 1)
  claim has_seen_own_phrases(phrases.all, seen + [id], done)
  claim if not seen.has(id) and phrases.all[id] is :own(element) {
    first_mentions(next) == first_mentions(done) + [Piece { element, through }]
      and has_seen_own_phrases(phrases.all, seen + [id], next)
  }

  claim if phrases.all[id] is :reference(target, part) {
    is_on_track(spelled, seen + [id], done, waiting + [(part, some(target))], whole)
  }

  mark_seen(spelled, seen, next, waiting, whole, id)
  if seen.has(id) {
    repeats_add_nothing(done, reached_through(spelled[id], through))
  }

  if phrases.all[id] is :reference(target, part) {
    prove reached_through(spelled[id], through) == reached_through(spelled[part], target)
  }
}

// A sequence's parts are pushed from the last to the first. `parts` are those that are left.
proof fn push_part(
  spelled: [List<Piece>],
  seen: [PhraseId],
  done: [Piece],
  waiting: [Waiting],
  whole: [Piece],
  parts: [PhraseId],
  through: Size?,
) {
  require parts.size > 0

  spec part = parts[parts.size - 1]
  spec before = done + reached_through(joined(spelled, parts[..parts.size - 1]), through)
  spec after = done + reached_through(joined(spelled, parts), through)

  require has_finished(spelled, seen, done, part), is_on_track(spelled, seen, after, waiting, whole)

  claim is_on_track(spelled, seen, before, waiting + [(part, through)], whole)
}
