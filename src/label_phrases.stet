// What label elements supply to their targets.
part of names

// Joins what these labels supply, as if their target and all that's inside it weren't there.
// `cover` is the nearest element around the target that has an own label.
fn join_label_elements(
  edit phrases: Phrases,
  dump: Dump,
  tree: Tree,
  own: [PhraseId?],
  supplied: [PhraseId?],
  labels: [Size],
  target: Size,
  cover: Size?,
) -> PhraseId? {
  spec ownership = tree.ownership
  proved require is_element(dump, ownership, target), is_cover(dump, ownership, cover, target)
  proved require labels == labels_of(dump, ownership, target, dump.elements.size)
  proved require are_own_phrases(phrases.spelled, own, dump)
  proved require are_supplied(phrases.spelled, supplied, dump, ownership)
  claim says(phrases.spelled, result, label_element_words(dump, ownership, target))
  claim (old phrases.spelled).is_prefix_of(phrases.spelled)

  if labels.is_empty() or dump.is_hidden[target] { return none }

  var parts = List<PhraseId>(), omission = Omission(target)
  for at, label in labels {
    invariant (old phrases.spelled).is_prefix_of(phrases.spelled)
    invariant omission.target == target and omission.is_right(phrases.spelled, dump, ownership)
    invariant every part in parts { part < phrases.spelled.size }
    invariant joined(phrases.spelled, parts)
      == supplied_by_labels(dump, ownership, target, labels[..at])

    spec before = phrases.spelled
    prove labels.has(label)
    if tree.is_inside(label, target) { continue }

    // Climbing costs a step for each level, so it's kept for labels that have their target's words.
    is_covered = cover is some(around) and (around == label or tree.is_inside(around, label))
    found = if tree.is_inside(target, label) and supplied[target] is not none and not is_covered {
      omission.climb_to(edit phrases, dump, tree, own, supplied, label)
    } else {
      proof nothing_to_leave_out(dump, ownership, label, target, cover)
      supplied[label]
    }

    prove says(phrases.spelled, found, supplied_words(dump, ownership, label, target))
    proof joined_stays(before, phrases.spelled, parts)
    phrase = found else continue
    part = phrases.reference(label, phrase)
    proof joined_stays(before, phrases.spelled, parts)
    parts.push(part)
  }

  phrases.join(parts)
}

// Returns the nearest element around each one that has an own label, which is supplied in place of
// all that's inside it.
fn find_covers(dump: Dump, tree: Tree) -> List<Size?> {
  require tree.children.size == dump.elements.size
  claim result.size == dump.elements.size
  claim every index, cover in result { is_cover(dump, tree.ownership, cover, index) }

  var covers = List<Size?>.filled(dump.elements.size, none)
  for index in tree.order {
    invariant every other, cover in covers { is_cover(dump, tree.ownership, cover, other) }

    parent = tree.parents[index] else continue
    covers[index] = if dump.elements[parent].label is none { covers[parent] } else { parent }
  }

  covers
}

// What each element from `target` up to `top` supplies once the target is left out. The labels
// around one target share this, so each of those elements is only worked out once.
data Omission { target: Size, top: Size, supplied: Map<Size, PhraseId?> }

fn Omission.new(target: Size) -> Omission {
  var supplied = Map<Size, PhraseId?>()
  supplied[target] = none
  Omission { target, top: target, supplied }
}

spec fn Omission.is_right(self, spelled: [List<Piece>], dump: Dump, ownership: Ownership) -> Bool {
  is_element(dump, ownership, @target)
    and is_element(dump, ownership, @top)
    and is_within(ownership, @target, @top)
    and every index in 0..dump.elements.size {
      if is_within(ownership, @target, index) and not ownership.is_inside(@top, index) {
        @supplied.get(index) is some(phrase)
          and says(spelled, phrase, supplied_words(dump, ownership, index, @target))
      }
    }
}

// Returns what a label around the target supplies.
fn Omission.climb_to(
  edit self,
  edit phrases: Phrases,
  dump: Dump,
  tree: Tree,
  own: [PhraseId?],
  supplied: [PhraseId?],
  label: Size,
) -> PhraseId? {
  spec ownership = tree.ownership
  proved require @is_right(phrases.spelled, dump, ownership)
  proved require is_element(dump, ownership, label), ownership.is_inside(@target, label)
  proved require are_own_phrases(phrases.spelled, own, dump)
  proved require are_supplied(phrases.spelled, supplied, dump, ownership)
  claim @target == old @target and @is_right(phrases.spelled, dump, ownership)
  claim says(phrases.spelled, result, supplied_words(dump, ownership, label, @target))
  claim (old phrases.spelled).is_prefix_of(phrases.spelled)
  claim terminates

  while tree.is_inside(@top, label) {
    invariant @target == old @target and @is_right(phrases.spelled, dump, ownership)
    invariant (old phrases.spelled).is_prefix_of(phrases.spelled)
    decreases ownership.ranks.of[@top]

    parent = tree.parents[@top] else panic("an element inside a label has a parent")

    // The parent's other children supply what they always do.
    proof step_up(dump, ownership, @target, @top, parent)
    trimmed = Trimmed { child: @top, phrase: @supplied_by(@top) }
    @supplied[parent] =
      supply(edit phrases, dump, tree, own, supplied, parent, trimmed, proof_only(some(@target)))
    @top = parent
  }

  @supplied_by(label)
}

fn Omission.supplied_by(self, index: Size) -> PhraseId? {
  some(phrase) = @supplied.get(index) else panic("the climb has reached this element")
  phrase
}
