// What label elements supply to their targets.
part of names

// Joins what these labels supply, as if their target and all that's inside it weren't there.
// `cover` is the nearest element around the target that has an own label.
fn join_labels(
  edit phrases: Phrases,
  dump: Dump,
  tree: Tree,
  own: [PhraseId?],
  supplied: [PhraseId?],
  labels: [Size],
  target: Size,
  cover: Size?,
) -> PhraseId? {
  if labels.is_empty() or dump.is_hidden[target] { return none }

  var parts = List<PhraseId>(), omission = Omission(target)
  for label in labels {
    if tree.is_inside(label, target) { continue }

    // Climbing costs a step for each level, so it's kept for labels that have their target's words.
    is_covered = cover is some(around) and (around == label or tree.is_inside(around, label))
    found = if tree.is_inside(target, label) and supplied[target] is not none and not is_covered {
      while tree.is_inside(omission.top, label) {
        omission.climb(edit phrases, dump, tree, own, supplied)
      }

      omission.supplied_by(label)
    } else {
      supplied[label]
    }

    if found is some(phrase) { parts.push(phrases.reference(label, phrase)) }
  }

  phrases.join(parts)
}

// Returns the nearest element around each one that has an own label, which is supplied in place of
// all that's inside it.
fn find_covers(dump: Dump, tree: Tree) -> List<Size?> {
  var covers = List<Size?>.filled(dump.elements.size, none)
  for index in tree.order {
    parent = tree.parents[index] else continue
    covers[index] = if dump.elements[parent].label is none { covers[parent] } else { parent }
  }

  covers
}

// What each element from `target` up to `top` supplies once the target is left out. The labels
// around one target share this, so each of those elements is only worked out once.
data Omission { target: Size, top: Size, supplied: Map<Size, PhraseId?> }

fn Omission.new(target: Size) -> Omission {
  var supplied = Map<Size, PhraseId?>()
  supplied[target] = none
  Omission { target, top: target, supplied }
}

fn Omission.supplied_by(self, index: Size) -> PhraseId? {
  some(phrase) = @supplied.get(index) else panic("the climb has reached this element")
  phrase
}

// Moves `top` up to its parent, whose other children supply what they always do.
fn Omission.climb(
  edit self,
  edit phrases: Phrases,
  dump: Dump,
  tree: Tree,
  own: [PhraseId?],
  supplied: [PhraseId?],
) {
  top = @top
  rest = @supplied_by(top)
  parent = tree.parents[top] else panic("the climb stops at a label around it")
  @supplied[parent] = supply(
    edit phrases,
    dump,
    tree,
    own,
    parent,
    proof_only(some(@target)),
    child => {
      if child == top { rest } else { supplied[child] }
    },
  )

  @top = parent
}
