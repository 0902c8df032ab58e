// What label elements supply to their targets.
part of names

// Joins what these labels supply, as if their target and all that's inside it weren't there.
fn join_labels(
  edit phrases: Phrases,
  dump: Dump,
  tree: Tree,
  own: [PhraseId?],
  supplied: [PhraseId?],
  labels: [Size],
  target: Size,
) -> PhraseId? {
  if labels.is_empty() or dump.is_hidden[target] { return none }

  var parts = List<PhraseId>(), omission = Omission(target)
  for label in labels {
    if tree.is_inside(label, target) { continue }
    found = if tree.is_inside(target, label) {
      while tree.is_inside(omission.top, label) {
        omission.climb(edit phrases, dump, tree, own, supplied)
      }

      omission.supplied_by(label)
    } else {
      supplied[label]
    }

    if found is some(phrase) { parts.push(phrases.reference(label, phrase)) }
  }

  phrases.join(parts)
}

// What each element from `target` up to `top` supplies once the target is left out. The labels
// around one target share this, so each of those elements is only worked out once.
data Omission { target: Size, top: Size, supplied: Map<Size, PhraseId?> }

fn Omission.new(target: Size) -> Omission {
  var supplied = Map<Size, PhraseId?>()
  supplied[target] = none
  Omission { target, top: target, supplied }
}

fn Omission.supplied_by(self, index: Size) -> PhraseId? {
  some(phrase) = @supplied.get(index) else panic("the climb has reached this element")
  phrase
}

// Moves `top` up to its parent, whose other children supply what they always do.
fn Omission.climb(
  edit self,
  edit phrases: Phrases,
  dump: Dump,
  tree: Tree,
  own: [PhraseId?],
  supplied: [PhraseId?],
) {
  top = @top
  rest = @supplied_by(top)
  parent = tree.parents[top] else panic("the climb stops at a label around it")
  @supplied[parent] = supply(
    edit phrases,
    dump,
    tree,
    own,
    parent,
    proof_only(some(@target)),
    child => {
      if child == top { rest } else { supplied[child] }
    },
  )

  @top = parent
}
