// Which element each `label` names.
part lemmas/labels

import ./dump { Dump }
import ./ownership { Ownership }
import ./roles { is_labelable, is_labelable_role }
import ./tree { Tree, subtree, subtree_has_the_inside }

// The rule for one label. Only claims use this.
pub spec fn target_of(dump: Dump, ownership: Ownership, label: Size) -> Size? {
  claim if result is some(target) {
    label < dump.elements.size and target < dump.elements.size and target != label
  }

  element = try dump.elements.get(label)
  if element.role != "label" { return none }
  id = element.label_for else return first_labelable(dump, subtree(ownership, label))
  target = try dump.find(id)
  if is_labelable_role(dump.elements[target].role) { target } else { none }
}

// The first of these that's visible, and has a role that a label can name.
spec fn first_labelable(dump: Dump, indexes: [Size]) -> Size? {
  claim if result is some(index) {
    indexes.has(index)
      and index < dump.elements.size
      and is_labelable_role(dump.elements[index].role)
  }

  first = try indexes.first()
  if dump.is_hidden.get(first) == false and is_labelable_role(dump.elements[first].role) {
    return first
  }

  first_labelable(dump, indexes[1..])
}

// Those of the first `count` elements that are labels for this target.
pub spec fn labels_of(dump: Dump, ownership: Ownership, target: Size, count: Size) -> [Size] {
  claim every label: Size {
    result.has(label) == (label < count and target_of(dump, ownership, label) == target)
  }

  if count == 0 { return [] }
  last: Size = count - 1
  earlier = labels_of(dump, ownership, target, last)
  if target_of(dump, ownership, last) == target { earlier + [last] } else { earlier }
}

// Returns each element's labels, in line order.
pub fn find_labels(dump: Dump, tree: Tree) -> List<List<Size>> {
  require tree.children.size == dump.elements.size
  claim result.size == dump.elements.size
  claim every target, found in result {
    found == labels_of(dump, tree.ownership, target, dump.elements.size)
  }

  var labels = List.filled(dump.elements.size, List<Size>())
  targets = find_targets(dump, tree)
  for label, target in targets {
    invariant every other, found in labels {
      found == labels_of(dump, tree.ownership, other, label)
    }

    if target is some(index) { labels[index].push(label) }
  }

  labels
}

// This goes backward through the reading order, so that no label has to search what's inside it.
fn find_targets(dump: Dump, tree: Tree) -> List<Size?> {
  require tree.children.size == dump.elements.size
  claim result.size == dump.elements.size
  claim every label, target in result { target == target_of(dump, tree.ownership, label) }

  var targets = List<Size?>.filled(dump.elements.size, none)
  var next: Size? = none
  for at, index in reverse tree.order {
    invariant next == first_labelable(dump, tree.order[at..])
    invariant every done in tree.order[at..] {
      targets[done] == target_of(dump, tree.ownership, done)
    }

    if not dump.is_hidden[index] and is_labelable(dump.elements[index].role) { next = index }
    proof next_may_be_inside(dump, tree, at)
    targets[index] = find_target(dump, tree, index, next)
  }

  targets
}

// `next` is the first visible element from this one on that a label can name.
fn find_target(dump: Dump, tree: Tree, index: Size, next: Size?) -> Size? {
  element = dump.elements[index]
  if element.role != "label" { return none }
  if element.label_for is some(id) {
    target = try dump.find(id)
    return if is_labelable(dump.elements[target].role) { target } else { none }
  }

  if tree.is_inside(try next, index) { next } else { none }
}
