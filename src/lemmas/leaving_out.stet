// Why leaving a label's target out only changes what the elements around it supply.
part of naming_rules

// The elements around any one element are in a single chain.
proof fn ancestors_nest(ownership: Ownership, inner: Size, middle: Size, other: Size) {
  require inner < ownership.parents.size, is_within(ownership, inner, middle)
  claim middle < ownership.parents.size
  claim inner == middle or ownership.ranks.of[middle] < ownership.ranks.of[inner]
  claim if is_within(ownership, middle, other) { is_within(ownership, inner, other) }
  claim if is_within(ownership, inner, other) {
    is_within(ownership, middle, other) or is_within(ownership, other, middle)
  }

  decreases ownership.ranks.of[inner]

  if inner != middle and ownership.parents[inner] is some(above) {
    ancestors_nest(ownership, above, middle, other)
  }
}

proof fn within_one_child(
  ownership: Ownership,
  inner: Size,
  child: Size,
  other: Size,
  parent: Size,
) {
  require inner < ownership.parents.size
  require ownership.has_parent(child, parent), ownership.has_parent(other, parent)
  require is_within(ownership, inner, child), other != child
  claim not is_within(ownership, inner, other)

  ancestors_nest(ownership, inner, child, other)
  if is_within(ownership, parent, other) { ancestors_nest(ownership, parent, other, other) }
  if is_within(ownership, parent, child) { ancestors_nest(ownership, parent, child, child) }
}

spec fn is_unchanged(dump: Dump, ownership: Ownership, index: Size, target: Size) -> Bool {
  is_element(dump, ownership, index)
    and supplied_words(dump, ownership, index, target)
      == supplied_words(dump, ownership, index, none)
}

proof fn children_unchanged(
  dump: Dump,
  ownership: Ownership,
  index: Size,
  count: Int,
  target: Size,
) {
  require is_element(dump, ownership, index), 0 <= count <= ownership.children_of(index).size
  require every child in ownership.children_of(index) {
    is_unchanged(dump, ownership, child, target)
  }

  claim supplied_by_children(dump, ownership, index, count, target)
    == supplied_by_children(dump, ownership, index, count, none)

  if count > 0 {
    children_unchanged(dump, ownership, index, count - 1, target)
  }
}

proof fn unrelated_is_unchanged(dump: Dump, ownership: Ownership, index: Size, target: Size) {
  require is_element(dump, ownership, index), is_element(dump, ownership, target)
  require not is_within(ownership, index, target), not is_within(ownership, target, index)
  claim is_unchanged(dump, ownership, index, target)
  decreases ownership.height(index)

  inside_a_child(ownership, target, index)
  prove every child in ownership.children_of(index) {
    is_unchanged(dump, ownership, child, target)
  } by {
    unrelated_is_unchanged(dump, ownership, child, target)
  }

  children_unchanged(dump, ownership, index, ownership.children_of(index).size, target)
}

// What's true of the next element on the way up from a target.
pub proof fn step_up(dump: Dump, ownership: Ownership, target: Size, top: Size, parent: Size) {
  require is_element(dump, ownership, target), is_within(ownership, target, top)
  require ownership.has_parent(top, parent)
  claim is_within(ownership, target, parent) and not is_within(ownership, parent, target)
  claim every child in ownership.children_of(parent) {
    if child != top { is_unchanged(dump, ownership, child, target) }
  } by {
    within_one_child(ownership, target, top, child, parent)
    unrelated_is_unchanged(dump, ownership, child, target)
  }

  ancestors_nest(ownership, target, top, parent)
  if is_within(ownership, parent, target) { ancestors_nest(ownership, parent, target, target) }
}

proof fn unchanged_above(dump: Dump, ownership: Ownership, target: Size, top: Size, label: Size) {
  require is_element(dump, ownership, target), is_unchanged(dump, ownership, top, target)
  require is_within(ownership, target, top), is_within(ownership, top, label)
  claim is_unchanged(dump, ownership, label, target)
  decreases ownership.ranks.of[top]

  if top != label and ownership.parents[top] is some(parent) {
    step_up(dump, ownership, target, top, parent)
    children_unchanged(dump, ownership, parent, ownership.children_of(parent).size, target)
    unchanged_above(dump, ownership, target, parent, label)
  }
}

// Whether this is none, or is an element around `index` that has an own label.
pub spec fn is_cover(dump: Dump, ownership: Ownership, cover: Size?, index: Size) -> Bool {
  around = cover else return true
  dump.elements.get(around)?.label is not none
    and index < ownership.parents.size
    and ownership.parents[index] is some(parent)
    and is_within(ownership, parent, around)
}

// A label that doesn't have its target's words supplies just what it would to a reference.
pub proof fn nothing_to_leave_out(
  dump: Dump,
  ownership: Ownership,
  label: Size,
  target: Size,
  cover: Size?,
) {
  require is_element(dump, ownership, label), is_element(dump, ownership, target)
  require not is_within(ownership, label, target), is_cover(dump, ownership, cover, target)
  require not ownership.is_inside(target, label)
    or supplied_words(dump, ownership, target, none).size == 0
    or (cover is some(around) and is_within(ownership, around, label))
  claim is_unchanged(dump, ownership, label, target)

  if not ownership.is_inside(target, label) {
    unrelated_is_unchanged(dump, ownership, label, target)
  } else if cover is some(around) and is_within(ownership, around, label) {
    if ownership.parents[target] is some(parent) {
      ancestors_nest(ownership, parent, around, around)
    }

    if is_within(ownership, around, target) { ancestors_nest(ownership, around, target, target) }
    unchanged_above(dump, ownership, target, around, label)
  } else {
    // The target supplies nothing, so leaving it out changes nothing even there.
    unchanged_above(dump, ownership, target, target, label)
  }
}
