// Why a depth-first walk visits each element once, and follows it with all that's inside it, and so
// why positions in the walk tell which elements are inside which.
part of tree

// Whether each element has been found as often as its parent has been visited, or once if it has
// none.
spec fn follows_parents(order: [Size], waiting: [Size], parents: [Size?]) -> Bool {
  parents.size <= 1 << 56 and every index in 0..parents.size {
    order.count_of(index) + waiting.count_of(index)
      == if parents[index] is some(above) { order.count_of(above) } else { 1 }
  }
}

proof fn found_once(order: [Size], waiting: [Size], parents: [Size?], ranks: Ranks, index: Int) {
  require is_forest(parents, ranks), follows_parents(order, waiting, parents)
  require 0 <= index < parents.size
  claim order.count_of(index) + waiting.count_of(index) <= 1
  claim if waiting.size == 0 { order.count_of(index) == 1 }
  decreases ranks.of[index]

  if parents[index] is some(above) { found_once(order, waiting, parents, ranks, above) }
}

proof fn room_for_more(order: [Size], waiting: [Size], parents: [Size?], ranks: Ranks) {
  require is_forest(parents, ranks), follows_parents(order, waiting, parents)
  require every index in order { index < parents.size }
  require every index in waiting { index < parents.size }
  claim order.size + waiting.size <= parents.size

  prove every index in 0..parents.size { (order + waiting).count_of(index) <= 1 } by {
    found_once(order, waiting, parents, ranks, index)
  }

  distinct_by_count(order + waiting)
  pigeonhole_in_range(order + waiting, index => index, 0, parents.size)
}

proof fn distinct_by_count(indexes: [Size]) {
  require every index in indexes { indexes.count_of(index) <= 1 }
  claim indexes.all_distinct(index => index)
}

proof fn first_subtrees_unfold(ownership: Ownership, index: Size, count: Int) {
  require 0 <= count <= ownership.children_of(index).size
  claim first_subtrees(ownership, index, count)
    == subtrees(ownership, ownership.children_of(index)[..count])

  if count > 0 { first_subtrees_unfold(ownership, index, count - 1) }
}

proof fn subtree_unfolds(ownership: Ownership, index: Size) {
  claim subtree(ownership, index) == [index] + subtrees(ownership, ownership.children_of(index))

  first_subtrees_unfold(ownership, index, ownership.children_of(index).size)
}

// Visiting the element on top of the stack, and pushing its children, leaves the rest to be read.
proof fn visit_last(ownership: Ownership, waiting: [Size]) {
  require waiting.size > 0

  spec index = waiting[waiting.size - 1]
  spec rest = waiting[..waiting.size - 1]
  spec children = ownership.children_of(index)
  claim subtree(ownership, index).is_prefix_of(subtrees(ownership, waiting.reversed()))
  claim subtrees(ownership, waiting.reversed())
    == [index] + subtrees(ownership, (rest + children.reversed()).reversed())

  prove waiting.reversed() == [index] + rest.reversed()
  prove (rest + children.reversed()).reversed() == children + rest.reversed()
  subtree_unfolds(ownership, index)
}

proof fn last_child_ends_subtree(ownership: Ownership, order: [Size], at: Int) {
  require starts_subtree(ownership, order, at)

  spec children = ownership.children_of(order[at])
  spec end = at + subtree(ownership, order[at]).size
  claim if children.last() is some(child) {
    at < end - subtree(ownership, child).size < order.size
      and order[end - subtree(ownership, child).size] == child
  } else {
    end == at + 1
  }
}

// What's inside an element is its children, and what's inside those.
pub proof fn inside_a_child(ownership: Ownership, inner: Size, outer: Size) {
  require inner < ownership.parents.size
  claim ownership.is_inside(inner, outer) == ownership.children_of(outer)
    .any(child => inner == child or ownership.is_inside(inner, child))
  claim if ownership.is_inside(inner, outer) { ownership.height(inner) < ownership.height(outer) }
  decreases ownership.ranks.of[inner]

  if ownership.parents[inner] is some(above) {
    prove ownership.children_of(above).has(inner)
    inside_a_child(ownership, above, outer)
  }
}

pub proof fn subtree_has_the_inside(ownership: Ownership, inner: Size, outer: Size) {
  require inner < ownership.parents.size
  claim subtree(ownership, outer).has(inner)
    == (inner == outer or ownership.is_inside(inner, outer))
  decreases ownership.height(outer)

  subtree_unfolds(ownership, outer)
  inside_a_child(ownership, inner, outer)
  prove every child in ownership.children_of(outer) {
    subtree(ownership, child).has(inner) == (inner == child or ownership.is_inside(inner, child))
  } by {
    subtree_has_the_inside(ownership, inner, child)
  }
}

proof fn spans_nest(tree: Tree, inner: Size, outer: Size) {
  require inner < tree.spans.size, outer < tree.spans.size

  spec span = tree.spans[outer]
  claim tree.ownership.is_inside(inner, outer)
    == (span.first < tree.spans[inner].first <= span.last)

  prove tree.order.has(inner) and tree.order.has(outer)
  prove tree.order[span.first] == outer and tree.order[tree.spans[inner].first] == inner
  subtree_has_the_inside(tree.ownership, inner, outer)
}

pub proof fn children_come_later(tree: Tree, at: Int) {
  require 0 <= at < tree.order.size
  claim every child in tree.children[tree.order[at]] { tree.order[at + 1..].has(child) } by {
    spans_nest(tree, child, tree.order[at])
    prove tree.order.has(child)
  }
}

// Whatever is read between an element and one that's inside it is inside it too.
pub proof fn later_is_nearer(tree: Tree, inner: Size, outer: Size) {
  require outer < tree.spans.size, tree.ownership.is_inside(inner, outer)
  claim tree.spans[outer].first < tree.spans[inner].first
  claim every other, span in tree.spans {
    if tree.spans[outer].first < span.first < tree.spans[inner].first {
      tree.ownership.is_inside(other, outer)
    }
  }

  spans_nest(tree, inner, outer)
}
