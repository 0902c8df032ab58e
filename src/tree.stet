// The tree that a screen reader walks.
part lemmas/tree

import ./dump { Dump }
import ./forest { Ranks, is_forest }
import ./ownership { Ownership }

pub type Tree {
  pub readonly parents: List<Size?>,
  // Each element's children, in reading order.
  pub readonly children: List<List<Size>>,
  // All the elements, even hidden ones, with each one ahead of its children.
  pub readonly order: List<Size>,
  spans: List<Span>,
  pub readonly ownership: ProofOnly<Ownership>,
}
  claim @parents == @ownership.parents
  claim @children.size == @ownership.parents.size
  claim every index, list in @children { list == @ownership.children_of(index) }
  claim @order == subtrees(@ownership, @ownership.children_of(none))
  claim every index in @order { index < @children.size }
  claim every index in 0..@children.size { @order.count_of(index) == 1 }
  claim @order.all_distinct(index => index)
  claim @spans.size == @children.size
  claim every at, index in @order {
    starts_subtree(@ownership, @order, at) and is_span_of(@spans[index], @ownership, index, at)
  }

// An element is read first, and then each of its children in turn, with all that's inside it.
pub spec fn subtree(ownership: Ownership, index: Size) -> [Size] {
  claim result.size > 0 and result[0] == index
  decreases (ownership.height(index), ownership.children_of(index).size + 1)

  [index] + first_subtrees(ownership, index, ownership.children_of(index).size)
}

// The subtrees of an element's first `count` children.
spec fn first_subtrees(ownership: Ownership, index: Size, count: Int) -> [Size] {
  require 0 <= count <= ownership.children_of(index).size
  decreases (ownership.height(index), count)

  if count == 0 { return [] }
  last = ownership.children_of(index)[count - 1]
  first_subtrees(ownership, index, count - 1) + subtree(ownership, last)
}

pub spec fn subtrees(ownership: Ownership, roots: [Size]) -> [Size] {
  roots.flat_map(root => subtree(ownership, root))
}

// The positions in a tree's order of an element, and of the last one that's inside it, if any.
data Span { first: Size, last: Size }

spec fn is_span_of(span: Span, ownership: Ownership, index: Size, at: Int) -> Bool {
  span.first == at and span.last == at + subtree(ownership, index).size - 1
}

// Whether the element at this position is followed by all that's inside it.
spec fn starts_subtree(ownership: Ownership, order: [Size], at: Int) -> Bool {
  0 <= at < order.size and subtree(ownership, order[at]).is_prefix_of(order[at..])
}

pub fn Tree.new(ownership: Ownership) -> Tree {
  claim result.children.size == ownership.parents.size
  claim identical(result.ownership, ownership)

  (top, children) = group_by_parent(ownership)
  order = depth_first(top, children, ownership)
  proof distinct_by_count(order)
  spans = find_spans(order, children, proof_only(ownership))
  Tree { parents: ownership.parents, spans, children, order, ownership: proof_only(ownership) }
}

// Whether `inner` is somewhere below `outer`. This takes the same time at any depth.
pub fn Tree.is_inside(self, inner: Size, outer: Size) -> Bool {
  require inner < @spans.size, outer < @spans.size
  claim result == @ownership.is_inside(inner, outer)

  proof spans_nest(self, inner, outer)
  @spans[outer].first < @spans[inner].first <= @spans[outer].last
}

fn find_spans(
  order: [Size],
  children: [List<Size>],
  ownership: ProofOnly<Ownership>,
) -> List<Span> {
  proved require every index in order { index < children.size }
  proved require order.all_distinct(index => index)
  proved require every above, list in children { list == ownership.children_of(above) }
  proved require every at in 0..order.size { starts_subtree(ownership, order, at) }
  claim result.size == children.size
  claim every at, index in order { is_span_of(result[index], ownership, index, at) }

  var spans = List.filled(children.size, Span { first: 0, last: 0 })
  for at, index in reverse order {
    // An element's last child comes after it, so that child's span is already known.
    invariant every done in at..order.size {
      is_span_of(spans[order[done]], ownership, order[done], done)
    }

    proof last_child_ends_subtree(ownership, order, at)
    last = if children[index].last() is some(child) { spans[child].last } else { at }
    spans[index] = Span { first: at, last }
  }

  spans
}

// The elements that a screen reader encounters, in order.
pub fn Tree.reading_order(self, dump: Dump) -> List<Size> {
  require @children.size == dump.elements.size
  claim visits_each_visible_once(result, dump)
  claim @is_in_order(result)

  @order.filter(index => not dump.is_hidden[index])
}

// Whether these elements are listed in the order that the tree has them.
pub spec fn Tree.is_in_order(self, list: [Size]) -> Bool {
  (every index in list { index < @spans.size }) and every later in 0..list.size {
    every earlier in 0..later { @spans[list[earlier]].first < @spans[list[later]].first }
  }
}

pub spec fn visits_each_visible_once(order: [Size], dump: Dump) -> Bool {
  (every index in order { index < dump.elements.size })
    and every index, is_hidden in dump.is_hidden {
      order.count_of(index) == if is_hidden { 0 } else { 1 }
    }
}

// Whether `list` has each element with this parent once, and no others.
spec fn lists_children(list: [Size], parent: Size?, parents: [Size?]) -> Bool {
  (every index in list { index < parents.size })
    and every index in 0..parents.size { list.count_of(index) == Int(parents[index] == parent) }
}

// Returns the elements that have no parent, and each element's children.
fn group_by_parent(ownership: Ownership) -> (List<Size>, List<List<Size>>) {
  claim result.1.size == ownership.parents.size
  claim lists_children(result.0, none, ownership.parents)
  claim every above, list in result.1 { lists_children(list, above, ownership.parents) }
  claim result.0 == ownership.children_of(none)
  claim every above, list in result.1 { list == ownership.children_of(above) }

  parents = ownership.parents
  order = ownership.sibling_order()
  var top = List<Size>(), children = List.filled(parents.size, List<Size>())
  for at, index in order {
    invariant top == order[..at].filter(other => ownership.has_parent(other, none))
    invariant every above, list in children {
      list == order[..at].filter(other => ownership.has_parent(other, above))
    }

    invariant every other in top { other < parents.size }
    invariant every list in children {
      every other in list { other < parents.size }
    }

    invariant every other in 0..parents.size {
      top.count_of(other) == if parents[other] is none { order[..at].count_of(other) } else { 0 }
    }

    invariant every above, list in children {
      every other in 0..parents.size {
        list.count_of(other)
          == if parents[other] == above { order[..at].count_of(other) } else { 0 }
      }
    }

    if parents[index] is some(above) { children[above].push(index) } else { top.push(index) }
  }

  (top, children)
}

// This keeps its own stack, since the input sets the depth.
fn depth_first(top: [Size], children: [List<Size>], ownership: Ownership) -> List<Size> {
  proved require children.size == ownership.parents.size
  proved require lists_children(top, none, ownership.parents)
  proved require every above, list in children { lists_children(list, above, ownership.parents) }
  proved require every above, list in children { list == ownership.children_of(above) }
  claim result == subtrees(ownership, top)
  claim every at in 0..result.size { starts_subtree(ownership, result, at) }
  claim every index in result { index < children.size }
  claim every index in 0..children.size { result.count_of(index) == 1 }
  claim terminates

  var order = List<Size>(), waiting = top.reversed()
  while not waiting.is_empty() {
    invariant order + subtrees(ownership, waiting.reversed()) == subtrees(ownership, top)
    invariant every at in 0..order.size { starts_subtree(ownership, subtrees(ownership, top), at) }

    // Each element is found when its parent is visited, and at no other time.
    invariant follows_parents(order, waiting, ownership.parents)
    decreases children.size - order.size

    proof room_for_more(order, waiting, ownership.parents, ownership.ranks)
    proof visit_last(ownership, waiting)
    index = waiting.remove(waiting.size - 1)
    order.push(index)
    waiting.append(children[index].reversed())
  }

  prove every index in 0..children.size { order.count_of(index) == 1 } by {
    found_once(order, waiting, ownership.parents, ownership.ranks, index)
  }

  order
}
