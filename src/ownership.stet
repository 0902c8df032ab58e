// Each element's parent, once the `owns` links have been followed.
import ./dump { Dump }
import ./forest { Forest, Ranks, is_forest, lies_within, ranks_after_move }

pub table Refusal | explanation: Str {
  missing         | "no element has that id"
  hidden_owner    | "the owner is hidden"
  hidden_target   | "that element is hidden"
  already_owned   | "an earlier link owns that element"
  circular        | "it would put an element inside itself"
}

pub data IgnoredLink { owner: Size, id: Text, refusal: Refusal }

pub type Ownership {
  pub readonly parents: List<Size?>,
  // The elements that a link has moved, in the order of the links.
  pub readonly moved: Set<Size> = Set(),
  pub readonly ignored: List<IgnoredLink> = [],
  pub readonly ranks: ProofOnly<Ranks>,
}
  // No element is inside itself.
  claim is_forest(@parents, @ranks)
  claim every index in @moved { index < @parents.size }
  claim every link in @ignored { link.owner < @parents.size }

// Whether `outer` is `inner`'s parent, or its parent's parent, and so on.
pub spec fn Ownership.is_inside(self, inner: Size, outer: Size) -> Bool {
  inner != outer and inner < @parents.size and lies_within(@parents, @ranks, inner, outer)
}

// What some of a dump's links have done.
spec data Layout { parents: List<Size?>, moved: List<Size>, ranks: Ranks }

// The rule for one link.
spec fn after_link(layout: Layout, dump: Dump, owner: Size, id: Str) -> Layout {
  require is_layout_of(layout, dump), owner < dump.elements.size
  claim is_layout_of(result, dump)

  target = dump.find(id) else return layout
  if dump.is_hidden[owner] or dump.is_hidden[target] or layout.moved.has(target) { return layout }
  if lies_within(layout.parents, layout.ranks, owner, target) { return layout }
  Layout {
    parents: layout.parents.with_item_at(target, some(owner)),
    moved: layout.moved + [target],
    ranks: ranks_after_move(layout.parents, layout.ranks, owner, target),
  }
}

spec fn after_links(layout: Layout, dump: Dump, owner: Size, ids: [Text]) -> Layout {
  require is_layout_of(layout, dump), owner < dump.elements.size
  claim is_layout_of(result, dump)

  last = ids.last() else return layout
  after_link(after_links(layout, dump, owner, ids[..ids.size - 1]), dump, owner, last)
}

// The layout after the links of the first `count` elements.
spec fn after_owners(dump: Dump, count: Size) -> Layout {
  require count <= dump.elements.size
  claim is_layout_of(result, dump)

  if count == 0 {
    ranks = Ranks { of: range_list(0, dump.parents.size) }
    return Layout { parents: dump.parents, moved: [], ranks }
  }

  after_links(after_owners(dump, count - 1), dump, count - 1, dump.elements[count - 1].owns)
}

spec fn is_layout_of(layout: Layout, dump: Dump) -> Bool {
  layout.parents.size == dump.elements.size and is_forest(layout.parents, layout.ranks)
}

spec fn layout_of(forest: Forest, moved: Set<Size>) -> Layout {
  Layout { parents: forest.parents, moved: moved.keys(), ranks: forest.ranks }
}

// Whether just the links that the rule allows have been followed, in the order that they're
// written.
pub spec fn Ownership.follows_links_of(self, dump: Dump) -> Bool {
  Layout { parents: @parents, moved: @moved.keys(), ranks: @ranks }
    == after_owners(dump, dump.elements.size)
}

pub spec fn Ownership.places_fairly(self, dump: Dump) -> Bool {
  @parents.size == dump.elements.size
    and every index, parent in @parents { is_placed_fairly(dump, index, parent) }
}

// Whether an element is where it's written, or is visible and under a visible owner that asks for
// it.
spec fn is_placed_fairly(dump: Dump, index: Int, parent: Size?) -> Bool {
  require 0 <= index < dump.elements.size

  parent == dump.parents[index]
    or (parent is some(owner)
      and owner < dump.elements.size
      and not dump.is_hidden[owner]
      and not dump.is_hidden[index]
      and dump.elements[owner].owns.any(id => dump.find(id) is some(target) and target == index))
}

// Follows the links in the order that they're written, so the earlier of two that clash wins.
pub fn Ownership.new(dump: Dump) -> Ownership {
  claim result.parents.size == dump.elements.size
  claim result.follows_links_of(dump)
  claim result.places_fairly(dump)

  var forest = Forest(dump.parents, proof_only(Ranks { of: range_list(0, dump.parents.size) }))
  var moved = Set<Size>(), ignored = List<IgnoredLink>()
  for owner, element in dump.elements {
    invariant layout_of(forest, moved) == after_owners(dump, owner)
    invariant every index, parent in forest.parents { is_placed_fairly(dump, index, parent) }
    invariant every index in moved { index < forest.parents.size }
    invariant every link in ignored { link.owner < dump.elements.size }

    for at, id in element.owns {
      invariant layout_of(forest, moved)
        == after_links(after_owners(dump, owner), dump, owner, element.owns[..at])
      invariant every index, parent in forest.parents { is_placed_fairly(dump, index, parent) }
      invariant every index in moved { index < forest.parents.size }
      invariant every link in ignored { link.owner < dump.elements.size }

      if follow(edit forest, edit moved, dump, owner, id) is some(refusal) {
        ignored.push(IgnoredLink { owner, id, refusal })
      }
    }
  }

  Ownership { parents: forest.parents, moved, ignored, ranks: forest.ranks }
}

// Moves the element with this id under `owner`, or says why not. Hidden elements take no part, so
// that a link can neither hide an element nor reveal one.
fn follow(
  edit forest: Forest,
  edit moved: Set<Size>,
  dump: Dump,
  owner: Size,
  id: Str,
) -> Refusal? {
  proved require forest.parents.size == dump.elements.size, owner < dump.elements.size
  claim layout_of(forest, moved) == after_link(layout_of(old forest, old moved), dump, owner, id)

  target = dump.find(id) else return :missing
  if dump.is_hidden[owner] { return :hidden_owner }
  if dump.is_hidden[target] { return :hidden_target }
  if moved.has(target) { return :already_owned }
  if not forest.move(owner, target) { return :circular }

  moved.add(target)
  none
}

// An element's own children that no link has moved, as they're written, and then the elements that
// it owns, in the order of its links. With no parent, these are the elements at the top.
pub spec fn Ownership.children_of(self, parent: Size?) -> [Size] {
  claim every child in result { child < @parents.size and @parents[child] == parent }
  claim if parent is some(above) {
    every child in result { @height(child) < @height(above) }
  }

  @unmoved(@parents.size).filter(index => @has_parent(index, parent))
    + @moved.keys().filter(index => @has_parent(index, parent))
}

pub spec fn Ownership.has_parent(self, index: Size, parent: Size?) -> Bool {
  index < @parents.size and @parents[index] == parent
}

// Those of the first `count` elements that no link has moved.
spec fn Ownership.unmoved(self, count: Size) -> [Size] {
  claim every index: Size {
    result.has(index) == (index < count and not @moved.has(index))
  }

  if count == 0 { return [] }
  last: Size = count - 1
  if @moved.has(last) { @unmoved(last) } else { @unmoved(last) + [last] }
}

// A number that's smaller for a child than for its parent, so that a rule can recurse downward.
pub spec fn Ownership.height(self, index: Size) -> Int {
  claim result >= 0

  if index < @parents.size { @ranks.of.sum() - @ranks.of[index] } else { 0 }
}

// Lists all the elements so that siblings are in reading order: an owner's own children come first,
// and then those that it owns.
pub fn Ownership.sibling_order(self) -> List<Size> {
  claim every index in result { index < @parents.size }
  claim every index in 0..@parents.size { result.count_of(index) == 1 }
  claim every parent: Size? {
    result.filter(index => @has_parent(index, parent)) == @children_of(parent)
  }

  var order = List<Size>()
  for index in 0..@parents.size {
    invariant order == @unmoved(index)
    invariant every other in order { other < index }
    invariant every other in 0..@parents.size {
      order.count_of(other) == Int(other < index and not @moved.has(other))
    }

    if not @moved.has(index) { order.push(index) }
  }

  order + @moved.keys()
}
