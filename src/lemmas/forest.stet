// Why the splay trees agree with the parents.
part of forest

// What's left of a node runs from its top down to its parent.
spec fn fits_left(nodes: [Node], parents: [Size?], index: Size) -> Bool {
  require index < nodes.size, parents.size == nodes.size

  node = nodes[index]
  left = node.left else return node.top == index
  left < nodes.size
    and nodes[left].up == index
    and nodes[left].top == node.top
    and parents[index] == nodes[left].bottom
}

// What's right of a node runs from one of its children down to its bottom.
spec fn fits_right(nodes: [Node], parents: [Size?], index: Size) -> Bool {
  require index < nodes.size, parents.size == nodes.size

  node = nodes[index]
  right = node.right else return node.bottom == index
  right < nodes.size
    and nodes[right].up == index
    and nodes[right].bottom == node.bottom
    and nodes[right].top < nodes.size
    and parents[nodes[right].top] == index
}

// Unless a node is on another's left, it leads up to its top's parent.
spec fn fits_up(nodes: [Node], parents: [Size?], index: Size) -> Bool {
  require index < nodes.size, parents.size == nodes.size

  node = nodes[index]
  node.top < nodes.size
    and (node.up == parents[node.top]
      or (node.up is some(up) and up < nodes.size and nodes[up].left == index))
}

// Whether `lower` is the root of a splay tree whose path hangs from this element.
spec fn Forest.hangs_from(self, lower: Size, index: Size) -> Bool {
  lower < @nodes.size
    and index < @nodes.size
    and @nodes[lower].up == index
    and @nodes[index].left != lower
    and @nodes[index].right != lower
}

spec fn Forest.keeps_hanging(self, earlier: Forest, index: Size) -> Bool {
  every lower: Size {
    if earlier.hangs_from(lower, index) { @hangs_from(lower, index) }
  }
}

// This shrinks as a node comes to stand for more of its path.
spec fn Forest.room_around(self, index: Size) -> Int {
  require index < @nodes.size
  claim result >= 0

  @ranks.of[@nodes[index].top] + @ranks.of.sum() - @ranks.of[@nodes[index].bottom]
}

spec fn Forest.has_lifted(self, earlier: Forest, index: Size) -> Bool {
  index < @nodes.size
    and @parents == earlier.parents
    and @ranks == earlier.ranks
    and @keeps_hanging(earlier, index)
    and @room_around(index) < earlier.room_around(index)
}

spec fn root_of(parents: [Size?], ranks: Ranks, index: Int) -> Int {
  require is_forest(parents, ranks), 0 <= index < parents.size
  decreases ranks.of[index]

  if parents[index] is some(above) { root_of(parents, ranks, above) } else { index }
}

// Once an element is cut from its parent, it's the root of just what was within it.
proof fn root_after_cut(parents: [Size?], ranks: Ranks, inner: Size, outer: Size) {
  require is_forest(parents, ranks), inner < parents.size, outer < parents.size
  claim (root_of(parents.with_item_at(outer, none), ranks, inner) == outer)
    == lies_within(parents, ranks, inner, outer)
  decreases ranks.of[inner]

  if parents[inner] is some(above) { root_after_cut(parents, ranks, above, outer) }
}

// A node is on the way from its top to its bottom, by any ranks that suit the parents.
proof fn is_one_path(forest: Forest, ranks: Ranks, index: Size) {
  require index < forest.nodes.size, is_forest(forest.parents, ranks)

  spec node = forest.nodes[index]
  claim ranks.of[node.top] <= ranks.of[index] <= ranks.of[node.bottom]
  claim root_of(forest.parents, ranks, node.top) == root_of(forest.parents, ranks, index)
  claim root_of(forest.parents, ranks, node.bottom) == root_of(forest.parents, ranks, index)
  claim node.top == index or forest.nodes[node.top].up is not none

  decreases forest.ranks.of[node.bottom] - forest.ranks.of[node.top]

  if node.left is some(left) { is_one_path(forest, ranks, left) }
  if node.right is some(right) { is_one_path(forest, ranks, right) }
}

proof fn tops_no_other(forest: Forest, index: Size) {
  require index < forest.nodes.size, forest.nodes[index].up is none
  claim every other, node in forest.nodes { other == index or node.top != index } by {
    is_one_path(forest, forest.ranks, other)
  }
}
