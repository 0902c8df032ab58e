// Elements and their parents, where an element can move under any other that isn't inside it.
//
// Walking up to test that would cost a step for each ancestor, so this is a link-cut tree (Sleator
// and Tarjan), in which a move averages about log n steps. The forest is split into downward paths,
// and each path is kept as a splay tree, with its top at the left.
part lemmas/forest

pub type Forest {
  pub readonly parents: List<Size?>,
  pub readonly ranks: ProofOnly<Ranks>,
  nodes: List<Node>,
}
  claim is_forest(@parents, @ranks)
  claim @nodes.size == @parents.size
  claim every node in @nodes { node.top < @nodes.size and node.bottom < @nodes.size }
  claim every index in 0..@nodes.size { fits_left(@nodes, @parents, index) }
  claim every index in 0..@nodes.size { fits_right(@nodes, @parents, index) }
  claim every index in 0..@nodes.size { fits_up(@nodes, @parents, index) }
  claim every index, node in @nodes {
    @ranks.of[node.top] <= @ranks.of[index] <= @ranks.of[node.bottom]
  }

// An element's place in a splay tree, where it stands for the part of a path from `top` to
// `bottom`. At the splay tree's root, `up` is the element that the whole path hangs from.
data Node { up: Size?, left: Size? = none, right: Size? = none, top: Size, bottom: Size }

// A number for each element that's greater than its parent's. There are none if parents circle.
pub spec data Ranks { of: List<Int> }

pub spec fn is_forest(parents: [Size?], ranks: Ranks) -> Bool {
  ranks.of.size == parents.size and every index, parent in parents {
    ranks.of[index] >= 0
      and if parent is some(above) { above < parents.size and ranks.of[above] < ranks.of[index] }
  }
}

pub spec fn lies_within(parents: [Size?], ranks: Ranks, inner: Int, outer: Int) -> Bool {
  require is_forest(parents, ranks), 0 <= inner < parents.size
  decreases ranks.of[inner]

  inner == outer or (parents[inner] is some(above) and lies_within(parents, ranks, above, outer))
}

// Lifts the ranks of all that's moving above its new owner's.
pub spec fn ranks_after_move(parents: [Size?], ranks: Ranks, owner: Int, target: Int) -> Ranks {
  require is_forest(parents, ranks), 0 <= owner < parents.size

  Ranks {
    of: range_list(0, parents.size).map(index => {
      ranks.of[index]
        + if lies_within(parents, ranks, index, target) { ranks.of[owner] + 1 } else { 0 }
    }),
  }
}

pub fn Forest.new(take parents: List<Size?>, ranks: ProofOnly<Ranks>) -> Forest {
  proved require is_forest(parents, ranks)
  claim result.parents == old parents and result.ranks == ranks

  nodes =
    List.filled_by(parents.size, index => Node { up: parents[index], top: index, bottom: index })
  Forest { parents, ranks, nodes }
}

// Moves `target` under `owner`. Returns false if that would put it inside itself.
pub fn Forest.move(edit self, owner: Size, target: Size) -> Bool {
  proved require owner < @parents.size, target < @parents.size
  claim result == not lies_within(old @parents, old @ranks, owner, target)
  claim if result {
    @parents == (old @parents).with_item_at(target, some(owner))
      and @ranks == ranks_after_move(old @parents, old @ranks, owner, target)
  } else {
    @parents == old @parents and @ranks == old @ranks
  }

  spec moved_ranks = ranks_after_move(@parents, @ranks, owner, target)
  proof root_after_cut(@parents, @ranks, owner, target)
  former = @parents[target]
  @cut(target)
  if @root(owner) == target {
    if former is some(parent) { @link(target, parent, @ranks) }
    return false
  }

  @link(target, owner, proof_only(moved_ranks))
  true
}

fn Forest.root(edit self, index: Size) -> Size {
  proved require index < @parents.size
  claim @parents == old @parents and @ranks == old @ranks
  claim result == root_of(@parents, @ranks, index)

  @expose(index)
  proof is_one_path(self, @ranks, index)
  @nodes[index].top
}

fn Forest.cut(edit self, index: Size) {
  proved require index < @parents.size
  claim @parents == (old @parents).with_item_at(index, none) and @ranks == old @ranks

  @expose(index)
  proof tops_no_other(self, index)
  if @nodes[index].left is some(left) { @nodes[left].up = none }
  @nodes[index] = Node { ..@nodes[index], left: none, top: index }
  @parents[index] = none
}

fn Forest.link(edit self, index: Size, parent: Size, ranks: ProofOnly<Ranks>) {
  proved require index < @parents.size, parent < @parents.size, @parents[index] is none
  proved require is_forest(@parents.with_item_at(index, some(parent)), ranks)
  claim @parents == (old @parents).with_item_at(index, some(parent)) and @ranks == ranks

  @expose(parent)  // This one is only needed for the bound on time.
  @expose(index)
  proof tops_no_other(self, index)
  prove every other, node in @nodes {
    ranks.of[node.top] <= ranks.of[other] <= ranks.of[node.bottom]
  } by {
    is_one_path(self, ranks, other)
  }

  @nodes[index].up = parent
  @parents[index] = parent
  @ranks = ranks
}

// Puts an element on one path with all its ancestors, at the root of that path's splay tree.
fn Forest.expose(edit self, index: Size) {
  proved require index < @nodes.size
  claim @parents == old @parents and @ranks == old @ranks
  claim @nodes[index].up is none
  claim terminates

  @splay(index)
  while @nodes[index].up is some(up) {
    invariant @splay_parent(index) is none
    decreases @ranks.of[@nodes[index].top]

    prove @hangs_from(index, up)
    @splay(up)
    prove @hangs_from(index, up)
    @nodes[up] = Node { ..@nodes[up], right: index, bottom: @nodes[index].bottom }
    @rotate(index, up)
  }
}

// Brings an element to the root of its splay tree.
fn Forest.splay(edit self, index: Size) {
  proved require index < @nodes.size
  claim @parents == old @parents and @ranks == old @ranks
  claim @splay_parent(index) is none
  claim @keeps_hanging(old self, index)
  claim terminates

  while @splay_parent(index) is some(up) {
    // `expose` relies on this to join a path to the one that it hangs from.
    invariant @keeps_hanging(old self, index)
    decreases @room_around(index)

    if @splay_parent(up) is some(outer) {
      @rotate_twice(index, up, outer)
    } else {
      @rotate(index, up)
    }
  }
}

// Lifts a node above `outer`. Where the three are in line, rotating the upper pair first is what
// keeps a splay tree shallow.
fn Forest.rotate_twice(edit self, index: Size, up: Size, outer: Size) {
  proved require index < @nodes.size, @splay_parent(index) == up, @splay_parent(up) == outer
  claim @has_lifted(old self, index)

  if (@nodes[outer].left == up) == (@nodes[up].left == index) {
    prove @nodes[outer].up != index
    prove @room_around(up) < @room_around(index)
    @rotate(up, outer)
    @rotate(index, up)
  } else {
    @rotate(index, up)
    @rotate(index, outer)
  }
}

// Lifts a node above `up`, and keeps their path in order.
fn Forest.rotate(edit self, index: Size, up: Size) {
  proved require index < @nodes.size, @splay_parent(index) == up
  claim @has_lifted(old self, index)
  claim @nodes[index].top == (old @nodes)[up].top
  claim @room_around(index) == (old self).room_around(up)
  claim @splay_parent(index) == (old self).splay_parent(up)
  claim if (old @nodes)[up].left == index {
    @nodes[index].left == (old @nodes)[index].left
  } else {
    @nodes[index].right == (old @nodes)[index].right
  }

  claim every other: Size {
    if (old @nodes)[up].up != other { @keeps_hanging(old self, other) }
  }

  node = @nodes[index]
  above = @nodes[up]
  if above.up is some(outer) {
    if @nodes[outer].left == up {
      @nodes[outer].left = index
    } else if @nodes[outer].right == up {
      @nodes[outer].right = index
    }
  }

  if above.left == index {
    top = if node.right is some(inner) { @nodes[inner].top } else { up }
    if node.right is some(inner) { @nodes[inner].up = up }
    @nodes[up] = Node { ..above, up: index, left: node.right, top }
    @nodes[index] = Node { ..above, left: node.left, right: up }
  } else {
    bottom = if node.left is some(inner) { @nodes[inner].bottom } else { up }
    if node.left is some(inner) { @nodes[inner].up = up }
    @nodes[up] = Node { ..above, up: index, right: node.left, bottom }
    @nodes[index] = Node { ..above, left: up, right: node.right }
  }
}

fn Forest.splay_parent(self, index: Size) -> Size? {
  proved require index < @nodes.size

  up = try @nodes[index].up
  if @nodes[up].left == index or @nodes[up].right == index { up } else { none }
}
