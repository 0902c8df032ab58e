// Why the first element in a label that it can name is the next one in the reading order.
part of labels

proof fn first_of_prefix(dump: Dump, prefix: [Size], all: [Size]) {
  require prefix.is_prefix_of(all)
  claim first_labelable(dump, prefix)
    == if first_labelable(dump, all) is some(next) and prefix.has(next) { some(next) } else { none }

  if prefix.size > 0 { first_of_prefix(dump, prefix[1..], all[1..]) }
}

proof fn next_may_be_inside(dump: Dump, tree: Tree, at: Int) {
  require 0 <= at < tree.order.size, tree.children.size == dump.elements.size

  spec index = tree.order[at]
  spec next = first_labelable(dump, tree.order[at..])
  claim first_labelable(dump, subtree(tree.ownership, index))
    == if next is some(found) and (found == index or tree.ownership.is_inside(found, index)) {
      next
    } else {
      none
    }

  first_of_prefix(dump, subtree(tree.ownership, index), tree.order[at..])
  if next is some(found) { subtree_has_the_inside(tree.ownership, found, index) }
}
