// The tree that a screen reader walks.
import ./dump { Dump }
import ./ownership { Ownership }

pub type Tree {
  // Each element's children, in reading order.
  pub readonly children: List<List<Size>>,
  // All the elements, even hidden ones, with each one ahead of its children.
  pub readonly order: List<Size>,
}

pub fn Tree.new(ownership: Ownership) -> Tree {
  var top = List<Size>(), children = List.filled(ownership.parents.size, List<Size>())
  for index in ownership.sibling_order() {
    if ownership.parents[index] is some(above) {
      children[above].push(index)
    } else {
      top.push(index)
    }
  }

  order = depth_first(top, children)
  Tree { children, order }
}

// The elements that a screen reader encounters, in order.
pub fn Tree.reading_order(self, dump: Dump) -> List<Size> {
  @order.filter(index => not dump.is_hidden[index])
}

// This keeps its own stack, since the input sets the depth.
fn depth_first(top: [Size], children: [List<Size>]) -> List<Size> {
  var order = List<Size>(), waiting = top.reversed()
  while waiting.pop() is some(index) {
    order.push(index)
    for child in reverse children[index] { waiting.push(child) }
  }

  order
}
