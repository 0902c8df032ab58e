// Why a depth-first walk of a forest visits each element once.
part of tree

// Whether each element has been found as often as its parent has been visited, or once if it has
// none.
spec fn follows_parents(order: [Size], waiting: [Size], parents: [Size?]) -> Bool {
  parents.size <= 1 << 56 and every index in 0..parents.size {
    order.count_of(index) + waiting.count_of(index)
      == if parents[index] is some(above) { order.count_of(above) } else { 1 }
  }
}

proof fn found_once(order: [Size], waiting: [Size], parents: [Size?], ranks: Ranks, index: Int) {
  require is_forest(parents, ranks), follows_parents(order, waiting, parents)
  require 0 <= index < parents.size
  claim order.count_of(index) + waiting.count_of(index) <= 1
  claim if waiting.size == 0 { order.count_of(index) == 1 }
  decreases ranks.of[index]

  if parents[index] is some(above) { found_once(order, waiting, parents, ranks, above) }
}

proof fn room_for_more(order: [Size], waiting: [Size], parents: [Size?], ranks: Ranks) {
  require is_forest(parents, ranks), follows_parents(order, waiting, parents)
  require every index in order { index < parents.size }
  require every index in waiting { index < parents.size }
  claim order.size + waiting.size <= parents.size

  prove every index in 0..parents.size { (order + waiting).count_of(index) <= 1 } by {
    found_once(order, waiting, parents, ranks, index)
  }

  distinct_by_count(order + waiting)
  pigeonhole_in_range(order + waiting, index => index, 0, parents.size)
}

proof fn distinct_by_count(indexes: [Size]) {
  require every index in indexes { indexes.count_of(index) <= 1 }
  claim indexes.all_distinct(index => index)
}
