// Each element's parent, once the `owns` links have been followed.
import ./dump { Dump }

pub table Refusal | explanation: Str {
  missing         | "no element has that id"
  hidden_owner    | "the owner is hidden"
  hidden_target   | "that element is hidden"
  already_owned   | "an earlier link owns that element"
  circular        | "it would put an element inside itself"
}

pub data IgnoredLink { owner: Size, id: Text, refusal: Refusal }

pub type Ownership {
  pub readonly parents: List<Size?>,
  // The elements that a link has moved, in the order of the links.
  pub readonly moved: Set<Size> = Set(),
  pub readonly ignored: List<IgnoredLink> = [],
  pub readonly ranks: ProofOnly<Ranks>,
}
  // No element is inside itself.
  claim is_forest(@parents, @ranks)
  claim every index in @moved { index < @parents.size }

// A number for each element that's greater than its parent's. There are none if parents circle.
pub spec data Ranks { of: List<Int> }

pub spec fn is_forest(parents: [Size?], ranks: Ranks) -> Bool {
  ranks.of.size == parents.size and every index, parent in parents {
    ranks.of[index] >= 0
      and if parent is some(above) { above < parents.size and ranks.of[above] < ranks.of[index] }
  }
}

spec fn lies_within(parents: [Size?], ranks: Ranks, inner: Int, outer: Int) -> Bool {
  require is_forest(parents, ranks), 0 <= inner < parents.size
  decreases ranks.of[inner]

  inner == outer or (parents[inner] is some(above) and lies_within(parents, ranks, above, outer))
}

// Lifts the ranks of all that's moving above its new owner's.
spec fn ranks_after_move(parents: [Size?], ranks: Ranks, owner: Int, target: Int) -> Ranks {
  require is_forest(parents, ranks), 0 <= owner < parents.size

  Ranks {
    of: range_list(0, parents.size).map(index => {
      ranks.of[index]
        + if lies_within(parents, ranks, index, target) { ranks.of[owner] + 1 } else { 0 }
    }),
  }
}

// Follows the links in the order that they're written, so the earlier of two that clash wins.
pub fn Ownership.new(dump: Dump) -> Ownership {
  claim result.parents.size == dump.elements.size

  var ownership = Ownership {
    parents: dump.parents,
    ranks: proof_only(Ranks { of: range_list(0, dump.parents.size) }),
  }

  for owner, element in dump.elements {
    for id in element.owns {
      refusal = if dump.find(id) is some(target) {
        ownership.follow(dump, owner, target)
      } else {
        Refusal.missing
      }

      if refusal is some(why) {
        ownership.ignored.push(IgnoredLink { owner, id, refusal: why })
      }
    }
  }

  ownership
}

// Moves `target` under `owner`, or says why not. Hidden elements take no part, so that a link can
// neither hide an element nor reveal one.
fn Ownership.follow(edit self, dump: Dump, owner: Size, target: Size) -> Refusal? {
  require owner < @parents.size, target < @parents.size
  claim @parents.size == old @parents.size

  if dump.is_hidden[owner] { return :hidden_owner }
  if dump.is_hidden[target] { return :hidden_target }
  if @moved.has(target) { return :already_owned }
  if @is_within(owner, target) { return :circular }

  @ranks = proof_only(ranks_after_move(@parents, @ranks, owner, target))
  @parents[target] = owner
  @moved.add(target)
  none
}

// Whether `inner` is `outer` or is somewhere below it.
fn Ownership.is_within(self, inner: Size, outer: Size) -> Bool {
  require inner < @parents.size
  claim result == lies_within(@parents, @ranks, inner, outer)
  claim terminates

  var at = inner
  while at != outer {
    decreases @ranks.of[at]

    at = @parents[at] else return false
  }

  true
}

// Lists all the elements so that siblings are in reading order: an owner's own children come first,
// and then those that it owns.
pub fn Ownership.sibling_order(self) -> List<Size> {
  claim every index in result { index < @parents.size }
  claim every index in 0..@parents.size { result.count_of(index) == 1 }

  var order = List<Size>()
  for index in 0..@parents.size {
    invariant every other in order { other < index }
    invariant every other in 0..@parents.size {
      order.count_of(other) == Int(other < index and not @moved.has(other))
    }

    if not @moved.has(index) { order.push(index) }
  }

  order + @moved.keys()
}
