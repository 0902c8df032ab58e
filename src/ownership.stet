// Each element's parent, once the `owns` links have been followed.
import ./dump { Dump }

pub table Refusal | explanation: Str {
  missing         | "no element has that id"
  hidden_owner    | "the owner is hidden"
  hidden_target   | "that element is hidden"
  already_owned   | "an earlier link owns that element"
  circular        | "it would put an element inside itself"
}

pub data IgnoredLink { owner: Size, id: Text, refusal: Refusal }

pub type Ownership {
  pub readonly parents: List<Size?>,
  // The elements that a link has moved, in the order of the links.
  pub readonly moved: Set<Size> = Set(),
  pub readonly ignored: List<IgnoredLink> = [],
}

// Follows the links in the order that they're written, so the earlier of two that clash wins.
pub fn Ownership.new(dump: Dump) -> Ownership {
  var ownership = Ownership { parents: dump.parents }
  for owner, element in dump.elements {
    for id in element.owns {
      refusal = if dump.find(id) is some(target) {
        ownership.follow(dump, owner, target)
      } else {
        Refusal.missing
      }

      if refusal is some(why) {
        ownership.ignored.push(IgnoredLink { owner, id, refusal: why })
      }
    }
  }

  ownership
}

// Moves `target` under `owner`, or says why not. Hidden elements take no part, so that a link can
// neither hide an element nor reveal one.
fn Ownership.follow(edit self, dump: Dump, owner: Size, target: Size) -> Refusal? {
  if dump.is_hidden[owner] { return :hidden_owner }
  if dump.is_hidden[target] { return :hidden_target }
  if @moved.has(target) { return :already_owned }
  if @is_within(owner, target) { return :circular }

  @parents[target] = owner
  @moved.add(target)
  none
}

// Whether `inner` is `outer` or is somewhere below it.
fn Ownership.is_within(self, inner: Size, outer: Size) -> Bool {
  var at = inner
  while at != outer { at = @parents[at] else return false }
  true
}

// Lists all the elements so that siblings are in reading order: an owner's own children come first,
// and then those that it owns.
pub fn Ownership.sibling_order(self) -> List<Size> {
  var order = List<Size>()
  for index in 0..@parents.size {
    if not @moved.has(index) { order.push(index) }
  }

  order + @moved.keys()
}
