type Index = Int where 0 <= it < 12

test "a move is refused just when a walk up from the owner meets the target" (
  moves: List<(Index, Index)>,
) {
  var parents = List<Size?>.filled(12, none)
  var forest = Forest(parents, proof_only(Ranks { of: range_list(0, 12) }))
  for (owner, target) in moves {
    var reached: Size? = owner
    while reached is some(at) and at != target { reached = parents[at] }
    if reached is none { parents[target] = owner }

    expect forest.move(owner, target) == (reached is none)
    expect forest.parents == parents
  }
}
