import ./dump { parse_dump }

// Returns a label's line and its target's, for each label that has one.
fn links(text: Str) -> List<(Int, Int)> {
  dump = parse_dump(text)
  var found = List<(Int, Int)>()
  for target, labels in find_labels(dump, Tree(Ownership(dump))) {
    for label in labels { found.push((label + 1, target + 1)) }
  }

  found
}

test "with for, a label's target is the first element with that id, or nothing" {
  expect links("label for=a\n button\nradio #a\nradio #a") == [(1, 3)]
  expect links("label for=a hidden\nradio #a hidden") == [(1, 2)]
  expect links("label for={each("a", "gone")}\n button\nlink #a\nradio #a").is_empty()
  expect links("group for=a\n radio #a").is_empty()
}

test "without for, it's the first visible element inside that a label can name" {
  expect links("label\n link\n radio hidden\n group\n  meter\n   switch\n button") == [(1, 5)]
  expect links("label\n text\nbutton").is_empty()
  expect links("label hidden\n button").is_empty()
}

test "what's inside a label is judged after ownership links" {
  expect links("label owns=a\n radio #a\n radio") == [(1, 3)]
  expect links("label\n radio #a\ngroup owns=a").is_empty()
}

test "a target's labels are in line order, and not in reading order" {
  expect links("label #inner\n radio\nlabel owns=inner") == [(1, 2), (3, 2)]
}
