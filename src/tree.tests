import ./dump { parse_dump }

// Returns the roles in reading order. These tests use a different letter for each element's role.
fn read(text: Str) -> Text {
  dump = parse_dump(text)
  Tree(Ownership(dump)).reading_order(dump).map(index => dump.elements[index].role).join("")
}

test "elements are read from the top down" { expect read("a\n b\n  c\n d\ne") == "abcde" }

test "a hidden element is skipped with all that's in it" {
  expect read("a\n b hidden\n  c\n d\ne hidden") == "ad"
}

test "owned elements are read after the owner's own children, in the link's order" {
  expect read("a #a\n b\nc owns=e,a\n d\ne #e\nf") == "cdeabf"
}

test "an owner can reorder its own children" {
  expect read("a owns=c,b\n b #b\n c #c\n d") == "adcb"
}

test "an element with two owners is read once, under the first" {
  expect read("a owns=d,d\nb owns=d\nc\nd #d") == "adbc"
}

test "a circle of links loses nothing and repeats nothing" {
  expect read("a #a owns=a") == "a"
  expect read("a #a\n b owns=a") == "ab"
  expect read("a #a owns=c\nb #b owns=a\nc #c owns=b") == "bac"
}

test "a link neither hides an element nor reveals one" {
  expect read("a hidden owns=b\nb #b") == "b"
  expect read("a owns=c\nb hidden\n c #c") == "a"
}

test "an element is inside those above it once links are followed, and no others" {
  dump = parse_dump("a owns=e\n b\n  c #c\nd owns=c\ne #e\n f")
  tree = Tree(Ownership(dump))
  (outer, expected) = each((0, "bef"), (1, ""), (2, ""), (3, "c"), (4, "f"), (5, ""))
  inside = tree.order.filter(index => tree.is_inside(index, outer))
  expect inside.map(index => dump.elements[index].role).join("") == expected
}
