import ./dump { parse_dump }

// Returns the roles in reading order. These tests use a different letter for each element's role.
fn read(text: Str) -> Text {
  dump = parse_dump(text)
  Tree(dump).reading_order(dump).map(index => dump.elements[index].role).join("")
}

test "elements are read from the top down" { expect read("a\n b\n  c\n d\ne") == "abcde" }

test "a hidden element is skipped with all that's in it" {
  expect read("a\n b hidden\n  c\n d\ne hidden") == "ad"
}
