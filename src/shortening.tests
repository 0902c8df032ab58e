test "a long name keeps its first words, and counts the rest" {
  expect shortened("Save and continue later", 3)
    == ShownName { text: "Save and continue", words_left_out: 1 }
  expect shortened("e-mail & post, please", 2) == ShownName { text: "e-mail &", words_left_out: 2 }
}

test "a name that's within the limit, or has none, is whole" {
  expect shortened("Place my order", each(3, 4, 1000)) == ShownName { text: "Place my order" }
  expect shortened("Place my order", none) == ShownName { text: "Place my order" }
  expect shortened("利用規約に同意する", 1) == ShownName { text: "利用規約に同意する" }
}

test "only plain text has no limit" {
  expect word_limit("text", 2) is none
  expect word_limit(each("button", "heading", "label", "generic", "buton"), 2) == 2
}
