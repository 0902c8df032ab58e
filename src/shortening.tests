import ./helpers { printed }

test "a long name keeps its first words, and counts the rest" {
  expect shortened("Save and continue later", 3)
    == ShownName { text: "Save and continue", words_left_out: 1 }
  expect shortened("e-mail & post, please", 2) == ShownName { text: "e-mail &", words_left_out: 2 }
}

test "a name that's within the limit, or has none, is whole" {
  expect shortened("Place my order", each(3, 4, 1000)) == ShownName { text: "Place my order" }
  expect shortened("Place my order", none) == ShownName { text: "Place my order" }
  expect shortened("利用規約に同意する", 1) == ShownName { text: "利用規約に同意する" }
}

test "only plain text has no limit" {
  expect word_limit("text", 2) is none
  expect word_limit(each("button", "heading", "label", "generic", "buton"), 2) == 2
}

// What each line of the transcript says, for a dump of at most nine lines.
fn transcript_of(dump: Str, max_words: MaxWords) -> List<Text> {
  (transcript, _) = printed(dump, max_words).cut_text("\n\n")
  transcript.lines()[1..].map(line => "{line["  line 1  ".size..]}")
}

test "any space separates words, and a glyph between spaces is one" {
  space = each(`\t`, `\n`, "   ", "\u{a0}", "\u{3000}")
  expect transcript_of("button \"{space}a{space}b{space}c{space}\"", 2)
    == [`"a b" (+1 word), button`]
  expect transcript_of("button \"\u{f00d} Close\"", 1) == ["\"\u{f00d}\" (+1 word), button"]
}

test "a text is only read with a shortened name that shows all its words" {
  dump = """
    button
      text "Save and"
      text "continue later"
    """

  expect transcript_of(dump, 1) == [`"Save" (+3 words), button`, `"Save and"`, `"continue later"`]
  expect transcript_of(dump, 2)
    == [`"Save and" (+2 words), button`, "(text read with line 1)", `"continue later"`]
  expect transcript_of(dump, 3)
    == [`"Save and continue" (+1 word), button`, "(text read with line 1)", `"continue later"`]
  expect transcript_of(dump, 4)
    == [`"Save and continue later", button`, "(text read with line 1)", "(text read with line 1)"]
}

test "a part after the cut isn't shown, even if it's short or is spelled like one that is" {
  dump = """
    link
      text "Go back home"
      text "Go"
    """

  expect transcript_of(dump, 2) == [`"Go back" (+2 words), link`, `"Go back home"`, `"Go"`]
}

test "a text that's cut from the nearest name is read with one further out that shows it" {
  dump = """
    link labelledby=price
      heading
        text "Trail shoe"
        text #price "$90"
    """

  expect transcript_of(dump, 2) == [
    `"$90", link`,
    `"Trail shoe" (+1 word), heading`,
    "(text read with line 2)",
    "(text read with line 1)",
  ]
}

test "a text that's cut from a name speaks for the texts inside it" {
  dump = """
    button
      text
        text "Save draft"
    """

  expect transcript_of(dump, 1)
    == [`"Save" (+1 word), button`, `"Save draft"`, "(text read with line 2)"]
}
