import server/scenarios { CommandResult, run_command, write_file }
import ./helpers { printed, with_tool }

test "a long name keeps its first words, and counts the rest" {
  expect shortened("Save and continue later", 3)
    == ShownName { text: "Save and continue", words_left_out: 1 }
  expect shortened("e-mail & post, please", 2) == ShownName { text: "e-mail &", words_left_out: 2 }
}

test "a name that's within the limit, or has none, is whole" {
  expect shortened("Place my order", each(3, 4, 1000)) == ShownName { text: "Place my order" }
  expect shortened("Place my order", none) == ShownName { text: "Place my order" }
  expect shortened("利用規約に同意する", 1) == ShownName { text: "利用規約に同意する" }
}

test "only plain text has no limit" {
  expect word_limit("text", 2) is none
  expect word_limit(each("button", "heading", "label", "generic", "buton"), 2) == 2
}

// What each line of the transcript says, for a dump of at most nine lines.
fn transcript_of(dump: Str, max_words: MaxWords) -> List<Text> {
  (transcript, _) = printed(dump, max_words).cut_text("\n\n")
  transcript.lines()[1..].map(line => "{line["  line 1  ".size..]}")
}

test "any space separates words, and a glyph between spaces is one" {
  space = each(`\t`, `\n`, "   ", "\u{a0}", "\u{3000}")
  expect transcript_of("button \"{space}a{space}b{space}c{space}\"", 2)
    == [`"a b" (+1 word), button`]
  expect transcript_of("button \"\u{f00d} Close\"", 1) == ["\"\u{f00d}\" (+1 word), button"]
}

test "a text is only read with a shortened name that shows all its words" {
  dump = """
    button
      text "Save and"
      text "continue later"
    """

  expect transcript_of(dump, 1) == [`"Save" (+3 words), button`, `"Save and"`, `"continue later"`]
  expect transcript_of(dump, 2)
    == [`"Save and" (+2 words), button`, "(text read with line 1)", `"continue later"`]
  expect transcript_of(dump, 3)
    == [`"Save and continue" (+1 word), button`, "(text read with line 1)", `"continue later"`]
  expect transcript_of(dump, 4)
    == [`"Save and continue later", button`, "(text read with line 1)", "(text read with line 1)"]
}

test "a part after the cut isn't shown, even if it's short or is spelled like one that is" {
  dump = """
    link
      text "Go back home"
      text "Go"
    """

  expect transcript_of(dump, 2) == [`"Go back" (+2 words), link`, `"Go back home"`, `"Go"`]
}

test "a text that's cut from the nearest name is read with one further out that shows it" {
  dump = """
    link labelledby=price
      heading
        text "Trail shoe"
        text #price "$90"
    """

  expect transcript_of(dump, 2) == [
    `"$90", link`,
    `"Trail shoe" (+1 word), heading`,
    "(text read with line 2)",
    "(text read with line 1)",
  ]
}

test "a text that's cut from a name speaks for the texts inside it" {
  dump = """
    button
      text
        text "Save draft"
    """

  expect transcript_of(dump, 1)
    == [`"Save" (+1 word), button`, `"Save draft"`, "(text read with line 2)"]
}

test "--max-words shortens names, but not plain text or the name sources" with scenarios {
  dump = """
    label
      checkbox checked=false
      text "I agree to the terms of sale & to getting an e-mail about each of my orders"
    button "Save and continue later"
    button
      text "Place my order"
    """

  stdout = """
    Transcript (6)
      line 1  label
      line 2  "I agree to" (+14 words), checkbox, not checked
      line 3  "I agree to the terms of sale & to getting an e-mail about each of my orders"
      line 4  "Save and continue" (+1 word), button
      line 5  "Place my order", button
      line 6  (text read with line 5)

    Name sources (3)
      line 2  checkbox: "I agree to the terms of sale & to getting an e-mail about each of my orders" from label element
        - "I agree to the terms of sale & to getting an e-mail about each of my orders" is text on line 3, inside label on line 1
      line 4  button: "Save and continue later" from own label
      line 5  button: "Place my order" from children's text
        - "Place my order" is text on line 6

    Unnamed controls (0)

    """

  with_tool(() => {
    expect run_command("--max-words 3", input: dump) == CommandResult { stdout }

    rest = "the terms of sale & to getting an e-mail about each of my orders"
    whole = stdout.replace(`" (+14 words)`, " {rest}\"").replace(`" (+1 word)`, ` later"`)
    expect run_command("", input: dump) == CommandResult { stdout: whole }
  })
}

test "--max-words leaves states, warnings and the exit code alone" with scenarios {
  dump = """
    dialog labelledby=t modal
      heading #t "Change your delivery address" level=2
      textbox placeholder="Street and house number" value="12 Long Acre Road" required
      button title="Close this dialog"
      button #help
    """

  stdout = """
    Transcript (5)
      line 1  "Change your" (+2 words), dialog, modal
      line 2  "Change your" (+2 words), heading, level 2
      line 3  "Street and" (+2 words), textbox, value "12 Long Acre Road", required
      line 4  "Close this" (+1 word), button
      line 5  (unnamed), button

    Name sources (4)
      line 1  dialog: "Change your delivery address" from referenced label
        - "Change your delivery address" is heading #t on line 2
      line 2  heading #t: "Change your delivery address" from own label
      line 3  textbox: "Street and house number" from placeholder
      line 4  button: "Close this dialog" from title

    Unnamed controls (1)
      line 5  button #help

    Warnings (2)
      line 3  this textbox is named only by its placeholder
      line 4  this button is named only by its title

    """

  with_tool(() => {
    write_file("form.txt", dump)
    expect run_command("form.txt --max-words 2") == CommandResult { exit_code: 1, stdout }
  })
}

test "--max-words counts words across a name's parts" with scenarios {
  dump = """
    link title="Opens in a new browser tab"
      img alt="Red trail shoe"
      heading "Ridge Runner 2" level=3
    button labelledby=a,b
    text #a "Add to basket" hidden
    text #b "Ridge Runner 2 in red"
    """

  stdout = """
    Transcript (5)
      line 1  "Red trail shoe Ridge" (+2 words), link, title "Opens in a new browser tab"
      line 2  "Red trail shoe", img
      line 3  "Ridge Runner 2", heading, level 3
      line 4  "Add to basket Ridge" (+4 words), button
      line 6  "Ridge Runner 2 in red"

    Name sources (4)
      line 1  link: "Red trail shoe Ridge Runner 2" from children's text
        - "Red trail shoe" is img on line 2
        - "Ridge Runner 2" is heading on line 3
      line 2  img: "Red trail shoe" from own label
      line 3  heading: "Ridge Runner 2" from own label
      line 4  button: "Add to basket Ridge Runner 2 in red" from referenced label
        - "Add to basket" is hidden text #a on line 5
        - "Ridge Runner 2 in red" is text #b on line 6

    Unnamed controls (0)

    """

  with_tool(() => {
    write_file("card.txt", dump)
    expect run_command("--max-words 4 card.txt") == CommandResult { stdout }
  })
}

test "--max-words splits a name only at its spaces" with scenarios {
  dump = """
    button "  \\"Drafts\\"   folder   options "
    menuitem "Save as…"
    menuitem "Print…"
    link "利用規約に同意する"
    generic "Order summary"
    """

  stdout = """
    Transcript (5)
      line 1  "\\"Drafts\\"" (+2 words), button
      line 2  "Save" (+1 word), menuitem
      line 3  "Print…", menuitem
      line 4  "利用規約に同意する", link
      line 5  "Order" (+1 word)

    Name sources (5)
      line 1  button: "\\"Drafts\\" folder options" from own label
      line 2  menuitem: "Save as…" from own label
      line 3  menuitem: "Print…" from own label
      line 4  link: "利用規約に同意する" from own label
      line 5  generic: "Order summary" from own label

    Unnamed controls (0)

    """

  with_tool(() => {
    expect run_command("--max-words 1", input: dump) == CommandResult { stdout }
  })
}
