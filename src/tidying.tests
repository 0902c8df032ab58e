import server/scenarios { run_command }
import ./helpers { parsed, printed, with_tool }

test "a label is unescaped, and its spaces are collapsed" {
  expect parsed(`text " say \"hé\"\n\t// \\ "`).label == `say "hé" // \`
}

test "a label with nothing to say is no label" {
  expect parsed("button \"{each("", "  ", "\u{a0}", "\u{200b} ")}\"").label is none
}

// This goes by Unicode's own categories, and not by the code's ranges.
test "just spaces and zero-width, control and private-use characters have nothing to say" {
  for code in 0..=0x10ffff {
    c = Char.of(u32(code)) else continue
    says_nothing = c.is_space()
      or unicode.is_default_ignorable(c)
      or unicode.category(c) is :control | :private_use
    expect (code, is_silent("{c}")) == (code, says_nothing)
  }
}

test "any mix of those is no label, and one other character keeps them all" {
  kinds = [" ", "\u{200b}", "\u{0}", "\u{9f}", "\u{f00d}", "\u{f0156}", "\u{10fffd}"]
  for first in kinds {
    for last in kinds {
      expect parsed("img \"{first}{last}\"").label is none
      for other in ["a", "×", "🔍"] {
        label = "{first}{other}{last}"
        expect parsed("img \"{label}\"").label == label.trim()
      }
    }
  }
}

test "an icon-font glyph doesn't name a control, but a symbol does" {
  dump = """
    button #close
      text "\u{f00d}"
    button
      text "\u{f0c7}"
      text "Save"
    button "\u{f0156} \u{7}"
    button "×"
    link "\u{f015} Home"
    """

  expect printed(dump) == """
    Transcript (8)
      line 1  (unnamed), button
      line 2  (silent text)
      line 3  "Save", button
      line 4  (silent text)
      line 5  (text read with line 3)
      line 6  (unnamed), button
      line 7  "×", button
      line 8  "\u{f015} Home", link

    Name sources (3)
      line 3  button: "Save" from children's text
        - "Save" is text on line 5
      line 7  button: "×" from own label
      line 8  link: "\u{f015} Home" from own label

    Unnamed controls (2)
      line 1  button #close
      line 6  button

    """
}

test "a reference to an icon-font glyph supplies no text" {
  dump = """
    button "Search" labelledby=icon
    button #go labelledby=icon
    img #icon "\u{e8b6}" hidden
    """

  expect printed(dump) == """
    Transcript (2)
      line 1  "Search", button
      line 2  (unnamed), button

    Name sources (1)
      line 1  button: "Search" from own label

    Unnamed controls (1)
      line 2  button #go

    Warnings (2)
      line 1  labelledby #icon supplies no text
      line 2  labelledby #icon supplies no text

    """
}

test "a button that has only an icon exits with 1" with scenarios {
  with_tool(() => {
    run = run_command("", input: "button #close\n  text \"\u{f00d}\"\n")
    expect run.exit_code == 1 and run.stdout.ends_with("controls (1)\n  line 1  button #close\n")
  })
}
