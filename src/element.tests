import server/scenarios { run_command }
import ./helpers { parsed, problem, refused, with_tool }

test "a line has a role, an id, a label, references and states" {
  expect parsed(`button #save "Save" labelledby=a,b owns=c hidden pressed level=2 // why`)
    == Element {
      line: 1,
      role: "button",
      id: "save",
      label: "Save",
      labelled_by: ["a", "b"],
      owns: ["c"],
      is_marked_hidden: true,
      states: [State { key: "pressed", value: "true" }, State { key: "level", value: "2" }],
    }
}

test "a role can begin with a letter from A to Z, and with nothing else" {
  rest = each("", "button", " button", "-2_b hidden")
  for code in 0..0x3000 {
    c = Char.of(u32(code)) else continue
    if c.is_space() { continue }  // It would be indentation.
    is_letter = "abcdefghijklmnopqrstuvwxyz".contains("{c.lower_ascii()}")
    expect (c, problem("{c}{rest}") == "no problem") == (c, is_letter)
  }
}

test "a bulleted list doesn't pass as having no unnamed control" with scenarios {
  with_tool(() => {
    expect run_command("", input: "- button\n- link\n")
      == refused("line 1: a role must begin with a letter from A to Z, but found -")
  })
}

test "ARIA's own spelling means the same" {
  expect parsed(`Button id="Go" aria-label=Go ARIA-labelledby="a #b" aria-hidden="false"`)
    == parsed(`button #Go "Go" labeledby=a,b`)
}

test "a label is unescaped, and its spaces are collapsed" {
  expect parsed(`text " say \"hé\"\n\t// \\ "`).label == `say "hé" // \`
}

test "a label with nothing to say is no label" {
  expect parsed("button \"{each("", "  ", "\u{a0}", "\u{200b} ")}\"").label is none
}

test "alt is the label of an element that has no other, and is never a state" {
  expect parsed(`img alt=" Our   logo "`) == parsed(`img "Our logo"`)
  expect parsed(each(`img "Own" alt=Alt`, `img alt=Alt "Own"`)) == parsed(`img "Own"`)
  expect parsed(each(`img " " alt=Alt`, `img alt=Alt " "`)) == parsed(`img "Alt"`)
  expect parsed("img alt=\"{each("", " \u{f00d}")}\"") == parsed("img")
}

// This goes by Unicode's own categories, and not by the code's ranges.
test "just spaces and zero-width, control and private-use characters have nothing to say" {
  for code in 0..=0x10ffff {
    c = Char.of(u32(code)) else continue
    says_nothing = c.is_space()
      or unicode.is_default_ignorable(c)
      or unicode.category(c) is :control | :private_use
    expect (code, is_silent("{c}")) == (code, says_nothing)
  }
}

test "any mix of those is no label, and one other character keeps them all" {
  kinds = [" ", "\u{200b}", "\u{0}", "\u{9f}", "\u{f00d}", "\u{f0156}", "\u{10fffd}"]
  for first in kinds {
    for last in kinds {
      expect parsed("img \"{first}{last}\"").label is none
      for other in ["a", "×", "🔍"] {
        label = "{first}{other}{last}"
        expect parsed("img \"{label}\"").label == label.trim()
      }
    }
  }
}
