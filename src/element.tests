import server/scenarios { run_command }
import ./helpers { parsed, problem, refused, with_tool }

test "a line has a role, an id, a label, references and states" {
  expect parsed(`button #save "Save" labelledby=a,b owns=c hidden pressed level=2 // why`)
    == Element {
      line: 1,
      role: "button",
      id: "save",
      label: "Save",
      labelled_by: ["a", "b"],
      owns: ["c"],
      is_marked_hidden: true,
      states: [State { key: "pressed", value: "true" }, State { key: "level", value: "2" }],
    }
}

test "a role can begin with a letter from A to Z, and with nothing else" {
  rest = each("", "button", " button", "-2_b hidden")
  for code in 0..0x3000 {
    c = Char.of(u32(code)) else continue
    if c.is_space() { continue }  // It would be indentation.
    is_letter = "abcdefghijklmnopqrstuvwxyz".contains("{c.lower_ascii()}")
    expect (c, problem("{c}{rest}") == "no problem") == (c, is_letter)
  }
}

test "a bulleted list doesn't pass as having no unnamed control" with scenarios {
  with_tool(() => {
    expect run_command("", input: "- button\n- link\n")
      == refused("line 1: a role must begin with a letter from A to Z, but found -")
  })
}

test "ARIA's own spelling means the same" {
  expect parsed(`Button id="Go" aria-label=Go ARIA-labelledby="a #b" aria-hidden="false"`)
    == parsed(`button #Go "Go" labeledby=a,b`)
}

test "alt is the label of an element that has no other, and is never a state" {
  expect parsed(`img alt=" Our   logo "`) == parsed(`img "Our logo"`)
  expect parsed(each(`img "Own" alt=Alt`, `img alt=Alt "Own"`)) == parsed(`img "Own"`)
  expect parsed(each(`img " " alt=Alt`, `img alt=Alt " "`)) == parsed(`img "Alt"`)
  expect parsed("img alt=\"{each("", " \u{f00d}")}\"") == parsed("img")
}
