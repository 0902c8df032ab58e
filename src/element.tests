import ./dump { parse_dump }

fn parsed(text: Str) -> Element { parse_dump(text).elements[0] }

fn problem(text: Str) -> Text {
  _ = parsed(text) catch e { return e.message }
  "no problem"
}

test "a line has a role, an id, a label, references and states" {
  expect parsed(`button #save "Save" labelledby=a,b owns=c hidden pressed level=2 // why`)
    == Element {
      line: 1,
      role: "button",
      id: "save",
      label: "Save",
      labelled_by: ["a", "b"],
      owns: ["c"],
      is_marked_hidden: true,
      states: [State { key: "pressed", value: "true" }, State { key: "level", value: "2" }],
    }
}

test "a role can begin with a letter from A to Z, and with nothing else" {
  rest = each("", "button", " button", "-2_b hidden")
  for code in 0..0x3000 {
    c = Char.of(u32(code)) else continue
    if c.is_space() { continue }  // It would be indentation.
    is_letter = "abcdefghijklmnopqrstuvwxyz".contains("{c.lower_ascii()}")
    expect (c, problem("{c}{rest}") == "no problem") == (c, is_letter)
  }
}

test "ARIA's own spelling means the same" {
  expect parsed(`Button id="Go" aria-label=Go ARIA-labelledby="a #b" aria-hidden="false"`)
    == parsed(`button #Go "Go" labeledby=a,b`)
}

fn ids_in(text: Str) -> List<Text> {
  element = parsed(text)
  element.labelled_by + element.owns
}

test "a list with a comma in it keeps all of its ids, or is refused" {
  key = each("labelledby", "labeledby", "ARIA-LabelledBy", "owns", "aria-owns")
  for comma in [",", ",,", ", ", " ,", " , ", ",, ", ",\t", ",\u{a0}"] {
    for last in ["b", "#b", "description", "hidden"] {
      ids: List<Text> = ["a", last.trim_prefix("#")]
      expect ids_in("group {key}=\"a{comma}{last}\"") == ids
      if comma is "," | ",," {
        expect ids_in("group {key}=a{comma}{last}") == ids
      } else {
        expect ids_in("group {key}=a{comma}{last}") fails Mistake { .. }
      }
    }
  }
}

test "an unquoted list of ids is refused for ending in a comma, whatever follows it" {
  list = each(",", "a,", "a,#b,")
  for rest in ["", " ", " // why", ` "Label"`, " level=2"] {
    for key in ["labelledby", "owns"] {
      expect problem("group {key}={list}{rest}") == "a list of ids can't end in a comma"
      expect problem("group {key}=\"{list}\"{rest}") == "no problem"
    }
  }
}

// One of each kind: a name, words, an id, a list of ids, a setting, a number and an unknown one.
const sample_keys = "label alt title value id for describedby checked level other"

test "just the unquoted values that begin with a quote or end in a comma are refused" {
  quotes = ["'", "‘", "’", "“", "”"]
  marks = quotes[..] + [",", ".", "«", "a", ""]
  (start, rest) = each(("img ", ""), ("img hidden ARIA-", " busy"), ("img ", " // why"))
  for key in sample_keys.words() {
    for first in marks {
      for last in marks {
        value = "{first}x'y{last}"
        expect problem("{start}{key}=\"{value}\"{rest}") == "no problem"
        expect problem("{start}{key}={value}{rest}")
          == if quotes.has(first) {
            "the value of {key} begins with a quote, but not a straight double one"
          } else if last == "," {
            "the value of {key} can't end in a comma unless it's quoted"
          } else {
            "no problem"
          }
      }
    }
  }
}

test "an id after # may have stray punctuation, since it isn't after =" {
  expect parsed("group #x, busy").id == "x" and parsed("group #'x'").id == "'x'"
}

test "a syntax error is reported ahead of a slip, wherever the two are" {
  slip = each("img alt=''", "img level=2,", "- button", "textbox value")
  expect problem("{slip} [checked]") == "expected an attribute, but found [checked]"
  expect parse_dump("{slip}\nbutton \"Go") fails Mistake { line: 2, .. }
  expect parse_dump("main\n{slip}\n{slip}") fails Mistake { line: 2, .. }
}

test "a value that's wrong in another way too gets that message" {
  expect problem("img hidden={each("true,", "'true'")}") == "hidden must be true or false"
  expect problem("img id=a,b,") == "expected one id"
  expect problem("img owns='a',") == "a list of ids can't end in a comma"
  expect problem("img alt=a alt=b,") == "alt is given twice"
}

test "a label is unescaped, and its spaces are collapsed" {
  expect parsed(`text " say \"hé\"\n\t// \\ "`).label == `say "hé" // \`
}

test "a label with nothing to say is no label" {
  expect parsed("button \"{each("", "  ", "\u{a0}", "\u{200b} ")}\"").label is none
}

test "alt is the label of an element that has no other, and is never a state" {
  expect parsed(`img alt=" Our   logo "`) == parsed(`img "Our logo"`)
  expect parsed(each(`img "Own" alt=Alt`, `img alt=Alt "Own"`)) == parsed(`img "Own"`)
  expect parsed(each(`img " " alt=Alt`, `img alt=Alt " "`)) == parsed(`img "Alt"`)
  expect parsed("img alt=\"{each("", " \u{f00d}")}\"") == parsed("img")
}

test "an attribute that can name an element needs a value" {
  key = each("alt", "for", "label", "labelledby", "placeholder", "title")
  expect problem("img {key} hidden") == "{key} needs a value, as in {key}=x"
}

test "for takes exactly one id, and is never a state" {
  expect parsed("label for={each("a", "#a", `" a "`)}")
    == Element { line: 1, role: "label", label_for: "a" }
  expect problem("label for={each(`"first last"`, "a,b", `""`)}") == "expected one id"
}

// This goes by Unicode's own categories, and not by the code's ranges.
test "just spaces and zero-width, control and private-use characters have nothing to say" {
  for code in 0..=0x10ffff {
    c = Char.of(u32(code)) else continue
    says_nothing = c.is_space()
      or unicode.is_default_ignorable(c)
      or unicode.category(c) is :control | :private_use
    expect (code, is_silent("{c}")) == (code, says_nothing)
  }
}

test "any mix of those is no label, and one other character keeps them all" {
  kinds = [" ", "\u{200b}", "\u{0}", "\u{9f}", "\u{f00d}", "\u{f0156}", "\u{10fffd}"]
  for first in kinds {
    for last in kinds {
      expect parsed("img \"{first}{last}\"").label is none
      for other in ["a", "×", "🔍"] {
        label = "{first}{other}{last}"
        expect parsed("img \"{label}\"").label == label.trim()
      }
    }
  }
}

test "each mistake has a message" {
  expect problem(`"Save"`) == "expected a role, such as button"
  expect problem(`button"Save"`) == `expected a space before "Save"`
  expect problem(`button [checked]`) == "expected an attribute, but found [checked]"
  expect problem(`button "Save`) == "a closing quote is missing"
  expect problem(`button "a\q"`) == `a backslash must come before ", \, n or t`
  expect problem(`button "a" label=b`) == "label is given twice"
  expect problem(`button owns`) == "owns needs a value, as in owns=x"
  expect problem(`button owns= a`) == "expected a value after = or #"
  expect problem(`button owns='a'`)
    == "the value of owns begins with a quote, but not a straight double one"
  expect problem(`button id="a b"`) == "expected one id"
  expect problem(`button hidden=maybe`) == "hidden must be true or false"
}
