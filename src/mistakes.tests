// What each mistake's message is, and which one is reported.
import server/scenarios { run_command }
import ./dump { parse_dump }
import ./helpers { problem, refused, with_tool }

test "each mistake has a message" {
  expect problem(`"Save"`) == "expected a role, such as button"
  expect problem(`button"Save"`) == `expected a space before "Save"`
  expect problem(`button [checked]`) == "expected an attribute, but found [checked]"
  expect problem(`button "Save`) == "a closing quote is missing"
  expect problem(`button "a\q"`) == `a backslash must come before ", \, n or t`
  expect problem(`button "a" label=b`) == "label is given twice"
  expect problem(`button owns`) == "owns needs a value, as in owns=x"
  expect problem(`button owns= a`) == "expected a value after = or #"
  expect problem(`button owns='a'`)
    == "the value of owns begins with a quote, but not a straight double one"
  expect problem(`button id="a b"`) == "expected one id"
  expect problem(`button hidden=maybe`) == "hidden must be true or false"
}

test "a syntax error is reported ahead of a slip, wherever the two are" {
  slip = each("img alt=''", "img level=2,", "- button", "textbox value")
  expect problem("{slip} [checked]") == "expected an attribute, but found [checked]"
  expect parse_dump("{slip}\nbutton \"Go") fails Mistake { line: 2, .. }
  expect parse_dump("main\n{slip}\n{slip}") fails Mistake { line: 2, .. }
}

test "a value that's wrong in another way too gets that message" {
  expect problem("img hidden={each("true,", "'true'")}") == "hidden must be true or false"
  expect problem("img id=a,b,") == "expected one id"
  expect problem("img owns='a',") == "a list of ids can't end in a comma"
  expect problem("img alt=a alt=b,") == "alt is given twice"
}

test "a bare title is reported ahead of earlier slips, but a bare value isn't" with scenarios {
  with_tool(() => {
    expect run_command("", input: "img alt=''\ntextbox \"Email\" value\nbutton title\n")
      == refused("line 3: title needs a value, as in title=x")
    expect run_command("", input: "main\n  heading level=2, value\n  - button\n")
      == refused("line 2: the value of level can't end in a comma unless it's quoted")
  })
}
