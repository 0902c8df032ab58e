import ./element { parse_element }

fn said(line: Str) -> Text {
  element = parse_element(line, 1)
  announce(element, element.label)
}

test "the name comes first, then the role and the states" {
  expect said(`heading level=2 "A \"b\" \\"`) == `"A \"b\" \\", heading, level 2`
  expect said(`textbox required value=true describedby=hint`) == `textbox, required, value "true"`
}

test "text and plain containers have no role to say" {
  expect said(`text "Hello"`) == `"Hello"`
  expect said("generic") == "(silent generic)"
}

test "a state that's off is only said where a user would hear it" {
  expect said("checkbox checked=false disabled=false") == "checkbox, not checked"
  expect said("button expanded=False pressed=mixed") == "button, collapsed, partly pressed"
}
