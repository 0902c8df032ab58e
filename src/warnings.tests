import ./dump { parse_dump }
import ./tree { Tree }

fn warned(text: Str) -> List<Text> {
  dump = parse_dump(text)
  ownership = Ownership(dump)
  warnings = find_warnings(dump, ownership, Names(dump, Tree(ownership)))
  warnings.map(warning => "{dump.elements[warning.element].line}: {warning.message}")
}

test "a reference that leads nowhere, to nothing or to another reference" {
  expect warned("button labelledby=gone,empty,next\ntext #empty\ntext #next \"A\" labelledby=next")
    == [
      "1: labelledby #gone is ignored: no element has that id",
      "1: labelledby #empty supplies no text",
      "1: labelledby #next leads to another labelledby, which isn't followed",
    ]
}

test "an ignored link, a repeated id and an unknown role, in the order of their lines" {
  expect warned("main #a owns=a\nmain #a hidden\nbuton\nbuton hidden labelledby=gone") == [
    "1: owns #a is ignored: it would put an element inside itself",
    "2: #a is already the id of line 1, which references use",
    "3: buton isn't a known role, so it isn't checked for a name",
  ]
}

test "a field that only its children name" {
  expect warned("listbox\n option \"Red\"")
    == ["1: a browser wouldn't name this listbox from its children's text"]
  expect warned("listbox \"Color\"\n option\n  text \"Red\"").is_empty()
}

test "a word that was probably meant as something other than a state" {
  expect warned("button Save hiden disabled controls=x") == [
    "1: save isn't a known attribute, so it's taken as a state",
    "1: hiden isn't a known attribute, so it's taken as a state",
  ]
}

test "a visible for that gives no target, with the first reason that applies" {
  expect warned("text for=gone\nlabel for=gone\nlabel #l for=l\nlabel for=gone hidden") == [
    "1: for #gone is ignored: only a label can have it",
    "2: for #gone is ignored: no element has that id",
    "3: for #l is ignored: a label can't name that role",
  ]
  expect warned("label for=a\nlabel for=b\nmeter #a\nswitch #b hidden").is_empty()
}
