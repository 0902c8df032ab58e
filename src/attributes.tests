// How an attribute may be written.
import server/scenarios { run_command }
import ./element { Element }
import ./helpers { keys_with_words, parsed, printed, problem, refused, with_tool }

test "an attribute that can name an element needs a value" {
  key = each("alt", "for", "label", "labelledby", "placeholder", "title")
  expect problem("img {key} hidden") == "{key} needs a value, as in {key}=x"
}

test "a bare state is refused if it holds words, and otherwise puts no words in the report" {
  rest = each("", " hidden")
  for key in AttributeKind.all.flat_map(kind => kind.keys.words().list()) {
    is_state = key is not "id" | "for" | "labelledby" | "owns" | "label" | "alt" | "hidden"
    if not is_state { continue }
    for written in ["{key}", "ARIA-{key.upper_ascii()}"] {
      dump = "slider {written}{rest}"
      outcome = printed(dump) catch e { e.message }
      if keys_with_words.words().has(key) {
        expect outcome == "{key} needs a value, as in {key}=x"
      } else {
        expect outcome.starts_with("Transcript") and not outcome.contains(`"`)
      }
    }
  }
}

test "a bare value isn't read as the word true" with scenarios {
  with_tool(() => {
    expect run_command("", input: "form\n  textbox \"Email\" value\n")
      == refused("line 2: value needs a value, as in value=x")
  })
}

test "a bare alt, or a for with two ids, refuses the dump" with scenarios {
  with_tool(() => {
    expect run_command("", input: "link\n  img alt\n")
      == refused("line 2: alt needs a value, as in alt=x")
    expect run_command("", input: "label \"Name\" for=\"first last\"\ntextbox #first\n")
      == refused("line 1: expected one id")
  })
}

test "for takes exactly one id, and is never a state" {
  expect parsed("label for={each("a", "#a", `" a "`)}")
    == Element { line: 1, role: "label", label_for: "a" }
  expect problem("label for={each(`"first last"`, "a,b", `""`)}") == "expected one id"
}

fn ids_in(text: Str) -> List<Text> {
  element = parsed(text)
  element.labelled_by + element.owns
}

test "a list with a comma in it keeps all of its ids, or is refused" {
  key = each("labelledby", "labeledby", "ARIA-LabelledBy", "owns", "aria-owns")
  for comma in [",", ",,", ", ", " ,", " , ", ",, ", ",\t", ",\u{a0}"] {
    for last in ["b", "#b", "description", "hidden"] {
      ids: List<Text> = ["a", last.trim_prefix("#")]
      expect ids_in("group {key}=\"a{comma}{last}\"") == ids
      if comma is "," | ",," {
        expect ids_in("group {key}=a{comma}{last}") == ids
      } else {
        expect ids_in("group {key}=a{comma}{last}") fails Mistake { .. }
      }
    }
  }
}

test "an unquoted list of ids is refused for ending in a comma, whatever follows it" {
  list = each(",", "a,", "a,#b,")
  for rest in ["", " ", " // why", ` "Label"`, " level=2"] {
    for key in ["labelledby", "owns"] {
      expect problem("group {key}={list}{rest}") == "a list of ids can't end in a comma"
      expect problem("group {key}=\"{list}\"{rest}") == "no problem"
    }
  }
}

test "a space after a comma doesn't drop an id from a list" with scenarios {
  with_tool(() => {
    dump = """
      text #name "Name"
      textbox labelledby=name, description
      text #description "as on passport"
      """

    message = "a list of ids can't end in a comma"
    expect run_command("", input: dump) == refused("line 2: {message}")
    expect run_command("", input: "button #a \"Go\"\nmain\n  group hidden aria-owns=a,\n")
      == refused("line 3: {message}")
  })
}

// One of each kind: a name, words, an id, a list of ids, a setting, a number and an unknown one.
const sample_keys = "label alt title value id for describedby checked level other"

test "just the unquoted values that begin with a quote or end in a comma are refused" {
  quotes = ["'", "‘", "’", "“", "”"]
  marks = quotes[..] + [",", ".", "«", "a", ""]
  (start, rest) = each(("img ", ""), ("img hidden ARIA-", " busy"), ("img ", " // why"))
  for key in sample_keys.words() {
    for first in marks {
      for last in marks {
        value = "{first}x'y{last}"
        expect problem("{start}{key}=\"{value}\"{rest}") == "no problem"
        expect problem("{start}{key}={value}{rest}")
          == if quotes.has(first) {
            "the value of {key} begins with a quote, but not a straight double one"
          } else if last == "," {
            "the value of {key} can't end in a comma unless it's quoted"
          } else {
            "no problem"
          }
      }
    }
  }
}

test "stray punctuation doesn't become part of a value" with scenarios {
  dump = """
    text #hint "Work address"
    text #invalid "Not an address"
    textbox "Email" describedby=hint, invalid
    """

  with_tool(() => {
    expect run_command("", input: "link\n  img alt=''\n")
      == refused("line 2: the value of alt begins with a quote, but not a straight double one")
    expect run_command("", input: dump)
      == refused("line 3: the value of describedby can't end in a comma unless it's quoted")
  })
}

test "an id after # may have stray punctuation, since it isn't after =" {
  expect parsed("group #x, busy").id == "x" and parsed("group #'x'").id == "'x'"
}
