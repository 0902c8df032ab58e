// What in a dump had no effect, or not the effect that its author may expect.
import ./attributes { attribute_kind }
import ./dump { Dump }
import ./element { Element }
import ./names { Names }
import ./ownership { Ownership }
import ./roles { is_labelable, kind_of }

pub data Warning { element: Size, message: Text }

// The warnings are in the order of the dump's lines.
pub fn find_warnings(dump: Dump, ownership: Ownership, names: Names) -> List<Warning> {
  proved require ownership.parents.size == dump.elements.size
  claim every warning in result { warning.element < dump.elements.size }

  var warnings = List<Warning>()
  for index in 0..dump.elements.size {
    for message in element_warnings(dump, names, index) {
      warnings.push(Warning { element: index, message })
    }
  }

  for link in ownership.ignored {
    message = "owns #{link.id} is ignored: {link.refusal.explanation}"
    warnings.push(Warning { element: link.owner, message })
  }

  warnings.sort_by_int(warning => warning.element)
  warnings
}

fn element_warnings(dump: Dump, names: Names, index: Size) -> List<Text> {
  element = dump.elements[index]
  var messages = List<Text>()
  if element.id is some(id) and dump.find(id) is some(first) and first != index {
    messages.push(
      "#{id} is already the id of line {dump.elements[first].line}, which references use"
    )
  }

  // This catches a misspelled `hidden`, and a label or a list of ids that lacks its quotes.
  for state in element.states {
    if attribute_kind(state.key) == :unknown {
      messages.push("{state.key} isn't a known attribute, so it's taken as a state")
    }
  }

  // Nobody hears a hidden element's role or its own name.
  if dump.is_hidden[index] { return messages }

  kind = kind_of(element.role)
  if kind == :unknown {
    messages.push("{element.role} isn't a known role, so it isn't checked for a name")
  }

  if kind.is_control and names.source(index) is some(source) {
    if source is :title | :placeholder {
      messages.push("this {element.role} is named only by its {source.description}")
    } else if source == :children and kind == :field {
      messages.push("a browser wouldn't name this {element.role} from its children's text")
    }
  }

  messages += element.labelled_by.filter_map(id => reference_warning(dump, names, index, id))
  if element.label_for is some(id) and why_for_is_ignored(dump, element, id) is some(reason) {
    messages.push("for #{id} is ignored: {reason}")
  }

  messages
}

fn why_for_is_ignored(dump: Dump, element: Element, id: Str) -> Text? {
  if element.role != "label" { return "only a label can have it" }
  target = dump.find(id) else return "no element has that id"
  if is_labelable(dump.elements[target].role) { none } else { "a label can't name that role" }
}

fn reference_warning(dump: Dump, names: Names, index: Size, id: Str) -> Text? {
  target = dump.find(id) else return "labelledby #{id} is ignored: no element has that id"
  if target != index and not dump.elements[target].labelled_by.is_empty() {
    return "labelledby #{id} leads to another labelledby, which isn't followed"
  }

  if names.supplies_words(target) { none } else { "labelledby #{id} supplies no text" }
}
