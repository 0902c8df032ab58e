// A dump as it's written: its elements in order, and which is indented under which.
import unicode
import ./element { Element, SyntaxError, parse_element }

// Other modules refer to an element by its index in `elements`.
pub type Dump {
  pub readonly elements: List<Element> = [],
  pub readonly parents: List<Size?> = [],
  pub readonly is_hidden: List<Bool> = [],
  index_by_id: Map<Text, Size> = Map(),
}
  claim @parents.size == @elements.size and @is_hidden.size == @elements.size
  claim every _, index in @index_by_id { index < @elements.size }
  claim every index, parent in @parents {
    if parent is some(above) { above < index }
  }
  // An element is hidden exactly if it says so, or is written inside one that's hidden.
  claim every index, parent in @parents {
    @is_hidden[index]
      == (@elements[index].is_marked_hidden or (parent is some(above) and @is_hidden[above]))
  }

// Returns the first element that has this id.
pub fn Dump.find(self, id: Str) -> Size? {
  claim if result is some(index) { index < @elements.size }

  @index_by_id.get(id)
}

fn Dump.add(edit self, take element: Element, parent: Size?) {
  require if parent is some(above) { above < @elements.size }

  if element.id is some(id) and not @index_by_id.has(id) { @index_by_id[id] = @elements.size }
  @is_hidden.push(element.is_marked_hidden or (parent is some(above) and @is_hidden[above]))
  @parents.push(parent)
  @elements.push(element)
}

// An element that later lines may still be indented under.
type Open { index: Size, indent: Str }

pub fn parse_dump(text: Str) -> Dump {
  claim terminates

  var dump = Dump {}, open = List<Open>()
  for at, whole_line in text.trim_prefix("\u{feff}").lines() {
    // Any kind of space indents, since a dump that's copied from a web page has no-break spaces.
    (indent, content) = unicode.split_prefix_where(whole_line, c => c.is_space())
    if content.is_empty() or content.starts_with("//") { continue }

    line = at + 1
    close_down_to_parent(edit open, indent, line)
    index = dump.elements.size
    dump.add(parse_element(content, line), open.last()?.index)
    open.push(Open { index, indent })
  }

  dump
}

// A line either extends the indentation of the one above, or repeats that of an open element.
// Anything else would leave its parent to a guess.
fn close_down_to_parent(edit open: List<Open>, indent: Str, line: Int) {
  above = open.last() else return
  if indent.size > above.indent.size and indent.starts_with(above.indent) { return }

  sibling = open.find_last_where(each => each.indent == indent)
    else fail SyntaxError { line, message: "the indentation doesn't line up with the lines above" }
  open.truncate(sibling)
}
