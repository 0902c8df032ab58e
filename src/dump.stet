// A dump as it's written: its elements in order, and which is indented under which.
import unicode
import ./element { Element, parse_element, refuse_line_breaks }
import ./mistakes { Mistake, Mistakes }

// Other modules refer to an element by its index in `elements`.
pub type Dump {
  pub readonly elements: List<Element> = [],
  pub readonly parents: List<Size?> = [],
  pub readonly is_hidden: List<Bool> = [],
  index_by_id: Map<Text, Size> = Map(),
}
  claim @parents.size == @elements.size and @is_hidden.size == @elements.size
  claim every id, index in @index_by_id { index < @elements.size and @elements[index].id == id }
  claim every index, element in @elements {
    if element.id is some(id) { @index_by_id.get(id) is some(first) and first <= index }
  }
  // No two elements have the same line number, so a report can use one to point to an element.
  claim every later in 0..@elements.size {
    every earlier in 0..later { @elements[earlier].line < @elements[later].line }
  }
  claim every index, parent in @parents {
    if parent is some(above) { above < index }
  }
  // An element is hidden exactly if it says so, or is written inside one that's hidden.
  claim every index, parent in @parents {
    @is_hidden[index]
      == (@elements[index].is_marked_hidden or (parent is some(above) and @is_hidden[above]))
  }

// Returns the first element that has this id.
pub fn Dump.find(self, id: Str) -> Size? {
  claim if result is some(index) { index < @elements.size and @elements[index].id == id }
  claim every index, element in @elements {
    if element.id == id { result is some(first) and first <= index }
  }

  @index_by_id.get(id)
}

fn Dump.add(edit self, take element: Element, parent: Size?) {
  require if parent is some(above) { above < @elements.size }
  proved require every earlier in @elements { earlier.line < element.line }
  claim @elements == old @elements + [old element]

  if element.id is some(id) and not @index_by_id.has(id) { @index_by_id[id] = @elements.size }
  @is_hidden.push(element.is_marked_hidden or (parent is some(above) and @is_hidden[above]))
  @parents.push(parent)
  @elements.push(element)
}

// An element that later lines may still be indented under.
type Open { index: Size, indent: Str }

pub fn parse_dump(text: Str) -> Dump {
  spec lines = text.trim_prefix("\u{feff}").lines()

  // Each element was read from the line whose number it has.
  claim if succeeds {
    every element in result.elements {
      1 <= element.line <= lines.size
        and parse_element(split_indent(lines[element.line - 1]).1, element.line) returns parsed
        and element == parsed
    }
  }

  // Only blank lines and comments are skipped.
  claim if succeeds {
    every at, whole_line in lines {
      is_skipped(split_indent(whole_line).1) or result.elements.any(each => each.line == at + 1)
    }
  }

  claim terminates
  claim never panics

  var dump = Dump {}, open = List<Open>(), mistakes = Mistakes()
  for at, whole_line in text.trim_prefix("\u{feff}").lines() {
    invariant every element in dump.elements {
      1 <= element.line <= at
        and parse_element(split_indent(lines[element.line - 1]).1, element.line) returns parsed
        and element == parsed
    }

    invariant mistakes.first_slip is not none or every done in 0..at {
      is_skipped(split_indent(lines[done]).1) or dump.elements.any(each => each.line == done + 1)
    }

    invariant mistakes.first_slip is not none
      or every above in open { above.index < dump.elements.size }

    line = at + 1
    (indent, content) = split_indent(whole_line)
    if is_skipped(content) {
      refuse_line_breaks(unicode.trim(content), line)
      continue
    }

    refuse_line_breaks(indent, line)
    close_down_to_parent(edit open, indent, line)
    parent = open.last()?.index
    open.push(Open { index: dump.elements.size, indent })
    element = parse_element(content, line) catch mistake {
      mistakes.add(mistake)
      continue
    }

    // After a slip, the rest is only read to look for a syntax error.
    if mistakes.first_slip is none { dump.add(element, parent) }
  }

  mistakes.finish()
  dump
}

// Any kind of space indents, since a dump that's copied from a web page has no-break spaces.
fn split_indent(line: Str) -> (Str, Str) { unicode.split_prefix_where(line, c => c.is_space()) }

fn is_skipped(content: Str) -> Bool { content.is_empty() or content.starts_with("//") }

// A line either extends the indentation of the one above, or repeats that of an open element.
// Anything else would leave its parent to a guess.
fn close_down_to_parent(edit open: List<Open>, indent: Str, line: Int) {
  above = open.last() else return
  if indent.size > above.indent.size and indent.starts_with(above.indent) { return }

  sibling = open.find_last_where(each => each.indent == indent)
    else fail Mistake { line, message: "the indentation doesn't line up with the lines above" }
  open.truncate(sibling)
}
