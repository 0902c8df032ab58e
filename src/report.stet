// All that the command prints about a dump.
import ./dump { Dump }
import ./names { Names }
import ./ownership { Ownership }
import ./speech { announce }
import ./tree { Tree }

pub type Report { dump: Dump, names: Names, reading_order: List<Size> }

pub fn Report.new(take dump: Dump) -> Report {
  tree = Tree(Ownership(dump))
  names = Names(dump, tree)
  reading_order = tree.reading_order(dump)
  Report { dump, names, reading_order }
}

// Passes the report to `print` a line at a time, since it can be far longer than the dump.
pub fn Report.write<E>(self, print: fn(Str) fails E) fails E {
  print("Transcript ({@reading_order.size})")
  for index in @reading_order {
    name = @names.name(@dump, index)
    print(@row(index, announce(@dump.elements[index], name?.text)))
  }
}

// Puts an element's line number before some text about it.
fn Report.row(self, index: Size, text: Str) -> Text {
  width = "{@dump.elements[@dump.elements.size - 1].line}".size
  number = "{@dump.elements[index].line}".pad_end(width)
  "  line {number}  {printable(text)}"
}

// A dump comes from a stranger's bug report, so it mustn't be able to drive the terminal.
pub fn printable(text: Str) -> Text {
  var safe = ""
  for c in text.chars {
    if c.is_unsafe_to_print() { safe.add("\\u\{{Int(c).hex(4)}}") } else { safe.push_char(c) }
  }

  safe
}
