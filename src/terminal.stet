// Makes text from a dump safe to print.

// Every line of a report goes through this, so nothing in a dump can split one.
pub fn with_line_feed(line: Str) -> Text {
  proved require not line.has('\n')

  "{line}\n"
}

// A dump comes from a stranger's bug report, so it mustn't be able to drive the terminal.
pub fn printable(text: Str) -> Text {
  claim not result.has('\n')

  var safe = ""
  for c in text.chars {
    if c.is_unsafe_to_print() { safe.add("\\u\{{Int(c).hex(4)}}") } else { safe.push_char(c) }
  }

  safe
}
