// How the report says where a part of a name came from.
import ./dump { Dump }
import ./names { words_of }
import ./phrases { Piece }
import ./speech { quoted }

// For example, `"Home" is the title of img on line 5, inside label on line 4`.
pub fn trace_of(dump: Dump, piece: Piece) -> Text {
  words = words_of(dump, piece)
  var text = "{quoted(words.text)} is "
  if words.source != :own_label { text.add("the {words.source.description} of ") }
  text.add(locate(dump, piece.element))
  if piece.through is some(target) and target != piece.element {
    text.add(", inside {locate(dump, target)}")
  }

  text
}

fn locate(dump: Dump, index: Size) -> Text {
  element = dump.elements[index]
  hidden: Str = if dump.is_hidden[index] { "hidden " } else { "" }
  "{hidden}{element.role_and_id()} on line {element.line}"
}
