// How a label, an alt, a title or a placeholder is made ready for a name.
import unicode

// These words as a name has them, or none if they have nothing to say.
pub fn tidied(text: Str) -> Text? {
  if is_silent(text) { none } else { unicode.words(text).join(" ") }
}

// A screen reader has no word for any of these, so a label of them alone is as good as none.
fn is_silent(text: Str) -> Bool {
  text.chars.all(c => {
    c.is_space() or unicode.is_default_ignorable(c) or is_control_char(c) or is_private_use(c)
  })
}

fn is_control_char(c: Char) -> Bool { c is '\u{0}'..='\u{1f}' | '\u{7f}'..='\u{9f}' }

// Icon fonts put their glyphs here.
fn is_private_use(c: Char) -> Bool {
  c is '\u{e000}'..='\u{f8ff}' | '\u{f0000}'..='\u{ffffd}' | '\u{100000}'..='\u{10fffd}'
}
