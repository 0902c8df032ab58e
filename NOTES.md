# Notes

## Open questions about the spec
None.

## Rules that must always hold
1. Every visible element is read exactly once, whatever the ownership links say.
2. A hidden element, or one that's written inside it, is never read, but it can still supply a
   referenced label or a label element's words.
3. A referenced label beats a control's own label, which beats its children's text.
4. No dump makes the command hang, however its references circle.
5. A visible control is listed as unnamed exactly when no source names it, and nothing else is.
6. Each part of a name is traced to the line that it came from.
7. A text that's shown as read with line N is inside that element, and every part of its name
   is in the name that line N shows.
8. Every visible element has exactly one line in the transcript.
9. A name whose source is `label element` never has a part from inside the element that it names.
10. A name is only shortened under `--max-words N`. It then shows exactly the first N words of the
    whole name, and its count is exactly the rest.
11. For any N that's accepted, the name sources, the unnamed controls, the warnings and the exit code
    are as they are without `--max-words`.
12. Words in a popup or a nested tree item reach the name of something around it only through a
    reference or a label element that leads straight into it.
13. Every visible element's spoken states are on its line of the transcript.

## Other rules
- Dumps have the format that README.md defines. A browser's or a platform's own dump has to be
  converted first.
- A field, such as a textbox, a listbox or a slider, is named by its children if no other source
  names it. It then gets a warning, since a browser wouldn't name it so.
- Label references don't chain: a referenced element supplies its own label, else what its children
  supply, else its title, and never what it refers to in turn. That gets a warning if the referenced
  element itself has a labelledby, but not if only something inside it does.
- A label element supplies what it would to a reference, as if its target and all that's inside the
  target weren't there. So its own labelledby isn't followed, a label inside its target supplies
  nothing, even from a popup, and a wrapper that holds only the target supplies its title.
- A reference straight to a popup or a subtree still leaves out the ones inside it, so a tree that
  holds only treeitems supplies nothing.
- A `for` that leads to a hidden control has a target, so it gets no warning. A hidden label without
  `for` has no target, since nothing inside it is visible.
- `alt` is the own label of an element whose label is missing or has nothing to say.
- A title or a placeholder is only left out of the states if it's the source that's reported. It's
  still a state if its words reach the name another way, as when an element refers to itself.
- On one line, a warning about the name's source comes before those about labelledby, for and owns,
  which are in that order.
- Ownership links are followed in the order that they're written. One is ignored if its target is
  missing or already owned, if either end is hidden, or if it would put an element inside itself.
- An owned element adds its text to its owner's name, and not to its written parent's.
- If an id is repeated, references go to the first element that has it.
- Hidden text only counts inside a referenced element or a label element that's hidden itself.
- A child adds its own name to its parent's text, from any source. A container adds its title only
  if its children add nothing.
- Besides controls, only text, headings, cells, headers and tooltips are named by their children.
- An element may refer to itself, and supplies what it would to any other reference.
- No element is heard twice in one name. The parts of a name are joined by single spaces.
- Runs of spaces in a label become one.
- Values and descriptions never become part of a name, and only a field's placeholder does.
- A text can be read with a line wherever that line's name came from. What's around it is judged
  after ownership links are followed.
- A dialog, group or other container is read through, so a text inside it that labels it is still
  read in full. An image or an unknown role counts as a container.
- A text that's shown as read with another line shows no name, so nothing is read with it in turn.
- A text that has both its own words and a labelledby is judged by its name, like any other.
- A shortened name only shows the parts that it has every word of. A text with any other part is read
  with a line further out that shows them all, or else shows its whole name.
- For `--max-words`, any Unicode space separates words, even a no-break or an ideographic one. An
  icon font's glyph or a zero-width character that stands between spaces is a word.
- If `--max-words` is repeated, the last one counts, and each has to have a valid N.
- An element with nothing to say is shown as `(silent …)`.
- Plain text isn't listed as its own name's source.
- A state that's false is silent, apart from checked, pressed, selected and expanded. References
  other than labelledby, for and owns, such as describedby, are accepted and have no effect.
- An attribute that holds words is read as it's written, quoted and escaped, even if it's empty,
  "true", "false" or "mixed". Those are value, title, placeholder, description, valuetext,
  roledescription, keyshortcuts, braillelabel, brailleroledescription, colindextext and rowindextext.
- A syntax error, an attribute that's given twice or indentation that doesn't line up refuses the
  whole dump, with the line's number. An empty dump gives an empty report.
- Only a dump's first mistake is reported, and a slip only if it has no other. A slip is a role that
  begins with a digit, `-` or `_`; a stray quote or comma in an unquoted value, apart from a comma
  that ends a labelledby or an owns; or a bare attribute that holds words but can't name an element.
- An id that's written with `#` isn't checked for stray punctuation, so `#a,` is the id `a`.
- Lines end with LF or CR LF. Any other line break, such as a lone CR or U+2028, refuses the dump if
  it's in an element's indentation, between the parts of a line or in the middle of a comment.
- Control characters and direction marks are printed as `\u{…}`.
