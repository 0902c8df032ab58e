# Notes

## Open questions about the spec
None.

## Rules that must always hold
1. Every visible element is read exactly once, whatever the ownership links say.
2. A hidden element, or one that's written inside it, is never read, but it can still supply a
   referenced label or a label element's words.
3. A referenced label beats a control's own label, which beats its children's text.
4. No dump makes the command hang, however its references circle.
5. A visible control is listed as unnamed exactly when no source names it, and nothing else is.
6. Each part of a name is traced to the line that it came from.
7. A text that's shown as read with line N is inside that element, and every part of its name
   is in the name that line N shows.
8. Every visible element has exactly one line in the transcript.
9. A name whose source is `label element` never has a part from inside the element that it names.
10. A name is only shortened under `--max-words N`. It then shows exactly the first N words of the
    whole name, and its count is exactly the rest.
11. For any N that's accepted, the name sources, the unnamed controls, the warnings and the exit code
    are as they are without `--max-words`.
12. Words in a popup or a nested tree item reach the name of something around it only through a
    reference or a label element that leads straight into it.
13. Every visible element's spoken states are on its line of the transcript.

## Other rules
These are the ones that neither SPEC.md nor README.md gives.

### Reading a dump
- A syntax error refuses the whole dump. That includes an attribute that's given twice, and
  indentation that doesn't line up.
- Only one mistake is reported: the first syntax error, or else the first slip. A slip is a role that
  begins with a digit, `-` or `_`; a stray quote or comma in an unquoted value, apart from a comma
  that ends a labelledby or an owns; or a bare attribute that holds words but can't name an element.
- Punctuation in an id that's written with `#` is no slip, and `#a,` is the id `a`.
- Lines end with LF or CR LF. Any other line break, such as a lone CR or U+2028, is a syntax error if
  it's in an element's indentation, between the parts of a line or in the middle of a comment.

### Names
- Names and the transcript go by the tree as it is once ownership links are followed. So an owned
  element adds its words to its owner's name, and not to its written parent's.
- A child adds its own name to its parent's words, from any source. A container with no name, or
  only a title, adds what its children do, and its title only if they add nothing.
- References don't chain. What an element supplies never comes from its own labelledby, or from that
  of anything inside it. So it may refer to itself, and supplies what it would to any other element.
- Hidden text only counts inside a referenced element or a label element that's hidden itself.
- A label inside its own target supplies nothing to it, even from a popup.
- No element is heard twice in one name. A single space stands between its parts, and for each run of
  spaces within one.

### States
- A state that's false is silent, apart from checked, pressed, selected and expanded.
- References other than labelledby, for and owns, such as describedby, are silent and have no effect.
- An attribute that holds words is read as it's written, quoted and escaped, even if it's empty,
  "true", "false" or "mixed". Those are value, title, placeholder, description, valuetext,
  roledescription, keyshortcuts, braillelabel, brailleroledescription, colindextext and rowindextext.
- A title or a placeholder is only left out of the states if it's the source that's reported. It's
  still a state if its words reach the name another way, as when an element refers to itself.

### Shortening
- Any Unicode space separates words, even a no-break or an ideographic one. An icon font's glyph or a
  zero-width character that stands between spaces is a word.
- If `--max-words` is repeated, the last one counts, and each has to have a valid N.

### The report
- An element with nothing to say is shown as `(silent …)`.
- A text that's read with another line shows no name, so nothing is read with it in turn.
- On one line, a warning about the name's source comes before those about labelledby, for and owns,
  which are in that order.
- Control characters and direction marks are printed as `\u{…}`.
