# Notes

## Open questions about the spec
- **Which format do dumps have?** The spec gives none, so README.md defines one, with ARIA's roles
  and attributes. A browser's or a platform's own dump has to be converted first.
- **May a text field take its name from its children?** The spec says so of every control, but
  browsers don't do it for a textbox, a listbox, a slider and the like. We follow the spec, and warn,
  so that a control that's unnamed in a browser doesn't pass in silence.
- **Do label references chain?** The spec doesn't say. As in ARIA, they don't: a referenced element
  supplies its own label or its children's text, and never what it refers to in turn.

## Rules that must always hold
1. Every visible element is read exactly once, whatever the ownership links say.
2. A hidden element, or one that's written inside it, is never read, but it can still supply a
   referenced label.
3. A referenced label beats a control's own label, which beats its children's text.
4. No dump makes the command hang, however its references circle.
5. Every visible control with nothing to say is listed as unnamed, and nothing else is.
6. Each part of a name is traced to the line that it came from.
