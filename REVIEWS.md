# Reviews

## 2027-01-08, at e7df6b9
Two bugs were found, both in the transcript's states. Neither changes a name or the exit code.

### Bugs
**1. A text that's read with another line loses its title and other states, with no warning.**

    link
      text "WHO" title="World Health Organization"

- Right answer: the transcript has the title. NOTES.md says that a title "is only left out of the
  states if it's the source that's reported", and rule 7 says that all that such a text would have
  said is shown. Outside the link, this text says `"WHO", title "World Health Organization"`.
- The program prints `"WHO", link` and `(text read with line 1)`. The title is nowhere in the report.
  Both states of `text "42" description="Over budget" invalid` are lost in the same way in a `cell`.

**2. A bare `value` or `description` is read as the word "true", with no warning.**

    textbox "Email" value

- Right answer: an empty value, as this means in HTML, or a refusal, as for a bare `title`. NOTES.md
  says that an attribute that holds words is read as it's written.
- The program prints `"Email", textbox, value "true"`, as if the field held that word. Likewise,
  `textbox labelledby=name description`, a list that lacks its quotes, gets `description "true"`.

### For the owner to decide
Each of these was seen, and follows the rules as they're written, but could mislead a user.
- **A reference lets a field's own content pass for its label.** A `combobox labelledby=g` inside
  `group #g`, with only the options "France" and "Spain", is named "France Spain". A
  `textbox #t labelledby=t` is named by the text in it. Both exit with 0, and without the warning
  that a field gets when it's named by its children. Should they warn?
- **Single quotes are part of a value.** A link that holds only `img alt=''` is named `"''"`, and
  passes with no warning. Should such a value be refused?
- **An unquoted second word can hide a control.** `button title=Show hidden` gives an empty report.
- **A reference inside a referenced element is dropped silently.** If `group #g` holds
  `text "Delete"` and an `img` that's labelled by "report.pdf", `button labelledby=g` is just "Delete".
- **A second control in a label adds all its options.** A label around a checkbox, "Repeat", a
  combobox with options 1 and 2, and "times" names the checkbox "Repeat 1 2 times", even if one is
  selected.
- **Some references have no effect and no warning,** though README.md suggests that all get one: a
  `for` on an empty label or to a hidden control, and a `describedby` whose id is missing.
- **`--max-words` can leave no word to read.** With N = 1, a button named by an icon glyph, a space
  and "Close" shows only the glyph and `(+1 word)`.
- **`--max-words` can lengthen a transcript.** A checkbox's paragraph that's cut from its name comes
  back whole on the next line. This is the open question in NOTES.md.
- **Deep nesting is slow,** as README.md says and the owner has settled: 20,000 nested buttons that
  each hold a reference took 16 seconds.

### What else was tried, with no bug found
- 20,000 random dumps against a new model of the rules, with circles, repeated ids, hidden elements,
  labels, odd spaces, CR LF and `--max-words`. Reports matched up to the warnings, and the option
  changed nothing after the transcript.
- About 30 odd command lines, terminal escapes, byte order marks, UTF-16, a dump cut at every byte, a
  linked file, a report piped back in, a full disk, and closed input and output.
- A dozen large dumps, such as a form of 600,000 elements, a 15 MB label and 200,000 attributes on one
  line. Each took at most 1.2 seconds and 350 MB.
