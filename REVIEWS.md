# Reviews

## 2027-01-08, at e7df6b9
Two bugs were found, both in the transcript's states. Neither changes a name or the exit code.

### Bugs
**1. A text that's read with another line loses its title and other states, with no warning.**

    link
      text "WHO" title="World Health Organization"

- Right answer: the transcript has the title. NOTES.md says that a title "is only left out of the
  states if it's the source that's reported", and rule 7 says that all that such a text would have
  said is shown. Outside the link, this text says `"WHO", title "World Health Organization"`.
- The program prints `"WHO", link` and `(text read with line 1)`. The title is nowhere in the report.
  Both states of `text "42" description="Over budget" invalid` are lost in the same way in a `cell`.

**2. A bare `value` or `description` is read as the word "true", with no warning.**

    textbox "Email" value

- Right answer: an empty value, as this means in HTML, or a refusal, as for a bare `title`. NOTES.md
  says that an attribute that holds words is read as it's written.
- The program prints `"Email", textbox, value "true"`, as if the field held that word. Likewise,
  `textbox labelledby=name description`, a list that lacks its quotes, gets `description "true"`.

### For the owner to decide
Each of these was seen, and follows the rules as they're written, but could mislead a user.
- **A reference lets a field's own content pass for its label.** A `combobox labelledby=g` inside
  `group #g`, with only the options "France" and "Spain", is named "France Spain". A
  `textbox #t labelledby=t` is named by the text in it. Both exit with 0, and without the warning
  that a field gets when it's named by its children. Should they warn?
- **Single quotes are part of a value.** A link that holds only `img alt=''` is named `"''"`, and
  passes with no warning. Should such a value be refused?
- **An unquoted second word can hide a control.** `button title=Show hidden` gives an empty report.
- **A reference inside a referenced element is dropped silently.** If `group #g` holds
  `text "Delete"` and an `img` that's labelled by "report.pdf", `button labelledby=g` is just "Delete".
- **A second control in a label adds all its options.** A label around a checkbox, "Repeat", a
  combobox with options 1 and 2, and "times" names the checkbox "Repeat 1 2 times", even if one is
  selected.
- **Some references have no effect and no warning,** though README.md suggests that all get one: a
  `for` on an empty label or to a hidden control, and a `describedby` whose id is missing.
- **`--max-words` can leave no word to read.** With N = 1, a button named by an icon glyph, a space
  and "Close" shows only the glyph and `(+1 word)`.
- **`--max-words` can lengthen a transcript.** A checkbox's paragraph that's cut from its name comes
  back whole on the next line. This is the open question in NOTES.md.
- **Deep nesting is slow,** as README.md says and the owner has settled: 20,000 nested buttons that
  each hold a reference took 16 seconds.

### What else was tried, with no bug found
- 20,000 random dumps against a new model of the rules, with circles, repeated ids, hidden elements,
  labels, odd spaces, CR LF and `--max-words`. Reports matched up to the warnings, and the option
  changed nothing after the transcript.
- About 30 odd command lines, terminal escapes, byte order marks, UTF-16, a dump cut at every byte, a
  linked file, a report piped back in, a full disk, and closed input and output.
- A dozen large dumps, such as a form of 600,000 elements, a 15 MB label and 200,000 attributes on one
  line. Each took at most 1.2 seconds and 350 MB.

## 2027-01-08, a second review, at b0b1067
No new bug was found. The two above are still there. This review looked at what the first one left
out: the warnings, damaged and pasted dumps, common widgets, and other kinds of input and output.

### For the owner to decide
Each of these was seen, and follows the rules as they're written, but could mislead a user. They're
given worst first.

**A popup or a subtree can name a control that has no words of its own.**

    button owns=m
      img
    menu #m
      menuitem "Cut"
      menuitem "Copy"

This icon-only button is named "Cut Copy", and passes with exit code 0 and no warning. Likewise, an
icon-only `treeitem` is named "a.txt b.txt" by the `group` of items under it, and one with the text
"Docs" is read as "Docs a.txt b.txt". Should a menu or a group of items be left out of such a name,
or get a warning?

- **A space after a comma still turns an id into a state, in the other lists of ids.**
  `textbox "Email" describedby=hint, invalid` says `"Email", textbox, invalid`, with no warning, even
  if `#invalid` is an element's id. Should it be refused, as it is for labelledby and owns?
- **A state's value isn't checked.** `checkbox "News" checked=false, required` says
  `checked false,, required`, and not `not checked`. `checked="false, disabled"` prints what looks like
  a second state. Neither gets a warning. Should a value that a state can't have get one?
- **A dump in which no control is recognized exits with 0.** `- button` and `- link`, pasted as a
  bulleted list, are two elements with the role `-`. They get warnings, but a script sees a pass.
  Empty input, as from a converter that has failed, passes with no warning at all.
- **More values pass for a name with no warning.** A link that holds only `img alt=“”`, with the curly
  quotes that an editor puts in, is named by those quotes. A button whose only text is U+FFFC, which
  stands for an embedded object, is named too, as is one labelled with the blank braille cell U+2800.
- **A label element's own labelledby is dropped with no warning,** though a referenced element's gets
  one. If `label for=a labelledby=t` holds the text "*", and `#t` is "Email", the label is read as
  "Email" and its textbox is named "*".
- **Being named only by a title doesn't always get the warning** that README.md describes. There's none
  for `button #b labelledby=b title="Close"`, or for a link that holds only `img title="Home"`.
- **Some dumps that are true to their HTML get a false alarm.** `button value="Submit"`, as for a submit
  input, is listed as unnamed. `required aria-required=true` refuses the dump, as given twice.

### What was tried, with no bug found
- 50,000 random dumps against a new model that reads the raw text and writes the whole report, with
  its states and warnings, with and without `--max-words`. Two thirds had stray quotes, line breaks or
  other damage put in, and about half were refused. Every report, exit code and refused line's number
  matched. The model was written after reading the code, so the two could share a misreading.
- Every Unicode character but the line feed, the quote and the backslash, inside a label and a value,
  for how it's printed and whether it separates words.
- About 50 dumps by hand, such as mixed indentation, comments that touch a value and ids with `#` in
  them, and about 25 command lines. The answers were also checked against the earlier tickets.
- A named pipe, a terminal, slow non-blocking pipes, a file name that isn't UTF-8, a folder, a report
  appended to its own dump, and a signal while reading.
- 20 large dumps of other shapes, such as a grid of 200,000 cells, a tree of 87,000 items and 1,000
  unclosed labels. Each took at most 1.3 seconds and 370 MB, apart from one of 5 million elements,
  which took 5.5 seconds and 2.1 GB. A control after 4 GB of comments was found, on the right line.
