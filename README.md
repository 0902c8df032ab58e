# axread

Reads an indented dump of an accessibility tree, and prints what a screen reader would encounter,
where each name came from, and which controls have no name.

    stet build -o tmp/axread
    tmp/axread examples/sign-in.txt
    tmp/axread --max-words 3 examples/sign-in.txt
    echo 'button "Save" disabled' | tmp/axread

It exits with 0 if every visible control has a name, 1 if one doesn't, 2 if the dump can't be read,
and 3 if output was lost. If its reader goes away, as `head` does, it stops quietly with 141. This
dump, examples/sign-in.txt:

```
dialog labelledby=title modal owns=help
  heading #title level=2
    text "Sign in"
  textbox "mail" labelledby=email required
  label #email hidden
    text "Email address"
  checkbox "Remember me" checked=false
  button #close
    img "Cross" hidden
contentinfo
  link #help
    text "Get help"
```

gives this report:

```
Transcript (9)
  line 1   "Sign in", dialog, modal
  line 2   "Sign in", heading, level 2
  line 3   (text read with line 2)
  line 4   "Email address", textbox, required
  line 7   "Remember me", checkbox, not checked
  line 8   (unnamed), button
  line 11  "Get help", link
  line 12  (text read with line 11)
  line 10  contentinfo

Name sources (5)
  line 1   dialog: "Sign in" from referenced label
    - "Sign in" is text on line 3, inside heading #title on line 2
  line 2   heading #title: "Sign in" from children's text
    - "Sign in" is text on line 3
  line 4   textbox: "Email address" from referenced label
    - "Email address" is hidden text on line 6, inside hidden label #email on line 5
  line 7   checkbox: "Remember me" from own label
  line 11  link #help: "Get help" from children's text
    - "Get help" is text on line 12

Unnamed controls (1)
  line 8   button #close
```

A last section lists any warnings, which don't change the exit code. Any element gets one for a
repeated id, an unknown attribute or an `owns` link that's ignored. A visible one also does if:
- Its role is unknown.
- It's a control whose name's source is `title` or `placeholder`, or a field whose name's source is
  `children's text`.
- An id in its labelledby is missing, supplies no text, or is that of another element with a
  labelledby.
- It has a `for` and isn't a label, or the id is missing, or a label can't name that element's role.

Nothing else gets a warning. These limits can mislead:
- A space ends an unquoted value, so `title=Show hidden` hides its element.
- A reference to a field, or to something around it, can name it by its own content, with no warning.
- A value never names a button.
- A dump with no controls, even an empty one, exits with 0.

## The dump
A dump is UTF-8, with one element on each line, indented under its parent by spaces or tabs. Blank
lines are skipped, and `//` starts a comment where a role or an attribute could. A line has an ARIA
role, or `text` for plain text, and then any of these:

| Write | For |
|-|-|
| `#save` or `id=save` | Its id |
| `"Save"` or `label="Save"` | Its own label, or a text's words. The escapes are `\"`, `\\`, `\n` and `\t` |
| `alt="Home"` | Its own label, if it has no other |
| `title="Close"`, `placeholder="Search"` | Words that may name it, and are otherwise read as a state |
| `for=email` | On a `label`, the one element that it names |
| `labelledby=a,b` or `labelledby="a b"` | The elements that label it |
| `owns=a,b` | Elements to read after its own children, and not where they're written |
| `hidden` | Hiding it, and all that's indented under it |
| `disabled`, `checked=false`, `level=2`, `value="x"` | States, which are read after the role |

Roles and attributes can be in either case, and an attribute can start with `aria-`. Ids have to
match exactly. A dump is refused, with the line's number, if any element, even a hidden one, has:
- A role that doesn't begin with a letter from A to Z, as in `- button`.
- A value after `=` that isn't in straight double quotes, and begins with one of `' ‘ ’ “ ”` or ends in
  a comma, as in `alt=''` or `describedby=a, b`. `title=Don't` and `value=1,000` are accepted.
- A bare `id`, `for`, `labelledby` or `owns`, or a bare attribute that holds words, such as `label`,
  `alt`, `title`, `placeholder`, `value` or `description`.

The controls are button, checkbox, combobox, link, listbox, menuitem, menuitemcheckbox,
menuitemradio, option, radio, searchbox, slider, spinbutton, switch, tab, textbox and treeitem. Of
those, the fields are combobox, listbox, searchbox, slider, spinbutton and textbox. Any other role
is a container, even `img` or an unknown one, apart from text, heading, cell, gridcell, columnheader,
rowheader and tooltip.

## Names
A name comes from the first of these sources that has something to say:

| Source | Its words |
|-|-|
| `referenced label` | What the elements in its labelledby supply |
| `own label` | Its label, or else its alt |
| `label element` | What the labels that have it as their target supply, in line order |
| `children's text` | Its children's names. A container skips this source |
| `title` | Its title |

For a field, the order after `label element` is `title`, `placeholder` and `children's text`.

A referenced element, even a hidden one, supplies its own label, else what its children supply, else
its title. It never supplies its placeholder or its label elements.

A `label` can name a field, button, checkbox, meter, progressbar, radio or switch. With `for`, its
target is the element with that id, if that has such a role. Without it, its target is the first
visible element inside it that has one, once ownership links are followed. A label supplies what it
would to a reference, as if its target and all that's inside the target weren't there.

A popup or a subtree adds nothing to its parent's words, neither its own name nor anything inside it.
Those are a menu, listbox, tree, grid, dialog or treeitem, and a group whose parent is a treeitem once
ownership links are followed. This holds at any depth, for children's text and for what a referenced
element or a label supplies. Such an element is still read, can have a name, and can be or hold a
label's target. A reference straight to it, or to something inside it, supplies words, as does a
label inside it.

Each part of a name is traced, unless the name is the element's own label, title or placeholder:

```
line 3  textbox #email: "Email" from label element
  - "Email" is text on line 2, inside label on line 1
line 4  link: "Home" from children's text
  - "Home" is the title of img on line 5
```

A label of only spaces and zero-width, control or private-use characters, such as an icon font's
glyphs, is no label. A label with any other character, even "×" or an emoji, is kept, glyphs and all.
The same goes for an alt, a title or a placeholder in a name.

A text isn't read again if every part of its name is in the name shown by one control, heading, cell,
header, tooltip or text around it. It's shown as `(text read with line N)`, for the nearest of those.
Parts are compared by the line that they come from, and not by their spelling. Any other text shows
its whole name, or is silent if it has none. A dialog, a group or another container is read through,
even the text that labels it.

States never decide whether a text is read with a line. They follow just as they would its name:

```
line 1  "WHO", link
line 2  (text read with line 1), title "World Health Organization"
```

NOTES.md has the finer rules.

## Shortening long names
With `--max-words N`, a name of more than N words shows only its first N in the transcript, and then
a count of the words left out:

```
line 2  "I agree to" (+14 words), checkbox, not checked
line 4  "Save and continue" (+1 word), button
```

N is a whole number from 1 to 1000. Any other value, or none, gives no report and exit code 2. The
option can come before or after the file, and works with standard input too.

Words are what the name's spaces separate, so "e-mail" and "&" are one word each. A name written
without spaces, as in Japanese, is one word.

Plain text, roles and states are never shortened. The name sources still give each name in full, and
the unnamed controls, the warnings and the exit code don't change.

A text is only read with a line that still shows all its words. One that's cut from every name around
it appears in full on its own line. With `--max-words 3`:

```
line 1  "Save and continue" (+1 word), button
line 2  (text read with line 1)
line 3  "continue later"
```

## What's proved, and what's tested
These rules are proved for every dump that's been parsed, with any `--max-words` or none. In them,
"inside" is judged after ownership links are followed, and a label, text, title or placeholder that
has nothing to say counts as missing.
- **Lines and ids.** Each element has the number of the line that it was read from, and no two have
  the same one. An id leads to the first element that has it.
- **Order.** The reading order has each visible element exactly once, and no element that's hidden
  or is indented under a hidden one, whatever the ownership links say. An element comes first, then
  its own children, and then what it owns, in the order of its links. A link is followed unless its
  target is missing or already owned, either end is hidden, or it would put an element inside itself.
- **Names.** A name's source and its words are those of the first source that has any, in the order
  above. A referenced element, hidden or not, supplies its own label, else what its children supply,
  else its title. No element is heard twice in one name.
- **Popups and subtrees.** Words in one are only in the name of something around it if they're
  supplied by a referenced element or a label that is that popup or subtree, or is inside it.
- **Label elements.** Each label has the target, and supplies the words, that are described above. A
  name from label elements never has a part from the element that it names, or from inside it. A
  visible element is always named if one of its labels has visible text outside that element, and
  outside the label's popups and subtrees.
- **Traces.** Every visible element's name is listed with its source, apart from a text's own words.
  Unless it's an own label, a title or a placeholder, each of its parts is traced, in order, to the
  element whose words it is. Each part really comes from the source that's reported. For children's
  text, that includes words that a child gets from a reference or a label element.
- **Unnamed controls.** The controls are exactly the 17 roles above. The unnamed list has exactly the
  visible controls that no source names. It never has a field with a placeholder, or a control with
  an own label, a title, or visible text at any depth inside it, other than in its popups and subtrees.
- **Exit codes.** Once the report has been written, the exit code is 0 if the unnamed list is empty,
  and 1 if it isn't. It's 3 just if writing fails, and input that gets no report exits with 2.
- **The transcript.** Each visible element has exactly one entry, in reading order. A text that's
  read with line N is inside that element, and every part of its name is in the name that line N
  shows. A text whose whole name is in one that's shown around it, other than a container's, is
  always read with the nearest such line. Every other entry has its element's name, if there is one.
- **States.** The text for each entry's row ends with all of its element's spoken states, even if
  it's read with another line. Which states are spoken, and in what words, is only tested.
- **Shortened names.** With a limit of N, a longer name in the transcript has exactly its first N
  words and a count of the rest, unless it's plain text. Any other name is whole. A text is never
  read with a line that has cut any of its words.
- **Report lines.** Nothing in a dump can put a line feed inside a line of the report.

It's also proved that parsing, following links, working out names and writing the report always end,
however the references circle, and never panic. The names and the transcript are proved against the
plain rules in src/naming_rules.stet, src/transcript_rules.stet and the top of src/labels.stet.

These are only tested:
- Reading the input and its format: which dumps are refused, where a line ends, which lines are blank
  or comments, what a line says, when an alt is the own label, which words have nothing to say, and
  which parent a line's indentation gives it.
- Where a name's words begin and end. The proofs count what single spaces separate, so they rely on
  tabs, other kinds of space and runs of spaces being tidied when the dump is read.
- Printing the report: that each entry, source, trace and unnamed control gets its row, with the right
  line numbers, words, quotes, counts and states, under the right heading. That includes calling a
  part a title or a placeholder, and leaving a name's source out of the states.
- The command line, including that the N you give is the limit that's used.
- The warnings, including that `--max-words` doesn't change them.
- The escaping of control characters other than the line feed, and the exit code 141.

Whole reports, up to the warnings, are compared with a slow model on generated dumps, with and
without `--max-words`. Their transcripts are also checked for a text that's repeated or lost. Every
role is tried by name, and every character as a label.

Time and memory aren't proved. A dump of 600,000 elements takes a second or two, even if it's a form
full of labels, or its ownership links form one long circle. Nesting has no limit, but each control
spells out all that's inside it, so deeply nested controls take quadratic time:
- 20,000 nested buttons that each hold a reference take about 30 seconds.
- 2,000 that each hold a word give a report of two million lines. The names around a text are kept
  in memory, so 6,000 take 10 seconds and 200 MB.
- 20,000 that are named by two labels in turn, and each hold a text that's named by both, take about
  6 seconds, since each text is compared with half of the buttons around it.
- 10,000 around one text, inside 10,000 nested labels that each name a different one, take about 4
  seconds, since each is left out of every level between it and its label.
