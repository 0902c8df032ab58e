# axread

axread shows what a screen reader would say for an interface, without running one. It's for
accessibility engineers, and for the developers who get their bug reports. You give it a text dump of
an accessibility tree. It prints a transcript, says where each name came from, and lists the controls
that have no name.

It only reads its own format, which is described under [The dump](#the-dump). A browser's or a
platform's own dump has to be converted first, and axread doesn't do that.

## Running it
The file examples/sign-in.txt has this dump of a dialog:

```
dialog labelledby=title modal owns=help
  heading #title level=2
    text "Sign in"
  textbox "mail" labelledby=email required
  label #email hidden
    text "Email address"
  checkbox "Remember me" checked=false
  button #close
    img "Cross" hidden
contentinfo
  link #help
    text "Get help"
```

Build the command and give it that file, and it prints the report below. It reads standard input if
the file is `-` or is left out.

```sh
stet build -o tmp/axread
tmp/axread examples/sign-in.txt
```
```
Transcript (9)
  line 1   "Sign in", dialog, modal
  line 2   "Sign in", heading, level 2
  line 3   (text read with line 2)
  line 4   "Email address", textbox, required
  line 7   "Remember me", checkbox, not checked
  line 8   (unnamed), button
  line 11  "Get help", link
  line 12  (text read with line 11)
  line 10  contentinfo

Name sources (5)
  line 1   dialog: "Sign in" from referenced label
    - "Sign in" is text on line 3, inside heading #title on line 2
  line 2   heading #title: "Sign in" from children's text
    - "Sign in" is text on line 3
  line 4   textbox: "Email address" from referenced label
    - "Email address" is hidden text on line 6, inside hidden label #email on line 5
  line 7   checkbox: "Remember me" from own label
  line 11  link #help: "Get help" from children's text
    - "Get help" is text on line 12

Unnamed controls (1)
  line 8   button #close
```

The close button has no name, because its only image is hidden, so this run exits with 1. The command
exits with 0 if every visible control has a name, 2 if the dump can't be read, and 3 if output was
lost. If its reader goes away, as `head` does, it stops quietly with 141.

## The dump
A dump is UTF-8, with one element on each line, indented under its parent by spaces or tabs. Blank
lines are skipped, and `//` starts a comment where a role or an attribute could. A line has an ARIA
role, or `text` for plain text, and then any of these:

| Write | For |
|-|-|
| `#save` or `id=save` | Its id |
| `"Save"` or `label="Save"` | Its own label, or a text's words. The escapes are `\"`, `\\`, `\n` and `\t` |
| `alt="Home"` | Its own label, if it has no other |
| `title="Close"`, `placeholder="Search"` | Words that may name it, and are otherwise read as a state |
| `for=email` | On a `label`, the one element that it names |
| `labelledby=a,b` or `labelledby="a b"` | The elements that label it |
| `owns=a,b` | Elements to read after its own children, and not where they're written |
| `hidden` | Hiding it, and all that's indented under it |
| `disabled`, `checked=false`, `level=2`, `value="x"` | States, which are read after the role |

Roles and attributes can be in either case, and an attribute can start with `aria-`. Ids have to
match exactly, and one that's repeated stands for the first element that has it.

A dump is refused, with the line's number, if a line can't be read, or if any element, even a hidden
one, has:
- A role that doesn't begin with a letter from A to Z, as in `- button`.
- A value after `=` that isn't in straight double quotes, and begins with one of `' ‘ ’ “ ”` or ends in
  a comma, as in `alt=''` or `describedby=a, b`. `title=Don't` and `value=1,000` are accepted.
- A bare `id`, `for`, `labelledby` or `owns`, or a bare attribute that holds words, such as `label`,
  `alt`, `title`, `placeholder`, `value` or `description`.

The controls are button, checkbox, combobox, link, listbox, menuitem, menuitemcheckbox,
menuitemradio, option, radio, searchbox, slider, spinbutton, switch, tab, textbox and treeitem. Of
those, the fields are combobox, listbox, searchbox, slider, spinbutton and textbox. Any other role
is a container, even `img` or an unknown one, apart from text, heading, cell, gridcell, columnheader,
rowheader and tooltip.

## Names
A name comes from the first of these sources that has something to say:

| Source | Its words |
|-|-|
| `referenced label` | What the elements in its labelledby supply |
| `own label` | Its label, or else its alt |
| `label element` | What the labels that have it as their target supply, in line order |
| `children's text` | Its children's names. A container skips this source |
| `title` | Its title |

For a field, the order after `label element` is `title`, `placeholder` and `children's text`.

A referenced element, even a hidden one, supplies its own label, else what its children supply, else
its title. It never supplies its placeholder or its label elements.

A `label` can name a field, button, checkbox, meter, progressbar, radio or switch. With `for`, its
target is the element with that id, if that has such a role. Without it, its target is the first
visible element inside it that has one, once ownership links are followed. A label supplies what it
would to a reference, as if its target and all that's inside the target weren't there.

A popup or a subtree adds nothing to its parent's words, neither its own name nor anything inside it.
Those are a menu, listbox, tree, grid, dialog or treeitem, and a group whose parent is a treeitem once
ownership links are followed. This holds at any depth, for children's text and for what a referenced
element or a label supplies. Such an element is still read, can have a name, and can be or hold a
label's target. A reference straight to it, or to something inside it, supplies words, as does a
label inside it.

A label of only spaces and zero-width, control or private-use characters, such as an icon font's
glyphs, is no label. A label with any other character, even "×" or an emoji, is kept, glyphs and all.
The same goes for an alt, a title or a placeholder in a name.

The report lists the source of each visible element's name, apart from a text's own words. It traces
each part to its line, unless the name is the element's own label, title or placeholder:

```sh
tmp/axread <<'END'
label for=email
  text "Email"
textbox #email
link
  img title="Home"
END
```
```
Transcript (5)
  line 1  label
  line 2  "Email"
  line 3  "Email", textbox
  line 4  "Home", link
  line 5  "Home", img

Name sources (3)
  line 3  textbox #email: "Email" from label element
    - "Email" is text on line 2, inside label on line 1
  line 4  link: "Home" from children's text
    - "Home" is the title of img on line 5
  line 5  img: "Home" from title

Unnamed controls (0)
```

## The transcript
Each visible element has one line. An element is read first, then its own children, and then the
elements that it owns. Ownership links are followed in the order that they're written. One is ignored
if its target is missing or already owned, if either end is hidden, or if it would put an element
inside itself.

A text isn't read again if every part of its name is in the name shown by one control, heading, cell,
header, tooltip or text around it. It's shown as `(text read with line N)`, for the nearest of those.
Parts are compared by the line that they come from, and not by their spelling. Any other text shows
its whole name, or is silent if it has none. A dialog, a group or another container is read through,
even the text that labels it.

States never decide whether a text is read with a line. They follow just as they would its name:

```sh
tmp/axread <<'END'
link
  text "WHO" title="World Health Organization"
END
```
```
Transcript (2)
  line 1  "WHO", link
  line 2  (text read with line 1), title "World Health Organization"

Name sources (1)
  line 1  link: "WHO" from children's text
    - "WHO" is text on line 2

Unnamed controls (0)
```

## Shortening long names
With `--max-words N`, a name of more than N words shows only its first N in the transcript, and then
a count of the words left out. A text is only read with a line that still shows all its words. One
that's cut from every name around it appears in full on its own line, as line 3 does here:

```sh
tmp/axread --max-words 3 <<'END'
button
  text "Save and"
  text "continue later"
END
```
```
Transcript (3)
  line 1  "Save and continue" (+1 word), button
  line 2  (text read with line 1)
  line 3  "continue later"

Name sources (1)
  line 1  button: "Save and continue later" from children's text
    - "Save and" is text on line 2
    - "continue later" is text on line 3

Unnamed controls (0)
```

N is a whole number from 1 to 1000. Any other value, or none, gives no report and exit code 2. The
option can come before or after the file, and works with standard input too.

Words are what the name's spaces separate, so "e-mail" and "&" are one word each. A name written
without spaces, as in Japanese, is one word.

Plain text, roles and states are never shortened. The name sources still give each name in full, and
the unnamed controls, the warnings and the exit code don't change.

## Warnings
A last section lists any warnings, which don't change the exit code. Any element gets one for a
repeated id, an unknown attribute or an `owns` link that's ignored. A visible one also does if:
- Its role is unknown.
- It's a control whose name's source is `title` or `placeholder`, or a field whose name's source is
  `children's text`.
- An id in its labelledby is missing, supplies no text, or is that of another element with a
  labelledby.
- It has a `for` and isn't a label, or the id is missing, or a label can't name that element's role.

Nothing else gets a warning.

## Limits
These can mislead:
- A space ends an unquoted value, so `title=Show hidden` hides its element.
- A reference to a field, or to something around it, can name it by its own content, with no warning.
- A value never names a button.
- A dump with no controls, even an empty one, exits with 0.

A dump of 600,000 elements takes a second or two. Nesting has no limit, but each control spells out
all that's inside it, so controls that are nested thousands deep are slow.

NOTES.md has the finer rules.

## What's proved, and what's tested
These are proved for every dump that's been parsed, with or without `--max-words`:
- The transcript has each visible element exactly once, in the order given above, and no hidden one.
- Every name has the source and the words that the naming rules give it, including the rules for label
  elements and popups. Each traced part leads to the element whose words it is.
- The unnamed list has exactly the visible controls that no source names. Once the report is written,
  the exit code is 1 if there are any, and 0 if there are none.
- A text is read with another line exactly when the rule above says so, and so none of its words is
  lost. Either way, its row ends with its spoken states.
- A shortened name has exactly its first N words, and a count of the rest.
- Nothing in a dump can put a line feed inside a line of the report.

It's also proved that parsing a dump and making its report always end, however the references circle,
and never panic. The proofs compare the code with the plain rules in src/naming_rules.stet,
src/transcript_rules.stet and the top of src/labels.stet.

These are only tested:
- The input is read correctly. That covers which dumps are refused, what a line says, which parent it
  has, which words have nothing to say, and which spaces separate words.
- Each proved result is printed, under the right headings and with the right line numbers and wording.
  That includes which states are spoken, and escaping control characters other than the line feed.
- The warnings are the ones listed above.
- The command line is read correctly, and the command stops with 141 if its reader goes away.
- Large dumps are handled in reasonable time. Memory use is neither proved nor tested.

The tests also compare thousands of reports on generated dumps, up to the warnings, with those of a
slow model. To check everything, run `stet prove --thorough` and `stet test --thorough --scripts`.
