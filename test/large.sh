#!/bin/sh
# Runs the built program, $PROGRAM, on large dumps whose shapes could make it slow or overflow a stack.
set -eu

# Takes a name, the expected sizes of the transcript and of the unnamed list, an awk program that
# prints the dump, and any option.
check() {
  last_dump=$1
  awk "BEGIN { $4 }" > "$1"
  code=0
  timeout 60 "$PROGRAM" ${5:-} "$1" > out || code=$?
  if [ "$code" != "$(($3 > 0))" ]; then echo "$1: exit code $code"; exit 1; fi
  grep -qxF "Transcript ($2)" out || { echo "$1: $(head -n 1 out)"; exit 1; }
  grep -qxF "Unnamed controls ($3)" out || { echo "$1: $(grep '^Unnamed' out)"; exit 1; }
  check_rows "$1" Transcript "$2"
  check_rows "$1" Unnamed "$3"
}

# Takes a name, a section and a count. The section must have that many rows, all for different lines.
check_rows() {
  found=$(awk -v section="$2" '/^[A-Z]/ { inside = $1 == section }
    inside && $1 == "line" { rows++; if (!seen[$2]++) lines++ }
    END { print rows + 0, lines + 0 }' out)
  if [ "$found" != "$3 $3" ]; then echo "$1: the rows and lines in $2 are $found"; exit 1; fi
}

# Takes a count and a pattern. The last report must have that many lines that match it.
check_count() {
  found=$(grep -c -- "$2" out || true)
  if [ "$found" != "$1" ]; then echo "$last_dump: $found lines match $2, and not $1"; exit 1; fi
}

read_with='(text read with line'
traced_word='^    - "w" is text'
from_label_element='from label element$'

check form 400000 100000 'for (i = 0; i < 100000; i++) {
  print "group\n  textbox labelledby=l" i "\n  label #l" i " hidden\n    text \"Field " i "\""
  print "  button\n    img"
}'

check deep_indentation 3001 0 'for (i = 0; i < 3000; i++) { print pad "button"; pad = pad " " }
  print pad "text \"Go\""'

check ownership_circle 400001 0 'n = 400000
  for (i = 0; i < n; i++) print "button #b" i " owns=b" (i + 1) % n
  print "  text \"Go\""'

# No order of links may cost a step for each ancestor, whether they're followed or ignored.
check links_to_every_ancestor 600001 0 'n = 300000
  for (i = n; i > 0; i--) print "group #g" i "\n  group #a" i " owns=g" (i + 1)
  printf "group #g%d owns=a1", n + 1
  for (i = 2; i <= n; i++) printf ",a%d", i'
check_count 300000 'inside itself$'

check moves_between_deep_trees 900001 0 'n = 300000
  for (i = n; i > 0; i--) print "group #g" i "\n  group #a" i " owns=g" (i + 1)
  for (i = n; i > 0; i--) print "group #h" i " owns=h" (i + 1)
  printf "group #h%d owns=a1", n + 1
  for (i = 1; i < n; i++) printf ",a%d", i * 7919 % n + 1'

check label_circle 100000 100000 'n = 100000
  for (i = 0; i < n; i++) print "button #b" i " labelledby=b" (i + 1) % n'

check one_huge_label 100000 0 'for (i = 0; i < 100000; i++) print "button labelledby=all"
  print "group #all hidden\n  text \"Go\""
  for (i = 0; i < 100000; i++) print "  generic"'

# Every button refers to one text that's inside them all. The links run backward, which is quick.
check deep_references 300001 0 'n = 300000
  print "button #b0 labelledby=t\n  text #t \"Go\""
  for (i = 1; i < n; i++) print "button #b" i " labelledby=t owns=b" (i - 1)'
grep -qE '^  line 2 +\(text read with line 1\)$' out || { echo "the text is repeated"; exit 1; }

# One name has a word from each level of a very deep label, and each word is traced.
check deep_label 200000 0 'n = 100000
  print "button labelledby=g" (n - 1) "\ntext #g0 \"w\""
  for (i = 1; i < n; i++) print "group #g" i " owns=g" (i - 1) "\n  text \"w\""'
check_count 100000 "$traced_word"

# Spelling a name walks all the references inside its control, so nesting multiplies the work.
check nested_references 6000 1 'print "text #t \"Go\"\nbutton #b0"
  for (i = 1; i < 3000; i++) print "button #b" i " owns=b" (i - 1) "\n  img labelledby=t"'

# A text mustn't cost a step for each element around it, or for each earlier one with its words.
check deep_wrappers 200001 0 'n = 200000
  print "text #t0 \"Go\""
  for (i = 1; i < n; i++) print "text #t" i " owns=t" (i - 1)
  print "button owns=t" (n - 1)'
check_count 200000 "$read_with"

check only_the_outermost_has_both_parts 400001 0 'n = 200000
  print "text #a \"A\" hidden\ntext #z \"Z\" hidden\nlink labelledby=a,z owns=b0"
  for (i = 0; i < n; i++) print "button #b" i " labelledby=a owns=b" (i + 1) "\n  text labelledby=a,z"'
check_count 200000 "$read_with"

check many_with_one_name 400000 0 'print "text #a \"A\" hidden"
  for (i = 0; i < 200000; i++) print "button labelledby=a\ntext labelledby=a"'
check_count 0 "$read_with"

check html_form 600000 0 'for (i = 0; i < 60000; i++) {
  print "label for=f" i "\n  text \"Field " i "\"\ntextbox #f" i " placeholder=Hint"
  print "label\n  text \"Country\"\n  combobox\n    option \"France\""
  print "button title=Close\nlink\n  img alt=Home"
}'
check_count 120000 "$from_label_element"

check many_labels_for_one 300001 0 'print "textbox #a"
  for (i = 0; i < 300000; i++) print "label \"w\" for=a"'
check_count 1 "$from_label_element"

# Nested labels mustn't each search for their target, or each walk down to leave it out.
check deep_labels_around_one 400002 0 'n = 200000
  for (i = 0; i < n; i++) print "label #l" i " owns=l" (i + 1) "\n  text \"w\""
  print "button #l" n "\n  text \"Go\""'
check_count 200000 "$traced_word"

check deep_labels_around_silent_targets 400001 0 'n = 200000
  for (i = 0; i < n; i++) print "label #l" i " for=f" i " owns=l" (i + 1)
  for (i = 0; i < n; i++) print "  textbox #f" i
  print "  text \"w\""'
check_count 200000 "$from_label_element"

check deep_labels_with_own_words 400000 0 'n = 200000
  for (i = 0; i < n; i++) print "label \"w\" #l" i " for=f" i " owns=l" (i + 1)
  for (i = 0; i < n; i++) print "  button title=Go #f" i'
check_count 200000 "$from_label_element"

# Only the texts within a name's first 1000 words are read with it.
check one_huge_shortened_name 600001 0 'print "button"
  for (i = 0; i < 600000; i++) print "  text \"two words\""' --max-words=1000
grep -qF 'two words" (+1199000 words), button' out || { echo "the count is wrong"; exit 1; }
check_count 500 "$read_with"

# A text mustn't cost a step for each name around it that it's cut from.
check cut_from_every_name 400000 0 'n = 200000
  print "text #a \"A\" hidden\ntext #z \"Z\" hidden"
  for (i = 0; i < n; i++) print "button #b" i " labelledby=a,z owns=b" (i + 1) "\n  text labelledby=a,z"' \
  --max-words=1
check_count 0 "$read_with"

# Each item is named by its own text alone, so a deep tree's report is no longer than a flat one's.
check deep_tree 600000 0 'for (i = 0; i < 200000; i++) {
  print "treeitem #t" i "\n  text \"w\"\n  group owns=t" (i + 1)
}'
check_count 200000 "$traced_word"

check icon_buttons_with_menus 600000 150000 'for (i = 0; i < 150000; i++) {
  print "button owns=m" i "\n  img\nmenu #m" i "\n  menuitem \"Cut\""
}'
