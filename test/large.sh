#!/bin/sh
# Runs the built program, $PROGRAM, on large dumps whose shapes could make it slow or overflow a stack.
set -eu

# Takes a name, the expected sizes of the transcript and of the unnamed list, and an awk program
# that prints the dump.
check() {
  awk "BEGIN { $4 }" > "$1"
  code=0
  timeout 60 "$PROGRAM" "$1" > out || code=$?
  if [ "$code" != "$(($3 > 0))" ]; then echo "$1: exit code $code"; exit 1; fi
  grep -qxF "Transcript ($2)" out || { echo "$1: $(head -n 1 out)"; exit 1; }
  grep -qxF "Unnamed controls ($3)" out || { echo "$1: $(grep '^Unnamed' out)"; exit 1; }
}

check form 400000 100000 'for (i = 0; i < 100000; i++) {
  print "group\n  textbox labelledby=l" i "\n  label #l" i " hidden\n    text \"Field " i "\""
  print "  button\n    img"
}'

check deep_indentation 3001 0 'for (i = 0; i < 3000; i++) { print pad "button"; pad = pad " " }
  print pad "text \"Go\""'

# Each link is checked against all of its owner's ancestors, so this is the slowest shape.
check ownership_circle 50001 0 'n = 50000
  for (i = 0; i < n; i++) print "button #b" i " owns=b" (i + 1) % n
  print "  text \"Go\""'

check label_circle 100000 100000 'n = 100000
  for (i = 0; i < n; i++) print "button #b" i " labelledby=b" (i + 1) % n'

check one_huge_label 100000 0 'for (i = 0; i < 100000; i++) print "button labelledby=all"
  print "group #all hidden\n  text \"Go\""
  for (i = 0; i < 100000; i++) print "  generic"'

# Every button refers to one text that's inside them all. The links run backward, which is quick.
check deep_references 300001 0 'n = 300000
  print "button #b0 labelledby=t\n  text #t \"Go\""
  for (i = 1; i < n; i++) print "button #b" i " labelledby=t owns=b" (i - 1)'
grep -qE '^  line 2 +\(text read with line 1\)$' out || { echo "the text is repeated"; exit 1; }
