Transcript (9)
  line 1   "Sign in", dialog, modal
  line 2   "Sign in", heading, level 2
  line 3   (text read with line 2)
  line 4   "Email address", textbox, required
  line 7   "Remember me", checkbox, not checked
  line 8   (unnamed), button
  line 11  "Get help", link
  line 12  (text read with line 11)
  line 10  contentinfo

Name sources (5)
  line 1   dialog: "Sign in" from referenced label
    - "Sign in" is text on line 3, inside heading #title on line 2
  line 2   heading #title: "Sign in" from children's text
    - "Sign in" is text on line 3
  line 4   textbox: "Email address" from referenced label
    - "Email address" is hidden text on line 6, inside hidden label #email on line 5
  line 7   checkbox: "Remember me" from own label
  line 11  link #help: "Get help" from children's text
    - "Get help" is text on line 12

Unnamed controls (1)
  line 8   button #close
