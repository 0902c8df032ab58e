dialog labelledby=title modal owns=help
  heading #title level=2
    text "Sign in"
  textbox "mail" labelledby=email required
  label #email hidden
    text "Email address"
  checkbox "Remember me" checked=false
  button #close
    img "Cross" hidden
contentinfo
  link #help
    text "Get help"
