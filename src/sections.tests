import ./helpers { printed }

const sample: [u8] = embed "../examples/sign-in.txt"
const sample_report: [u8] = embed "../examples/sign-in.out"

test "the sample's report" {
  expect printed(sample.utf8_lossy()) == sample_report.utf8_lossy()
}

test "every section counts the blank lines and comments above an element" {
  dump = """
    // From a bug report

    button labelledby=l,t

      text #t "now"
    // The label
    label #l hidden

      text "Pay"

    link #t
    """

  expect printed(dump) == """
    Transcript (3)
      line 3   "Pay now", button
      line 5   (text read with line 3)
      line 11  (unnamed), link

    Name sources (1)
      line 3   button: "Pay now" from referenced label
        - "Pay" is hidden text on line 9, inside hidden label #l on line 7
        - "now" is text #t on line 5

    Unnamed controls (1)
      line 11  link #t

    Warnings (1)
      line 11  #t is already the id of line 5, which references use

    """
}
