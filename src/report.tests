import ./dump { parse_dump }

const sample: [u8] = embed "../examples/sign-in.txt"
const sample_report: [u8] = embed "../examples/sign-in.out"

fn printed(text: Str) -> Text {
  var output = ""
  Report(parse_dump(text)).write(line => output.add("{line}\n"))
  output
}

test "the sample's report" {
  expect printed(sample.utf8_lossy()) == sample_report.utf8_lossy()
}

test "text is only folded into a name that it's both inside and part of" {
  expect printed("link\n text \"A\"").contains("line 2  (text read with line 1)\n")
  expect printed("link \"B\"\n text \"A\"").contains("line 2  \"A\"\n")
  expect printed("link\n img labelledby=a\ntext #a \"A\"").contains("line 3  \"A\"\n")
}
