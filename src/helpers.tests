import ./dump { parse_dump }
import ./report { Report }

// The whole report on a dump.
pub fn printed(text: Str) -> Text {
  var output = ""
  Report(parse_dump(text)).write(line => output.add("{line}\n"))
  output
}
