import server/scenarios { CommandResult }
import ./dump { parse_dump }
import ./element { Element }
import ./main as command
import ./names { Names }
import ./ownership { Ownership }
import ./report { Report }
import ./sections { whole_text }
import ./shortening { MaxWords }
import ./tree { Tree }

// The whole report on a dump.
pub fn printed(text: Str, max_words: MaxWords? = none) -> Text {
  whole_text(Report(parse_dump(text)), max_words)
}

pub const small_dump = "main\n  button \"Go\"\n  link \"Old\" hidden\n"

// Runs a scene on a simulated machine that has the real command, and `small_dump` in the file "in".
pub fn with_tool(scene: fn()) {
  scenarios.run(command.main, autostart: false, files: [("in", small_dump)], scene)
}

pub fn refused(message: Str) -> CommandResult {
  CommandResult { exit_code: 2, stderr: "axread: {message}\n" }
}

// The element on a dump's first line.
pub fn parsed(text: Str) -> Element { parse_dump(text).elements[0] }

// Why a dump is refused.
pub fn problem(text: Str) -> Text {
  _ = parsed(text) catch e { return e.message }
  "no problem"
}

// These are all the properties that ARIA gives the type "string", and `title` and `value`.
pub const keys_with_words = """
  braillelabel brailleroledescription colindextext description keyshortcuts placeholder
  roledescription rowindextext title value valuetext
  """

// Returns the first element's name and its source.
pub fn first_name(lines: [Str]) -> Text {
  dump = parse_dump(lines.join("\n"))
  name = Names(dump, Tree(Ownership(dump))).name(dump, 0) else return "no name"
  "{name.text} ({name.source.description})"
}
