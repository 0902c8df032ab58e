// axread [--max-words N] [FILE]
import cli
import io
import system
import ./dump { parse_dump }
import ./report { Report }
import ./sections { write_report }
import ./shortening { MaxWords }
import ./terminal { printable, with_line_feed }

// Prints what a screen reader would encounter in an indented dump of interface elements.
// Reads standard input if FILE is - or is left out. Exits with 1 if a control is unnamed.
data Options {
  file: cli.FileOrDash?,
  // Shortens long names in the transcript, apart from plain text.
  // A name written without spaces, as in Japanese, is one word.
  // N is the number of words to show
  max_words: List<MaxWords>,
}

Options is cli.Cli { file as "FILE", max_words as "--max-words N" }

const exit_unnamed_controls: u8 = 1
const exit_bad_input: u8 = 2
const exit_output_lost: u8 = 3

pub fn main() -> u8 {
  // Every dump that parses gets a report, and once that's written, the exit code says whether it
  // has an unnamed control.
  claim after parse_dump(_) returned _ { Report.new returned _ and io.with_stdout called }
  claim every Report.new(_) returned report {
    result == if io.with_stdout returned _ { Int(not report.unnamed.is_empty()) } else { 3 }
  }

  // No dump passes without a report.
  claim if cli.read returned _ and Report.new never called { result == 2 }
  claim write_report returned _ or not (io.with_stdout returned _)

  options = cli.read<Options>("axread") catch e { return cli.report(e) }
  input = io.reader_or_stdin(options.file?.path()).read_all() catch e {
    return complain(exit_bad_input, "{e}")
  }

  text = input.utf8() else return complain(exit_bad_input, "the dump isn't UTF-8 text")
  dump = parse_dump(text) catch e {
    return complain(exit_bad_input, "line {e.line}: {e.message}")
  }

  // The option is a list so that a bad value is refused even if a good one follows it.
  max_words = options.max_words.last()
  report = Report(dump)
  io.with_stdout(
    add => write_report(report, max_words, line => add(with_line_feed(line)))
  ) catch e {
    return complain(exit_output_lost, "the output is incomplete: {e}")
  }

  if report.unnamed.is_empty() { 0 } else { exit_unnamed_controls }
}

fn complain(exit_code: u8, message: Str) -> u8 {
  io.report(exit_code, "axread: {system.unquoted_line(printable(message))}")
}
