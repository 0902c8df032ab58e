import ./dump { parse_dump }
import ./report { Report }
import ./sections { whole_text }
import ./shortening { MaxWords }

// The whole report on a dump.
pub fn printed(text: Str, max_words: MaxWords? = none) -> Text {
  whole_text(Report(parse_dump(text)), max_words)
}
