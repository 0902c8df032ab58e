import ./dump { parse_dump }
import ./report { Report }
import ./shortening { MaxWords }

// The whole report on a dump.
pub fn printed(text: Str, max_words: MaxWords? = none) -> Text {
  Report(parse_dump(text)).whole_text(max_words)
}
