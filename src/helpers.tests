import ./dump { parse_dump }
import ./report { Report }

// The whole report on a dump.
pub fn printed(text: Str) -> Text { Report(parse_dump(text)).whole_text() }
