// How much of a name the transcript shows under --max-words.
import ./dump { Dump }
import ./names { text_of }
import ./phrases { Piece }

pub type MaxWords = Int where 1 <= it <= 1000

pub data ShownName { text: Text, words_left_out: Size = 0 }

// Plain text is the page's content, so it's never shortened.
pub fn word_limit(role: Str, max_words: MaxWords?) -> MaxWords? {
  if role == "text" { none } else { max_words }
}

// A name has a single space between its words, whatever the dump had.
pub fn shortened(name: Str, limit: MaxWords?) -> ShownName {
  kept = limit else return ShownName { text: name }
  words = name.split(' ').list()
  if words.size <= kept { return ShownName { text: name } }
  ShownName { text: words[..kept].join(" "), words_left_out: words.size - kept }
}

// The parts of a name that keep all their words when it's shortened.
pub fn whole_pieces(dump: Dump, pieces: [Piece], limit: MaxWords?) -> [Piece] {
  var room: Int = limit else return pieces
  for at, piece in pieces {
    room -= text_of(dump, piece).split(' ').count()
    if room < 0 { return pieces[..at] }
  }

  pieces
}
