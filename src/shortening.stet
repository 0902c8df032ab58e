// How much of a name the transcript shows under --max-words.
import ./dump { Dump }
import ./names { words_of }
import ./naming_rules { has_own_words, spoken }
import ./phrases { Piece }
import ./transcript_rules {
  is_shortening, nothing_fits_after_cut, part_adds_its_words, pieces_within, word_count,
}

pub type MaxWords = Int where 1 <= it <= 1000

pub data ShownName { text: Text, words_left_out: Size = 0 }

// Plain text is the page's content, so it's never shortened.
pub fn word_limit(role: Str, max_words: MaxWords?) -> MaxWords? {
  if role == "text" { none } else { max_words }
}

// A name has a single space between its words, whatever the dump had.
pub fn shortened(name: Str, limit: MaxWords?) -> ShownName {
  claim is_shortening(result, name, limit)
  claim never panics

  kept = limit else return ShownName { text: name }
  words = name.split(' ').list()
  if words.size <= kept { return ShownName { text: name } }
  ShownName { text: words[..kept].join(" "), words_left_out: words.size - kept }
}

// The parts of a name that keep all their words when it's shortened.
pub fn whole_pieces(dump: Dump, pieces: [Piece], limit: MaxWords?) -> [Piece] {
  proved require every piece in pieces {
    piece.element < dump.elements.size and has_own_words(dump.elements[piece.element])
  }

  claim result == pieces_within(dump, pieces, limit)
  claim never panics

  var room: Int = limit else return pieces
  for at, piece in pieces {
    invariant room >= 0
      and limit == room + if at == 0 { 0 } else { word_count(spoken(dump, pieces[..at])) }

    proof part_adds_its_words(dump, pieces[..at + 1])
    room -= words_of(dump, piece).text.split(' ').count()
    proof nothing_fits_after_cut(dump, pieces, limit, at)
    if room < 0 { return pieces[..at] }
  }

  pieces
}
