// How the words of a name follow from the words of its parts.
part of transcript_rules

pub proof fn part_adds_its_words(dump: Dump, pieces: [Piece]) {
  require pieces.size > 0

  spec earlier = pieces[..pieces.size - 1]
  spec last = spoken(dump, [pieces[pieces.size - 1]])
  claim spoken(dump, pieces).parts(' ')
    == if earlier.size == 0 {
      last.parts(' ')
    } else {
      spoken(dump, earlier).parts(' ') + last.parts(' ')
    }
}

proof fn first_parts_have_first_words(dump: Dump, pieces: [Piece], count: Int) {
  require 0 < count <= pieces.size
  claim spoken(dump, pieces[..count]).parts(' ').is_prefix_of(spoken(dump, pieces).parts(' '))

  if count < pieces.size {
    first_parts_have_first_words(dump, pieces[..pieces.size - 1], count)
    part_adds_its_words(dump, pieces)
  }
}

proof fn name_has_words_of_parts(dump: Dump, pieces: [Piece]) {
  claim every piece in pieces {
    every word in spoken(dump, [piece]).parts(' ') { spoken(dump, pieces).parts(' ').has(word) }
  }

  if pieces.size > 0 {
    name_has_words_of_parts(dump, pieces[..pieces.size - 1])
    part_adds_its_words(dump, pieces)
  }
}

pub proof fn nothing_fits_after_cut(dump: Dump, pieces: [Piece], limit: MaxWords?, at: Size) {
  require at < pieces.size
  claim if limit is some(kept) and word_count(spoken(dump, pieces[..at + 1])) > kept {
    pieces_within(dump, pieces, limit) == pieces_within(dump, pieces[..at], limit)
  }

  first_parts_have_first_words(dump, pieces, at + 1)
  if at + 1 < pieces.size {
    nothing_fits_after_cut(dump, pieces[..pieces.size - 1], limit, at)
  }
}
