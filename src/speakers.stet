// The lines of a transcript that a text may be read with, by the parts of the names that they show.
// This saves a text from looking at every element around it. Lines are referred to by their
// positions in the reading order, and one is open while what's inside its element is being read.
import ./phrases { Piece, mentions }

pub type Speakers { pub readonly by_part: List<List<Size>> }
  claim every lines in @by_part { is_rising(lines) }

spec fn is_rising(lines: [Size]) -> Bool {
  every later in 0..lines.size {
    every earlier in 0..later { lines[earlier] <= lines[later] }
  }
}

pub spec fn Speakers.has(self, line: Size, part: Size) -> Bool {
  part < @by_part.size and @by_part[part].has(line)
}

pub spec fn Speakers.has_all(self, line: Size, pieces: [Piece]) -> Bool {
  pieces.size > 0 and every piece in pieces { @has(line, piece.element) }
}

pub fn Speakers.new(element_count: Size) -> Speakers {
  Speakers { by_part: List.filled(element_count, List<Size>()) }
}

pub fn Speakers.add(edit self, line: Size, pieces: [Piece]) {
  proved require every piece in pieces { piece.element < @by_part.size }
  proved require every other: Size, part: Size {
    if @has(other, part) { other <= line }
  }

  claim @by_part.size == old @by_part.size
  claim every other: Size, part: Size {
    @has(other, part) == ((old self).has(other, part) or (other == line and mentions(pieces, part)))
  }

  for piece in pieces { @by_part[piece.element].push(line) }
}

// Forgets these parts' latest lines, back to one that's still open, so that no search passes them.
pub fn Speakers.drop_closed(edit self, pieces: [Piece], is_open: fn(Size) -> Bool) {
  proved require every piece in pieces { piece.element < @by_part.size }
  claim @by_part.size == old @by_part.size
  claim every line: Size, part: Size {
    if (old self).has(line, part) {
      @has(line, part) or not is_open(line)
    } else {
      not @has(line, part)
    }
  }

  for piece in pieces {
    edit lines = @by_part[piece.element]
    lines.truncate((lines.find_last_where(is_open) else -1) + 1)
  }
}

// Returns the last open line that shows all of these parts.
pub fn Speakers.last_with_all(self, pieces: [Piece], is_open: fn(Size) -> Bool) -> Size? {
  proved require every piece in pieces { piece.element < @by_part.size }
  claim if result is some(line) { @has_all(line, pieces) and is_open(line) }
  claim every line: Size {
    if @has_all(line, pieces) and is_open(line) { result is some(last) and line <= last }
  }

  rarest = try pieces.min_by(piece => @by_part[piece.element].size)
  @by_part[rarest.element].last_where(line => {
    is_open(line) and pieces.all(piece => has_sorted(@by_part[piece.element], line))
  })
}

fn has_sorted(lines: [Size], line: Size) -> Bool {
  claim if is_rising(lines) { result == lines.has(line) }

  lines.get(lines.partition_point(each => each < line)) == line
}
