// Reads the texts of `--grep`, and finds them in a piece's lines.
import ./reading { Piece }

// What to look for. They're bytes, as the log's lines are. With none, everything is shown.
pub type Search { pub readonly texts: List<List<u8>> }

pub table Mistake | message: LogLine {
  empty           | "can't be empty"
  line_break      | "can't have a CR or an LF"
}

pub fn Search.everything() -> Search {
  claim result.texts.is_empty()

  Search { texts: [] }
}

pub fn Search.of(take texts: List<List<u8>>) -> Search {
  claim fails == any text in old texts { text.is_empty() or text.has('\r') or text.has('\n') }
  claim if succeeds { result.texts == old texts }

  for text in texts {
    if text.is_empty() { fail Mistake.empty }
    if text.has('\r') or text.has('\n') { fail Mistake.line_break }
  }

  Search { texts }
}

// Whether one of the piece's lines, as the log has it, contains one of the texts.
pub spec fn is_shown(piece: Piece, search: Search) -> Bool {
  search.texts.is_empty() or any line in piece.originals {
    any text in search.texts { line.contains(text) }
  }
}

pub inline fn Search.shows(self, piece: Piece) -> Bool {
  claim result == is_shown(piece, self)

  @texts.is_empty() or @is_found_in(piece.originals)
}

fn Search.is_found_in(self, lines: [[u8]]) -> Bool {
  lines.any(line => @texts.any(text => line.contains(text)))
}
