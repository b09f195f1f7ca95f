part of filter

proof fn lines_add_up(lines: [[u8]]) { claim lines.sum(line => line.size) == joined(lines).size }

proof fn pieces_add_up(pieces: [Piece]) {
  decreases pieces.size
  claim pieces.sum(piece => piece.lines.sum(line => line.size)) == joined(lines_in(pieces)).size

  if pieces.last() is some(last) {
    earlier = pieces[..pieces.size - 1]
    pieces_add_up(earlier)
    lines_add_up(last.lines)
    prove joined(lines_in(earlier) + last.lines) == joined(lines_in(earlier)) + joined(last.lines)
  }
}
