// A piece that didn't wait for more lines is the same once they've come (see proofs/lines.stet).
part of reading

fn after_reaching(take cursor: Cursor) -> (Cursor, Bool)? {
  reaches = reaches_jvm_frames(edit cursor)
  (cursor, reaches)
}

proof fn reaching_settles(early: Cursor, late: Cursor) {
  require is_in_step(early, late)
  claim if after_reaching(early) returns one and after_reaching(late) returns other {
    agree(one, other)
  }
}

fn after_heading_size(take cursor: Cursor, opening: Opening) -> (Cursor, Size?)? {
  size = heading_size(edit cursor, opening)
  (cursor, size)
}

proof fn heading_size_settles(early: Cursor, late: Cursor, opening: Opening) {
  require is_in_step(early, late)
  claim if after_heading_size(early, opening) returns one
      and after_heading_size(late, opening) returns other {
    agree(one, other)
  }

  reaching_settles(early, late)
}

fn after_heading(take cursor: Cursor) -> (Cursor, Exception?)? {
  first = read_heading(edit cursor)
  (cursor, first)
}

proof fn heading_settles(early: Cursor, late: Cursor) {
  require is_in_step(early, late)
  claim if after_heading(early) returns one and after_heading(late) returns other {
    agree(one, other)
  }

  if Opening.of(early.line(early.at)) is some(opening) {
    heading_size_settles(early, late, opening)
  }
}

fn after_rest(take cursor: Cursor, take first: Exception) -> (Cursor, Trace?)? {
  trace = read_below_heading(edit cursor, first)
  (cursor, trace)
}

proof fn rest_settles(early: Cursor, late: Cursor, first: Exception) {
  require is_in_step(early, late)
  claim if after_rest(early, first) returns one and after_rest(late, first) returns other {
    agree(one, other)
  }

  node.trace_settles(early, late, first)
  jvm.trace_settles(early, late, first)
  python.chain_settles(early, late, first, [])
}

fn after_from_heading(take cursor: Cursor) -> (Cursor, Trace?)? {
  trace = read_from_heading(edit cursor)
  (cursor, trace)
}

proof fn from_heading_settles(early: Cursor, late: Cursor) {
  require is_in_step(early, late)
  claim if after_from_heading(early) returns one and after_from_heading(late) returns other {
    agree(one, other)
  }

  heading_settles(early, late)
  if after_heading(early) is some((a, some(first)))
      and after_heading(late) is some((b, _))
      and not a.wants_more {
    rest_settles(a, b, first)
  }
}

fn after_trace(take cursor: Cursor) -> (Cursor, Trace?)? {
  trace = read_trace(edit cursor)
  (cursor, trace)
}

proof fn trace_settles(early: Cursor, late: Cursor) {
  require is_in_step(early, late)
  claim if after_trace(early) returns one and after_trace(late) returns other { agree(one, other) }

  python.trace_settles(early, late)
  node.stackless_settles(early, late)
  some((one, none)) = node.after_stackless(early) else return
  some((other, _)) = node.after_stackless(late) else return
  if not one.wants_more { from_heading_settles(one, other) }
}

pub proof fn first_piece_settles(early: [[u8]], late: [[u8]], piece: Piece) {
  require early.size > 0, early.is_prefix_of(late), first_piece(early, false) == piece
  claim if first_piece(late, true) is some(other) { other == piece }

  trace_settles(Cursor.new(early), Cursor.new(late))
}

proof fn one_more_piece(
  lines: [[u8]],
  more: [[u8]],
  is_complete: Bool,
  pieces: [Piece],
  piece: Piece,
) {
  require not is_complete or more.size == 0
  require lines_in(pieces).size < lines.size
  require first_piece(lines[lines_in(pieces).size..], is_complete) == piece
  require starts_with_pieces(lines + more, pieces)
  claim starts_with_pieces(lines + more, pieces + [piece])

  if pieces_of(lines + more) is none { return }
  at = lines_in(pieces).size
  rest = (lines + more)[at..]
  if is_complete {
    prove rest == lines[at..]  // Nothing more comes, so the piece was read from these same lines.
  } else {
    first_piece_settles(lines[at..], rest, piece)
  }
}
