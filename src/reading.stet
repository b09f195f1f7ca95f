// Tells traces from the ordinary lines around them.
part proofs/reading

import ./headings { Opening, Spelling }
import ./jvm
import ./lines { Cursor, agree, is_in_step, without_indents }
import ./lookalikes
import ./node
import ./python
import ./traces { Exception, Trace }

fn ends_heading(line: [u8]) -> Bool {
  jvm.opens_frames(line)
    or node.opens_frames(line)
    or python.is_link(line)
    or python.opens_trace(line)
}

fn reaches_jvm_frames(edit cursor: Cursor) -> Bool {
  size = cursor.message_size(
    line => jvm.opens_frames(line),
    line => ends_heading(line) or jvm.interrupts_message(line),
  )
  size is not none
}

// Counts the lines of the heading that opens at the cursor. A JVM exception without frames ends at
// a caption, if an exception below that has some.
fn heading_size(edit cursor: Cursor, opening: Opening) -> Size? {
  size = try cursor.message_size(
    line => ends_heading(line) or jvm.has_captioned_type(line),
    line => opening.is_interrupted_by(line),
  )
  if not jvm.has_captioned_type(try cursor.peek(size)) or reaches_jvm_frames(edit cursor) {
    return size
  }

  cursor.message_size(line => ends_heading(line), line => opening.is_interrupted_by(line))
}

// Only the JVM's types may end at a semicolon, and only the line below a heading tells whose it is.
// So that's when a semicolon can turn out to rule the heading out.
fn suits_runtime(opening: Opening, later: [[u8]], below: [u8]) -> Bool {
  if later.any(line => opening.yields_to_semicolon(line)) and jvm.follows_heading(below) {
    return false
  }

  not opening.needs_semicolon(later) or jvm.follows_heading(below)
}

// A frame can read as both the JVM's and Node's, and then a name before a semicolon decides.
fn spelling_of(opening: Opening, below: [u8]) -> Spelling {
  if opening.has_semicolon_name() and jvm.follows_heading(below) { return :jvm_semicolon }
  if node.opens_frames(below) { :node_words } else { :plain }
}

fn read_heading(edit cursor: Cursor) -> Exception? {
  spec log = old cursor
  claim cursor.follows(log)
  claim if result is some(first)
      and headings.opening_type(log.line(log.at).trim_start()) is some(word) {
    first.type_name.cut(' ').0 == word
  }

  opening = try Opening.of(try cursor.peek())
  size = try heading_size(edit cursor, opening)
  below = try cursor.peek(size)
  lines = cursor.take_lines(size)
  if not suits_runtime(opening, lines[1..], below) { return none }

  heading = without_indents(lines)
  if lookalikes.reaches_other_stack(heading, below) { return none }

  Exception { type_name: headings.type_in(heading, spelling_of(opening, below)), heading }
}

// Whether the trace that runs from the cursor to `to` has the root that its runtime's rule gives.
spec fn has_root(trace: Trace, log: Cursor, to: Int) -> Bool {
  root = trace.root().type_name
  if python.opens_trace(log.line(log.at)) { return python.is_first_type(root, log, to) }

  some((rest, stackless)) = node.after_stackless(log) else return false
  if stackless is not none { return node.has_stackless_root(trace, log, to) }

  some((below, some(first))) = after_heading(rest) else return false
  next = below.line(below.at)
  if node.opens_frames(next) { return node.has_root(trace, first.type_name, below, to) }
  if jvm.opens_frames(next) or jvm.has_captioned_type(next) {
    return root == jvm.root_type(first.type_name, below, below.at, to)
  }

  root == first.type_name  // This is a Python cause that was never raised.
}

// Reads the trace that starts at the cursor. If there's none, the cursor may end up anywhere.
pub fn read_trace(edit cursor: Cursor) -> Trace? {
  claim if result is some(trace) { has_root(trace, old cursor, cursor.at) }

  if python.opens_trace(try cursor.peek()) { return python.read_trace(edit cursor) }
  if node.read_stackless(edit cursor) is some(trace) { return trace }

  read_from_heading(edit cursor)
}

// Every other trace starts with a heading.
fn read_from_heading(edit cursor: Cursor) -> Trace? {
  claim cursor.follows(old cursor)

  first = try read_heading(edit cursor)
  read_below_heading(edit cursor, first)
}

// The line below a heading tells whose trace it is.
fn read_below_heading(edit cursor: Cursor, take first: Exception) -> Trace? {
  claim cursor.follows(old cursor)

  below = try cursor.peek()
  if node.opens_frames(below) { return node.read_trace(edit cursor, first) }
  if jvm.follows_heading(below) { return jvm.read_trace(edit cursor, first) }

  trace = python.read_chain(edit cursor, first)
  if trace.chain.size > 1 { trace } else { none }
}

// All the lines of one trace, or one ordinary line. They keep their line breaks. `originals` are
// the same lines as the log has them, with any prefixes that `--prefix` took off.
pub data Piece { lines: [[u8]], originals: [[u8]], trace: Trace? }

// Returns the piece that the lines start with, or none if that depends on lines yet to come.
pub inline fn first_piece(lines: [[u8]], is_complete: Bool) -> Piece? {
  require lines.size > 0
  claim if is_complete { result is not none }
  claim if result is some(piece) {
    1 <= piece.lines.size <= lines.size and piece.lines == lines[..piece.lines.size]
  }

  claim if result is some(piece) { piece.originals == piece.lines }

  claim if result is some(piece) {
    match piece.trace {
      some(trace) => has_root(trace, Cursor.new(lines), piece.lines.size)
      none => piece.lines.size == 1
    }
  }

  var cursor = Cursor.new(lines)
  trace = read_trace(edit cursor)
  if cursor.wants_more and not is_complete { return none }
  if trace is none {
    return Piece { lines: lines[..1], originals: lines[..1], trace: none }
  }

  if cursor.at == 0 { panic("a trace has at least one line") }
  taken = lines.first_items(cursor.at)
  Piece { lines: taken, originals: taken, trace }
}

// Python's frames come above their exception, so they can have begun in lines that hold no trace.
fn first_python_frame(lines: [[u8]]) -> [u8]? {
  var cursor = Cursor.new(lines)
  if python.opens_trace(try cursor.peek()) { return python.frame_below_title(edit cursor) }

  _ = try read_heading(edit cursor)
  python.frame_below_link(edit cursor)
}

// Whether the first line's frames have begun in these lines.
pub spec fn has_frames(lines: [[u8]]) -> Bool {
  if not (0 < lines.size <= Size.max_items()) { return false }
  (first_piece(lines, true) returns _ and first_piece(lines, true)?.trace is not none)
    or (first_python_frame(lines) returns _ and first_python_frame(lines) is not none)
}

// Returns the first line as an ordinary one, unless its frames have begun in these lines.
pub fn without_frames(lines: [[u8]]) -> Piece? {
  require lines.size > 0
  claim (result is none) == has_frames(lines)
  claim result is none or result == first_piece(lines, true)

  piece = try first_piece(lines, true)
  if piece.trace is none and first_python_frame(lines) is none { piece } else { none }
}

pub spec fn lines_in(pieces: [Piece]) -> [[u8]] { pieces.flat_map(piece => piece.lines) }

// The pieces that a log's lines make when they've all arrived. It's none if reading them panics, or
// if they're too many for any machine.
pub spec fn pieces_of(lines: [[u8]]) -> List<Piece>? {
  decreases lines.size

  if lines.size == 0 { return some([]) }
  if lines.size > Size.max_items() { return none }
  piece = try first_piece(lines, true)
  some([piece] + try pieces_of(lines[piece.lines.size..]))
}

// Whether a whole log starts with these pieces, and the rest of it is read as if it stood alone.
pub spec fn starts_with_pieces(lines: [[u8]], pieces: [Piece]) -> Bool {
  all = pieces_of(lines) else return true
  size = lines_in(pieces).size
  size <= lines.size and pieces_of(lines[size..]) is some(rest) and all == pieces + rest
}

// Splits the lines into pieces. Unless they're complete, it leaves out those at the end that may be
// part of an unfinished trace.
pub fn split(lines: [[u8]], is_complete: Bool) -> List<Piece> {
  // Each line goes into exactly one piece, in order.
  claim lines_in(result).size <= lines.size and lines_in(result) == lines[..lines_in(result).size]
  claim if is_complete { lines_in(result) == lines }
  claim every piece in result { piece.originals == piece.lines }

  // They're the pieces that the whole log would start with, whatever is yet to come.
  claim if is_complete { starts_with_pieces(lines, result) }
  claim if not is_complete {
    every more: List<[u8]> { starts_with_pieces(lines + more, result) }
  }

  var pieces = List<Piece>(), at = 0
  while at < lines.size {
    invariant 0 <= at <= lines.size and lines_in(pieces) == lines[..at]
    invariant every more: List<[u8]> {
      if not is_complete or more.size == 0 { starts_with_pieces(lines + more, pieces) }
    }

    piece = first_piece(lines[at..], is_complete) else break
    prove every more: List<[u8]> {
      if not is_complete or more.size == 0 { starts_with_pieces(lines + more, pieces + [piece]) }
    } by {
      one_more_piece(lines, more, is_complete, pieces, piece)
    }

    at += piece.lines.size
    pieces.push(piece)
  }

  pieces
}
