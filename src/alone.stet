// Says which pieces a source's lines make when they're read alone. Only claims use it.
import ./backlog { Line, Patience, is_quiet, is_unbroken, originals_of, texts_of }
import ./reading { Piece, first_piece }

// A piece, and the number of its first line in the whole log.
pub spec data Placed { piece: Piece, number: Int }

// How many of a source's lines come before it first goes quiet.
spec fn stretch_size(lines: [Line], patience: Patience) -> Int {
  decreases lines.size
  claim min(1, lines.size) <= result <= lines.size and is_unbroken(lines[..result], patience)
  claim result == lines.size or is_quiet(lines[result - 1].stamp, lines[result].stamp, patience)

  if lines.size <= 1 { return lines.size }
  if is_quiet(lines[0].stamp, lines[1].stamp, patience) { return 1 }
  1 + stretch_size(lines[1..], patience)
}

// The piece that a source's lines start with, when they're read as far as it first goes quiet.
pub spec fn first_alone(lines: [Line], patience: Patience) -> Placed? {
  claim if result is some(first) { 1 <= first.piece.lines.size <= lines.size }

  if lines.size == 0 or lines.size > Size.max_items() { return none }
  piece = try first_piece(texts_of(lines[..stretch_size(lines, patience)]), true)
  originals = originals_of(lines[..piece.lines.size])
  Placed { piece: Piece { ..piece, originals }, number: lines[0].stamp.lines }
}

// All of their pieces. It's none if reading them panics, or if they're too many for any machine.
pub spec fn read_alone(lines: [Line], patience: Patience) -> List<Placed>? {
  decreases lines.size

  if lines.size == 0 { return some([]) }
  first = try first_alone(lines, patience)
  some([first] + try read_alone(lines[first.piece.lines.size..], patience))
}

// A source that never goes quiet has the pieces that its lines would have as a log of their own.
pub proof fn is_as_without_prefixes(lines: [Line], patience: Patience) {
  require is_unbroken(lines, patience)
  decreases lines.size
  claim if read_alone(lines, patience) is some(all) {
    reading.pieces_of(texts_of(lines)) is some(plain)
      and plain.size == all.size
      and every at, piece in plain {
        piece.lines == all[at].piece.lines and piece.trace == all[at].piece.trace
      }
  }

  if lines.size == 0 or read_alone(lines, patience) is none { return }
  first = first_alone(lines, patience) else return
  size = first.piece.lines.size
  prove texts_of(lines)[size..] == texts_of(lines[size..])
  is_as_without_prefixes(lines[size..], patience)
}

// Between them, the pieces have each of the source's lines once, in order, with and without prefix.
pub proof fn no_line_is_lost(lines: [Line], patience: Patience) {
  decreases lines.size
  claim if read_alone(lines, patience) is some(all) {
    all.flat_map(placed => placed.piece.originals) == originals_of(lines)
      and all.flat_map(placed => placed.piece.lines) == texts_of(lines)
  }

  if lines.size == 0 or read_alone(lines, patience) is none { return }
  first = first_alone(lines, patience) else return
  no_line_is_lost(lines[first.piece.lines.size..], patience)
}

// A piece that was read from some of a source's first lines is the one that all of them start with.
pub proof fn window_is_enough(
  lines: [Line],
  count: Int,
  is_complete: Bool,
  piece: Piece,
  patience: Patience,
) {
  require 1 <= count <= lines.size <= Size.max_items(), is_unbroken(lines[..count], patience)
  require not is_complete
    or count == lines.size
    or is_quiet(lines[count - 1].stamp, lines[count].stamp, patience)
  require first_piece(texts_of(lines[..count]), is_complete) == piece
  claim if first_alone(lines, patience) is some(first) {
    first.piece.lines == piece.lines
      and first.piece.trace == piece.trace
      and first.piece.originals == originals_of(lines[..piece.lines.size])
      and first.number == lines[0].stamp.lines
  }

  size = stretch_size(lines, patience)
  if is_complete {
    prove size == count  // The window ends just where the source goes quiet.
  } else {
    reading.first_piece_settles(texts_of(lines[..count]), texts_of(lines[..size]), piece)
  }
}
