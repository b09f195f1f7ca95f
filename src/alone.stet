// Says which pieces a source's lines make when they're read alone. Only claims use it.
import ./backlog { Line, are_in_time, is_unbroken, originals_of, texts_of }
import ./reading { Piece, first_piece, has_frames, without_frames }
import ./waiting { Patience, is_overdue, is_quiet }

// A piece, and the number of its first line in the whole log.
pub spec data Placed { piece: Piece, number: Int }

// How many of a source's lines come before it first goes quiet.
spec fn stretch_size(lines: [Line], patience: Patience) -> Int {
  decreases lines.size
  claim min(1, lines.size) <= result <= lines.size and is_unbroken(lines[..result], patience)
  claim result == lines.size or is_quiet(lines[result - 1].stamp, lines[result].stamp, patience)

  if lines.size <= 1 { return lines.size }
  if is_quiet(lines[0].stamp, lines[1].stamp, patience) { return 1 }
  1 + stretch_size(lines[1..], patience)
}

// How many of them come while the first may still wait for frames.
spec fn in_time_size(lines: [Line], patience: Patience) -> Int {
  decreases lines.size
  claim min(1, lines.size) <= result <= lines.size and are_in_time(lines[..result], patience)
  claim result == lines.size or is_overdue(lines[0].stamp, lines[result].stamp, patience)

  if lines.size <= 1 { return lines.size }
  earlier = in_time_size(lines[..lines.size - 1], patience)
  if earlier < lines.size - 1 or is_overdue(lines[0].stamp, lines[earlier].stamp, patience) {
    return earlier
  }

  lines.size
}

// A source's first line is read with those up to where it goes quiet, if its frames begin in time.
// Otherwise it's read with just those that came in time, which leaves it ordinary.
spec fn reach(lines: [Line], patience: Patience) -> Int {
  opaque

  claim min(1, lines.size) <= result <= lines.size

  size = stretch_size(lines, patience)
  in_time = in_time_size(lines[..size], patience)
  if has_frames(texts_of(lines[..in_time])) { size } else { in_time }
}

// The piece that a source's lines start with.
pub spec fn first_alone(lines: [Line], patience: Patience) -> Placed? {
  claim if result is some(first) { 1 <= first.piece.lines.size <= lines.size }

  if lines.size == 0 or lines.size > Size.max_items() { return none }
  texts = texts_of(lines[..reach(lines, patience)])
  if not (first_piece(texts, true) returns _) { return none }  // It panics.
  piece = try first_piece(texts, true)
  originals = originals_of(lines[..piece.lines.size])
  Placed { piece: Piece { ..piece, originals }, number: lines[0].stamp.lines }
}

// All of their pieces. It's none if reading them panics, or if they're too many for any machine.
pub spec fn read_alone(lines: [Line], patience: Patience) -> List<Placed>? {
  decreases lines.size

  if lines.size == 0 { return some([]) }
  first = try first_alone(lines, patience)
  some([first] + try read_alone(lines[first.piece.lines.size..], patience))
}

// A source that never goes quiet, and whose lines all come within one wait, has the pieces that
// they would have as a log of their own.
pub proof fn is_as_without_prefixes(lines: [Line], patience: Patience) {
  require is_unbroken(lines, patience)
  require every one in lines {
    every other in lines { not is_overdue(one.stamp, other.stamp, patience) }
  }

  decreases lines.size
  claim if read_alone(lines, patience) is some(all) {
    reading.pieces_of(texts_of(lines)) is some(plain)
      and plain.size == all.size
      and every at, piece in plain {
        piece.lines == all[at].piece.lines and piece.trace == all[at].piece.trace
      }
  }

  if lines.size == 0 or read_alone(lines, patience) is none { return }
  first = first_alone(lines, patience) else return
  size = first.piece.lines.size
  prove reach(lines, patience) == lines.size
  prove texts_of(lines)[size..] == texts_of(lines[size..])
  is_as_without_prefixes(lines[size..], patience)
}

// Between them, the pieces have each of the source's lines once, in order, with and without prefix.
pub proof fn no_line_is_lost(lines: [Line], patience: Patience) {
  decreases lines.size
  claim if read_alone(lines, patience) is some(all) {
    all.flat_map(placed => placed.piece.originals) == originals_of(lines)
      and all.flat_map(placed => placed.piece.lines) == texts_of(lines)
  }

  if lines.size == 0 or read_alone(lines, patience) is none { return }
  first = first_alone(lines, patience) else return
  no_line_is_lost(lines[first.piece.lines.size..], patience)
}

// Whether it's this piece, with the prefixes of the lines and the number of the first.
pub spec fn is_placed_as(placed: Placed, piece: Piece, lines: [Line]) -> Bool {
  placed.piece.lines == piece.lines
    and placed.piece.trace == piece.trace
    and placed.piece.originals == originals_of(lines.first_items(piece.lines.size))
    and placed.number == lines.first()?.stamp.lines
}

// Whether a source's first lines are all that came in time for the very first.
pub spec fn is_overdue_after(lines: [Line], count: Int, patience: Patience) -> Bool {
  1 <= count <= lines.size
    and are_in_time(lines[..count], patience)
    and (count == lines.size or is_overdue(lines[0].stamp, lines[count].stamp, patience))
}

// A line that had no frames when its wait ran out is ordinary, whatever comes later.
pub proof fn overdue_line_is_ordinary(lines: [Line], count: Int, piece: Piece, patience: Patience) {
  require lines.size <= Size.max_items(), is_overdue_after(lines, count, patience)
  require is_unbroken(lines[..count], patience)
  require without_frames(texts_of(lines[..count])) == piece
  claim if first_alone(lines, patience) is some(first) { is_placed_as(first, piece, lines) }

  stretch = lines[..stretch_size(lines, patience)]
  prove in_time_size(stretch, patience) == count
  prove reach(lines, patience) == count
}

// Any other piece that was read from some of a source's first lines is the one that all of them
// start with.
pub proof fn window_is_enough(
  lines: [Line],
  count: Int,
  in_time: Int,
  is_complete: Bool,
  piece: Piece,
  patience: Patience,
) {
  require 1 <= in_time <= count <= lines.size <= Size.max_items(),
    is_unbroken(lines[..count], patience)
  require not is_complete
    or count == lines.size
    or is_quiet(lines[count - 1].stamp, lines[count].stamp, patience)
  require are_in_time(lines[..in_time], patience)
  require in_time == count
    or (is_overdue_after(lines, in_time, patience) and has_frames(texts_of(lines[..in_time])))
  require first_piece(texts_of(lines[..count]), is_complete) == piece
  claim if first_alone(lines, patience) is some(first) { is_placed_as(first, piece, lines) }

  window_is_in_reach(lines, count, in_time, patience)
  end = reach(lines, patience)
  if is_complete {
    // The window ends just where the source goes quiet.
    prove stretch_size(lines, patience) == count
  } else {
    reading.first_piece_settles(texts_of(lines[..count]), texts_of(lines[..end]), piece)
  }
}

proof fn window_is_in_reach(lines: [Line], count: Int, in_time: Int, patience: Patience) {
  require 1 <= in_time <= count <= lines.size, is_unbroken(lines[..count], patience)
  require are_in_time(lines[..in_time], patience)
  require in_time == count
    or (is_overdue_after(lines, in_time, patience) and has_frames(texts_of(lines[..in_time])))
  claim count <= reach(lines, patience) <= stretch_size(lines, patience)
}
