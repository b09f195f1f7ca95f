// Turns a log's bytes into the output's, as they arrive. How they're cut up makes no difference.
part proofs/filter

import ./folding { Folder, identities }
import ./identity { Rules, identify }
import ./ledger { label_after }
import ./lines { joined }
import ./printing
import ./reading { Piece, lines_in }

// Held bytes are read again when more arrive. Past this size they have to double first, so that a
// huge trace or line doesn't take quadratic time.
const eager_bytes = 256 * 1024

// What's written for a piece that comes after these others.
spec fn text_after(earlier: [Piece], piece: Piece, rules: Rules) -> [u8] {
  trace = piece.trace else return joined(piece.lines)
  seen = identities(earlier, rules)
  identity = identify(trace, rules)
  label = label_after(seen, identity)
  if not seen.has(identity) { return printing.full_text(piece, label) }
  printing.reference_text(piece, label, seen.count_of(identity) + 1)
}

// The whole output for a log's pieces.
pub spec fn folded(pieces: [Piece], rules: Rules) -> [u8] {
  last = pieces.last() else return []
  earlier = pieces[..pieces.size - 1]
  folded(earlier, rules) + text_after(earlier, last, rules)
}

pub type Filter {
  pub readonly folder: Folder,
  // The end of the input so far, which may be part of an unfinished trace or line.
  held: List<u8> = [],
  // How much was still held after the last reading.
  left_over: Size = 0,
  // All that has been fed.
  pub readonly log: ProofOnly<List<u8>> = proof_only([]),
}
  // Each byte of the log is in exactly one released piece, in order, or else it's still held.
  claim joined(lines_in(@folder.pieces)) + @held == @log

// All that has been returned.
pub spec fn Filter.output(self) -> [u8] { folded(@folder.pieces, @folder.rules) }

pub fn Filter.new(rules: Rules) -> Filter {
  claim result.folder.rules == rules and result.folder.pieces.is_empty() and result.log.is_empty()

  Filter { folder: Folder.new(rules) }
}

// Prints each piece with its own verdict.
fn print_pieces(pieces: [Piece], edit folder: Folder) -> List<u8> {
  claim folder.pieces == old folder.pieces + pieces and folder.rules == old folder.rules
  claim folded(folder.pieces, folder.rules) == folded(old folder.pieces, folder.rules) + result

  var out = List<u8>()
  for at, piece in pieces {
    invariant folder.pieces == old folder.pieces + pieces[..at] and folder.rules == old folder.rules
    invariant folded(folder.pieces, folder.rules) == folded(old folder.pieces, folder.rules) + out

    print_piece(piece, edit folder, edit out)
  }

  out
}

fn print_piece(piece: Piece, edit folder: Folder, edit out: List<u8>) {
  claim folder.pieces == old folder.pieces + [piece] and folder.rules == old folder.rules
  claim out == old out + text_after(old folder.pieces, piece, folder.rules)

  printing.print(piece, folder.judge(piece), edit out)
}

fn size_of(pieces: [Piece]) -> Int {
  claim result == joined(lines_in(pieces)).size by { pieces_add_up(pieces) }

  pieces.sum(piece => piece.lines.sum(line => line.size))
}

fn Filter.release(edit self, is_complete: Bool) -> List<u8> {
  claim @output() == (old self).output() + result
  claim @log == old @log and @folder.rules == old @folder.rules
  claim if is_complete { @held.is_empty() }

  var lines = @held.split_inclusive('\n')
  prove joined(lines) == @held
  if not is_complete and not @held.ends_with("\n") { _ = lines.pop() }

  pieces = reading.split(lines, is_complete)
  prove joined(lines_in(pieces)).is_prefix_of(@held)
  out = print_pieces(pieces, edit @folder)
  @held.remove_range(0, size_of(pieces))
  @left_over = @held.size
  out
}

// Takes more of the log, and returns the output that's now certain.
pub fn Filter.feed(edit self, chunk: [u8]) -> List<u8> {
  claim @output() == (old self).output() + result
  claim @log == old @log + chunk and @folder.rules == old @folder.rules

  @held.extend(chunk)
  @log = proof_only(@log + chunk)
  if @left_over > eager_bytes and @held.size < 2 * @left_over { return [] }
  @release(false)
}

// Returns the output for what's held, when the log has gone quiet. A writer that stopped partway
// through a line has more to say, so then its trace is still held.
pub fn Filter.pause(edit self) -> List<u8> {
  claim @output() == (old self).output() + result
  claim @log == old @log and @folder.rules == old @folder.rules
  claim if @log.ends_with("\n") { joined(lines_in(@folder.pieces)) == @log }

  @release(@held.ends_with("\n"))
}

// Returns the rest of the output, when the log has ended.
pub fn Filter.finish(edit self) -> List<u8> {
  claim @output() == (old self).output() + result
  claim @log == old @log and @folder.rules == old @folder.rules
  claim joined(lines_in(@folder.pieces)) == @log

  @release(true)
}
