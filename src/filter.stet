// Turns a log's bytes into the output's, as they arrive. How they're cut up makes no difference.
// It's for a log without prefixes, and any_filter.stet says how main uses it.
part proofs/filter

import ./folding { Folder, identities, shown_identities }
import ./identity { Rules, identify }
import ./ledger { Identity, label_after }
import ./lines { joined, lines_of }
import ./printing
import ./reading { Piece, lines_in, pieces_of }
import ./search { Search, is_shown }
import ./waiting { Patience, Waits }

// Held bytes are read again when more arrive. Past this size they have to double first, so that a
// huge trace or line doesn't take quadratic time.
pub const eager_bytes = 256 * 1024

// What's written for a piece that comes after these others.
pub spec fn text_after(earlier: [Piece], piece: Piece, rules: Rules, search: Search) -> [u8] {
  if not is_shown(piece, search) { return [] }

  trace = piece.trace else return joined(piece.originals)
  seen = identities(earlier, rules)
  identity = identify(trace, rules)
  label = label_after(seen, identity)
  if not shown_identities(earlier, rules, search).has(identity) {
    return printing.full_text(piece, label)
  }

  printing.reference_text(piece, label, seen.count_of(identity) + 1)
}

// No search leaves a reader with a reference and nothing to look it up in. A shown trace is printed
// in full, or else an earlier trace of its failure was, under the same label.
pub proof fn full_print_comes_first(earlier: [Piece], piece: Piece, rules: Rules, search: Search) {
  claim if piece.trace is some(trace) and is_shown(piece, search) {
    identity = identify(trace, rules)
    text_after(earlier, piece, rules, search)
        == printing.full_text(piece, label_after(identities(earlier, rules), identity))
      or has_full_print(earlier, identity, rules, search)
  }

  if piece.trace is some(trace) {
    first_shown_is_full(earlier, identify(trace, rules), rules, search)
  }
}

// Whether one of the pieces is a trace of this failure that's written in full, under its label.
spec fn has_full_print(pieces: [Piece], identity: Identity, rules: Rules, search: Search) -> Bool {
  any at, piece in pieces {
    piece.trace is some(trace)
      and identify(trace, rules) == identity
      and text_after(pieces[..at], piece, rules, search)
        == printing.full_text(piece, label_after(identities(pieces, rules), identity))
  }
}

// The whole output for a log's pieces.
pub spec fn output_for(pieces: [Piece], rules: Rules, search: Search) -> [u8] {
  last = pieces.last() else return []
  earlier = pieces[..pieces.size - 1]
  output_for(earlier, rules, search) + text_after(earlier, last, rules, search)
}

spec fn output_of(folder: Folder) -> [u8] { output_for(folder.pieces, folder.rules, folder.search) }

// The pieces that some bytes make when they're read all at once.
spec fn read_whole(bytes: [u8]) -> List<Piece>? {
  if bytes.size <= Size.max_items() { pieces_of(lines_of(bytes)) } else { none }
}

// Part of a log that's read on its own. One ends where the log goes quiet, and an overdue line is
// one by itself.
//
// The stretch above an overdue line didn't end at a quiet point. Its pieces were read while later
// lines were already there, and a reader looks at those to find where a piece ends. So the pieces
// are only known to be right for the stretch with `ahead`, all that had come after it by then.
pub spec data Stretch { bytes: List<u8>, ahead: List<u8> = [] }

pub spec fn bytes_of(stretches: [Stretch]) -> [u8] { stretches.flat_map(one => one.bytes[..]) }

// The pieces of each stretch in turn. It's read with what's ahead of it, whose pieces are left out.
pub spec fn read_stretches(stretches: [Stretch]) -> List<Piece>? {
  last = stretches.last() else return some([])
  earlier = try read_stretches(stretches[..stretches.size - 1])
  all = earlier + try read_whole(last.bytes + last.ahead)
  some(all[..max(all.size - (try read_whole(last.ahead)).size, 0)])
}

// Whether a log is read as these pieces, and then those of the bytes that are left.
spec fn is_read_as(ended: [Stretch], open: [u8], pieces: [Piece], left: [u8]) -> Bool {
  all = read_stretches(ended + [Stretch { bytes: open }]) else return true
  read_whole(left) is some(rest) and all == pieces + rest
}

// Input that's yet to come. Unlike a List's, its size has no limit.
spec data Coming { bytes: List<u8> }

pub type Filter {
  pub readonly folder: Folder,
  // The end of the input so far, which may be part of an unfinished trace or line.
  held: List<u8> = [],
  // How much was still held after the last reading.
  left_over: Size = 0,
  pub readonly waits: Waits,
  // All that has been fed: the stretches that have ended, and then the one that's open.
  pub readonly ended: ProofOnly<List<Stretch>> = proof_only([]),
  pub readonly open: ProofOnly<List<u8>> = proof_only([]),
}
  // Each byte of the log is in exactly one released piece, in order, or else it's still held.
  claim joined(lines_in(@folder.pieces)) + @held == bytes_of(@ended) + @open
  claim @held.size <= @open.size

  // No line has a prefix taken off.
  claim every piece in @folder.pieces { piece.originals == piece.lines }

  // Whatever comes next, the released pieces are those that reading it all at once would give.
  claim every coming: Coming {
    is_read_as(@ended, @open + coming.bytes, @folder.pieces, @held + coming.bytes)
  }

// All that has been fed.
pub spec fn Filter.input(self) -> [u8] { bytes_of(@ended) + @open }

// All that has been returned.
pub spec fn Filter.output(self) -> [u8] { output_of(@folder) }

pub spec fn Filter.has_settings_of(self, other: Filter) -> Bool {
  @folder.has_settings_of(other.folder) and @waits.patience == other.waits.patience
}

pub spec fn Filter.is_new(self) -> Bool {
  @folder.pieces.is_empty() and @ended.is_empty() and @open.is_empty() and @waits.timeouts == 0s
}

// Whether the pieces hold all of the input, in order, and are those of each stretch when it's read
// all at once.
pub spec fn Filter.is_all_printed(self) -> Bool {
  @open.is_empty()
    and joined(lines_in(@folder.pieces)) == @input()
    and (read_stretches(@ended) is not some(all) or @folder.pieces == all)
}

pub fn Filter.new(
  rules: Rules,
  patience: Patience,
  search: Search = Search.everything(),
) -> Filter {
  claim result.folder.rules == rules and result.folder.search == search
  claim result.waits.patience == patience and result.is_new()

  Filter { folder: Folder.new(rules, search), waits: Waits.new(patience) }
}

// Prints each piece with its own verdict.
fn print_pieces(pieces: [Piece], edit folder: Folder) -> List<u8> {
  claim folder.pieces == old folder.pieces + pieces and folder.has_settings_of(old folder)
  claim output_of(folder) == output_of(old folder) + result

  var out = List<u8>()
  for piece in pieces { print_piece(piece, edit folder, edit out) }

  out
}

inline fn print_piece(piece: Piece, edit folder: Folder, edit out: List<u8>) {
  claim folder.pieces == old folder.pieces + [piece] and folder.has_settings_of(old folder)
  claim out == old out + text_after(old folder.pieces, piece, folder.rules, folder.search)

  printing.print(piece, folder.judge(piece), edit out)
}

fn size_of(pieces: [Piece]) -> Int {
  claim result == joined(lines_in(pieces)).size by { pieces_add_up(pieces) }

  pieces.sum(piece => piece.lines.sum(line => line.size))
}

// Leaves out a last line that may be unfinished.
fn whole_lines(held: [u8], is_complete: Bool) -> List<[u8]> {
  claim are_whole_lines(result, held, is_complete) by { splits_into_lines(held) }

  var lines = held.split_inclusive('\n')
  if not is_complete and not held.ends_with("\n") { _ = lines.pop() }
  lines
}

// Returns the output for the held lines. Unless they're complete, that's only what's certain.
fn Filter.release(edit self, is_complete: Bool) -> List<u8> {
  claim @output() == (old self).output() + result and @has_settings_of(old self)
  claim @waits.timeouts == old @waits.timeouts
  claim if is_complete {
    @ended == old @ended + [Stretch { bytes: old @open }] and @open.is_empty() and @held.is_empty()
  } else {
    @ended == old @ended and @open == old @open
  }

  spec before = self
  lines = whole_lines(@held, is_complete)
  pieces = reading.split(lines, is_complete)
  proof pieces_are_certain(@held, lines, pieces, is_complete)
  out = print_pieces(pieces, edit @folder)
  used = size_of(pieces)
  @held.remove_range(0, used)
  @left_over = @held.size
  @waits.remove(used)
  @ended = proof_only(if is_complete { @ended + [Stretch { bytes: @open }] } else { @ended })
  @open = proof_only(if is_complete { [] } else { @open })
  prove every coming: Coming {
    is_read_as(@ended, @open + coming.bytes, @folder.pieces, @held + coming.bytes)
  } by {
    if is_complete { holds_for(before, Coming { bytes: [] }) }
  }

  out
}

fn Filter.hold(edit self, chunk: [u8]) {
  claim identical(@folder, old @folder) and @ended == old @ended and @open == old @open + chunk
  claim identical(@waits, old @waits)

  spec before = self
  @held.extend(chunk)
  @open = proof_only(@open + chunk)
  prove every coming: Coming {
    is_read_as(@ended, @open + coming.bytes, @folder.pieces, @held + coming.bytes)
  } by {
    holds_for(before, Coming { bytes: chunk + coming.bytes })
  }
}

pub fn Filter.feed(edit self, chunk: [u8]) -> List<u8> {
  claim @output() == (old self).output() + result and @has_settings_of(old self)
  claim @ended == old @ended and @open == old @open + chunk and @waits.timeouts == 0s

  @hold(chunk)
  @waits.add(chunk.size)
  if @left_over > eager_bytes and @held.size < 2 * @left_over { return [] }
  @release(false)
}

pub fn Filter.catch_up(edit self) -> List<u8> {
  claim @output() == (old self).output() + result and @has_settings_of(old self)
  claim @ended == old @ended and @open == old @open and @waits.timeouts == old @waits.timeouts

  if @held.size == @left_over { return [] }
  @release(false)
}

pub fn Filter.count_wait(edit self, time: Duration) {
  if @held.ends_with("\n") { @waits.count_wait(time) }
}

// The rest of a half-written line may take any time.
fn Filter.until_overdue(self) -> Duration {
  if @held.ends_with("\n") { @waits.until_overdue() } else { forever }
}

pub fn Filter.wait_limit(self) -> Duration {
  until_quiet = @waits.until_quiet()
  if until_quiet == 0s { forever } else { min(until_quiet, @until_overdue()) }
}

pub fn Filter.time_out(edit self, limit: Duration) -> List<u8> {
  claim @output() == (old self).output() + result and @has_settings_of(old self)
  claim @input() == (old self).input() and @waits.timeouts == old @waits.timeouts + limit

  @waits.count_timeout(limit)
  if @waits.until_quiet() == 0s { @release_quiet() } else { @release_overdue() }
}

// Reads the first held line on its own, and then those after it without it.
fn Filter.release_line(edit self, size: Size) -> List<u8> {
  require size <= @held.size
  claim @output() == (old self).output() + result and @has_settings_of(old self)
  claim @input() == (old self).input() and @waits.timeouts == old @waits.timeouts

  // What was released before this line stays as it was read, with all that's now held below it.
  spec before = self
  @ended = proof_only(@ended + [Stretch { bytes: @open[..@open.size - @held.size], ahead: @held }])
  later = @held.split_off(size)
  @open = proof_only(@held)
  proof holds_for(before, Coming { bytes: [] })
  out = @release(true)
  @hold(later)
  out + @release(false)
}

// Returns the output for the overdue lines that have no frames, and all that they held up.
pub fn Filter.release_overdue(edit self) -> List<u8> {
  claim @output() == (old self).output() + result and @has_settings_of(old self)
  claim @input() == (old self).input() and @waits.timeouts == old @waits.timeouts
  claim @until_overdue() > 0s

  var out = @catch_up()
  while @until_overdue() == 0s {
    if reading.without_frames(whole_lines(@held, true))?.lines[0].size is some(size) {
      out.append(@release_line(size))
    } else {
      @waits.note_frames()
    }
  }

  out
}

// Returns the output for what's held, when the log has gone quiet. A writer that stopped partway
// through a line has more to say, so then its trace is still held.
pub fn Filter.release_quiet(edit self) -> List<u8> {
  claim @output() == (old self).output() + result and @has_settings_of(old self)
  claim @input() == (old self).input() and @waits.timeouts == old @waits.timeouts

  // After a whole line, nothing is held back. In the middle of one, nothing ends.
  claim if @input().ends_with("\n") {
    joined(lines_in(@folder.pieces)) == @input()
  } else {
    @ended == old @ended and @open == old @open
  }

  @release(@held.ends_with("\n"))
}

pub fn Filter.finish(edit self) -> List<u8> {
  claim @output() == (old self).output() + result and @has_settings_of(old self)
  claim @ended == old @ended + [Stretch { bytes: old @open }] and @is_all_printed()

  out = @release(true)
  proof holds_for(self, Coming { bytes: [] })
  out
}
