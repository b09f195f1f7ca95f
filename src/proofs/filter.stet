part of filter

proof fn lines_add_up(lines: [[u8]]) { claim lines.sum(line => line.size) == joined(lines).size }

proof fn pieces_add_up(pieces: [Piece]) {
  decreases pieces.size
  claim pieces.sum(piece => piece.lines.sum(line => line.size)) == joined(lines_in(pieces)).size

  if pieces.last() is some(last) {
    earlier = pieces[..pieces.size - 1]
    pieces_add_up(earlier)
    lines_add_up(last.lines)
  }
}

proof fn splits_into_lines(bytes: [u8]) { claim bytes.split_inclusive('\n') == lines_of(bytes) }

// More bytes don't change the lines that were whole.
proof fn lines_go_on(bytes: [u8], count: Int, more: [u8]) {
  require 0 <= count <= lines_of(bytes).size
  require count == 0 or count < lines_of(bytes).size or bytes.ends_with("\n") or more.is_empty()
  decreases count

  spec first = lines_of(bytes)[..count]
  claim joined(first).size <= bytes.size
    and lines_of(bytes + more) == first + lines_of(bytes[joined(first).size..] + more)

  if count > 0 and bytes.find('\n') is some(end) {
    rest = bytes[end + 1..]
    prove (bytes + more).find('\n') == end
    lines_go_on(rest, count - 1, more)
    prove first == [bytes[..end + 1]] + lines_of(rest)[..count - 1]
  }
}

spec fn are_whole_lines(lines: [[u8]], held: [u8], is_complete: Bool) -> Bool {
  all = lines_of(held)
  lines == if is_complete or held.ends_with("\n") { all } else { all[..max(all.size - 1, 0)] }
}

proof fn lines_rejoin(bytes: [u8]) { claim joined(lines_of(bytes)) == bytes }

proof fn pieces_are_certain(held: [u8], lines: [[u8]], pieces: [Piece], is_complete: Bool) {
  require are_whole_lines(lines, held, is_complete), lines_in(pieces).is_prefix_of(lines)
  require if is_complete {
    lines_in(pieces) == lines and reading.starts_with_pieces(lines, pieces)
  } else {
    every more: List<[u8]> { reading.starts_with_pieces(lines + more, pieces) }
  }

  spec released = joined(lines_in(pieces))
  claim released.is_prefix_of(held) and (released == held or not is_complete)
  claim every coming: Coming {
    if (not is_complete or coming.bytes.is_empty())
        and read_whole(held + coming.bytes) is some(all) {
      read_whole(held[released.size..] + coming.bytes) is some(rest) and all == pieces + rest
    }
  } by {
    lines_go_on(held, lines.size, coming.bytes)
    lines_go_on(held, lines_in(pieces).size, coming.bytes)
    more = lines_of(held[joined(lines).size..] + coming.bytes)
    prove reading.starts_with_pieces(lines + more, pieces)
  }

  lines_rejoin(held)
  prove lines_of(held) == lines_in(pieces) + lines_of(held)[lines_in(pieces).size..]
}

// A Filter's claim about whatever comes next, for one choice of what that is.
proof fn holds_for(filter: Filter, coming: Coming) {
  claim is_read_as(
    filter.ended,
    filter.open + coming.bytes,
    filter.folder.pieces,
    filter.held + coming.bytes,
  )
}

proof fn first_shown_is_full(pieces: [Piece], identity: Identity, rules: Rules, search: Search) {
  decreases pieces.size
  claim if shown_identities(pieces, rules, search).has(identity) {
    identities(pieces, rules).has(identity) and has_full_print(pieces, identity, rules, search)
  }

  last = pieces.last() else return
  earlier = pieces[..pieces.size - 1]
  first_shown_is_full(earlier, identity, rules, search)
  if last.trace is some(trace) {
    ledger.labels_last(identities(earlier, rules), identify(trace, rules))
  }
}
