part of prefixed

// A PrefixedFilter's claim about whatever comes next, for one source and one choice of what that
// is.
proof fn holds_for(filter: PrefixedFilter, source: Source, coming: Coming) {
  claim filter.is_on_course(source, coming)
}

proof fn piece_is_certain(filter: PrefixedFilter, window: Window, found: Piece, placed: Placed) {
  require not filter.backlog.is_empty()

  spec backlog = filter.backlog
  spec held = backlog.held_by(backlog.next_source())

  require backlog.starts_with(window)
  require piece_in(window) == found
  require placed.number == backlog.oldest()
  require placed.piece.lines == found.lines and placed.piece.trace == found.trace
  require placed.piece.originals == window.originals[..found.lines.size]

  claim every coming: Coming {
    if backlog.may_get(coming.lines)
        and read_alone(held + coming.lines, backlog.patience) is some(all) {
      read_alone(held[found.lines.size..] + coming.lines, backlog.patience) is some(rest)
        and all == [placed] + rest
    }
  } by {
    lines = held + coming.lines
    count = window.texts.size
    prove lines[..count] == held[..count]
    in_time = window.in_time
    prove lines[..in_time] == held[..in_time]
      and texts_of(lines[..in_time]) == window.texts[..in_time]
    if window.is_overdue and not reading.has_frames(window.texts[..in_time]) {
      alone.overdue_line_is_ordinary(lines, in_time, found, backlog.patience)
    } else {
      alone.window_is_enough(lines, count, in_time, window.is_complete, found, backlog.patience)
    }

    prove first_alone(lines, backlog.patience) is some(first)
      and alone.is_placed_as(first, found, lines)
    prove found.lines.size <= count
    prove originals_of(lines[..found.lines.size]) == window.originals[..found.lines.size]
    prove first_alone(lines, backlog.patience) == placed
    prove lines[found.lines.size..] == held[found.lines.size..] + coming.lines
  }
}

proof fn all_is_printed(filter: PrefixedFilter) {
  require filter.backlog.is_empty(), filter.originals() == lines_of(filter.input())
  claim filter.is_all_printed()

  prove every source: Source {
    is_read_as(
      lines_from(filter.log, source),
      pieces_from(filter.printed, source),
      [],
      filter.backlog.patience,
    )
  } by {
    holds_for(filter, source, Coming { lines: [] })
  }
}

proof fn parts_are_lines(chunk: [u8]) {
  decreases chunk.size
  claim chunk.split_inclusive('\n') == lines_of(chunk) and joined(lines_of(chunk)) == chunk
  claim every part in lines_of(chunk) { is_whole_line(part) or not part.has('\n') }

  if chunk.find('\n') is some(end) { parts_are_lines(chunk[end + 1..]) }
}

proof fn lines_come_back(whole: [[u8]], rest: [u8]) {
  require every line in whole { is_whole_line(line) }
  decreases whole.size
  claim lines_of(joined(whole) + rest) == whole + lines_of(rest)

  first = whole.first() else return
  lines_come_back(whole[1..], rest)
  prove joined(whole) + rest == first + (joined(whole[1..]) + rest)
}
