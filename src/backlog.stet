// Holds the lines of a log with prefixes until they're printed, with each source's kept apart.
import ./prefixes { Source }
import ./waiting { Patience, Stamp, is_overdue, is_quiet }

// `text` is the line without its prefix.
pub data Line { original: List<u8>, text: List<u8>, stamp: Stamp }

pub spec fn texts_of(lines: [Line]) -> [[u8]] { lines.map(line => line.text[..]) }
pub spec fn originals_of(lines: [Line]) -> [[u8]] { lines.map(line => line.original[..]) }

// Whether a source wrote these lines without going quiet between any two.
pub spec fn is_unbroken(lines: [Line], patience: Patience) -> Bool {
  every at in 1..lines.size { not is_quiet(lines[at - 1].stamp, lines[at].stamp, patience) }
}

// Whether these lines all came while the first could still wait for frames.
pub spec fn are_in_time(lines: [Line], patience: Patience) -> Bool {
  every at in 1..lines.size { not is_overdue(lines[0].stamp, lines[at].stamp, patience) }
}

// A source's first held lines. If they're complete, it went quiet or the log ended after them.
pub data Window {
  texts: List<[u8]>,
  originals: List<[u8]>,
  is_complete: Bool,
  is_all: Bool,
  // How many of them came while the first could wait for frames, and whether that wait then ran
  // out.
  in_time: Size,
  is_overdue: Bool,
}

spec fn lines_held(held: Map<Source, Deque<Line>>, source: Source) -> [Line] {
  if held.get(source) is some(lines) { lines.items() } else { [] }
}

// Whether a source's lines are in their order, and each is in its place among the log's last lines.
spec fn are_in_place(lines: [Line], source: Source, order: [Source], count: Int) -> Bool {
  oldest = count - order.size
  (every line in lines {
    oldest <= line.stamp.lines < count and order[line.stamp.lines - oldest] == source
  })
    and every later in 0..lines.size {
      every earlier in 0..later { lines[earlier].stamp.lines < lines[later].stamp.lines }
    }
}

pub type Backlog {
  pub readonly patience: Patience,
  pub readonly now: Stamp = Stamp {},
  pub readonly is_ended: Bool = false,
  // A source with nothing held is forgotten, so that old process ids cost nothing.
  held: Map<Source, Deque<Line>> = Map(),
  // The source of the oldest line that's held, and of every line since.
  order: Deque<Source> = Deque(),
}
  claim @order.size <= @now.lines
  claim every source: Source {
    are_in_place(lines_held(@held, source), source, @order.items(), @now.lines)
  }

  claim if @order.items().first() is some(source) {
    lines_held(@held, source).first()?.stamp.lines == @now.lines - @order.size
  }

pub spec fn Backlog.held_by(self, source: Source) -> [Line] { lines_held(@held, source) }

// The number of the oldest line that's held, or else of the next to come.
pub spec fn Backlog.oldest(self) -> Int { @now.lines - @order.size }

// Whether a source could go on with these lines.
pub spec fn Backlog.may_get(self, lines: [Line]) -> Bool {
  first = lines.first() else return true
  not @is_ended and first.stamp.lines >= @now.lines and first.stamp.waited >= @now.waited
}

pub fn Backlog.new(patience: Patience) -> Backlog {
  claim result.patience == patience and result.now == Stamp {} and not result.is_ended
  claim result.oldest() == 0 and every source: Source { result.held_by(source).is_empty() }

  Backlog { patience }
}

pub fn Backlog.is_empty(self) -> Bool {
  claim if result {
    every source: Source { @held_by(source).is_empty() }
  }

  @order.is_empty()
}

pub fn Backlog.add(edit self, take source: Source, take original: List<u8>, take text: List<u8>) {
  require not @is_ended
  claim @now.lines == old @now.lines + 1 and @now.waited == old @now.waited
  claim @patience == old @patience and not @is_ended and @oldest() == (old self).oldest()
  claim @held_by(source) == (old self).held_by(source) + [Line { original, text, stamp: old @now }]
  claim every other: Source {
    other == source or @held_by(other) == (old self).held_by(other)
  }

  @held.get_or_insert(source, Deque()).push_back(Line { original, text, stamp: @now })
  @order.push_back(source)
  @now.lines += 1
}

pub fn Backlog.count_wait(edit self, time: Duration) {
  require time >= 0s

  @now.waited += time
}

pub fn Backlog.end(edit self) { @is_ended = true }

// The source of the oldest line that's held, which starts the next piece of the output.
pub fn Backlog.next_source(self) -> read Source {
  require not @is_empty()
  claim @held_by(result).first()?.stamp.lines == @oldest()

  @order[0]
}

// Whether the window has the next source's first lines, and says truly what comes after them.
pub spec fn Backlog.starts_with(self, window: Window) -> Bool {
  source = @order.items().first() else return false
  all = @held_by(source)
  count = window.texts.size
  if not (1 <= window.in_time <= count <= all.size) { return false }

  goes_quiet = is_quiet(all[count - 1].stamp, all.get(count)?.stamp else @now, @patience)
  window.texts == texts_of(all[..count])
    and window.originals == originals_of(all[..count])
    and is_unbroken(all[..count], @patience)
    and window.is_all == (count == all.size)
    and window.is_complete == (goes_quiet or (window.is_all and @is_ended))
    and are_in_time(all[..window.in_time], @patience)
    and window.is_overdue
      == is_overdue(all[0].stamp, all.get(window.in_time)?.stamp else @now, @patience)
    and (window.is_overdue or window.in_time == count)
}

// Returns up to `limit` of the next source's lines, but none from after it went quiet.
pub fn Backlog.window(self, limit: Int) -> Window {
  require not @is_empty()
  claim @starts_with(result)

  spec all = @held_by(@next_source())
  lines = @held[@next_source()]
  var size = 1
  while size < min(limit, lines.size)
      and not @patience.finds_quiet(lines[size - 1].stamp, lines[size].stamp) {
    invariant 1 <= size <= all.size and is_unbroken(all[..size], @patience)

    size += 1
  }

  var in_time = 1
  while in_time < size and @patience.time_left(lines[0].stamp, lines[in_time].stamp) > 0s {
    invariant 1 <= in_time <= size and are_in_time(all[..in_time], @patience)

    in_time += 1
  }

  is_all = size == lines.size
  next = if is_all { @now } else { lines[size].stamp }
  Window {
    texts: List.filled_by(size, at => lines[at].text[..]),
    originals: List.filled_by(size, at => lines[at].original[..]),
    is_complete: (is_all and @is_ended) or @patience.finds_quiet(lines[size - 1].stamp, next),
    is_all,
    in_time,
    is_overdue: @patience.time_left(lines[0].stamp, lines.get(in_time)?.stamp else @now) == 0s,
  }
}

// The size of all that's held for the next source.
pub fn Backlog.next_source_bytes(self) -> Int {
  if @is_empty() { return 0 }

  var bytes = 0
  for line in @held[@next_source()] { bytes += line.original.size }
  bytes
}

// How much more waiting would leave the oldest line overdue, or if it is, its source quiet.
pub fn Backlog.wait_limit(self) -> Duration {
  require not @is_empty()

  lines = @held[@next_source()]
  for_frames = @patience.time_left(lines[0].stamp, @now)
  if for_frames > 0s { for_frames } else { @patience.time_left(lines[lines.size - 1].stamp, @now) }
}

// Drops the next source's first lines, once they've been printed.
pub fn Backlog.remove(edit self, count: Size) {
  require not @is_empty()
  proved require 1 <= count <= @held_by(@next_source()).size
  spec printed = (old self).next_source()
  claim @held_by(printed) == (old self).held_by(printed)[count..]
  claim every other: Source {
    other == printed or @held_by(other) == (old self).held_by(other)
  }

  claim @oldest() > (old self).oldest()
  claim @patience == old @patience and @now == old @now and @is_ended == old @is_ended

  source = @order[0]
  edit lines = @held[source]
  for _ in 0..count { lines.pop_front() }
  if lines.is_empty() { @held.swap_remove(source) }

  // A trace's later lines were printed with its first, ahead of their turn.
  while @order.first() is some(next)
      and @held.get(next)?.first()?.stamp.lines != @now.lines - @order.size {
    invariant @order.size <= old @order.size
    invariant every other: Source {
      are_in_place(lines_held(@held, other), other, @order.items(), @now.lines)
    }

    @order.pop_front()
  }
}
