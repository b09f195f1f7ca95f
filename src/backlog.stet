// Holds the lines of a log with prefixes until they're printed, with each source's kept apart.
import ./prefixes { Source }

// A point in the log: how many lines came before it, and how long was spent waiting for them.
pub data Stamp { lines: Size = 0, waited: Duration = 0s }

// A source is quiet after this many lines of other sources, or this much waiting.
pub data Patience { lines: Size = 10_000, wait: Duration }

// Whether a source whose last line came at `last` has gone quiet by `now`.
pub fn Patience.has_run_out(self, last: Stamp, now: Stamp) -> Bool {
  now.lines - last.lines - 1 >= @lines or now.waited - last.waited >= @wait
}

// `text` is the line without its prefix.
pub data Line { original: List<u8>, text: List<u8>, stamp: Stamp }

// A source's first held lines. If they're complete, it went quiet or the log ended after them.
pub data Window { texts: List<[u8]>, originals: List<[u8]>, is_complete: Bool, is_all: Bool }

pub type Backlog {
  pub readonly patience: Patience,
  pub readonly now: Stamp = Stamp {},
  pub readonly is_ended: Bool = false,
  // A source with nothing held is forgotten, so that old process ids cost nothing.
  held: Map<Source, Deque<Line>> = Map(),
  // The source of the oldest line that's held, and of every line since.
  order: Deque<Source> = Deque(),
}

pub fn Backlog.new(patience: Patience) -> Backlog { Backlog { patience } }

pub fn Backlog.is_empty(self) -> Bool { @order.is_empty() }

pub fn Backlog.add(edit self, take source: Source, take original: List<u8>, take text: List<u8>) {
  require not @is_ended

  @held.get_or_insert(source, Deque()).push_back(Line { original, text, stamp: @now })
  @order.push_back(source)
  @now.lines += 1
}

pub fn Backlog.count_wait(edit self, time: Duration) {
  require time >= 0s

  @now.waited += time
}

pub fn Backlog.end(edit self) { @is_ended = true }

// The source of the oldest line that's held, which starts the next piece of the output.
pub fn Backlog.next_source(self) -> read Source {
  require not @is_empty()

  @order[0]
}

// Returns up to `limit` of the next source's lines, but none from after it went quiet.
pub fn Backlog.window(self, limit: Int) -> Window {
  require not @is_empty()

  lines = @held[@next_source()]
  var size = 1
  while size < min(limit, lines.size)
      and not @patience.has_run_out(lines[size - 1].stamp, lines[size].stamp) {
    size += 1
  }

  is_all = size == lines.size
  next = if is_all { @now } else { lines[size].stamp }
  Window {
    texts: List.filled_by(size, at => lines[at].text[..]),
    originals: List.filled_by(size, at => lines[at].original[..]),
    is_complete: (is_all and @is_ended) or @patience.has_run_out(lines[size - 1].stamp, next),
    is_all,
  }
}

// The size of all that's held for the next source.
pub fn Backlog.next_source_bytes(self) -> Int {
  if @is_empty() { return 0 }

  var bytes = 0
  for line in @held[@next_source()] { bytes += line.original.size }
  bytes
}

// How much more waiting would leave the next source quiet.
pub fn Backlog.time_left(self) -> Duration {
  require not @is_empty()

  lines = @held[@next_source()]
  max(@patience.wait - (@now.waited - lines[lines.size - 1].stamp.waited), 0s)
}

// Drops the next source's first lines, once they've been printed.
pub fn Backlog.remove(edit self, count: Size) {
  require not @is_empty()

  source = @order[0]
  edit lines = @held[source]
  for _ in 0..count { lines.pop_front() }
  if lines.is_empty() { @held.swap_remove(source) }

  // A trace's later lines were printed with its first, ahead of their turn.
  while @order.first() is some(next)
      and @held.get(next)?.first()?.stamp.lines != @now.lines - @order.size {
    @order.pop_front()
  }
}
