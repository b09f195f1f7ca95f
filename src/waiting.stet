// Says how long a live log's lines may be held. Both filters go by these three ideas:
//
// - *Waiting* is the time that reads of a pipe spend before a line starts. A file, the output and
//   the rest of a half-written line take none.
// - A line is *overdue* once there has been `--wait` of waiting since it came. It's then ordinary,
//   unless its frames have begun.
// - A source is *quiet* once it has written nothing for `--wait`, which ends all that it has
//   pending. A log without prefixes is one source.
//
// `Waits` keeps track of them for a log without prefixes, and a `Backlog` for one with prefixes.

// A point in the log: how long was spent waiting before it, and with prefixes, how many lines came.
pub data Stamp { lines: Size = 0, waited: Duration = 0s }

// `wait` is `--wait`. A source is also quiet after this many lines of other sources.
pub data Patience { lines: Size = 10_000, wait: Duration }

// Whether a line that came at `start` is overdue by `now`.
pub spec fn is_overdue(start: Stamp, now: Stamp, patience: Patience) -> Bool {
  now.waited - start.waited >= patience.wait
}

// How much more waiting would make that line overdue.
pub fn Patience.time_left(self, start: Stamp, now: Stamp) -> Duration {
  claim (result == 0s) == is_overdue(start, now, self)

  max(@wait - (now.waited - start.waited), 0s)
}

// Whether one of several sources, whose last line came at `last`, is quiet by `now`.
pub spec fn is_quiet(last: Stamp, now: Stamp, patience: Patience) -> Bool {
  others = now.lines - (last.lines + 1)
  others >= patience.lines or now.waited - last.waited >= patience.wait
}

pub fn Patience.finds_quiet(self, last: Stamp, now: Stamp) -> Bool {
  claim result == is_quiet(last, now, self)

  now.lines - last.lines > @lines or now.waited - last.waited >= @wait
}

// What's still held of a chunk, and when it came.
data Chunk { size: Int, came: Stamp }

// The waiting in a log without prefixes, whose held bytes come and go in their order.
pub type Waits {
  pub readonly patience: Patience,
  now: Stamp = Stamp {},
  chunks: Deque<Chunk> = Deque(),
  // Whether the oldest line's frames are known to have begun, so that it's never overdue.
  has_frames: Bool = false,
  // The limits of the reads that have timed out since the last chunk, added up.
  pub readonly timeouts: Duration = 0s,
}

pub fn Waits.new(patience: Patience) -> Waits { Waits { patience } }

pub fn Waits.count_wait(edit self, time: Duration) { @now.waited += time }

pub fn Waits.count_timeout(edit self, limit: Duration) { @timeouts += limit }

pub fn Waits.note_frames(edit self) { @has_frames = true }

pub fn Waits.add(edit self, size: Size) {
  @chunks.push_back(Chunk { size, came: @now })
  @timeouts = 0s
}

// Forgets the oldest bytes.
pub fn Waits.remove(edit self, size: Int) {
  if size > 0 { @has_frames = false }

  var left = size
  while @chunks.first() is some(chunk) and chunk.size <= left {
    left -= chunk.size
    @chunks.pop_front()
  }

  if left > 0 { @chunks[0].size -= left }
}

// How much more waiting would make the oldest line overdue.
pub fn Waits.until_overdue(self) -> Duration {
  if @has_frames { return forever }
  @patience.time_left(@chunks.first()?.came else @now, @now)
}

// The only source is quiet when the whole input is, so its reads' timeouts can tell. Unlike the
// clock, they don't count a time when this process was paused and the writer wasn't.
pub fn Waits.until_quiet(self) -> Duration { max(@patience.wait - @timeouts, 0s) }
