// Tells how long the oldest of some held bytes has waited, as they come and go in their order.

// What's still held of a chunk, and how much waiting there had been when it came.
data Chunk { size: Int, came: Duration }

pub type Waits { total: Duration = 0s, chunks: Deque<Chunk> = Deque() }

pub fn Waits.new() -> Waits { Waits {} }

pub fn Waits.count(edit self, time: Duration) { @total += time }

pub fn Waits.add(edit self, size: Size) { @chunks.push_back(Chunk { size, came: @total }) }

// Forgets the oldest bytes.
pub fn Waits.remove(edit self, size: Int) {
  var left = size
  while @chunks.first() is some(chunk) and chunk.size <= left {
    left -= chunk.size
    @chunks.pop_front()
  }

  if left > 0 { @chunks[0].size -= left }
}

pub fn Waits.longest(self) -> Duration { @total - (@chunks.first()?.came else @total) }
