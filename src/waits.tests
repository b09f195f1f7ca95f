type Step = add(u8) | remove(u8) | wait(u8)

test "the longest wait is that of the oldest byte that's left" (steps: List<Step>) {
  var waits = Waits.new(), bytes = List<Duration>()
  for step in steps {
    match step {
      :add(size) => {
        waits.add(Int(size) + 1)
        bytes.grow_by(Int(size) + 1, 0s)
      }
      :remove(most) => {
        size = min(Int(most), bytes.size)
        waits.remove(size)
        bytes.remove_range(0, size)
      }
      :wait(seconds) => {
        waits.count(1s * Int(seconds))
        for edit waited in bytes { waited += 1s * Int(seconds) }
      }
    }

    expect waits.longest() == (bytes.first() else 0s)
  }
}
