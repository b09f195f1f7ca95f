type Step = add(u8) | remove(u8) | wait(u8)

// No test waits this long, so the time that's left always shows the whole wait.
const long_wait = 1_000_000h

test "a line is overdue by the wait of the oldest byte that's left" (steps: List<Step>) {
  var waits = Waits.new(Patience { wait: long_wait }), bytes = List<Duration>()
  for step in steps {
    match step {
      :add(size) => {
        waits.add(Int(size) + 1)
        bytes.grow_by(Int(size) + 1, 0s)
      }
      :remove(most) => {
        size = min(Int(most), bytes.size)
        waits.remove(size)
        bytes.remove_range(0, size)
      }
      :wait(seconds) => {
        waits.count_wait(1s * Int(seconds))
        for edit waited in bytes { waited += 1s * Int(seconds) }
      }
    }

    expect waits.until_overdue() == long_wait - (bytes.first() else 0s)
  }
}
