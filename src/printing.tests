// Writes a full print out again, going by its notes alone, as a reader would.
fn unfolded(printed: [u8]) -> List<[u8]> {
  var lines = List<[u8]>()
  for line in printed.split_inclusive('\n')[1..] {
    note = line.trim().strip_prefix("[previous ") else {
      lines.push(line)
      continue
    }

    numbers = note.words().filter_map(word => word.to_int())
    cycle = copy lines.last_items(if numbers.size == 1 { 1 } else { numbers[0] })
    for _ in 0..numbers[numbers.size - 1] { lines.extend(cycle) }
  }

  lines
}

table Line | text: Str {
  even     | "\tat a.S.even(S.java:1)\n"
  odd      | "\tat a.S.odd(S.java:2)\r\n"
  python   | "  File \"a.py\", line 1, in f\n"
  source   | "    f()\n"
}

type Copies = Int where 1 <= it <= 6

test "a full print can be written out again as the lines that were read" (
  cycles: List<(List<Line>, Copies)>,
) {
  var lines = ["a.X\n".bytes].list()
  for (cycle, copies) in cycles {
    for _ in 0..copies { lines.extend(cycle.map(line => line.text.bytes)) }
  }

  var out = List<u8>()
  print(Piece { lines, trace: none }, :full(7), edit out)
  expect out.starts_with("[trace #7]\n") and unfolded(out) == lines
}
