import ./reading

// Writes a full print out again, going by its notes alone, as a reader would.
fn unfolded(printed: [u8]) -> List<[u8]> {
  var lines = List<[u8]>()
  for line in printed.split_inclusive('\n')[1..] {
    note = line.trim().strip_prefix("[previous ") else {
      lines.push(line)
      continue
    }

    numbers = note.words().filter_map(word => word.to_int())
    cycle = copy lines.last_items(if numbers.size == 1 { 1 } else { numbers[0] })
    for _ in 0..numbers[numbers.size - 1] { lines.extend(cycle) }
  }

  lines
}

table Line | text: Str {
  even     | "\tat a.S.even(S.java:1)\n"
  odd      | "\tat a.S.odd(S.java:2)\r\n"
  python   | "  File \"a.py\", line 1, in f\n"
  source   | "    f()\n"
}

type Copies = Int where 1 <= it <= 6

test "a full print can be written out again as the lines that were read" (
  cycles: List<(List<Line>, Copies)>,
) {
  var lines = ["a.X\n".bytes].list()
  for (cycle, copies) in cycles {
    for _ in 0..copies { lines.extend(cycle.map(line => line.text.bytes)) }
  }

  var out = List<u8>()
  print(Piece { lines, originals: lines, trace: none }, :full(7), edit out)
  expect out.starts_with("[trace #7]\n") and unfolded(out) == lines
}

// Prints a log that's one piece once the first word of each line is taken off.
fn printed(log: Str, verdict: Verdict) -> Text {
  originals = log.bytes.split_inclusive('\n')
  stripped = originals.map(line => concat([mark_of(line), line.cut(' ').1 else ""]))
  lines = stripped.map(line => line[..])
  var out = List<u8>()
  print(Piece { ..reading.split(lines, true)[0], originals }, verdict, edit out)
  out.utf8_lossy()
}

const call = "\tat a.S.f(S.java:1)\n"

test "a copied line keeps its prefix, and an added one has that of the line that it stands for" {
  log = "1 a.X\n2 {call}3 {call}4 {call}5 {call}6 Caused by: a.Y\n"
  expect printed("1 started\n", :ordinary) == "1 started\n"
  expect printed(log, :full(7))
    == "1 [trace #7]\n1 a.X\n2 {call}3 \t[previous line repeated 3 more times]\n6 Caused by: a.Y\n"
  expect printed(log, :reference(Tally { label: 7, count: 2 }))
    == "1 [trace #7, seen 2 times] a.X; caused by a.Y\n"
}

test "a byte-order mark before a prefix is kept once, even in a recursion" {
  log = "\u{feff}1 a.X\n2 {call}3 {call}\u{feff}4 {call}5 {call}"
  expect printed(log, :full(7)) == "1 [trace #7]\n{log}"
  expect printed(log, :reference(Tally { label: 7, count: 2 }))
    == "1 [trace #7, seen 2 times] \u{feff}a.X\n"
}
