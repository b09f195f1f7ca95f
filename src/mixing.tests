// Interleaves several sources' logs, and works out the output by README.md's rules for `--prefix`.
import ./damage { fragments }
import ./folding { Folder }
import ./identity { Rules }
import ./prefixed { PrefixedFilter }
import ./prefixes { Pattern }
import ./printing
import ./reading { Piece }
import ./recursion
import ./samples { python_frames }
import ./search { Search }
import ./waiting { Patience }

const whole_traces: List<Text> = [
  "a.X: m\n\tat a.S.f(S.java:1)\nCaused by: a.Y: m\n\tat a.S.g(S.java:2)\n\t... 1 more",
  "a.X\n{"\tat a.S.f(S.java:1)\n\tat a.S.g(S.java:2)\n".repeat(12)}INFO done",
  "{python_frames}    f()\nKeyError: 1",
  "Error: m\nmore\n    at f (a.js:1:1) \{\n  code: 5\n}",
]

// The lines of the last source have no prefix.
type Source = web | api | bare

// A source writes this many lines, and perhaps there's then a second's wait.
data Turn { source: Source, lines: Burst, waits: Bool }
type Burst = Int where 1 <= it <= 4
type Limit = Int where 1 <= it <= 12

data Written { source: Source, prefix: Text, text: Text, is_before_wait: Bool }

fn lines_of(picks: [u8]) -> Deque<Text> {
  texts = picks.map(pick => if pick % 2 == 0 {
    whole_traces[Int(pick / 2) % whole_traces.size]
  } else {
    fragments[Int(pick / 2) % fragments.size]
  })

  Deque.of(texts.flat_map(text => "{text}\n".split_inclusive('\n').map(line => "{line}")))
}

// The turns are repeated until their sources have nothing left. No two prefixes are the same.
fn interleave(picks: [u8], turns: [Turn]) -> List<Written> {
  var left = [lines_of(picks), lines_of(picks.reversed()), lines_of(picks)], log = List<Written>()
  while turns.any(turn => not left[Int(turn.source)].is_empty()) {
    for turn in turns {
      for count in 1..=turn.lines {
        text = left[Int(turn.source)].pop_front() else break
        log.push(Written {
          source: turn.source,
          prefix: if turn.source == :bare { "" } else { "<{turn.source.name}> {log.size} " },
          text,
          is_before_wait: turn.waits and count == turn.lines,
        })
      }
    }
  }

  log
}

// The numbers of each source's lines, cut wherever it was quiet.
fn stretches(log: [Written], patience: Patience) -> List<List<Int>> {
  var found = List<List<Int>>()
  for source in Source.all {
    var others = patience.lines, waited = 0s
    for number, line in log {
      if line.source == source {
        if others >= patience.lines or waited >= patience.wait { found.push([]) }
        found[found.size - 1].push(number)
        others = 0
        waited = 0s
      } else {
        others += 1
      }

      if line.is_before_wait { waited += 1s }
    }
  }

  found
}

fn full_print(lines: [Written], label: Int) -> Text {
  var text = "{lines[0].prefix}[trace #{label}]\n", at = 0
  for run in recursion.fold(lines.map(line => line.text.bytes)) {
    size = run.lines.size
    for line in lines[at..at + size] { text.add(line.prefix + line.text) }
    if run.copies > 1 {
      text.add(lines[at + size].prefix + recursion.margin(run.lines[0]).utf8_lossy())
      text.add("[previous {if size == 1 { "line" } else { "{size} lines" }} ")
      text.add("repeated {run.copies - 1} more times]\n")
    }

    at += size * run.copies
  }

  text
}

// How much waiting there has been before each line.
fn times_of(log: [Written]) -> List<Duration> {
  var times = List<Duration>(), now = 0s
  for line in log {
    times.push(now)
    if line.is_before_wait { now += 1s }
  }

  times
}

fn first_of(lines: [[u8]]) -> Piece {
  reading.first_piece(lines, true) else panic("they're complete")
}

// Whether the lines start with a trace, or would if Python's exception came next.
fn have_frames(lines: [[u8]]) -> Bool {
  first_of(lines).trace is not none or ["KeyError\n", "  | KeyError\n"].any(last => {
    more = lines + [last.bytes]
    first = first_of(more)
    first.lines.size == more.size and first.trace?.chain[0].frames.is_empty() == false
  })
}

fn model_output(log: [Written], patience: Patience, wanted: [Text] = []) -> Text {
  numbered = stretches(log, patience)
  times = times_of(log)
  alone = numbered.map(numbers => numbers.map(number => log[number].text.bytes))
  var pieces = List<(List<Int>, Piece)>()
  for stretch, numbers in numbered {
    var at = 0
    while at < numbers.size {
      rest = alone[stretch][at..]
      deadline = times[numbers[at]] + patience.wait
      in_time = rest[..numbers[at..].partition_point(number => times[number] < deadline)]
      is_late = first_of(rest).trace is not none and not have_frames(in_time)
      piece = first_of(if is_late { in_time } else { rest })
      pieces.push((numbers[at..at + piece.lines.size], piece))
      at += piece.lines.size
    }
  }

  pieces.sort_by(((numbers, _)) => numbers[0])
  var folder = Folder.new(Rules {}), out = List<u8>(), printed = Set<Int>()
  for (numbers, piece) in pieces {
    // This folder has no search, so it gives the labels and counts of the whole log.
    verdict = folder.judge(piece)
    lines = numbers.map(number => log[number])
    written = lines.map(line => line.prefix + line.text).join("")
    if not wanted.is_empty() and not wanted.any(text => written.contains(text)) { continue }

    if verdict.label() is some(label) and printed.add(label) {
      out.extend(full_print(lines, label))
    } else {
      out.extend(log[numbers[0]].prefix)
      printing.print(piece, verdict, edit out)
    }
  }

  out.utf8_lossy()
}

fn output(log: [Written], patience: Patience, chunk_size: Int, wanted: [Text] = []) -> Text {
  search = Search.of(wanted.map(text => copy text.bytes))
  var filter = PrefixedFilter.new(Pattern.parse(`<{source}> {any} `), Rules {}, patience, search)
  var out = List<u8>(), typed = ""
  for number, line in log {
    typed.add(line.prefix + line.text)
    if not line.is_before_wait and number < log.size - 1 { continue }

    for chunk in typed.bytes.chunks(chunk_size) {
      out.append(filter.feed(chunk))
      if not chunk.ends_with("\n") { filter.count_wait(1h) }
    }

    typed.clear()
    filter.count_wait(1s)
    out.append(filter.time_out())
  }

  (out + filter.finish()).utf8_lossy()
}

test "each source has the traces that it would have alone, however the lines are interleaved" (
  picks: List<u8>,
  turns: List<Turn>,
  size: u8,
) {
  log = interleave(picks, turns)
  patience = Patience { wait: 1000h }
  expect output(log, patience, Int(size) + 1) == model_output(log, patience)
}

test "a source is ended just where it has been quiet, and a heading where it's overdue, however the log arrives" (
  picks: List<u8>,
  turns: List<Turn>,
  size: u8,
  lines: Limit,
  seconds: Limit,
) {
  log = interleave(picks, turns)
  patience = Patience { lines, wait: 1s * seconds }
  expect output(log, patience, Int(size) + 1) == model_output(log, patience)
}

// They're in a prefix, across a prefix's end, in a line's own text, or only in the output.
const search_texts: List<Text> = ["<api>", "> 1", "7 \tat", "3 a.X", "KeyError", "S.g", "repeated"]

test "a search shows the pieces that have a text, with the labels and counts of the whole log" (
  picks: List<u8>,
  turns: List<Turn>,
  size: u8,
  lines: Limit,
  texts: [u8; 2],
) {
  log = interleave(picks, turns)
  patience = Patience { lines, wait: 5s }
  wanted = texts.map(pick => search_texts[Int(pick) % search_texts.size])
  expect output(log, patience, Int(size) + 1, wanted) == model_output(log, patience, wanted)
}
