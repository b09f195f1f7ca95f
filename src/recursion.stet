// Finds the frames that a recursion repeats, so that they can be printed once.

// Every cycle up to this length is tried at every frame.
const max_cycle_lines = 200

// Fewer copies aren't worth a note. Python itself shortens a recursion to three.
const min_copies = 4

const margin_bytes = ascii_set(" \t|")

// Lines that occur this many times in a row, from the trace's line `start` on.
pub data Run { start: Size, lines: [[u8]], copies: Size }

pub fn margin(line: [u8]) -> [u8] {
  claim every byte in result { byte is ' ' | '\t' | '|' }

  line[..line.skip(0, margin_bytes)]
}

// A Python frame takes several lines, and a cycle should start with the first of them.
fn starts_frame(line: [u8]) -> Bool {
  text = line[margin(line).size..]
  text.starts_with("at ") or text.starts_with("File \"")
}

spec fn repeated(lines: [[u8]], copies: Int) -> [[u8]] {
  if copies <= 0 { [] } else { repeated(lines, copies - 1) + lines }
}

// How many times the first lines occur in a row, and how many lines that covers.
fn count_copies(lines: [[u8]], cycle_size: Int) -> (Size, Size) {
  require 1 <= cycle_size <= lines.size
  claim 1 <= result.1 <= lines.size and repeated(lines[..cycle_size], result.0) == lines[..result.1]

  cycle = lines[..cycle_size]
  var copies = 1, end = cycle_size
  while cycle_size <= lines.size - end and lines[end..end + cycle_size] == cycle {
    copies += 1
    end += cycle_size
  }

  (copies, end)
}

// The length of the cycle at the start of the lines whose folding saves the most.
fn best_cycle_size(lines: [[u8]]) -> Size? {
  claim if result is some(size) { 1 <= size <= lines.size and count_copies(lines, size).0 >= 4 }

  if not starts_frame(lines[0]) { return none }

  var best: Size? = none, most_saved = 0
  for size in 1..=min(max_cycle_lines, lines.size / min_copies) {
    (copies, covered) = count_copies(lines, size)
    if copies >= min_copies and covered - size > most_saved {
      best = size
      most_saved = covered - size
    }
  }

  best
}

spec fn written_out(runs: [Run]) -> [[u8]] { runs.flat_map(run => repeated(run.lines, run.copies)) }

pub fn fold(lines: [[u8]]) -> List<Run> {
  // Writing each run out again gives back the trace.
  claim written_out(result) == lines
  claim every at, run in result { run.start == written_out(result[..at]).size }

  // Every run is part of the trace, and only four or more copies are folded.
  claim every run in result { run.lines.size >= 1 and (run.copies == 1 or run.copies >= 4) }

  var runs = List<Run>(), at = 0
  while at < lines.size {
    invariant 0 <= at <= lines.size and written_out(runs) == lines[..at]

    rest = lines[at..]
    size = best_cycle_size(rest)
    (copies, covered) = if size is some(cycle_size) {
      count_copies(rest, cycle_size)
    } else {
      (1, 1)
    }

    runs.push(Run { start: at, lines: rest[..size else 1], copies })
    at += covered
  }

  runs
}
