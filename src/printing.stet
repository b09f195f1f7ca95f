// Writes the output for each piece of the log.
import ./folding { Verdict }
import ./ledger { Ledger, Tally }
import ./lines { joined, line_break }
import ./reading { Piece }
import ./recursion { Run }
import ./traces { Exception, Trace }

fn one_line(exception: Exception) -> List<u8> {
  exception.heading.filter(line => not line.is_empty()).join("\\n".bytes)
}

// A wrapper's message often ends with its cause's, which then isn't said again.
fn print_messages(trace: Trace, edit out: List<u8>) {
  out.extend(trace.prefix)
  out.extend(one_line(trace.chain[0]))
  for exception in trace.chain[1..] { print_related(exception, edit out) }
  for exception in trace.attached { print_related(exception, edit out) }
}

fn print_related(exception: Exception, edit out: List<u8>) {
  message = one_line(exception)
  if out.ends_with(concat([": ", message])) { return }
  out.extend(exception.relation.joiner)
  out.extend(message)
}

fn print_reference(piece: Piece, tally: Tally, edit out: List<u8>) {
  trace = piece.trace else panic("only a trace gets a reference")
  out.extend("[trace #{tally.label}, seen {tally.count} times] ")
  print_messages(trace, edit out)
  out.extend(line_break(piece.lines[0]))
}

// A run's lines, once, and a note if there are more copies of them.
spec fn run_text(run: Run) -> [u8] {
  first = run.lines.first() else return []
  if run.copies <= 1 { return joined(run.lines) }

  what = if run.lines.size == 1 { "line".bytes } else { signed_decimal(run.lines.size) + " lines" }
  joined(run.lines)
    + recursion.margin(first)
    + "[previous "
    + what
    + " repeated "
    + signed_decimal(run.copies - 1)
    + " more times]"
    + line_break(first)
}

// The label on a line of its own, and then the trace. `fold` claims that its runs hold every line.
spec fn full_text(piece: Piece, label: Int) -> [u8] {
  first = piece.lines.first() else return []
  "[trace #"
    + signed_decimal(label)
    + "]"
    + line_break(first)
    + recursion.fold(piece.lines).flat_map(run => run_text(run))
}

fn print_full(piece: Piece, label: Int, edit out: List<u8>) {
  claim out == old out + full_text(piece, label)

  out.extend("[trace #{label}]{line_break(piece.lines[0])}")
  runs = recursion.fold(piece.lines)
  spec start = out
  for at, run in runs {
    invariant out == start + runs[..at].flat_map(done => run_text(done))

    print_run(run, edit out)
  }
}

fn print_lines(lines: [[u8]], edit out: List<u8>) {
  claim out == old out + joined(lines)

  for line in lines { out.extend(line) }
}

fn print_run(run: Run, edit out: List<u8>) {
  claim out == old out + run_text(run)

  print_lines(run.lines, edit out)
  if run.copies <= 1 { return }

  what = if run.lines.size == 1 { "line" } else { "{run.lines.size} lines" }
  out.extend(recursion.margin(run.lines[0]))
  out.extend("[previous {what} repeated {run.copies - 1} more times]{line_break(run.lines[0])}")
}

pub fn print(piece: Piece, verdict: Verdict, edit out: List<u8>) {
  // An ordinary line is copied byte for byte.
  claim if verdict == :ordinary { out == old out + joined(piece.lines) }
  claim if verdict is :full(label) { out == old out + full_text(piece, label) }

  match verdict {
    :ordinary => print_lines(piece.lines, edit out)
    :full(label) => print_full(piece, label, edit out)
    :reference(tally) => print_reference(piece, tally, edit out)
  }
}

// The totals, and then each failure, with the commonest first.
pub fn summary(ledger: Ledger) -> Text {
  var text = "{ledger.traces.with_noun("trace", "traces")}: {ledger.tallies.size} in full, "
    + ledger.repeats.with_noun("reference", "references")
  for entry in ledger.tallies.entry_list().sorted_by(entry => -entry.value.count) {
    count = "{entry.value.count}".pad_start(8)
    text.add("\n{count}  #{entry.value.label} {entry.key.root_type.utf8_lossy()}")
  }

  text
}
