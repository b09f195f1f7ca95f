// Writes the output for each piece of the log.
import ./folding { Verdict }
import ./ledger { Ledger, Tally }
import ./lines { line_break }
import ./reading { Piece }
import ./recursion { Run }
import ./traces { Exception, Trace }

fn one_line(exception: Exception) -> List<u8> {
  exception.heading.filter(line => not line.is_empty()).join("\\n".bytes)
}

// A wrapper's message often ends with its cause's, which then isn't said again.
fn print_messages(trace: Trace, edit out: List<u8>) {
  out.extend(trace.prefix)
  out.extend(one_line(trace.chain[0]))
  for exception in trace.chain[1..] { print_related(exception, edit out) }
  for exception in trace.attached { print_related(exception, edit out) }
}

fn print_related(exception: Exception, edit out: List<u8>) {
  message = one_line(exception)
  if out.ends_with(concat([": ", message])) { return }
  out.extend(exception.relation.joiner)
  out.extend(message)
}

fn print_reference(piece: Piece, tally: Tally, edit out: List<u8>) {
  trace = piece.trace else panic("only a trace gets a reference")
  out.extend("[trace #{tally.label}, seen {tally.count} times] ")
  print_messages(trace, edit out)
  out.extend(line_break(piece.lines[0]))
}

fn print_full(piece: Piece, label: Int, edit out: List<u8>) {
  out.extend("[trace #{label}]{line_break(piece.lines[0])}")
  for run in recursion.fold(piece.lines) {
    for line in run.lines { out.extend(line) }
    if run.copies > 1 { print_repeat_note(run, edit out) }
  }
}

fn print_repeat_note(run: Run, edit out: List<u8>) {
  what = if run.lines.size == 1 { "line" } else { "{run.lines.size} lines" }
  out.extend(recursion.margin(run.lines[0]))
  out.extend("[previous {what} repeated {run.copies - 1} more times]{line_break(run.lines[0])}")
}

pub fn print(piece: Piece, verdict: Verdict, edit out: List<u8>) {
  // An ordinary line is copied byte for byte.
  claim if verdict == :ordinary { out == old out + piece.lines.flatten() }

  match verdict {
    :ordinary => for line in piece.lines { out.extend(line) }
    :full(label) => print_full(piece, label, edit out)
    :reference(tally) => print_reference(piece, tally, edit out)
  }
}

// The totals, and then each failure, with the commonest first.
pub fn summary(ledger: Ledger) -> Text {
  var text = "{ledger.traces.with_noun("trace", "traces")}: {ledger.tallies.size} in full, "
    + ledger.repeats.with_noun("reference", "references")
  for entry in ledger.tallies.entry_list().sorted_by(entry => -entry.value.count) {
    count = "{entry.value.count}".pad_start(8)
    text.add("\n{count}  #{entry.value.label} {entry.key.root_type.utf8_lossy()}")
  }

  text
}
