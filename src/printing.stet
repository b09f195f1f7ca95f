// Writes the output for each piece of the log.
part proofs/printing

import ./folding { Folder, Verdict }
import ./ledger { Tally }
import ./lines { joined, line_break, mark_of }
import ./prefixes { Source, lost_prefix, prefix_of }
import ./reading { Piece }
import ./recursion { Run }
import ./traces { Exception, Trace }

const max_sources_shown = 3

// An exception's heading, with `\n` for each line break in it.
spec fn heading_text(exception: Exception) -> [u8] {
  exception.heading.filter(line => line.size > 0).join("\\n")
}

// The exceptions that a reference gives after the outermost one.
spec fn related(trace: Trace) -> [Exception] { trace.chain[1..] + trace.attached }

// A wrapper's message often ends with its cause's, which then isn't said again.
spec fn continued(opening: [u8], exceptions: [Exception]) -> [u8] {
  last = exceptions.last() else return opening
  said = continued(opening, exceptions[..exceptions.size - 1])
  if said.ends_with(": " + heading_text(last)) { return said }
  said + last.relation.joiner + heading_text(last)
}

spec fn messages_text(trace: Trace) -> [u8] {
  continued(trace.logger_text + heading_text(trace.chain[0]), related(trace))
}

// The prefix of one of a piece's lines. Without `--prefix`, it's empty.
spec fn prefix_at(piece: Piece, at: Int) -> [u8] {
  (some(original), some(line)) = (piece.originals.get(at), piece.lines.get(at)) else return []
  lost_prefix(original, line)
}

fn print_prefix(piece: Piece, at: Int, edit out: List<u8>) {
  claim out == old out + prefix_at(piece, at)

  out.extend(prefix_of(piece.originals[at], piece.lines[at]))
}

pub spec fn reference_text(piece: Piece, label: Int, count: Int) -> [u8] {
  (some(trace), some(first)) = (piece.trace, piece.lines.first()) else return []
  prefix_at(piece, 0)
    + "[trace #"
    + signed_decimal(label)
    + ", seen "
    + signed_decimal(count)
    + " times] "
    + mark_of(first)
    + messages_text(trace)
    + line_break(first)
}

// A reference is all that's left of a repeated trace, so it mustn't lose any exception's message.
pub proof fn reference_has_every_message(trace: Trace) {
  claim every exception in trace.chain + trace.attached {
    messages_text(trace).contains(heading_text(exception))
  } by {
    continued_keeps(
      trace.logger_text + heading_text(trace.chain[0]),
      related(trace),
      heading_text(exception),
    )
  }
}

fn one_line(exception: Exception) -> List<u8> {
  claim result == heading_text(exception)

  exception.heading.filter(line => not line.is_empty()).join("\\n".bytes)
}

fn messages(trace: Trace) -> List<u8> {
  claim result == messages_text(trace)

  var said = concat([trace.logger_text, one_line(trace.chain[0])])
  add_related(trace.chain[1..], edit said)
  add_related(trace.attached, edit said)
  said
}

fn add_related(exceptions: [Exception], edit said: List<u8>) {
  claim said == continued(old said, exceptions)

  for exception in exceptions {
    message = one_line(exception)
    if said.ends_with(concat([": ", message])) { continue }
    said.extend(exception.relation.joiner)
    said.extend(message)
  }
}

fn print_reference(piece: Piece, tally: Tally, edit out: List<u8>) {
  claim out == old out + reference_text(piece, tally.label, tally.count)

  trace = piece.trace else panic("only a trace gets a reference")
  print_prefix(piece, 0, edit out)
  out.extend("[trace #{tally.label}, seen {tally.count} times] ")
  out.extend(mark_of(piece.lines[0]))
  out.append(messages(trace))
  out.extend(line_break(piece.lines[0]))
}

// A run's first copy as the log has it, and a note if there are more. That has the prefix of the
// first line that it replaces.
spec fn run_text(piece: Piece, run: Run) -> [u8] {
  first = run.lines.first() else return []
  end = run.start + run.lines.size
  if end > piece.originals.size { return [] }
  if run.copies <= 1 { return joined(piece.originals[run.start..end]) }

  what = if run.lines.size == 1 { "line".bytes } else { signed_decimal(run.lines.size) + " lines" }
  joined(piece.originals[run.start..end])
    + prefix_at(piece, end)
    + recursion.margin(first)
    + "[previous "
    + what
    + " repeated "
    + signed_decimal(run.copies - 1)
    + " more times]"
    + line_break(first)
}

// The label on a line of its own, and then the trace. `fold` claims that its runs hold every line.
pub spec fn full_text(piece: Piece, label: Int) -> [u8] {
  first = piece.lines.first() else return []
  prefix_at(piece, 0)
    + "[trace #"
    + signed_decimal(label)
    + "]"
    + line_break(first)
    + recursion.fold(piece.lines).flat_map(run => run_text(piece, run))
}

fn print_full(piece: Piece, label: Int, edit out: List<u8>) {
  claim out == old out + full_text(piece, label)

  print_prefix(piece, 0, edit out)
  out.extend("[trace #{label}]{line_break(piece.lines[0])}")
  runs = recursion.fold(piece.lines)
  for run in runs { print_run(piece, run, edit out) }
}

fn print_lines(lines: [[u8]], edit out: List<u8>) {
  claim out == old out + joined(lines)

  for line in lines { out.extend(line) }
}

fn print_run(piece: Piece, run: Run, edit out: List<u8>) {
  claim out == old out + run_text(piece, run)

  end = run.start + run.lines.size
  print_lines(piece.originals[run.start..end], edit out)
  if run.copies <= 1 { return }

  what = if run.lines.size == 1 { "line" } else { "{run.lines.size} lines" }
  print_prefix(piece, end, edit out)
  out.extend(recursion.margin(run.lines[0]))
  out.extend("[previous {what} repeated {run.copies - 1} more times]{line_break(run.lines[0])}")
}

// All that's written for a piece. An ordinary line is copied byte for byte.
pub spec fn piece_text(piece: Piece, verdict: Verdict) -> [u8] {
  match verdict {
    :ordinary => joined(piece.originals)
    :full(label) => full_text(piece, label)
    :reference(tally) => reference_text(piece, tally.label, tally.count)
    :hidden_line | :hidden_trace(_) => []
  }
}

pub fn print(piece: Piece, verdict: Verdict, edit out: List<u8>) {
  claim out == old out + piece_text(piece, verdict)

  match verdict {
    :ordinary => print_lines(piece.originals, edit out)
    :full(label) => print_full(piece, label, edit out)
    :reference(tally) => print_reference(piece, tally, edit out)
    :hidden_line | :hidden_trace(_) => {}
  }
}

// For each label, how many of its traces each source had, in the order that they first came out.
pub type SourceCounts = Map<Int, Map<Source, Int>>

// The commonest sources first. The sort is stable, so ties stay in their order.
fn sources_text(counts: Map<Source, Int>) -> Text {
  ranked = counts.entry_list().sorted_by(entry => -entry.value)
  shown = ranked.first_items(max_sources_shown).map(entry => "{entry.key.shown()} ({entry.value})")
  more = if ranked.size > shown.size { " and {ranked.size - shown.size} more" } else { "" }
  " from {shown.join(", ")}{more}"
}

// The totals, and then each failure of the whole log, with the commonest first.
pub fn summary(folder: Folder, sources: SourceCounts? = none) -> Text {
  ledger = folder.ledger
  var text =
    "{ledger.traces.with_noun("trace", "traces")}: {folder.totals.full.with_commas()} in full, "
      + folder.totals.references.with_noun("reference", "references")
  if not folder.search.texts.is_empty() {
    text.add(", {folder.totals.hidden.with_commas()} hidden")
  }

  for entry in ledger.tallies.entry_list().sorted_by(entry => -entry.value.count) {
    count = "{entry.value.count}".pad_start(8)
    text.add("\n{count}  #{entry.value.label} {entry.key.root_type.utf8_lossy()}")
    if sources is some(counts) { text.add(sources_text(counts[entry.value.label])) }
  }

  text
}
