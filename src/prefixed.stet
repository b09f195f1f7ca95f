// Turns the bytes of a log with prefixes into the output's, as they arrive. any_filter.stet says
// how main uses it.
//
// Pieces come out in the order of their first lines, so only the source of the oldest held line is
// ever read. The others cost nothing while they wait, however many there are.
part proofs/prefixed

import ./alone { Placed, first_alone, read_alone }
import ./backlog { Backlog, Line, Window, is_unbroken, originals_of, texts_of }
import ./filter { eager_bytes, text_after }
import ./folding { Folder }
import ./identity { Rules }
import ./lines { joined, line_break, lines_of }
import ./prefixes { Pattern, Source }
import ./printing { SourceCounts }
import ./reading { Piece, first_piece }
import ./search { Search, is_shown }
import ./waiting { Patience }

// Most pieces are one line, so a reader is shown one, and then this many times more at each try.
const window_growth = 16

// A piece that has been printed, and whose it was.
pub spec data Printed { source: Source, placed: Placed }

// The log's last line may have no line break, and yet come out before others with its trace.
spec fn break_after(pieces: [Piece], rules: Rules, search: Search) -> [u8] {
  last = pieces.last() else return []
  earlier = pieces[..pieces.size - 1]
  if not is_shown(last, search) { return break_after(earlier, rules, search) }

  first = last.lines.first() else return []
  if text_after(earlier, last, rules, search).ends_with("\n") { return [] }
  line_break(first).bytes
}

// The whole output for the pieces. It's filter.stet's `output_for`, but for that line break.
spec fn output_with_breaks(pieces: [Piece], rules: Rules, search: Search) -> [u8] {
  last = pieces.last() else return []
  earlier = pieces[..pieces.size - 1]
  if not is_shown(last, search) { return output_with_breaks(earlier, rules, search) }

  output_with_breaks(earlier, rules, search)
    + break_after(earlier, rules, search)
    + text_after(earlier, last, rules, search)
}

pub type Printer {
  pub readonly folder: Folder,
  // They're only kept if a summary will show them, since they grow with every new process id.
  sources: SourceCounts?,
  missing_break: Text = "",
}
  claim @missing_break.bytes == break_after(@folder.pieces, @folder.rules, @folder.search)

spec fn Printer.output(self) -> [u8] {
  output_with_breaks(@folder.pieces, @folder.rules, @folder.search)
}

fn Printer.print(edit self, piece: Piece, source: Source, edit out: List<u8>) {
  claim @folder.pieces == old @folder.pieces + [piece] and @folder.has_settings_of(old @folder)
  claim (old out).is_prefix_of(out) and @output() == (old self).output() + out[(old out).size..]

  verdict = @folder.judge(piece)
  if edit @sources is some(counts) and verdict.label() is some(label) {
    counts.get_or_insert(label, Map()).increment(source)
  }

  // A hidden piece neither needs a line break before it nor leaves one missing.
  if verdict is :hidden_line | :hidden_trace(_) { return }

  out.extend(@missing_break)
  start = out.size
  printing.print(piece, verdict, edit out)
  @missing_break = if out[start..].ends_with("\n") { "" } else { line_break(piece.lines[0]) }
}

// A line that has been read, and whose it is.
pub spec data Entry { source: Source, line: Line }

spec fn lines_from(log: [Entry], source: Source) -> [Line] {
  log.flat_map(entry => if entry.source == source { [entry.line] } else { [] })
}

spec fn pieces_from(printed: [Printed], source: Source) -> [Placed] {
  printed.flat_map(one => if one.source == source { [one.placed] } else { [] })
}

// Whether a source's lines are read as these pieces, and then those of the lines that are left.
spec fn is_read_as(lines: [Line], pieces: [Placed], left: [Line], patience: Patience) -> Bool {
  all = read_alone(lines, patience) else return true
  read_alone(left, patience) is some(rest) and all == pieces + rest
}

// A source's lines that are yet to come. Unlike a List's, their number has no limit.
spec data Coming { lines: List<Line> }

pub type PrefixedFilter {
  pub readonly pattern: Pattern,
  pub readonly backlog: Backlog,
  pub readonly printer: Printer,
  // A line that has started to arrive.
  unfinished: List<u8> = [],
  // How much input has to come before a huge unfinished trace is read again.
  bytes_to_skip: Int = 0,
  // Whether input has come since the last reading.
  is_behind: Bool = false,
  // Each line that has arrived, and each piece that has been printed.
  log: ProofOnly<List<Entry>> = proof_only([]),
  printed: ProofOnly<List<Printed>> = proof_only([]),
}
  // Each line is numbered, and has the source and the text that the pattern gives it.
  claim @log.size == @backlog.now.lines
  claim every number, entry in @log {
    entry.line.stamp.lines == number
      and @pattern.strip(entry.line.original) == (entry.source, entry.line.text)
  }

  // Pieces come out in the order of their first lines.
  claim @printer.folder.pieces == @printed.map(one => one.placed.piece)
  claim every one in @printed { one.placed.number < @backlog.oldest() }
  claim every at in 1..@printed.size { @printed[at - 1].placed.number < @printed[at].placed.number }

  // Whatever comes next, a source's printed pieces are those that reading it alone would give.
  claim every source: Source {
    every coming: Coming { @is_on_course(source, coming) }
  }

spec fn PrefixedFilter.is_on_course(self, source: Source, coming: Coming) -> Bool {
  not @backlog.may_get(coming.lines)
    or is_read_as(
      lines_from(@log, source) + coming.lines,
      pieces_from(@printed, source),
      @backlog.held_by(source) + coming.lines,
      @backlog.patience,
    )
}

// All that has been returned.
pub spec fn PrefixedFilter.output(self) -> [u8] { @printer.output() }

spec fn PrefixedFilter.originals(self) -> [[u8]] { @log.map(entry => entry.line.original[..]) }

// All that has been fed.
pub spec fn PrefixedFilter.input(self) -> [u8] { joined(@originals()) + @unfinished }

spec fn is_whole_line(bytes: [u8]) -> Bool { bytes.find('\n') == bytes.size - 1 }

// Whether the input has been cut at each line break, and nowhere else.
pub spec fn PrefixedFilter.is_cut_into_lines(self) -> Bool {
  not @unfinished.has('\n') and every line in @originals() { is_whole_line(line) }
}

// Whether the input's lines were all read, and each source's pieces are those that it has alone.
pub spec fn PrefixedFilter.is_all_printed(self) -> Bool {
  @originals() == lines_of(@input()) and every source: Source {
    if read_alone(lines_from(@log, source), @backlog.patience) is some(all) {
      pieces_from(@printed, source) == all
    }
  }
}

pub spec fn PrefixedFilter.has_settings_of(self, other: PrefixedFilter) -> Bool {
  @pattern == other.pattern
    and @printer.folder.has_settings_of(other.printer.folder)
    and @backlog.patience == other.backlog.patience
}

pub spec fn PrefixedFilter.is_new(self) -> Bool {
  @log.is_empty() and @unfinished.is_empty() and @output().is_empty() and not @backlog.is_ended
}

pub fn PrefixedFilter.new(
  pattern: Pattern,
  rules: Rules,
  patience: Patience,
  search: Search = Search.everything(),
  has_summary: Bool = false,
) -> PrefixedFilter {
  claim result.pattern == pattern and result.printer.folder.rules == rules
  claim result.printer.folder.search == search
  claim result.backlog.patience == patience and result.is_new()

  sources: SourceCounts? = if has_summary and pattern.has_source() { Map() } else { none }
  PrefixedFilter {
    pattern,
    backlog: Backlog.new(patience),
    printer: Printer { folder: Folder.new(rules, search), sources },
  }
}

fn PrefixedFilter.end_line(edit self) {
  require not @backlog.is_ended
  claim @originals() == (old self).originals() + [old @unfinished] and @unfinished.is_empty()
  claim @output() == (old self).output() and @has_settings_of(old self)
  claim not @backlog.is_ended

  spec before = self
  original = replace(edit @unfinished, [])
  (source, text) = @pattern.strip(original)
  spec line = Line { original, text, stamp: @backlog.now }
  @log = proof_only(@log + [Entry { source, line }])
  @backlog.add(source, original, text)
  prove every other: Source {
    every coming: Coming { @is_on_course(other, coming) }
  } by {
    holds_for(before, other, coming)
    holds_for(before, other, Coming { lines: [line] + coming.lines })
  }
}

// Returns the piece that a window starts with, or none if that depends on lines yet to come.
inline fn piece_in(window: Window) -> Piece? {
  if window.is_overdue and reading.without_frames(window.texts[..window.in_time]) is some(line) {
    return line
  }

  first_piece(window.texts, window.is_complete)
}

// Prints the piece that starts at the oldest held line, unless it depends on lines yet to come.
// Returns whether it did.
fn PrefixedFilter.print_next(edit self, edit out: List<u8>) -> Bool {
  require not @backlog.is_empty()
  claim (old out).is_prefix_of(out) and @output() == (old self).output() + out[(old out).size..]
  claim @log == old @log and @unfinished == old @unfinished and @has_settings_of(old self)
  claim @backlog.is_ended == old @backlog.is_ended
  claim result or not @backlog.is_ended

  var limit = 1
  loop {
    window = @backlog.window(limit)
    if piece_in(window) is some(found) {
      spec source = @backlog.next_source()
      spec stripped = found
      size = found.lines.size
      piece = Piece { ..found, originals: window.originals[..size] }
      spec placed = Placed { piece, number: @backlog.oldest() }
      proof piece_is_certain(self, window, stripped, placed)
      @printed = proof_only(@printed + [Printed { source, placed }])
      @printer.print(piece, @backlog.next_source(), edit out)
      @backlog.remove(size)
      prove every other: Source {
        every coming: Coming { @is_on_course(other, coming) }
      }

      return true
    }

    if window.is_all { return false }
    limit *= window_growth
  }
}

// Returns the output that's certain. Each line has its stamp, so that includes whatever is overdue
// or quiet by now.
fn PrefixedFilter.release(edit self) -> List<u8> {
  claim @output() == (old self).output() + result and @has_settings_of(old self)
  claim @log == old @log and @unfinished == old @unfinished
  claim @backlog.is_ended == old @backlog.is_ended
  claim if @backlog.is_ended { @backlog.is_empty() }

  var out = List<u8>()
  while not @backlog.is_empty() {
    if not @print_next(edit out) { break }
  }

  left_over = @backlog.next_source_bytes()
  @bytes_to_skip = if left_over > eager_bytes { left_over } else { 0 }
  @is_behind = false
  out
}

pub fn PrefixedFilter.feed(edit self, chunk: [u8]) -> List<u8> {
  require not @backlog.is_ended
  proved require @is_cut_into_lines()
  claim @output() == (old self).output() + result and @has_settings_of(old self)
  claim @input() == (old self).input() + chunk and @is_cut_into_lines()
  claim not @backlog.is_ended

  parts = chunk.split_inclusive('\n')
  proof parts_are_lines(chunk)
  for at, part in parts {
    invariant @input() == (old self).input() + joined(parts[..at]) and @is_cut_into_lines()
    invariant @output() == (old self).output() and @has_settings_of(old self)
    invariant not @backlog.is_ended

    @unfinished.extend(part)
    if part.ends_with("\n") { @end_line() }
  }

  @bytes_to_skip -= chunk.size
  @is_behind = @bytes_to_skip > 0
  if @is_behind { [] } else { @release() }
}

pub fn PrefixedFilter.catch_up(edit self) -> List<u8> {
  claim @output() == (old self).output() + result and @has_settings_of(old self)
  claim @log == old @log and @unfinished == old @unfinished
  claim @backlog.is_ended == old @backlog.is_ended

  if @is_behind { @release() } else { [] }
}

// A half-written line could be any source's, so it stops the clock for all of them.
pub fn PrefixedFilter.count_wait(edit self, time: Duration) {
  claim @output() == (old self).output() and @has_settings_of(old self)
  claim @log == old @log and @unfinished == old @unfinished
  claim @backlog.is_ended == old @backlog.is_ended

  if @unfinished.is_empty() { @backlog.count_wait(time) }
}

pub fn PrefixedFilter.wait_limit(self) -> Duration {
  if @backlog.is_empty() { return forever }
  if @unfinished.is_empty() { return @backlog.wait_limit() }
  if @is_behind { @backlog.patience.wait } else { forever }
}

pub fn PrefixedFilter.time_out(edit self) -> List<u8> {
  claim @output() == (old self).output() + result and @has_settings_of(old self)
  claim @log == old @log and @unfinished == old @unfinished
  claim @backlog.is_ended == old @backlog.is_ended

  @release()
}

pub fn PrefixedFilter.finish(edit self) -> List<u8> {
  proved require @is_cut_into_lines()
  claim @output() == (old self).output() + result and @has_settings_of(old self)
  claim @input() == (old self).input()
  claim @is_all_printed()

  proof lines_come_back(@originals(), @unfinished)
  if not @unfinished.is_empty() { @end_line() }
  @backlog.end()
  out = @release()
  proof all_is_printed(self)
  out
}

pub fn PrefixedFilter.summary(self) -> Text { printing.summary(@printer.folder, @printer.sources) }
