// Turns the bytes of a log with prefixes into the output's, as they arrive.
//
// Pieces come out in the order of their first lines, so only the source of the oldest held line is
// ever read. The others cost nothing while they wait, however many there are.
import ./backlog { Backlog, Patience }
import ./filter { eager_bytes, print_piece }
import ./folding { Folder }
import ./identity { Rules }
import ./lines { line_break }
import ./prefixes { Pattern, Source }
import ./printing { SourceCounts }
import ./reading { Piece, first_piece }

// Most pieces are one line, so a reader is shown one, and then this many times more at each try.
const window_growth = 16

pub type Printer {
  pub readonly folder: Folder,
  // They're only kept if a summary will show them, since they grow with every new process id.
  pub readonly sources: SourceCounts?,
  // The log's last line may have no line break, and yet come out before others with its trace.
  missing_break: Text = "",
}

fn Printer.print(edit self, piece: Piece, source: Source, edit out: List<u8>) {
  out.extend(@missing_break)
  verdict = print_piece(piece, edit @folder, edit out)
  @missing_break = if out.ends_with("\n") { "" } else { line_break(piece.lines[0]) }
  if edit @sources is some(counts) and verdict.label() is some(label) {
    counts.get_or_insert(label, Map()).increment(source)
  }
}

// Prints the piece that starts at the oldest held line, unless it depends on lines yet to come.
// Returns whether it did.
fn print_next(edit backlog: Backlog, edit printer: Printer, edit out: List<u8>) -> Bool {
  var limit = 1
  loop {
    window = backlog.window(limit)
    if first_piece(window.texts, window.is_complete) is some(piece) {
      size = piece.lines.size
      originals = window.originals[..size]
      printer.print(Piece { ..piece, originals }, backlog.next_source(), edit out)
      backlog.remove(size)
      return true
    }

    if window.is_all { return false }
    limit *= window_growth
  }
}

pub type PrefixedFilter {
  pattern: Pattern,
  pub readonly backlog: Backlog,
  pub readonly printer: Printer,
  // A line that has started to arrive.
  unfinished: List<u8> = [],
  // How much input has to come before a huge unfinished trace is read again.
  bytes_to_skip: Int = 0,
  is_behind: Bool = false,
}

pub fn PrefixedFilter.new(
  pattern: Pattern,
  rules: Rules,
  patience: Patience,
  has_summary: Bool = false,
) -> PrefixedFilter {
  sources: SourceCounts? = if has_summary and pattern.has_source() { Map() } else { none }
  PrefixedFilter {
    pattern,
    backlog: Backlog.new(patience),
    printer: Printer { folder: Folder.new(rules), sources },
  }
}

fn PrefixedFilter.end_line(edit self) {
  original = replace(edit @unfinished, [])
  (source, text) = @pattern.strip(original)
  @backlog.add(source, original, text)
}

// Takes more of the log, and returns the output that's now certain.
pub fn PrefixedFilter.feed(edit self, chunk: [u8]) -> List<u8> {
  for part in chunk.split_inclusive('\n') {
    @unfinished.extend(part)
    if part.ends_with("\n") { @end_line() }
  }

  @bytes_to_skip -= chunk.size
  @is_behind = @bytes_to_skip > 0
  if @is_behind { [] } else { @catch_up() }
}

// Counts time that was spent waiting for input. A half-written line could be any source's, so the
// wait for the rest of it doesn't count.
pub fn PrefixedFilter.count_wait(edit self, time: Duration) {
  if @unfinished.is_empty() { @backlog.count_wait(time) }
}

// How long a silence can last before `catch_up` may have something to return.
pub fn PrefixedFilter.wait_limit(self) -> Duration {
  if @backlog.is_empty() { return forever }
  if @unfinished.is_empty() { return @backlog.time_left() }
  if @is_behind { @backlog.patience.wait } else { forever }
}

// Returns the output that a wait has made certain, or that `feed` put off while it held a lot.
pub fn PrefixedFilter.catch_up(edit self) -> List<u8> {
  var out = List<u8>()
  while not @backlog.is_empty() and print_next(edit @backlog, edit @printer, edit out) {}

  left_over = @backlog.next_source_bytes()
  @bytes_to_skip = if left_over > eager_bytes { left_over } else { 0 }
  @is_behind = false
  out
}

// Returns the rest of the output, when the log has ended.
pub fn PrefixedFilter.finish(edit self) -> List<u8> {
  if not @unfinished.is_empty() { @end_line() }
  @backlog.end()
  @catch_up()
}

pub fn PrefixedFilter.summary(self) -> Text {
  printing.summary(@printer.folder.ledger, @printer.sources)
}
