// Looks at the lines of a log. They're bytes, since a log needn't be valid UTF-8.
part proofs/lines

// A trace is only recognized across this many lines of one exception's message. Without a limit,
// one line that names an exception could hold back all of the log that follows it.
pub const max_message_lines = 200

const byte_order_mark = "\u{feff}"
pub const blanks = ascii_set(" \t")
const digits = ascii_set("0123456789")
const capitals = ascii_set_where(c => c is 'A'..='Z')

pub spec fn joined(lines: [[u8]]) -> [u8] { lines.flat_map(line => line) }

// Each line keeps its line break, which only the last may lack.
pub spec fn lines_of(bytes: [u8]) -> [[u8]] {
  decreases bytes.size
  claim result.size <= bytes.size and every line in result { line.size <= bytes.size }

  end = bytes.find('\n') else return if bytes.size == 0 { [] } else { [bytes] }
  [bytes[..end + 1]] + lines_of(bytes[end + 1..])
}

pub spec fn depth_of(line: [u8]) -> Int { line.skip(0, blanks) }

pub fn indent(line: [u8]) -> Int {
  claim result == depth_of(line)

  line.skip(0, blanks)
}

pub fn is_number(text: [u8]) -> Bool { not text.is_empty() and text.skip(0, digits) == text.size }

// The line break to use for a line that's printed beside this one.
pub fn line_break(line: [u8]) -> Str {
  claim result == "\n" or (result == "\r\n" and line.ends_with("\r\n"))

  if line.ends_with("\r\n") { "\r\n" } else { "\n" }
}

// The mark that a line starts with, or nothing. Logs that were joined have one where each began.
pub fn mark_of(line: [u8]) -> [u8] {
  claim result == if line.starts_with(byte_order_mark) { byte_order_mark.bytes } else { [] }

  line[..if line.starts_with(byte_order_mark) { byte_order_mark.size } else { 0 }]
}

// What a reader sees of a line: no mark, and no line break or blanks before that.
fn text_of(line: [u8]) -> [u8] { line[mark_of(line).size..].trim_end() }

table is_level(word: [u8]) -> Bool {
  "TRACE" or "DEBUG" or "INFO" or "NOTICE" or "WARN" or "WARNING" => true
  "ERROR" or "SEVERE" or "CRITICAL" or "FATAL" => true
  else                                         => false
}

table is_month(word: [u8]) -> Bool {
  "Jan " or "Feb " or "Mar " or "Apr " or "May " or "Jun " => true
  "Jul " or "Aug " or "Sep " or "Oct " or "Nov " or "Dec " => true
  else => false
}

// Whether the line starts with a date, a time, an IP address or a level, as a log's records do.
pub fn is_log_record(line: [u8]) -> Bool {
  start = line.strip_prefix("[") else line
  after_digits = start[start.skip(0, digits)..]
  if after_digits.size < start.size {
    return after_digits is ['-' | '/' | ':' | '.', '0'..='9', ..]
  }

  if is_month(start.first_items(4)) { return start[4..].trim_start() is ['0'..='9', ..] }
  is_level(start[..start.skip(0, capitals)])
}

// A position in the lines that have arrived so far.
pub type Cursor {
  lines: [[u8]],
  pub readonly at: Size = 0,
  // Whether a reader asked for a line that hasn't arrived, which might have changed its answer.
  pub readonly wants_more: Bool = false,
} where at <= lines.size

// A line that has arrived, as `peek` returns it.
pub spec fn Cursor.line(self, at: Int) -> [u8] { text_of(@lines.get(at) else []) }

// A reader leaves the lines alone, and never forgets that it wanted more of them.
pub spec fn Cursor.follows(self, earlier: Cursor) -> Bool {
  @lines == earlier.lines and @at >= earlier.at and (@wants_more or not earlier.wants_more)
}

// The lines below the cursor that its message might reach.
pub spec fn Cursor.lines_below(self) -> [[u8]] {
  @lines[min(@at + 1, @lines.size)..min(@at + 1 + max_message_lines, @lines.size)]
}

pub fn Cursor.new(lines: [[u8]]) -> Cursor { Cursor { lines } }

// Returns the text of a coming line.
pub fn Cursor.peek(edit self, ahead: Size = 0) -> [u8]? {
  if ahead >= @lines.size - @at {
    @wants_more = true
    return none
  }

  text_of(@lines[@at + ahead])
}

// Moves past lines that `peek` has returned.
pub fn Cursor.skip(edit self, count: Size = 1) { @at += count }

pub fn Cursor.rewind(edit self, to: Size) { @at = to }

// Counts the lines of the message that starts at the cursor. Only what comes after a message can
// tell its lines from ordinary ones, so this is none unless it reaches a line that `is_after`
// accepts, before a log record or a line that `interrupts` accepts.
pub fn Cursor.message_size(
  edit self,
  is_after: fn([u8]) -> Bool,
  interrupts: fn([u8]) -> Bool,
) -> Size? {
  spec coming = (old self).lines_below()
  spec stop = coming.find_where(
    line => is_after(text_of(line)) or is_log_record(text_of(line)) or interrupts(text_of(line))
  )
  claim @follows(old self) and @at == old @at
  claim result
    == if stop is some(at) and is_after(text_of(coming[at])) { some(at + 1) } else { none }
  claim @wants_more == (old @wants_more or (stop is none and coming.size < max_message_lines))

  for size in 1..=max_message_lines {
    invariant size - 1 <= coming.size and (stop is not some(at) or at >= size - 1)

    line = try @peek(size)
    if is_after(line) { return size }
    if is_log_record(line) or interrupts(line) { return none }
  }

  none
}

// Moves past lines that `peek` has returned, and returns them as it did.
pub fn Cursor.take_lines(edit self, size: Size) -> List<[u8]> {
  claim @follows(old self) and @at == old @at + size and @wants_more == old @wants_more
  claim result == @lines[old @at..@at].map(line => text_of(line))

  taken = @lines[@at..@at + size].map(line => text_of(line))
  @skip(size)
  taken
}

pub fn without_indents(take lines: List<[u8]>) -> List<[u8]> {
  claim result == (old lines).map(line => line.trim_start())

  for at in 0..lines.size { lines[at] = lines[at].trim_start() }
  lines
}

// Moves past a message, and returns its lines without the blanks around them.
pub fn Cursor.take_message(edit self, size: Size) -> List<[u8]> {
  claim @follows(old self) and @at == old @at + size and @wants_more == old @wants_more
  claim result == @lines[old @at..@at].map(line => text_of(line).trim_start())

  without_indents(@take_lines(size))
}
