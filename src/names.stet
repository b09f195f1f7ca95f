// Finds the words on a line that could be an exception's type. headings.stet says which of them
// count.
part of headings

const word_bytes = ascii_set_where(c => c is 'a'..='z' | 'A'..='Z' | '0'..='9' | '_' | '$' | '.')
const type_suffixes: List<Text> = ["Exception", "Error", "Throwable"]
const thread_opening = "Exception in thread "

// A word that could be an exception's type, such as `TypeError`, `com.acme.Boom` or `NotFound`.
type Name {
  word: [u8],
  text: [u8],  // The word, and Node's code if one follows it, as in `Error [ERR_CLOSED]`.
  start: Size,
  ends_line: Bool,  // If not, a colon or a semicolon follows it.
  has_own_suffix: Bool,
  // Whether its brackets hold a sure type and not a code, as in `Declined [Error]`.
  has_base: Bool,
  // Whether it's directly after `Exception in thread "main" `. It's only set where it matters.
  follows_thread: Bool = false,
}

fn Name.end(self) -> Int { @start + @text.size }

fn Name.is_qualified(self) -> Bool { @word.has('.') }

fn ends_in_suffix(word: [u8]) -> Bool { type_suffixes.any(suffix => word.ends_with(suffix)) }

fn Name.has_suffix(self) -> Bool { @has_own_suffix or @has_base }

// Whether the type that the line opens with, if there is one, is the first of the names, and no
// other starts where it does.
spec fn open_with_type(names: [Name], line: [u8]) -> Bool {
  word = opening_type(line) else return true
  names.first()?.text == word
    and names.first()?.start == 0
    and every name in names { name.start > 0 or name.text == word }
}

spec fn come_after_type(names: [Name], line: [u8]) -> Bool {
  opening_type(line) is none or every name in names { name.start > 0 }
}

fn word_start(line: [u8], end: Int) -> Size {
  claim if 0 <= end <= line.size and is_word(line[..end]) { result == 0 }
  claim if 0 <= end <= line.size { result <= end and is_word(line[result..end]) }

  var start = end
  while start > 0 and (word_bytes.has(line[start - 1]) or line[start - 1] >= 128) { start -= 1 }
  start
}

// Types start with a capital, and aren't all capitals. Node's Postgres client calls its own
// "error".
fn is_spelled_like_type(word: [u8]) -> Bool {
  (whole, last_part) = word.cut_last('.')
  simple = last_part else whole
  if simple is [] | ['a'..='z' | '0'..='9', ..] { return word == "error" }
  word.any(c => c is 'a'..='z')
}

fn name_ending_at(line: [u8], end: Int) -> Name? {
  claim if opening_type(line) is some(word) and word.size == end {
    result is some(name) and name.text == word and name.start == 0
  }

  claim if opening_type(line) is some(word) and end > word.size and result is some(name) {
    name.start > 0
  }

  var word_end = end, has_base = false
  if line[..end].ends_with("]") {
    code_start = word_start(line, end - 1)
    code = line[code_start..end - 1]
    is_negative = line[..code_start].ends_with("-") and is_number(code)
    word_end = (try line[..code_start].strip_suffix(if is_negative { " [-" } else { " [" })).size
    has_base = ends_in_suffix(code) and is_spelled_like_type(code)
  }

  start = word_start(line, word_end)
  word = line[start..word_end]
  if not is_spelled_like_type(word) { return none }
  has_own_suffix = ends_in_suffix(word)
  Name {
    word,
    text: line[start..end],
    start,
    ends_line: end == line.size,
    has_own_suffix,
    has_base,
  }
}

// The size of the quotation that the text starts with, which may have others inside it.
fn quotation_size(text: [u8]) -> Size? {
  if not text.starts_with("\"") { return none }

  var depth = 1
  for at in 1..text.size {
    if text[at] != '"' { continue }
    depth += if text[at - 1] == ' ' and text.get(at + 1) != ' ' { 1 } else { -1 }
    if depth == 0 { return at + 1 }
  }

  none
}

// Where each `Exception in thread "main" ` ends. Threads that die together may share a line.
fn thread_ends(line: [u8]) -> Set<Int> {
  var ends = Set<Int>(), at = 0
  while line[at..].find_bytes(thread_opening) is some(offset) {
    at += offset + thread_opening.size
    at += quotation_size(line[at..]) else break
    if line.get(at) == ' ' { ends.add(at + 1) }
  }

  ends
}

// The names that come directly before this mark, where a space or the line's end follows it.
inline fn names_before(mark: u8, line: [u8]) -> List<Name> {
  claim if mark == ':' and line.has(':') { open_with_type(result, line) }
  claim line.has(mark) or result.is_empty()
  claim if mark == ';' { come_after_type(result, line) }

  var names = List<Name>(), at = 0
  while line[at..].find(mark) is some(offset) {
    invariant if at == 0 { names.is_empty() } else { line.has(mark) }
    invariant if mark == ':' and at > 0 { open_with_type(names, line) }

    at += offset + 1
    if line.get(at) is none | some(' ') and name_ending_at(line, at - 1) is some(name) {
      names.push(name)
    }
  }

  names
}

// Following a thread's name makes a dotted name a sure type, so that's only looked for if one needs
// it.
inline fn note_threads(edit names: List<Name>, line: [u8]) {
  claim names.size == old names.size
  claim every at, name in names {
    name.start == (old names)[at].start and name.text == (old names)[at].text
  }

  if not names.any(name => not name.is_surely_type() and name.is_qualified()) { return }

  ends = thread_ends(line)
  for edit name in names { name.follows_thread = ends.has(name.start) }
}

// A name comes before ": " or ends the line. Any sentence may end with a capitalized word, so that
// needs something more in its favor.
fn names_in(line: [u8]) -> List<Name> {
  claim open_with_type(result, line)

  var names = names_before(':', line)
  if name_ending_at(line, line.size) is some(name)
      and (name.start == 0 or name.has_suffix() or name.is_qualified()) {
    names.push(name)
  }

  note_threads(edit names, line)
  names
}

// The dotted names that a semicolon ends, as in the JVM's `org.xml.sax.SAXParseException; line…`.
// It leaves out those in another exception's message, and the line in brackets that JAXB's have.
inline fn semicolon_names_in(line: [u8]) -> List<Name> {
  claim come_after_type(result, line)

  var names = names_before(';', line)
  names.retain(
    name => name.is_qualified() and name.text == name.word and line[..name.start] != "[".bytes
  )
  if names.is_empty() { return names }

  note_threads(edit names, line)
  others = names_in(line)
  exception = others.first_where(
    name => name.is_qualified() and (name.has_suffix() or name.follows_thread)
  ) else return names
  names.filter(name => name.start < exception.start)
}

// Both kinds of name, in their order on the line.
fn jvm_names_in(line: [u8]) -> List<Name> {
  claim open_with_type(result, line)

  var names = names_in(line)
  names.append(semicolon_names_in(line))
  names.sort_by(name => name.start)
  names
}

// Whether the line names an exception beyond much doubt, where "Hint: try again" only might.
pub fn names_exception(line: [u8]) -> Bool {
  names_in(line.trim()).any(name => name.is_surely_type())
}

pub fn starts_with_name(line: [u8]) -> Bool { names_in(line).first()?.start == 0 }

pub fn starts_with_semicolon_name(line: [u8]) -> Bool {
  semicolon_names_in(line).first()?.start == 0
}

pub fn starts_with_node_name(line: [u8]) -> Bool {
  names_in(line).first() is some(name) and name.start_in_node(line) == 0
}

pub fn has_name_in_brackets(line: [u8]) -> Bool {
  names_in(line).any(name => line[..name.start].ends_with("["))
}

// Whether the line starts as a trace does when no logger has added to it.
pub fn opens_plainly(line: [u8]) -> Bool {
  line.starts_with(thread_opening)
    or names_in(line).any(name => name.start == 0 and name.is_surely_type())
}
