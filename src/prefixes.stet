// Reads the pattern of `--prefix`, and finds the prefix that it describes on a line.
import ./lines { blanks, mark_of }

// Who wrote a line. The lines that don't match the pattern are one source, which has no name.
pub type Source = named(List<u8>) | unmatched

pub fn Source.shown(self) -> Text {
  match self {
    :named(name) => name.utf8_lossy()
    :unmatched => "-"
  }
}

// `stop` is the pattern's next character, which may take several bytes.
type Part = literal(Text) | spaces | field(is_source: Bool, stop: Text)

pub type Pattern { parts: List<Part>, last_spaces: Size }

pub table Mistake | message: LogLine {
  no_field        | "needs a \{source} or an \{any}, unless it's time, compose or journal"
  ends_in_field   | "can't end in a field"
  fields_touch    | "needs something between two fields"
  stray_brace     | "can only have braces in \{source} and \{any}"
}

table named_pattern(name: Str) -> Str? {
  "time"    => `{any} `
  "compose" => `{source} | `
  "journal" => `{any} {any} {any} {source} {source}: `
  else      => none
}

// Returns the part that the text starts with, and the text after it.
fn first_part(text: Str) -> (Part, Str) {
  if text.starts_with(" ") { return (:spaces, text.trim_start_chars(" ")) }

  if (text.strip_prefix(`{source}`) else text.strip_prefix(`{any}`)) is some(rest) {
    stop = rest.char_list().first() else fail Mistake.ends_in_field
    return (:field(text.starts_with(`{source}`), "{stop}"), rest)
  }

  size = text.find_in(ascii_set(" \{}")) else text.size
  if size == 0 { fail Mistake.stray_brace }
  (:literal(text[..size]), text[size..])
}

pub fn Pattern.parse(given: Str) -> Pattern {
  text = named_pattern(given) else given
  last_spaces = text.size - text.trim_end_chars(" ").size
  var parts = List<Part>(), rest = text
  while rest.size > last_spaces {
    (part, after) = first_part(rest)
    if part is :field(_, _) and parts.last() is some(:field(_, _)) { fail Mistake.fields_touch }
    parts.push(part)
    rest = after
  }

  if not parts.any(part => part is :field(_, _)) { fail Mistake.no_field }
  Pattern { parts, last_spaces }
}

pub fn Pattern.has_source(self) -> Bool { @parts.any(part => part is :field(true, _)) }

// How much of the text a part takes. Every part needs something, so 0 means that it doesn't match.
fn Part.size_in(self, text: [u8]) -> Size {
  match self {
    :literal(literal) => if text.starts_with(literal) { literal.size } else { 0 }
    :spaces => text.skip(0, " ")
    :field(_, stop) => {
      word = text[..text.find_in(blanks) else text.size]
      word.find_bytes(stop) else word.size
    }
  }
}

// Returns the source and the size of the prefix that the text starts with. It has no line break.
fn Pattern.find(self, text: [u8]) -> (Source, Size)? {
  var name = List<u8>(), at = 0
  for part in @parts {
    size = part.size_in(text[at..])
    if size == 0 { return none }

    if part is :field(true, _) {
      if not name.is_empty() { name.push(' ') }
      name.extend(text[at..at + size])
    }

    at += size
  }

  end = min(at + @last_spaces, text.size)
  if text[at..end].all(byte => byte == ' ') { (:named(name), end) } else { none }
}

// Returns a line's source, and the line without its prefix. A byte-order mark stays at its start.
pub fn Pattern.strip(self, line: [u8]) -> (Source, List<u8>) {
  // Only the prefix is taken out, and a line that doesn't match has none.
  claim result.1.starts_with(mark_of(line))
    and line == mark_of(line) + lost_prefix(line, result.1) + result.1[mark_of(line).size..]
  claim if result.0 == :unmatched { result.1 == line }

  mark = mark_of(line)
  rest = line[mark.size..]
  bare = rest.strip_suffix("\r\n") else rest.strip_suffix("\n") else rest
  (source, size) = @find(bare) else (Source.unmatched, 0)
  (source, concat([mark, rest[size..]]))
}

// The prefix that a line has lost, given what's left of it.
pub spec fn lost_prefix(line: [u8], stripped: [u8]) -> [u8] {
  start = mark_of(line).size
  if start <= stripped.size <= line.size {
    line[start..start + line.size - stripped.size]
  } else {
    []
  }
}

pub fn prefix_of(line: [u8], stripped: [u8]) -> [u8] {
  from line
  claim result == lost_prefix(line, stripped)

  start = mark_of(line).size
  line[start..start + line.size - stripped.size]
}
