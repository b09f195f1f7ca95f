// Finds an exception's type in its heading, the lines above its frames. A logger may have put
// anything in front of the type, and the message after it may name other types.
//
// The rules are in the order of README.md's "Type or message?", and `type_in` puts them together.
// After that, an `Opening` says which lines a heading can have. names.stet finds the words.
part names, proofs/headings

import ./lines { indent, is_number }

// A sure type has a suffix, or is a dotted name that opens the line or follows a thread's name.
fn Name.is_surely_type(self) -> Bool {
  @has_suffix() or (@is_qualified() and (@start == 0 or @follows_thread))
}

// After a sure type, the rest of a heading's first line is message. But that type may have been a
// logger's prefix, so a name with a suffix still counts. After nothing but a plain "Error", so does
// one that stands alone.
fn counted_on_first_line(names: [Name], line: [u8]) -> List<Name> {
  claim result.first() == names.first()

  var counted = List<Name>(), in_message = false, only_plain_errors = true
  for at, name in names {
    invariant if at == 0 {
      counted.is_empty() and not in_message
    } else {
      counted.first() == names[0]
    }

    if not in_message
        or name.has_suffix()
        or (only_plain_errors and name.is_alone(line, names.get(at - 1))) {
      counted.push(name)
    }

    if name.is_surely_type() {
      in_message = true
      if name.word != "Error" or name.has_base { only_plain_errors = false }
    }
  }

  counted
}

// Whether the name stands alone between two colons. A semicolon that ends the name before it is as
// good as one.
fn Name.is_alone(self, line: [u8], previous: Name?) -> Bool {
  before = line[..@start].trim_end()
  not @ends_line and (before.ends_with(":") or previous?.end() == before.size - 1)
}

// The JVM itself opens a line with a name such as `java.io.IOException`, so no other word can be
// the type.
fn Name.opens_jvm_line(self) -> Bool { @start == 0 and @is_qualified() and @has_own_suffix }

// Returns the type in a heading that's known to start with it.
pub fn leading_type(line: [u8]) -> [u8] { line.cut(':').0 }

// The same for the JVM, where a semicolon after a dotted name ends it as a colon does.
pub fn leading_jvm_type(line: [u8]) -> [u8] {
  name = line.cut(';').0
  if word_start(name, name.size) == 0 and name.has('.') { name } else { leading_type(line) }
}

// A Node error's name may have several words, as in `Payment Required`. Returns where it starts.
// The words before a sure type are a logger's, and so is a level such as "error".
fn Name.start_in_node(self, line: [u8]) -> Size {
  claim result <= @start

  if @is_surely_type() { return @start }

  var start = @start
  while line[..start].ends_with(" ") {
    earlier = word_start(line, start - 1)
    word = line[earlier..start - 1]
    if not is_spelled_like_type(word) or word == "error" { break }
    start = earlier
  }

  start
}

fn Name.with_words_before(self, line: [u8]) -> [u8] {
  start = @start_in_node(line)
  if start < @start { line[start..@end()] } else { @text }
}

// Whether it reads as the end of a sentence, as in "Internal Server Error". On a later line of a
// sure type's message, that's all it is.
fn Name.is_like_prose(self, line: [u8]) -> Bool {
  @ends_line
    and type_suffixes.any(suffix => @text == suffix.bytes)
    and line[..@start] is [.., last, ' ']
    and last != '.'
    and (word_bytes.has(last) or last >= 128)
}

// A plain "Error:" is as often a logger's prefix as it is a type.
fn Name.is_specific(self) -> Bool {
  @has_base or (@has_own_suffix and not type_suffixes.any(suffix => @word == suffix.bytes))
}

// On the later lines, every name but prose counts until there has been a specific one. From then
// on, one needs a suffix, or a dot and a colon, or to open the last line. That line may be the real
// heading, and those above it ordinary.
fn counted_on_later_lines(on_first_line: [Name], later: [[u8]]) -> List<Name> {
  var counted = List<Name>()
  var is_below_sure_type = on_first_line.any(name => name.is_surely_type())
  var is_after_specific = on_first_line.any(name => name.is_specific())
  for number, line in later {
    names = names_in(line)
    for name in names {
      if is_below_sure_type and name.is_like_prose(line) { continue }

      if not is_after_specific
          or name.has_suffix()
          or (name.is_qualified() and not name.ends_line)
          or (number == later.size - 1 and name.start == 0) {
        counted.push(name)
      }

      if name.is_specific() { is_after_specific = true }
    }

    if names.any(name => name.is_surely_type()) { is_below_sure_type = true }
  }

  counted
}

pub spec fn is_word(text: [u8]) -> Bool {
  every byte in text { word_bytes.has(byte) or byte >= 128 }
}

// The type that a line opens with, if no logger has put anything before it.
pub spec fn opening_type(line: [u8]) -> [u8]? {
  (word, message) = line.cut(':')
  if message is some([first, ..]) and first != ' ' { return none }
  if is_word(word) and is_spelled_like_type(word) { some(word) } else { none }
}

// How a heading's first line may spell its type. Each but the first adds one runtime's rule.
pub type Spelling = plain | jvm_semicolon | node_words

// Returns the type in a heading that may have a logger's prefix. Where several words could be the
// type, it's all of them together, so that a wrong guess can't make two types look alike.
pub fn type_in(heading: [[u8]], spelling: Spelling) -> List<u8> {
  // No message can take the place of the type that a heading opens with.
  claim if heading.first() is some(line) and opening_type(line) is some(word) {
    result.cut(' ').0 == word
  }

  line = heading[0]
  names = if spelling == :jvm_semicolon { jvm_names_in(line) } else { names_in(line) }
  if names.first() is some(name) and name.opens_jvm_line() { return name.text }

  var words = counted_on_first_line(names, line)
    .map(name => if spelling == :node_words { name.with_words_before(line) } else { name.text })
  for name in counted_on_later_lines(names, heading[1..]) { words.push(name.text) }

  proof if opening_type(line) is some(word) { first_word_is_kept(words, word) }
  words.dedup()
  words.join(" ".bytes)
}

// What a line's names say for it as the first of a heading.
type Evidence = no_name | doubtful_name | sure_type

fn evidence_in(names: [Name]) -> Evidence {
  if names.is_empty() { return :no_name }
  if names.any(name => name.is_surely_type()) { :sure_type } else { :doubtful_name }
}

// A line that may be the first of a heading. Its names before a semicolon are kept apart, since
// they only count if the heading turns out to be the JVM's.
pub type Opening { indent: Int, anywhere: Evidence, in_jvm: Evidence }

pub fn Opening.of(line: [u8]) -> Opening? {
  text = line.trim_start()
  (anywhere, in_jvm) = (evidence_in(names_in(text)), evidence_in(semicolon_names_in(text)))
  if anywhere == :no_name and in_jvm == :no_name { return none }
  Opening { indent: indent(line), anywhere, in_jvm }
}

pub fn Opening.has_semicolon_name(self) -> Bool { @in_jvm != :no_name }

// A sure type's message ends at another that isn't prose, unless that's indented further.
inline fn Opening.yields_to_name(self, later: [u8]) -> Bool {
  text = later.trim()
  indent(later) <= @indent
    and names_in(text).any(name => name.is_surely_type() and not name.is_like_prose(text))
}

// In the JVM's headings, it also ends at one before a semicolon.
pub fn Opening.yields_to_semicolon(self, later: [u8]) -> Bool {
  indent(later) <= @indent and evidence_in(semicolon_names_in(later.trim())) == :sure_type
}

// Whether a later line can't be part of the heading, whichever runtime's that is. Without a sure
// type, only blank lines can.
pub inline fn Opening.is_interrupted_by(self, later: [u8]) -> Bool {
  if @anywhere == :sure_type { return @yields_to_name(later) }
  if @in_jvm == :sure_type { return @yields_to_name(later) or @yields_to_semicolon(later) }
  not later.is_empty()
}

// Whether it takes a name before a semicolon to make a heading of this line and the later ones.
pub fn Opening.needs_semicolon(self, later: [[u8]]) -> Bool {
  match @anywhere {
    :no_name => true
    :doubtful_name => later.any(line => not line.is_empty())
    :sure_type => false
  }
}
