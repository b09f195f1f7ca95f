// Reads JavaScript's traces as Node.js prints them, with causes among the properties in braces.
part proofs/node

import ./headings
import ./lines {
  Cursor, agree, are_alike, depth_of, indent, is_in_step, is_log_record, is_number, must_agree,
}
import ./traces { Exception, Frame, Owner, Trace }

// How much further than an error's heading its frames and its properties are indented.
const frame_indent = 4
const property_indent = 2

// The last frame may open the properties, or end an item of a list.
const frame_endings = ascii_set(` {,`)

// An error without a stack has its properties after its brackets, if they fit on that line.
const inline_opening = `] { `
const inline_separators = ascii_set(`,{}`)

fn is_builtin(place: [u8]) -> Bool {
  place is "<anonymous>" | "native" or (place.strip_prefix("index ") is some(n) and is_number(n))
}

fn owner(file: [u8]) -> Owner {
  if file.starts_with("node:") or file.starts_with("internal/") or file.contains("node_modules") {
    :library
  } else {
    :application
  }
}

// How a function was called isn't part of its name, as in `async Layer.handle [as run]`.
fn function_name(call: [u8]) -> [u8] {
  name = call.cut_bytes(" [as ").0
  if name.find_last_where(c => c is '.' | ' ') is some(at) { name[at + 1..] } else { name }
}

// All that comes before the first position, in `eval at load (/shop.js:4:25), <anonymous>`.
fn evaluating_file(source: [u8]) -> [u8]? {
  if not source.starts_with("eval at ") { return none }
  source.cut_last(':').0.cut_last(':').0
}

// Reads a line such as `at load (/shop.js:4:25)` or `at /shop.js:10:70 {`.
fn parse_frame(line: [u8]) -> Frame? {
  text = (try line.trim_start().strip_prefix("at ")).trim_end_chars(frame_endings)
  var call: [u8] = "", place = text.strip_prefix("async ") else text
  if text.strip_suffix(")") is some(open) and open.cut_bytes(" (") is (name, some(inside)) {
    (call, place) = (name, inside)
  }

  if is_builtin(place) {
    return Frame { function: function_name(call), file: place, line: "", owner: :glue }
  }

  if place.cut_bytes(":wasm-function[") is (binary, some(_)) {
    return Frame { function: function_name(call), file: binary, line: "", owner: :library }
  }

  if call.is_empty() and is_log_record(place) { return none }  // Such as `at 12:30:45`.

  (before_column, column) = place.cut_last(':')
  (source, row) = before_column.cut_last(':')
  if not is_number(try row) or not is_number(try column) { return none }

  file = evaluating_file(source) else source
  Frame { function: function_name(call), file, line: place[file.size + 1..], owner: owner(file) }
}

pub fn opens_frames(line: [u8]) -> Bool { indent(line) > 0 and parse_frame(line) is not none }

// Such as `... 6 lines matching cause stack trace ...`.
fn is_gap(line: [u8]) -> Bool {
  line.trim_start().starts_with("... ")
    and line.contains(" lines matching ")
    and line.trim_end_chars(frame_endings).ends_with(" ...")
}

// Reads an error's frames, and returns whether its properties follow them.
fn read_frames(edit cursor: Cursor, edit exception: Exception) -> Bool {
  claim cursor.follows(old cursor) and exception.type_name == old exception.type_name
  claim has_no_cause(old cursor, old cursor.at, cursor.at)

  while cursor.peek() is some(line) and indent(line) > 0 {
    if parse_frame(line) is some(frame) {
      exception.frames.push(frame)
    } else if not is_gap(line) {
      break
    }

    cursor.skip()
    if line.ends_with(` {`) { return true }
  }

  false
}

// If an error came as an event that nobody handled, Node puts the emitter's frames after its own.
// Moves past any, and returns whether the error's properties follow them.
fn pass_emitter(edit cursor: Cursor) -> Bool {
  claim cursor.follows(old cursor) and has_no_cause(old cursor, old cursor.at, cursor.at)

  line = cursor.peek() else return false
  if not line.starts_with("Emitted 'error' event ") or not line.ends_with(" at:") { return false }

  cursor.skip()
  var emitter = Exception { type_name: [], heading: [] }
  read_frames(edit cursor, edit emitter)
}

fn read_first_frames(edit cursor: Cursor, edit first: Exception) -> Bool {
  claim cursor.follows(old cursor) and first.type_name == old first.type_name
  claim has_no_cause(old cursor, old cursor.at, cursor.at)

  read_frames(edit cursor, edit first) or pass_emitter(edit cursor)
}

// A property or a list's item that may hold an error. The heading is its text from the type on.
data Holder { line: [u8], heading: [u8], is_cause: Bool }

fn Holder.is_sure(self) -> Bool { @is_cause or headings.opens_plainly(@heading) }

// Whether the next line may be another property or item. If not, it's more of this one's message.
fn Holder.may_be_finished(self) -> Bool { @line is [.., ',' | '{' | '[' | '+'] }

fn Holder.leaves_bracket_open(self) -> Bool {
  @line.ends_with(concat(["[", @heading])) and not @heading.contains(inline_opening)
}

fn open_brackets(text: [u8]) -> Int { text.split('[').count() - text.split(']').count() }

// The text before a last bracket, unless that closes one of the text's own.
fn before_closing_bracket(text: [u8]) -> [u8]? {
  before = try text.trim_end_chars(frame_endings).strip_suffix("]")
  if open_brackets(before) > 0 { none } else { before }
}

// An error without a stack is in brackets, and one that's part of a circle is numbered.
fn unwrapped(value: [u8]) -> [u8] {
  text = if value.starts_with("<ref *") { value.cut_bytes("> ").1 else value } else { value }
  inside = text.strip_prefix("[") else return text

  // A cause on the same line stays in the heading, so that a reference shows it.
  (heading, inline) = inside.cut_bytes(inline_opening)
  if inline is some(properties) and not properties.contains("cause") { return heading }
  before_closing_bracket(inside) else inside
}

spec fn after_cause_key(line: [u8]) -> [u8]? {
  line.trim_start().strip_prefix("[cause]: ") else line.trim_start().strip_prefix("cause: ")
}

spec fn has_no_cause(log: Cursor, from: Int, to: Int) -> Bool {
  every at in from..to { cause_type(log.line(at)) is none }
}

// The type of the cause that a line holds, which is all that comes before the next colon.
spec fn cause_type(line: [u8]) -> [u8]? {
  if after_cause_key(line) is none { return none }
  holder = try parse_holder(line)
  if holder.is_cause { some(holder.heading.cut(':').0) } else { none }
}

// Node puts a string in quotes, so a bare word before a message is an error's name, as is the
// Postgres client's "error", with or without one.
fn is_named_in_lower_case(value: [u8]) -> Bool {
  claim if value.starts_with("error: ") { result }

  (name, message) = value.cut(':')
  name == "error" or (name is ['a'..='z', ..] and not name.has(' ') and message is some([' ', ..]))
}

fn parse_holder(line: [u8]) -> Holder? {
  claim if result is some(holder) and holder.is_cause { after_cause_key(line) is not none }

  // A cause that starts with a capital or "error: " is never missed, and its heading is all that
  // follows the key.
  claim if after_cause_key(line) is some(value)
      and (value is ['A'..='Z', ..] or value.starts_with("error: "))
      and not value.starts_with("Circular *") {
    result is some(holder) and holder.is_cause and holder.heading == value
  }

  text = line.trim_start()
  (key, rest) = text.cut_bytes(": ")
  proof cuts_after_key(text)
  value = unwrapped(rest else "")
  if key is "[cause]" | "cause" {
    is_error = value is ['A'..='Z' | '_', ..]
      or is_named_in_lower_case(value)
      or headings.names_exception(value)
      or headings.starts_with_node_name(value)
    is_quoted = value is ['\'' | '"' | '`' | '{', ..]
    if not is_error or is_quoted or value.starts_with("Circular *") { return none }
    return Holder { line, heading: value, is_cause: true }
  }

  heading = try [unwrapped(text), value].first_where(part => headings.starts_with_node_name(part))
  Holder { line, heading, is_cause: false }
}

// Whether this later line is past the end of the held error's message. A key such as `Accept` can
// look like a type, so one that's in doubt and may be finished needs frames directly below it.
fn Holder.is_interrupted_by(self, later: [u8]) -> Bool {
  claim if cause_type(later) is not none { result }

  if later.is_empty() { return false }
  if indent(later) < indent(@line) or (@may_be_finished() and not @is_sure()) { return true }

  // This runs on up to 200 lines for each holder, so the cheap test comes first.
  text = later.trim_start()
  has_cause_key = text.starts_with("[cause]: ") or text.starts_with("cause: ")
  if not has_cause_key and not @may_be_finished() { return false }

  next = parse_holder(later) else return false
  next.is_cause or (next.is_sure() and @may_be_finished())
}

// Reads a heading that takes several lines in brackets, if there's one at the cursor.
fn read_bracketed(edit cursor: Cursor, holder: Holder) -> List<[u8]>? {
  claim cursor.follows(old cursor) and has_no_cause(old cursor, old cursor.at + 1, cursor.at)
  claim (cursor.at > old cursor.at) == (result is not none)

  if not holder.leaves_bracket_open() or not holder.is_sure() { return none }
  last = try cursor.message_size(
    line => before_closing_bracket(line) is not none and not holder.is_interrupted_by(line),
    line => opens_frames(line) or holder.is_interrupted_by(line),
  )
  var heading = cursor.take_message(last + 1)
  heading[last] = before_closing_bracket(heading[last]) else panic("this line closes the bracket")
  heading
}

fn read_held_heading(edit cursor: Cursor, holder: Holder) -> List<[u8]>? {
  claim cursor.follows(old cursor) and has_no_cause(old cursor, old cursor.at + 1, cursor.at)
  claim if result is none {
    not holder.is_cause and cursor.at == old cursor.at
  } else {
    cursor.at > old cursor.at
  }

  if read_bracketed(edit cursor, holder) is some(heading) { return heading }
  size = cursor.message_size(line => opens_frames(line), line => holder.is_interrupted_by(line))
  if size is none and not holder.is_sure() { return none }
  cursor.take_message(size else 1)
}

// Reads the error whose holder is at the cursor.
fn read_held(edit cursor: Cursor, take holder: Holder) -> Exception? {
  claim cursor.follows(old cursor) and has_no_cause(old cursor, old cursor.at + 1, cursor.at)
  claim if result is some(held) {
    held.type_name == holder.heading.cut(':').0 and cursor.at > old cursor.at
  } else {
    not holder.is_cause and cursor.at == old cursor.at
  }

  var heading = try read_held_heading(edit cursor, holder)
  heading[0] = holder.heading
  var exception = Exception { type_name: headings.leading_type(holder.heading), heading }
  _ = read_frames(edit cursor, edit exception)
  exception
}

// Whether a type is this name, perhaps with codes in brackets after it.
spec fn is_coded(type_name: [u8], name: [u8]) -> Bool {
  type_name == name or type_name.starts_with(name + " [")
}

fn add_to_type(edit exception: Exception, word: [u8]) {
  claim is_coded(exception.type_name, old exception.type_name)

  suffix = concat([" [", word, "]"])
  if not exception.type_name.ends_with(suffix) { exception.type_name.extend(suffix) }
}

// Reads a property such as `code: 'ENOENT'` or `code: -32601,`.
fn parse_code(property: [u8]) -> [u8]? {
  value = try property.strip_prefix("code: ")
  if value.strip_prefix("'") is some(quoted) { return quoted.cut('\'').0 }

  number = value.strip_suffix(",") else value
  if is_number(number.strip_prefix("-") else number) { number } else { none }
}

// Most of Node's own errors are a plain Error, and only a line such as `code: 'ENOENT'` tells a
// missing file from a refused connection. So the code is part of the type.
fn add_code(edit exception: Exception, property: [u8]) {
  claim is_coded(exception.type_name, old exception.type_name)

  add_to_type(edit exception, parse_code(property) else return)
}

// Every code among the properties on an error's own line counts, and so does a cause's type.
fn with_inline_codes(take exception: Exception, line: [u8]) -> Exception {
  claim is_coded(result.type_name, exception.type_name)

  if not exception.frames.is_empty() { return exception }
  properties = line.cut_bytes(inline_opening).1 else return exception
  for property in properties.split_where(c => inline_separators.has(c)) {
    add_code(edit exception, property.trim())
    if parse_holder(property.trim()) is some(holder) and holder.is_cause {
      add_to_type(edit exception, headings.leading_type(holder.heading))
    }
  }

  exception
}

type Property = cause(Exception) | error(Exception) | other

// Reads the line that's at the cursor, and the rest of any error that it holds.
fn read_property(edit cursor: Cursor) -> Property {
  spec log = old cursor
  claim cursor.follows(log) and has_no_cause(log, log.at + 1, cursor.at)
  claim cause_type(log.line(log.at))
    == if result is :cause(held) { some(held.type_name) } else { none }
  claim cursor.at > log.at or log.line(log.at).is_empty()

  line = cursor.peek() else return :other
  if parse_holder(line) is some(holder) and read_held(edit cursor, holder) is some(held) {
    return if holder.is_cause { :cause(held) } else { :error(held) }
  }

  cursor.skip()
  :other
}

// A member whose braces haven't closed, and where its properties are.
data OpenMember { at: Size, indent: Int }

// The errors of a trace so far.
type Found {
  trace: Trace,
  // Where the properties of the chain's last error are, until its braces close.
  cause_indent: Int?,
  // Outermost first.
  open_members: List<OpenMember> = [],
}

fn Found.add(edit self, take property: Property, line: [u8]) {
  from line

  claim if property is :cause(held) and old @cause_indent == depth_of(line) {
    @trace.chain.size == old @trace.chain.size + 1
      and is_coded(@trace.root().type_name, held.type_name)
      and @cause_indent == depth_of(line) + property_indent
  } else {
    @trace.chain.size == old @trace.chain.size
      and is_coded(@trace.root().type_name, (old @trace).root().type_name)
      and @cause_indent
        == if old @cause_indent is some(expected) and depth_of(line) >= expected {
          some(expected)
        } else {
          none
        }
  }

  depth = indent(line)
  if @cause_indent is some(expected) and depth < expected { @cause_indent = none }
  @open_members.truncate(@open_members.partition_point(member => member.indent <= depth))

  match take property {
    :cause(held) if @cause_indent == depth => {
      @trace.chain.push(with_inline_codes(held, line))
      @cause_indent = depth + property_indent
    }
    :cause(held) | :error(held) => {
      @open_members.push(OpenMember { at: @trace.attached.size, indent: depth + property_indent })
      @trace.attached.push(Exception { ..with_inline_codes(held, line), relation: :member })
    }
    :other => if @cause_indent == depth {
      add_code(edit @trace.chain[@trace.chain.size - 1], line[depth..])
    } else if @open_members.last() is some(member) and member.indent == depth {
      add_code(edit @trace.attached[member.at], line[depth..])
    }
  }
}

// Whether each cause at this depth comes after a line that has closed the braces around it.
spec fn has_no_open_cause(log: Cursor, from: Int, to: Int, depth: Int) -> Bool {
  every at in from..to {
    if cause_type(log.line(at)) is not none and depth_of(log.line(at)) == depth {
      any above in from..at { depth_of(log.line(above)) < depth }
    }
  }
}

// Whether the trace's root is the error whose heading is on the line above `below`: the first one,
// or else a cause that's nested as deep as the chain is long. It has no cause of its own.
spec fn is_root_above(
  below: Int,
  trace: Trace,
  first: [u8],
  log: Cursor,
  to: Int,
  outer_indent: Int,
) -> Bool {
  depth = outer_indent + property_indent * (trace.chain.size - 1)
  has_no_open_cause(log, below, to, depth + property_indent)
    and if trace.chain.size == 1 {
      below == log.at and is_coded(trace.root().type_name, first)
    } else {
      below > log.at
        and depth_of(log.line(below - 1)) == depth
        and cause_type(log.line(below - 1)) is some(name)
        and is_coded(trace.root().type_name, name)
    }
}

// Whether the trace has the right root, if its first frame is at the cursor.
pub spec fn has_root(trace: Trace, first: [u8], log: Cursor, to: Int) -> Bool {
  outer_indent = max(depth_of(log.line(log.at)) - frame_indent, 0)
  any below in log.at..to + 1 { is_root_above(below, trace, first, log, to, outer_indent) }
}

// Reads to the closing brace of the error whose heading has this indent.
fn read_properties(edit cursor: Cursor, take first: Exception, outer_indent: Size) -> Trace {
  spec log = old cursor
  claim cursor.follows(log)
  claim any below in log.at..cursor.at + 1 {
    is_root_above(below, result, first.type_name, log, cursor.at, outer_indent)
  }

  spec first_type = first.type_name
  spec var below = cursor.at
  var found = Found {
    trace: Trace { chain: [first] },
    cause_indent: outer_indent + property_indent,
  }

  while cursor.peek() is some(line) {
    spec depth = outer_indent + property_indent * found.trace.chain.size

    invariant cursor.follows(log) and log.at <= below <= cursor.at
    invariant is_root_above(below, found.trace, first_type, log, cursor.at, outer_indent)
    invariant found.cause_indent == depth
      or (found.cause_indent is none
        and any above in below..cursor.at { depth_of(log.line(above)) < depth })

    if indent(line) <= outer_indent {
      if line[indent(line)..] is "}" | "}," { cursor.skip() }
      break
    }

    spec at = cursor.at
    spec size = found.trace.chain.size
    found.add(read_property(edit cursor), line)
    spec below = if found.trace.chain.size > size { at + 1 } else { below }
  }

  found.trace
}

// Reads the rest of a trace, from its first frame.
pub fn read_trace(edit cursor: Cursor, take first: Exception) -> Trace? {
  claim cursor.follows(old cursor)
  claim if result is some(trace) { has_root(trace, first.type_name, old cursor, cursor.at) }

  outer_indent = max(indent(try cursor.peek()) - frame_indent, 0)
  has_properties = read_first_frames(edit cursor, edit first)
  if has_properties {
    read_properties(edit cursor, first, outer_indent)
  } else {
    Trace { chain: [first] }
  }
}

// How far below the cursor a heading such as `[AggregateError: all failed] {` ends, if one starts
// there.
fn stackless_end(edit cursor: Cursor) -> Size? {
  opening = try cursor.peek()
  if opening.strip_suffix(`] {`) is some(text) and headings.has_name_in_brackets(text) { return 0 }
  if open_brackets(opening) <= 0 or not headings.has_name_in_brackets(opening) { return none }
  cursor.message_size(
    line => line.ends_with(`] {`) and open_brackets(line) < 0,
    line => opens_frames(line),
  )
}

fn has_frames_in_braces(edit cursor: Cursor, outer_indent: Size) -> Bool {
  size = cursor.message_size(
    line => opens_frames(line) and indent(line) > outer_indent + frame_indent,
    line => opens_frames(line) or (not line.is_empty() and indent(line) <= outer_indent),
  )
  size is not none
}

// Reads such a heading, if an error in its braces has frames.
fn read_stackless_heading(edit cursor: Cursor, outer_indent: Size) -> Exception? {
  claim cursor.follows(old cursor) and (result is not none or cursor.at == old cursor.at)

  start = cursor.at
  end = try stackless_end(edit cursor)
  above = cursor.take_message(end)
  if not has_frames_in_braces(edit cursor, outer_indent) {
    cursor.rewind(start)
    return none
  }

  stackless_error(above + cursor.take_message(1))
}

fn stackless_error(take heading: List<[u8]>) -> Exception {
  last = heading.remove(heading.size - 1).trim_end_chars(frame_endings)
  type_name = headings.type_in(heading + [last[..last.size - 1]], :node_words)
  Exception { type_name, heading: heading + [last] }
}

// Whether the trace has the right root, if such a heading is at the cursor.
pub spec fn has_stackless_root(trace: Trace, log: Cursor, to: Int) -> Bool {
  outer_indent = depth_of(log.line(log.at))
  some((inside, some(first))) = after_stackless_heading(log, outer_indent) else return false
  any below in inside.at..to + 1 {
    is_root_above(below, trace, first.type_name, inside, to, outer_indent)
  }
}

// Reads a trace whose first error has no stack. If there's none, the cursor stays where it is.
pub fn read_stackless(edit cursor: Cursor) -> Trace? {
  claim cursor.follows(old cursor)
  claim if result is some(trace) {
    has_stackless_root(trace, old cursor, cursor.at)
  } else {
    cursor.at == old cursor.at
  }

  outer_indent = indent(try cursor.peek())
  first = try read_stackless_heading(edit cursor, outer_indent)
  read_properties(edit cursor, first, outer_indent)
}
