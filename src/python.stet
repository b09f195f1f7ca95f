// Reads Python's tracebacks, which give the root cause first and the innermost frame last.
part proofs/python

import unicode
import ./headings
import ./lines {
  Cursor, agree, are_alike, depth_of, indent, is_in_step, is_log_record, is_number, must_agree,
}
import ./traces { Chain, Exception, Frame, Owner, Relation, Trace }

const title = "Traceback (most recent call last):"
const group_title = "+ Exception Group {title}"

// What's drawn above a group's later members, and how far the outermost group's are indented.
const member_rule = "+---------------- "
const member_indent = 4

const library_folders: List<Text> = [
  "site-packages", "dist-packages", "/lib/python3", "/lib/python2", "/lib64/python", "\\Lib\\",
  "<frozen ",
]

fn owner(file: [u8]) -> Owner {
  if library_folders.any(folder => file.contains(folder)) { :library } else { :application }
}

// Reads a line such as `File "shop.py", line 7, in load`. A syntax error's has no function.
fn parse_frame(line: [u8]) -> Frame? {
  (file, place) = (try line.trim_start().strip_prefix("File \"")).cut_bytes("\", line ")
  (number, function) = (try place).cut_bytes(", in ")
  if not is_number(number) { return none }
  Frame { function: function else "", file, line: number, owner: owner(file) }
}

// Many alphabets write a letter with marks. Bytes that aren't UTF-8 may be another encoding's
// letters.
fn is_in_names(c: Char) -> Bool {
  c is '_' | '.' | '-' | '<' | '>' | '\u{fffd}'
    or unicode.is_letter(c)
    or unicode.is_digit(c)
    or unicode.category(c) is :nonspacing_mark | :spacing_mark
}

// Such as `KeyError` or `load.<locals>.Declined`, where another writer's `{"level"` is none.
fn is_name(text: [u8]) -> Bool { text.utf8_lossy().chars.all(c => is_in_names(c)) }

// Reads the type in a line such as `socket.timeout: timed out`.
fn parse_type(line: [u8]) -> [u8]? {
  claim if result is some(name) {
    name == line.cut(':').0 and name.size > 0 and not name.has(' ')
  }

  (name, message) = line.cut(':')
  if message is some([first, ..]) and first != ' ' { return none }
  if name.is_empty() or name.has(' ') or is_log_record(name) or not is_name(name) { return none }
  name
}

// The sentence between two exceptions says how the earlier one relates to the later.
table parse_link(text: [u8]) -> Relation? {
  "The above exception was the direct cause of the following exception:" => :cause
  "During handling of the above exception, another exception occurred:" => :context
  else => none
}

pub fn is_link(line: [u8]) -> Bool { parse_link(line.trim_start()) is not none }

fn is_title(line: [u8]) -> Bool { line.ends_with(title) }

// A group that was never raised has no title, so its box starts with its heading.
fn opens_untitled_box(line: [u8]) -> Bool {
  heading = line.strip_prefix("  | ") else return false
  (heading.ends_with(" sub-exception)") or heading.ends_with(" sub-exceptions)"))
    and indent(heading) == 0
    and parse_type(heading) is not none
}

fn opens_box(line: [u8]) -> Bool { line.ends_with(group_title) or opens_untitled_box(line) }

pub fn opens_trace(line: [u8]) -> Bool { is_title(line) or opens_untitled_box(line) }

// How far the last frame among these lines is indented.
spec fn frame_depth(log: Cursor, from: Int, to: Int) -> Int? {
  decreases to - from

  if to <= from { return none }
  last = log.line(to - 1)
  if parse_frame(last) is not none { some(depth_of(last)) } else { frame_depth(log, from, to - 1) }
}

// Whether a line is a frame, the source that's quoted below one, or Python's note of a recursion.
spec fn is_in_frames(log: Cursor, from: Int, at: Int) -> Bool {
  line = log.line(at)
  parse_frame(line) is not none
    or (frame_depth(log, from, at) is some(depth) and depth_of(line) > depth)
    or line.trim_start().starts_with("[Previous line repeated ")
}

fn read_frames(edit cursor: Cursor) -> List<Frame> {
  spec log = old cursor
  claim cursor.follows(log)
  claim every at in log.at..cursor.at { is_in_frames(log, log.at, at) }
  claim not is_in_frames(log, log.at, cursor.at) or log.line(cursor.at).ends_with(title)

  var frames = List<Frame>(), frame_indent: Int? = none
  while cursor.peek() is some(line) and not is_title(line) {
    invariant cursor.follows(log) and frame_indent == frame_depth(log, log.at, cursor.at)
    invariant every at in log.at..cursor.at { is_in_frames(log, log.at, at) }

    if parse_frame(line) is some(frame) {
      frames.push(frame)
      frame_indent = indent(line)
    } else {
      is_source = frame_indent is some(depth) and indent(line) > depth
      if not is_source and not line.trim_start().starts_with("[Previous line repeated ") { break }
    }

    cursor.skip()
  }

  frames.reverse()
  frames
}

// Nothing marks the end of a traceback's last message, so its later lines count as ordinary.
fn message_size(edit cursor: Cursor) -> Size? {
  cursor.message_size(
    line => is_link(line),
    line => opens_trace(line) or headings.opens_plainly(line),
  )
}

// What has been read of a group, which is drawn in a box.
type Group {
  // The group itself, and then all that's inside it.
  found: List<Exception> = [],
  // The frames of the exception that's yet to be named.
  frames: List<Frame> = [],
  in_message: Bool = false,
  closed_indent: Int? = none,
}
  claim if @in_message { not @found.is_empty() }

// The type that a line of a box gives, if it isn't part of a message.
spec fn boxed_type(line: [u8]) -> [u8]? {
  text = line.trim_start()
  inside = (try text.strip_prefix("|")).trim_start()
  if text.starts_with("|  ") or is_link(inside) or parse_frame(inside) is not none { return none }
  parse_type(inside)
}

// Once a box has closed, one around it can only go on with its next member, or with the blank line
// before a link.
fn is_in_outer_box(line: [u8], closed_indent: Int) -> Bool {
  text = line.trim_start()
  member_indent <= indent(line) < closed_indent and (text == "|" or text.starts_with(member_rule))
}

// Returns false if the line is past the end of the box.
fn Group.add(edit self, take line: [u8]) -> Bool {
  claim @found.first()?.type_name
    == if result and old @found.is_empty() {
      boxed_type(line)
    } else {
      (old @found).first()?.type_name
    }

  if indent(line) == 0 or line.ends_with(group_title) { return false }
  if @closed_indent is some(depth) and not is_in_outer_box(line, depth) { return false }

  text = line.trim_start()
  @closed_indent = if text.trim_end_chars("-") == "+" { indent(line) } else { none }
  if text.starts_with("+-") {
    @in_message = false
    return true
  }

  inside = (text.strip_prefix("|") else return false).trim_start()
  if is_link(inside) {
    @in_message = false
  } else if @in_message {
    @found[@found.size - 1].heading.push(inside)
  } else if parse_frame(inside) is some(frame) {
    @frames.push(frame)
  } else if not text.starts_with("|  ") and parse_type(inside) is some(type_name) {
    @found.push(Exception {
      type_name,
      heading: [inside],
      frames: @frames.reversed(),
      relation: :member,
    })

    @frames.clear()
    @in_message = true
  }

  true
}

// Moves past a line of a box. Python 3.11 prints the later lines of an uncaught exception's message
// outside the box, so it takes those too, and returns them.
fn pass_boxed_line(edit cursor: Cursor, in_message: Bool) -> List<[u8]> {
  claim cursor.follows(old cursor) and cursor.at > old cursor.at
  claim in_message or cursor.at == old cursor.at + 1

  size = cursor.message_size(line => is_boxed(line), line => not in_message or is_title(line))
  var lines = cursor.take_message(size else 1)
  lines.split_off(1)
}

fn is_boxed(line: [u8]) -> Bool {
  indent(line) > 0 and line.trim_start() is ['|', ..] | ['+', '-', ..]
}

fn Group.add_to_message(edit self, take lines: List<[u8]>) {
  claim @found.first()?.type_name == (old @found).first()?.type_name

  if @in_message { @found[@found.size - 1].heading.append(lines) }
}

// Whether this is the first type in these lines of a box.
spec fn is_first_in_box(name: [u8], log: Cursor, from: Int, to: Int) -> Bool {
  any at in from..to {
    boxed_type(log.line(at)) == name
      and every above in from..at { boxed_type(log.line(above)) is none }
  }
}

// Where the box that opens at the cursor starts, below any title.
spec fn box_start(log: Cursor) -> Int {
  if log.line(log.at).ends_with(group_title) { log.at + 1 } else { log.at }
}

// Reads a group from below its title. Returns the group itself, and then all that's inside it.
fn read_box(edit cursor: Cursor) -> List<Exception> {
  spec log = old cursor
  claim cursor.follows(log)
  claim if result.first() is some(first) {
    is_first_in_box(first.type_name, log, log.at, cursor.at)
  }

  var group = Group {}
  spec var type_at = cursor.at
  while cursor.peek() is some(line) and group.add(line) {
    invariant every at in log.at..type_at { boxed_type(log.line(at)) is none }
    invariant if group.found.first() is some(first) {
      type_at < cursor.at and boxed_type(log.line(type_at)) == first.type_name
    } else {
      type_at == cursor.at
    }

    group.add_to_message(pass_boxed_line(edit cursor, group.in_message))
    spec type_at = if group.found.is_empty() { cursor.at } else { type_at }
  }

  group.found
}

// Whether this is the type of the first exception below the title that's at the cursor. That's all
// that comes before the colon, on the line that ends its frames.
pub spec fn is_first_type(name: [u8], log: Cursor, to: Int) -> Bool {
  if opens_box(log.line(log.at)) { return is_first_in_box(name, log, box_start(log), to) }
  any at in log.at + 1..to {
    (every above in log.at + 1..at { is_in_frames(log, log.at + 1, above) })
      and (not is_in_frames(log, log.at + 1, at) or log.line(at).ends_with(title))
      and name == log.line(at).trim_start().cut(':').0
  }
}

fn read_group(edit cursor: Cursor, edit members: List<Exception>) -> Exception? {
  claim cursor.follows(old cursor)
  claim if result is some(group) {
    is_first_in_box(group.type_name, old cursor, box_start(old cursor), cursor.at)
  }

  if (try cursor.peek()).ends_with(group_title) { cursor.skip() }
  var found = read_box(edit cursor)
  if found.is_empty() { return none }
  members.append(found.split_off(1))
  if cursor.peek() is some([]) and cursor.peek(1) is some(next) and is_link(next) { cursor.skip() }
  found.pop()
}

// Reads the type and the message that come below an exception's frames.
fn read_heading(edit cursor: Cursor, take frames: List<Frame>) -> Exception? {
  spec log = old cursor
  claim cursor.follows(log)
  claim if result is some(exception) {
    cursor.at > log.at and exception.type_name == log.line(log.at).trim_start().cut(':').0
  }

  type_name = try parse_type((try cursor.peek()).trim_start())
  size = message_size(edit cursor)
  if size is none and frames.is_empty() { return none }
  Exception { type_name, heading: cursor.take_message(size else 1), frames }
}

// Reads one exception, and adds to `members` if it's a group. One that was never raised has no
// traceback, and needs a link after it.
fn read_exception(edit cursor: Cursor, edit members: List<Exception>) -> Exception? {
  spec log = old cursor
  claim cursor.follows(log)
  claim if result is some(exception) and opens_trace(log.line(log.at)) {
    is_first_type(exception.type_name, log, cursor.at)
  }

  if opens_box(try cursor.peek()) { return read_group(edit cursor, edit members) }

  var frames = List<Frame>()
  if is_title(try cursor.peek()) {
    cursor.skip()
    frames = read_frames(edit cursor)
    if frames.is_empty() { return none }
  }

  read_heading(edit cursor, frames)
}

// Reads the link at the cursor and the exception after it.
fn read_linked(edit cursor: Cursor, edit members: List<Exception>) -> (Relation, Exception)? {
  claim cursor.follows(old cursor)

  relation = try parse_link((try cursor.peek()).trim_start())
  cursor.skip()
  if (try cursor.peek()).is_empty() { cursor.skip() }
  (relation, try read_exception(edit cursor, edit members))
}

// A cause's traceback stops at the function that caught it. That function's callers are in the
// traceback of the wrapper that it raised.
fn count_shared(cause: Exception, wrapper: Exception) -> Size {
  catcher = cause.frames.last() else return 0
  at = wrapper.frames.find_where(
    frame => frame.function == catcher.function and frame.file == catcher.file
  ) else return 0
  wrapper.frames.size - at - 1 + wrapper.shared_frames
}

// Turns the exceptions around, so that the root is last.
fn outermost_first(take chain: Chain) -> Chain {
  claim result.last()?.type_name == chain[0].type_name

  chain.reverse()
  for at in 1..chain.size {
    chain[at].shared_frames = count_shared(chain[at], chain[at - 1])
  }

  chain
}

// Reads the rest of a trace, from the line below its root cause.
pub fn read_chain(
  edit cursor: Cursor,
  take root: Exception,
  take members: List<Exception> = [],
) -> Trace {
  claim cursor.follows(old cursor)

  // Whatever is linked to it, the exception that Python prints first is the root.
  claim result.root().type_name == root.type_name

  var chain = [root].list()
  loop {
    start = cursor.at
    (relation, next) = read_linked(edit cursor, edit members) else {
      cursor.rewind(start)
      break
    }

    chain[chain.size - 1].relation = relation
    chain.push(next)
  }

  Trace { chain: outermost_first(chain), attached: members }
}

// The first frame, or the first line of a box, if its title is at the cursor.
pub fn frame_below_title(edit cursor: Cursor) -> [u8]? {
  if not opens_trace(try cursor.peek()) { return none }
  below = try cursor.peek(1)
  if parse_frame(below) is not none or is_boxed(below) { below } else { none }
}

// The same for a title that follows a link at the cursor.
pub fn frame_below_link(edit cursor: Cursor) -> [u8]? {
  if not is_link(try cursor.peek()) { return none }
  cursor.skip()
  if (try cursor.peek()).is_empty() { cursor.skip() }
  frame_below_title(edit cursor)
}

// Reads the trace that opens at the cursor.
pub fn read_trace(edit cursor: Cursor) -> Trace? {
  claim cursor.follows(old cursor)
  claim if result is some(trace) { is_first_type(trace.root().type_name, old cursor, cursor.at) }

  first = try cursor.peek()
  if not opens_trace(first) { return none }

  logger_text = first.strip_suffix(group_title) else first.strip_suffix(title) else ""
  var members = List<Exception>()
  root = try read_exception(edit cursor, edit members)
  Trace { ..read_chain(edit cursor, root, members), logger_text: logger_text.trim_start() }
}
