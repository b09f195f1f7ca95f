// Reads Python's tracebacks, which give the root cause first and the innermost frame last.
part proofs/python

import ./headings
import ./lines {
  Cursor, agree, are_alike, indent, is_in_step, is_log_record, is_number, must_agree,
}
import ./traces { Chain, Exception, Frame, Owner, Relation, Trace }

const title = "Traceback (most recent call last):"
const group_title = "+ Exception Group {title}"

const library_folders: List<Text> = [
  "site-packages", "dist-packages", "/lib/python3", "/lib/python2", "/lib64/python", "\\Lib\\",
  "<frozen ",
]

fn owner(file: [u8]) -> Owner {
  if library_folders.any(folder => file.contains(folder)) { :library } else { :application }
}

// Reads a line such as `File "shop.py", line 7, in load`. A syntax error's has no function.
fn parse_frame(line: [u8]) -> Frame? {
  (file, place) = (try line.trim_start().strip_prefix("File \"")).cut_bytes("\", line ")
  (number, function) = (try place).cut_bytes(", in ")
  if not is_number(number) { return none }
  Frame { function: function else "", file, line: number, owner: owner(file) }
}

// Reads the type in a line such as `socket.timeout: timed out`.
fn parse_type(line: [u8]) -> [u8]? {
  (name, message) = line.cut(':')
  if message is some([first, ..]) and first != ' ' { return none }
  if name.is_empty() or name.has(' ') or is_log_record(name) { return none }
  name
}

// The sentence between two exceptions says how the earlier one relates to the later.
table parse_link(text: [u8]) -> Relation? {
  "The above exception was the direct cause of the following exception:" => :cause
  "During handling of the above exception, another exception occurred:" => :context
  else => none
}

pub fn is_link(line: [u8]) -> Bool { parse_link(line.trim_start()) is not none }

pub fn is_title(line: [u8]) -> Bool { line.ends_with(title) }

fn read_frames(edit cursor: Cursor) -> List<Frame> {
  claim cursor.follows(old cursor)

  var frames = List<Frame>(), frame_indent: Int? = none
  while cursor.peek() is some(line) and not is_title(line) {
    if parse_frame(line) is some(frame) {
      frames.push(frame)
      frame_indent = indent(line)
    } else {
      is_source = frame_indent is some(depth) and indent(line) > depth
      if not is_source and not line.trim_start().starts_with("[Previous line repeated ") { break }
    }

    cursor.skip()
  }

  frames.reverse()
  frames
}

// Nothing marks the end of a traceback's last message, so its later lines count as ordinary.
fn message_size(edit cursor: Cursor) -> Size? {
  cursor.message_size(line => is_link(line), line => is_title(line) or headings.opens_plainly(line))
}

// What has been read of a group, which is drawn in a box.
type Group {
  // The group itself, and then all that's inside it.
  found: List<Exception> = [],
  // The frames of the exception that's yet to be named.
  frames: List<Frame> = [],
  in_message: Bool = false,
  closed_indent: Int? = none,
}

// Returns false if the line is past the end of the box.
fn Group.add(edit self, take line: [u8]) -> Bool {
  if indent(line) == 0 or line.ends_with(group_title) { return false }
  if @closed_indent is some(depth) and indent(line) >= depth { return false }

  text = line.trim_start()
  @closed_indent = if text.trim_end_chars("-") == "+" { indent(line) } else { none }
  if text.starts_with("+-") {
    @in_message = false
    return true
  }

  inside = (text.strip_prefix("|") else return false).trim_start()
  if is_link(inside) {
    @in_message = false
  } else if @in_message {
    @found[@found.size - 1].heading.push(inside)
  } else if parse_frame(inside) is some(frame) {
    @frames.push(frame)
  } else if not text.starts_with("|  ") and parse_type(inside) is some(type_name) {
    @found.push(Exception {
      type_name,
      heading: [inside],
      frames: @frames.reversed(),
      relation: :member,
    })

    @frames.clear()
    @in_message = true
  }

  true
}

// Reads a group from its title on. Returns the group itself, and then all that's inside it.
fn read_box(edit cursor: Cursor) -> List<Exception> {
  claim cursor.follows(old cursor)

  var group = Group {}
  cursor.skip()
  while cursor.peek() is some(line) and group.add(line) { cursor.skip() }
  group.found
}

// Reads one exception, and adds to `members` if it's a group. One that was never raised has no
// traceback, and needs a link after it.
fn read_exception(edit cursor: Cursor, edit members: List<Exception>) -> Exception? {
  claim cursor.follows(old cursor)

  if (try cursor.peek()).ends_with(group_title) {
    var found = read_box(edit cursor)
    if found.is_empty() { return none }
    members.append(found.split_off(1))
    if cursor.peek() is some([]) and cursor.peek(1) is some(next) and is_link(next) {
      cursor.skip()
    }

    return found.pop()
  }

  var frames = List<Frame>()
  if is_title(try cursor.peek()) {
    cursor.skip()
    frames = read_frames(edit cursor)
    if frames.is_empty() { return none }
  }

  type_name = try parse_type((try cursor.peek()).trim_start())
  size = message_size(edit cursor)
  if size is none and frames.is_empty() { return none }
  Exception { type_name, heading: cursor.take_message(size else 1), frames }
}

// Reads the link at the cursor and the exception after it.
fn read_linked(edit cursor: Cursor, edit members: List<Exception>) -> (Relation, Exception)? {
  claim cursor.follows(old cursor)

  relation = try parse_link((try cursor.peek()).trim_start())
  cursor.skip()
  if (try cursor.peek()).is_empty() { cursor.skip() }
  (relation, try read_exception(edit cursor, edit members))
}

// A cause's traceback stops at the function that caught it. That function's callers are in the
// traceback of the wrapper that it raised.
fn count_shared(cause: Exception, wrapper: Exception) -> Size {
  catcher = cause.frames.last() else return 0
  at = wrapper.frames.find_where(
    frame => frame.function == catcher.function and frame.file == catcher.file
  ) else return 0
  wrapper.frames.size - at - 1 + wrapper.shared_frames
}

// Turns the exceptions around, so that the root is last.
fn outermost_first(take chain: Chain) -> Chain {
  chain.reverse()
  for at in 1..chain.size {
    chain[at].shared_frames = count_shared(chain[at], chain[at - 1])
  }

  chain
}

// Reads the rest of a trace, from the line below its root cause.
pub fn read_chain(
  edit cursor: Cursor,
  take root: Exception,
  take members: List<Exception> = [],
) -> Trace {
  claim cursor.follows(old cursor)

  var chain = [root].list()
  loop {
    start = cursor.at
    (relation, next) = read_linked(edit cursor, edit members) else {
      cursor.rewind(start)
      break
    }

    chain[chain.size - 1].relation = relation
    chain.push(next)
  }

  Trace { chain: outermost_first(chain), attached: members }
}

// Reads the trace whose title is at the cursor.
pub fn read_trace(edit cursor: Cursor) -> Trace? {
  claim cursor.follows(old cursor)

  first = try cursor.peek()
  prefix = try (first.strip_suffix(group_title) else first.strip_suffix(title))
  var members = List<Exception>()
  root = try read_exception(edit cursor, edit members)
  Trace { ..read_chain(edit cursor, root, members), prefix: prefix.trim_start() }
}
