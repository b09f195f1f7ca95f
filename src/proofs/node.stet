// Each of Node's readers settles, as proofs/lines.stet describes.
part of node

fn after_frames(take cursor: Cursor, take exception: Exception) -> (Cursor, (Exception, Bool))? {
  has_properties = read_frames(edit cursor, edit exception)
  (cursor, (exception, has_properties))
}

proof fn frames_pass_alike(early: Cursor, late: Cursor, exception: Exception, n: Int) {
  require is_in_step(early, late),
    must_agree(after_frames(early, exception), after_frames(late, exception))
  require n >= 0, read_frames.given(early, exception).reaches(n)
  claim read_frames.given(early, exception).after(n).cursor.wants_more
    or are_alike(
      (
        read_frames.given(early, exception).after(n).cursor,
        read_frames.given(early, exception).after(n).exception,
      ),
      (
        read_frames.given(late, exception).after(n).cursor,
        read_frames.given(late, exception).after(n).exception,
      ),
    )

  if n == 0 { return }
  frames_pass_alike(early, late, exception, n - 1)
}

proof fn frames_end_alike(early: Cursor, late: Cursor, exception: Exception, n: Int) {
  require must_agree(after_frames(early, exception), after_frames(late, exception))
  require n == read_frames.given(early, exception).passes()
  require are_alike(
    (
      read_frames.given(early, exception).after(n).cursor,
      read_frames.given(early, exception).after(n).exception,
    ),
    (
      read_frames.given(late, exception).after(n).cursor,
      read_frames.given(late, exception).after(n).exception,
    ),
  )
  claim agree(after_frames(early, exception), after_frames(late, exception))
}

proof fn frames_settle(early: Cursor, late: Cursor, exception: Exception) {
  require is_in_step(early, late)
  claim if after_frames(early, exception) returns one
      and after_frames(late, exception) returns other {
    agree(one, other)
  }

  if not must_agree(after_frames(early, exception), after_frames(late, exception)) { return }
  passes = read_frames.given(early, exception).passes()
  frames_pass_alike(early, late, exception, passes)
  frames_end_alike(early, late, exception, passes)
}

fn after_skip(take cursor: Cursor) -> Cursor? {
  cursor.skip()
  cursor
}

fn after_emitter(take cursor: Cursor) -> (Cursor, Bool)? {
  has_properties = pass_emitter(edit cursor)
  (cursor, has_properties)
}

proof fn emitter_settles(early: Cursor, late: Cursor) {
  require is_in_step(early, late)
  claim if after_emitter(early) returns one and after_emitter(late) returns other {
    agree(one, other)
  }

  if after_skip(early) is some(a) and after_skip(late) is some(b) {
    frames_settle(a, b, Exception { type_name: [], heading: [] })
  }
}

fn after_first_frames(take cursor: Cursor, take first: Exception) -> (Cursor, (Exception, Bool))? {
  has_properties = read_first_frames(edit cursor, edit first)
  (cursor, (first, has_properties))
}

proof fn first_frames_settle(early: Cursor, late: Cursor, first: Exception) {
  require is_in_step(early, late)
  claim if after_first_frames(early, first) returns one
      and after_first_frames(late, first) returns other {
    agree(one, other)
  }

  frames_settle(early, late, first)
  if after_frames(early, first) is some((a, _))
      and after_frames(late, first) is some((b, _))
      and not a.wants_more {
    emitter_settles(a, b)
  }
}

fn after_bracketed(take cursor: Cursor, holder: Holder) -> (Cursor, List<[u8]>?)? {
  heading = read_bracketed(edit cursor, holder)
  (cursor, heading)
}

proof fn bracketed_settles(early: Cursor, late: Cursor, holder: Holder) {
  require is_in_step(early, late)
  claim if after_bracketed(early, holder) returns one
      and after_bracketed(late, holder) returns other {
    agree(one, other)
  }
}

fn after_held_heading(take cursor: Cursor, holder: Holder) -> (Cursor, List<[u8]>?)? {
  heading = read_held_heading(edit cursor, holder)
  (cursor, heading)
}

proof fn held_heading_settles(early: Cursor, late: Cursor, holder: Holder) {
  require is_in_step(early, late)
  claim if after_held_heading(early, holder) returns one
      and after_held_heading(late, holder) returns other {
    agree(one, other)
  }

  bracketed_settles(early, late, holder)
}

fn after_held(take cursor: Cursor, take holder: Holder) -> (Cursor, Exception?)? {
  held = read_held(edit cursor, holder)
  (cursor, held)
}

proof fn held_settles(early: Cursor, late: Cursor, holder: Holder) {
  require is_in_step(early, late)
  claim if after_held(early, holder) returns one and after_held(late, holder) returns other {
    agree(one, other)
  }

  held_heading_settles(early, late, holder)
  prove every a: Cursor {
    every b: Cursor {
      every exception: Exception {
        if is_in_step(a, b) {
          agree(after_frames(a, exception), after_frames(b, exception))
        }
      }
    }
  } by {
    frames_settle(a, b, exception)
  }
}

fn after_property(take cursor: Cursor) -> (Cursor, Property)? {
  property = read_property(edit cursor)
  (cursor, property)
}

proof fn property_settles(early: Cursor, late: Cursor) {
  require is_in_step(early, late)
  claim if after_property(early) returns one and after_property(late) returns other {
    agree(one, other)
  }

  prove every holder: Holder { agree(after_held(early, holder), after_held(late, holder)) } by {
    held_settles(early, late, holder)
  }
}

fn after_properties(take cursor: Cursor, take first: Exception, outer: Size) -> (Cursor, Trace)? {
  trace = read_properties(edit cursor, first, outer)
  (cursor, trace)
}

proof fn properties_pass_alike(early: Cursor, late: Cursor, first: Exception, outer: Size, n: Int) {
  require is_in_step(early, late),
    must_agree(after_properties(early, first, outer), after_properties(late, first, outer))
  require n >= 0, read_properties.given(early, first, outer).reaches(n)
  claim read_properties.given(early, first, outer).after(n).cursor.wants_more
    or are_alike(
      (
        read_properties.given(early, first, outer).after(n).cursor,
        read_properties.given(early, first, outer).after(n).found,
      ),
      (
        read_properties.given(late, first, outer).after(n).cursor,
        read_properties.given(late, first, outer).after(n).found,
      ),
    )

  if n == 0 { return }
  properties_pass_alike(early, late, first, outer, n - 1)
  if read_properties.given(early, first, outer).after(n - 1).cursor.wants_more { return }
  property_settles(
    read_properties.given(early, first, outer).after(n - 1).cursor,
    read_properties.given(late, first, outer).after(n - 1).cursor,
  )
}

proof fn properties_end_alike(early: Cursor, late: Cursor, first: Exception, outer: Size, n: Int) {
  require must_agree(after_properties(early, first, outer), after_properties(late, first, outer))
  require n == read_properties.given(early, first, outer).passes()
  require are_alike(
    (
      read_properties.given(early, first, outer).after(n).cursor,
      read_properties.given(early, first, outer).after(n).found,
    ),
    (
      read_properties.given(late, first, outer).after(n).cursor,
      read_properties.given(late, first, outer).after(n).found,
    ),
  )
  claim agree(after_properties(early, first, outer), after_properties(late, first, outer))
}

proof fn properties_settle(early: Cursor, late: Cursor, first: Exception, outer: Size) {
  require is_in_step(early, late)
  claim if after_properties(early, first, outer) returns one
      and after_properties(late, first, outer) returns other {
    agree(one, other)
  }

  if not must_agree(after_properties(early, first, outer), after_properties(late, first, outer)) {
    return
  }

  passes = read_properties.given(early, first, outer).passes()
  properties_pass_alike(early, late, first, outer, passes)
  prove not read_properties.given(early, first, outer).after(passes).cursor.wants_more
  properties_end_alike(early, late, first, outer, passes)
}

pub fn after_trace(take cursor: Cursor, take first: Exception) -> (Cursor, Trace?)? {
  trace = read_trace(edit cursor, first)
  (cursor, trace)
}

pub proof fn trace_settles(early: Cursor, late: Cursor, first: Exception) {
  require is_in_step(early, late)
  claim if after_trace(early, first) returns one and after_trace(late, first) returns other {
    agree(one, other)
  }

  first_frames_settle(early, late, first)
  prove every a: Cursor {
    every b: Cursor {
      every exception: Exception {
        every outer: Size {
          if is_in_step(a, b) {
            agree(after_properties(a, exception, outer), after_properties(b, exception, outer))
          }
        }
      }
    }
  } by {
    properties_settle(a, b, exception, outer)
  }
}

fn after_stackless_end(take cursor: Cursor) -> (Cursor, Size?)? {
  answer = stackless_end(edit cursor)
  (cursor, answer)
}

proof fn stackless_end_settles(early: Cursor, late: Cursor) {
  require is_in_step(early, late)
  claim if after_stackless_end(early) returns one and after_stackless_end(late) returns other {
    agree(one, other)
  }
}

fn after_braces(take cursor: Cursor, outer: Size) -> (Cursor, Bool)? {
  answer = has_frames_in_braces(edit cursor, outer)
  (cursor, answer)
}

proof fn braces_settle(early: Cursor, late: Cursor, outer: Size) {
  require is_in_step(early, late)
  claim if after_braces(early, outer) returns one and after_braces(late, outer) returns other {
    agree(one, other)
  }
}

fn after_stackless_heading(take cursor: Cursor, outer: Size) -> (Cursor, Exception?)? {
  answer = read_stackless_heading(edit cursor, outer)
  (cursor, answer)
}

proof fn stackless_heading_settles(early: Cursor, late: Cursor, outer: Size) {
  require is_in_step(early, late)
  claim if after_stackless_heading(early, outer) returns one
      and after_stackless_heading(late, outer) returns other {
    agree(one, other)
  }

  stackless_end_settles(early, late)
  prove every a: Cursor {
    every b: Cursor {
      if is_in_step(a, b) { agree(after_braces(a, outer), after_braces(b, outer)) }
    }
  } by {
    braces_settle(a, b, outer)
  }
}

pub fn after_stackless(take cursor: Cursor) -> (Cursor, Trace?)? {
  trace = read_stackless(edit cursor)
  (cursor, trace)
}

pub proof fn stackless_settles(early: Cursor, late: Cursor) {
  require is_in_step(early, late)
  claim if after_stackless(early) returns one and after_stackless(late) returns other {
    agree(one, other)
  }

  outer = depth_of(early.line(early.at))
  stackless_heading_settles(early, late, outer)
  if after_stackless_heading(early, outer) is some((a, some(first)))
      and after_stackless_heading(late, outer) is some((b, _))
      and not a.wants_more {
    properties_settle(a, b, first, outer)
  }
}

proof fn cuts_after_key(text: [u8]) {
  claim if text.starts_with("[cause]: ") {
    text.cut_bytes(": ").0 == "[cause]" and text.cut_bytes(": ").1 == text[9..]
  }

  claim if text.starts_with("cause: ") {
    text.cut_bytes(": ").0 == "cause" and text.cut_bytes(": ").1 == text[7..]
  }
}
