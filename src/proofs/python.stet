// Each of Python's readers settles, as proofs/lines.stet describes.
part of python

fn after_skip(take cursor: Cursor) -> Cursor? {
  cursor.skip()
  cursor
}

fn after_frames(take cursor: Cursor) -> (Cursor, List<Frame>)? {
  frames = read_frames(edit cursor)
  (cursor, frames)
}

proof fn frames_pass_alike(early: Cursor, late: Cursor, n: Int) {
  require is_in_step(early, late), must_agree(after_frames(early), after_frames(late))
  require n >= 0, read_frames.given(early).reaches(n)
  claim read_frames.given(early).after(n).cursor.wants_more
    or are_alike(
      (
        read_frames.given(early).after(n).cursor,
        (read_frames.given(early).after(n).frames, read_frames.given(early).after(n).frame_indent),
      ),
      (
        read_frames.given(late).after(n).cursor,
        (read_frames.given(late).after(n).frames, read_frames.given(late).after(n).frame_indent),
      ),
    )

  if n == 0 { return }
  frames_pass_alike(early, late, n - 1)
}

proof fn frames_end_alike(early: Cursor, late: Cursor, n: Int) {
  require must_agree(after_frames(early), after_frames(late))
  require n == read_frames.given(early).passes()
  require are_alike(
    (
      read_frames.given(early).after(n).cursor,
      (read_frames.given(early).after(n).frames, read_frames.given(early).after(n).frame_indent),
    ),
    (
      read_frames.given(late).after(n).cursor,
      (read_frames.given(late).after(n).frames, read_frames.given(late).after(n).frame_indent),
    ),
  )
  claim agree(after_frames(early), after_frames(late))
}

proof fn frames_settle(early: Cursor, late: Cursor) {
  require is_in_step(early, late)
  claim if after_frames(early) returns one and after_frames(late) returns other {
    agree(one, other)
  }

  if not must_agree(after_frames(early), after_frames(late)) { return }
  passes = read_frames.given(early).passes()
  frames_pass_alike(early, late, passes)
  prove not read_frames.given(early).after(passes).cursor.wants_more
  frames_end_alike(early, late, passes)
}

fn after_boxed_line(take cursor: Cursor, in_message: Bool) -> (Cursor, List<[u8]>)? {
  later = pass_boxed_line(edit cursor, in_message)
  (cursor, later)
}

proof fn boxed_line_settles(early: Cursor, late: Cursor, in_message: Bool) {
  require is_in_step(early, late)
  claim if after_boxed_line(early, in_message) returns one
      and after_boxed_line(late, in_message) returns other {
    agree(one, other)
  }
}

fn after_box(take cursor: Cursor) -> (Cursor, List<Exception>)? {
  found = read_box(edit cursor)
  (cursor, found)
}

proof fn box_lines_pass_alike(early: Cursor, late: Cursor, n: Int) {
  require is_in_step(early, late), must_agree(after_box(early), after_box(late))
  require n >= 0, read_box.given(early).reaches(n)
  claim read_box.given(early).after(n).cursor.wants_more
    or are_alike(
      (read_box.given(early).after(n).cursor, read_box.given(early).after(n).group),
      (read_box.given(late).after(n).cursor, read_box.given(late).after(n).group),
    )

  if n == 0 { return }
  box_lines_pass_alike(early, late, n - 1)
  if read_box.given(early).after(n - 1).cursor.wants_more { return }
  a = read_box.given(early).after(n - 1).cursor
  b = read_box.given(late).after(n - 1).cursor
  boxed_line_settles(a, b, true)
  boxed_line_settles(a, b, false)
}

proof fn box_lines_end_alike(early: Cursor, late: Cursor, n: Int) {
  require must_agree(after_box(early), after_box(late))
  require n == read_box.given(early).passes()
  require are_alike(
    (read_box.given(early).after(n).cursor, read_box.given(early).after(n).group),
    (read_box.given(late).after(n).cursor, read_box.given(late).after(n).group),
  )
  claim agree(after_box(early), after_box(late))
}

proof fn box_settles(early: Cursor, late: Cursor) {
  require is_in_step(early, late)
  claim if after_box(early) returns one and after_box(late) returns other { agree(one, other) }

  if not must_agree(after_box(early), after_box(late)) { return }
  passes = read_box.given(early).passes()
  box_lines_pass_alike(early, late, passes)
  prove not read_box.given(early).after(passes).cursor.wants_more
  box_lines_end_alike(early, late, passes)
}

fn after_group(
  take cursor: Cursor,
  take members: List<Exception>,
) -> (Cursor, (Exception?, List<Exception>))? {
  group = read_group(edit cursor, edit members)
  (cursor, (group, members))
}

proof fn group_settles(early: Cursor, late: Cursor, members: List<Exception>) {
  require is_in_step(early, late)
  claim if after_group(early, members) returns one and after_group(late, members) returns other {
    agree(one, other)
  }

  box_settles(early, late)
  if after_skip(early) is some(a) and after_skip(late) is some(b) { box_settles(a, b) }
}

fn after_heading(take cursor: Cursor, take frames: List<Frame>) -> (Cursor, Exception?)? {
  exception = read_heading(edit cursor, frames)
  (cursor, exception)
}

proof fn heading_settles(early: Cursor, late: Cursor, frames: List<Frame>) {
  require is_in_step(early, late)
  claim if after_heading(early, frames) returns one and after_heading(late, frames) returns other {
    agree(one, other)
  }
}

fn after_exception(
  take cursor: Cursor,
  take members: List<Exception>,
) -> (Cursor, (Exception?, List<Exception>))? {
  exception = read_exception(edit cursor, edit members)
  (cursor, (exception, members))
}

proof fn exception_settles(early: Cursor, late: Cursor, members: List<Exception>) {
  require is_in_step(early, late)
  claim if after_exception(early, members) returns one
      and after_exception(late, members) returns other {
    agree(one, other)
  }

  group_settles(early, late, members)
  heading_settles(early, late, [])
  if after_skip(early) is some(a) and after_skip(late) is some(b) {
    frames_settle(a, b)
    if after_frames(a) is some((c, frames))
        and after_frames(b) is some((d, _))
        and not c.wants_more {
      heading_settles(c, d, frames)
    }
  }
}

fn after_linked(
  take cursor: Cursor,
  take members: List<Exception>,
) -> (Cursor, ((Relation, Exception)?, List<Exception>))? {
  linked = read_linked(edit cursor, edit members)
  (cursor, (linked, members))
}

proof fn linked_settles(early: Cursor, late: Cursor, members: List<Exception>) {
  require is_in_step(early, late)
  claim if after_linked(early, members) returns one and after_linked(late, members) returns other {
    agree(one, other)
  }

  if after_skip(early) is some(a) and after_skip(late) is some(b) {
    exception_settles(a, b, members)
    if after_skip(a) is some(c) and after_skip(b) is some(d) { exception_settles(c, d, members) }
  }
}

pub fn after_chain(
  take cursor: Cursor,
  take root: Exception,
  take members: List<Exception>,
) -> (Cursor, Trace)? {
  trace = read_chain(edit cursor, root, members)
  (cursor, trace)
}

proof fn links_pass_alike(
  early: Cursor,
  late: Cursor,
  root: Exception,
  members: List<Exception>,
  n: Int,
) {
  require is_in_step(early, late),
    must_agree(after_chain(early, root, members), after_chain(late, root, members))
  require n >= 0, read_chain.given(early, root, members).reaches(n)
  claim read_chain.given(early, root, members).after(n).cursor.wants_more
    or are_alike(
      (
        read_chain.given(early, root, members).after(n).cursor,
        (
          read_chain.given(early, root, members).after(n).chain,
          read_chain.given(early, root, members).after(n).members,
        ),
      ),
      (
        read_chain.given(late, root, members).after(n).cursor,
        (
          read_chain.given(late, root, members).after(n).chain,
          read_chain.given(late, root, members).after(n).members,
        ),
      ),
    )

  if n == 0 { return }
  links_pass_alike(early, late, root, members, n - 1)
  if read_chain.given(early, root, members).after(n - 1).cursor.wants_more { return }
  linked_settles(
    read_chain.given(early, root, members).after(n - 1).cursor,
    read_chain.given(late, root, members).after(n - 1).cursor,
    read_chain.given(early, root, members).after(n - 1).members,
  )
}

proof fn links_end_alike(
  early: Cursor,
  late: Cursor,
  root: Exception,
  members: List<Exception>,
  n: Int,
) {
  require must_agree(after_chain(early, root, members), after_chain(late, root, members))
  require n == read_chain.given(early, root, members).passes()
  require are_alike(
    (
      read_chain.given(early, root, members).after(n).cursor,
      (
        read_chain.given(early, root, members).after(n).chain,
        read_chain.given(early, root, members).after(n).members,
      ),
    ),
    (
      read_chain.given(late, root, members).after(n).cursor,
      (
        read_chain.given(late, root, members).after(n).chain,
        read_chain.given(late, root, members).after(n).members,
      ),
    ),
  )
  claim agree(after_chain(early, root, members), after_chain(late, root, members))

  linked_settles(
    read_chain.given(early, root, members).after(n).cursor,
    read_chain.given(late, root, members).after(n).cursor,
    read_chain.given(early, root, members).after(n).members,
  )
}

pub proof fn chain_settles(early: Cursor, late: Cursor, root: Exception, members: List<Exception>) {
  require is_in_step(early, late)
  claim if after_chain(early, root, members) returns one
      and after_chain(late, root, members) returns other {
    agree(one, other)
  }

  if not must_agree(after_chain(early, root, members), after_chain(late, root, members)) { return }
  passes = read_chain.given(early, root, members).passes()
  links_pass_alike(early, late, root, members, passes)
  prove not read_chain.given(early, root, members).after(passes).cursor.wants_more
  links_end_alike(early, late, root, members, passes)
}

pub fn after_trace(take cursor: Cursor) -> (Cursor, Trace?)? {
  trace = read_trace(edit cursor)
  (cursor, trace)
}

pub proof fn trace_settles(early: Cursor, late: Cursor) {
  require is_in_step(early, late)
  claim if after_trace(early) returns one and after_trace(late) returns other { agree(one, other) }

  exception_settles(early, late, [])
  if after_exception(early, []) is some((a, (some(root), members)))
      and after_exception(late, []) is some((b, _))
      and not a.wants_more {
    chain_settles(a, b, root, members)
  }
}
