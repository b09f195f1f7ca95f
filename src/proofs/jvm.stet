// Each of the JVM's readers settles, as proofs/lines.stet describes.
part of jvm

fn after_frames(take cursor: Cursor, take exception: Exception) -> (Cursor, Exception)? {
  read_frames(edit cursor, edit exception)
  (cursor, exception)
}

proof fn frames_pass_alike(early: Cursor, late: Cursor, exception: Exception, n: Int) {
  require is_in_step(early, late),
    must_agree(after_frames(early, exception), after_frames(late, exception))
  require n >= 0, read_frames.given(early, exception).reaches(n)
  claim read_frames.given(early, exception).after(n).cursor.wants_more
    or are_alike(
      (
        read_frames.given(early, exception).after(n).cursor,
        read_frames.given(early, exception).after(n).exception,
      ),
      (
        read_frames.given(late, exception).after(n).cursor,
        read_frames.given(late, exception).after(n).exception,
      ),
    )

  if n == 0 { return }
  frames_pass_alike(early, late, exception, n - 1)
}

proof fn frames_end_alike(early: Cursor, late: Cursor, exception: Exception, n: Int) {
  require must_agree(after_frames(early, exception), after_frames(late, exception))
  require n == read_frames.given(early, exception).passes()
  require are_alike(
    (
      read_frames.given(early, exception).after(n).cursor,
      read_frames.given(early, exception).after(n).exception,
    ),
    (
      read_frames.given(late, exception).after(n).cursor,
      read_frames.given(late, exception).after(n).exception,
    ),
  )
  claim agree(after_frames(early, exception), after_frames(late, exception))
}

proof fn frames_settle(early: Cursor, late: Cursor, exception: Exception) {
  require is_in_step(early, late)
  claim if after_frames(early, exception) returns one
      and after_frames(late, exception) returns other {
    agree(one, other)
  }

  if not must_agree(after_frames(early, exception), after_frames(late, exception)) { return }
  passes = read_frames.given(early, exception).passes()
  frames_pass_alike(early, late, exception, passes)
  frames_end_alike(early, late, exception, passes)
}

fn after_captioned(take cursor: Cursor, caption: Caption) -> (Cursor, Exception)? {
  exception = read_captioned(edit cursor, caption)
  (cursor, exception)
}

proof fn captioned_settles(early: Cursor, late: Cursor, caption: Caption) {
  require is_in_step(early, late)
  claim if after_captioned(early, caption) returns one
      and after_captioned(late, caption) returns other {
    agree(one, other)
  }

  prove every a: Cursor {
    every b: Cursor {
      every exception: Exception {
        if is_in_step(a, b) {
          agree(after_frames(a, exception), after_frames(b, exception))
        }
      }
    }
  } by {
    frames_settle(a, b, exception)
  }
}

pub fn after_trace(take cursor: Cursor, take first: Exception) -> (Cursor, Trace)? {
  trace = read_trace(edit cursor, first)
  (cursor, trace)
}

proof fn captions_pass_alike(early: Cursor, late: Cursor, first: Exception, n: Int) {
  require is_in_step(early, late), must_agree(after_trace(early, first), after_trace(late, first))
  require n >= 0, read_trace.given(early, first).reaches(n)
  claim read_trace.given(early, first).after(n).cursor.wants_more
    or are_alike(
      (
        read_trace.given(early, first).after(n).cursor,
        read_trace.given(early, first).after(n).found,
      ),
      (read_trace.given(late, first).after(n).cursor, read_trace.given(late, first).after(n).found),
    )

  frames_settle(early, late, first)
  if n == 0 { return }
  captions_pass_alike(early, late, first, n - 1)
  if read_trace.given(early, first).after(n - 1).cursor.wants_more { return }
  a = read_trace.given(early, first).after(n - 1).cursor
  b = read_trace.given(late, first).after(n - 1).cursor
  prove every caption: Caption {
    agree(after_captioned(a, caption), after_captioned(b, caption))
  } by {
    captioned_settles(a, b, caption)
  }
}

proof fn captions_end_alike(early: Cursor, late: Cursor, first: Exception, n: Int) {
  require must_agree(after_trace(early, first), after_trace(late, first))
  require n == read_trace.given(early, first).passes()
  require are_alike(
    (read_trace.given(early, first).after(n).cursor, read_trace.given(early, first).after(n).found),
    (read_trace.given(late, first).after(n).cursor, read_trace.given(late, first).after(n).found),
  )
  claim agree(after_trace(early, first), after_trace(late, first))
}

pub proof fn trace_settles(early: Cursor, late: Cursor, first: Exception) {
  require is_in_step(early, late)
  claim if after_trace(early, first) returns one and after_trace(late, first) returns other {
    agree(one, other)
  }

  if not must_agree(after_trace(early, first), after_trace(late, first)) { return }
  passes = read_trace.given(early, first).passes()
  captions_pass_alike(early, late, first, passes)
  captions_end_alike(early, late, first, passes)
}
