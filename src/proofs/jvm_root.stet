// Why `read_trace` finds the root that `root_type` describes.
part of jvm

// The indent of the outermost suppressed exception that's still open after these lines.
spec fn open_depth(log: Cursor, from: Int, to: Int) -> Int? {
  decreases to - from

  if to <= from { return none }
  before = open_depth(log, from, to - 1)
  last = log.line(to - 1)
  if not gives_any(last) or (before is some(least) and depth_of(last) >= least) { return before }
  if gives("Suppressed: ", last) { some(depth_of(last)) } else { none }
}

proof fn open_depth_is_least(log: Cursor, from: Int, to: Int) {
  decreases to - from
  claim every above in from..to {
    if is_suppressing(log, above, to) {
      open_depth(log, from, to) is some(least) and least <= depth_of(log.line(above))
    }
  }

  claim if open_depth(log, from, to) is some(least) {
    any above in from..to {
      is_suppressing(log, above, to) and least == depth_of(log.line(above))
    }
  }

  if to <= from { return }
  open_depth_is_least(log, from, to - 1)
}

spec fn has_found(found: Found, first: [u8], log: Cursor, to: Int) -> Bool {
  found.causes.last()?.type_name == root_type(first, log, log.at, to)
    and found.suppressed_indent == open_depth(log, log.at, to)
}

// Lines without a caption change nothing.
proof fn passes_over(first: [u8], log: Cursor, from: Int, start: Int, end: Int) {
  require from <= start <= end, every at in start..end { not has_caption(log.line(at)) }
  decreases end - start
  claim root_type(first, log, from, end) == root_type(first, log, from, start)
  claim open_depth(log, from, end) == open_depth(log, from, start)

  if start < end { passes_over(first, log, from, start, end - 1) }
}

spec fn is_added(before: Found, after: Found, name: [u8], caption: Caption, depth: Int) -> Bool {
  is_circular = name.starts_with("[CIRCULAR REFERENCE")
  is_passed = is_circular or (before.suppressed_indent is some(least) and depth >= least)
  after.suppressed_indent
      == if is_passed {
        before.suppressed_indent
      } else if caption == :suppressed {
        some(depth)
      } else {
        none
      }
    and after.causes.last()?.type_name
      == if is_passed or caption != :caused_by {
        before.causes.last()?.type_name
      } else {
        some(name)
      }
}

proof fn adds_caption(
  before: Found,
  after: Found,
  first: [u8],
  log: Cursor,
  at: Int,
  caption: Caption,
) {
  require log.at <= at, has_found(before, first, log, at)
  require type_after(caption.text, log.line(at)) is some(name)
    and is_added(before, after, name, caption, depth_of(log.line(at)))
  claim has_found(after, first, log, at + 1)

  open_depth_is_least(log, log.at, at + 1)
}
