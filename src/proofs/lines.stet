// How the log is cut into chunks can only matter if a reader's answer changes when more lines
// arrive. So each reader has a lemma that it *settles*: unless it wanted more lines, it gives the
// same answer with them.
//
// Such a lemma compares an early run of the reader with a late one. A claim can't call a function
// that edits its cursor, so each reader has an `after_…` function, which returns the cursor too.
// To a proof, that's none if the reader panics. For a loop, the lemma says that the two runs make
// the same passes, so a variable that's added to the loop has to be added there too.
part of lines

// Whether two cursors differ only in that more lines have arrived for the late one.
pub spec fn is_in_step(early: Cursor, late: Cursor) -> Bool {
  not early.wants_more
    and not late.wants_more
    and early.at == late.at
    and early.lines.is_prefix_of(late.lines)
}

pub spec fn are_alike<T: Exact>(early: (Cursor, T), late: (Cursor, T)) -> Bool {
  is_in_step(early.0, late.0) and identical(early.1, late.1)
}

pub spec fn agree<T: Exact>(early: (Cursor, T)?, late: (Cursor, T)?) -> Bool {
  (some(one), some(other)) = (early, late) else return true
  one.0.wants_more or are_alike(one, other)
}

// Whether both runs returned, and the early one had all the lines that it wanted.
pub spec fn must_agree<T: Exact>(early: (Cursor, T)?, late: (Cursor, T)?) -> Bool {
  early is some((cursor, _)) and not cursor.wants_more and late is not none
}
