// Tells traces from the ordinary lines around them.
import ./headings
import ./jvm
import ./lines { Cursor }
import ./traces { Exception, Trace }

// Reads the trace that starts at the cursor. If there's none, the cursor may end up anywhere.
pub fn read_trace(edit cursor: Cursor) -> Trace? {
  size = try headings.opening_size(edit cursor, line => jvm.opens_frames(line))
  heading = cursor.take_message(size)
  jvm.read_trace(edit cursor, Exception { type_name: headings.type_in(heading), heading })
}
