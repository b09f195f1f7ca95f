// Shows how a trace was read, for the tests of each runtime.
import ./lines { Cursor }
import ./reading
import ./traces { Exception }

fn describe(exception: Exception) -> Text {
  var frames = exception.frames.map(
    frame => "{frame.function.utf8_lossy()}:{frame.line.utf8_lossy()}"
      + if frame.owner == :application { "" } else { " {frame.owner.name}" }
  )
  if exception.shared_frames > 0 { frames.push("+{exception.shared_frames}") }
  "{exception.type_name.utf8_lossy()}({frames.join(", ")})"
}

// Gives the chain with the root last, what's attached to it, and how many lines come after it.
pub fn outline(log: Str) -> Text {
  lines = log.bytes.split_inclusive('\n')
  var cursor = Cursor.new(lines)
  trace = reading.read_trace(edit cursor) else return "no trace"
  var text = trace.chain.map(exception => describe(exception)).join(" < ")
  for exception in trace.attached { text.add(" {exception.relation.name} {describe(exception)}") }
  if cursor.at < lines.size { text.add(", then {lines.size - cursor.at}") }
  text
}
