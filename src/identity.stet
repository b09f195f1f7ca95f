// Decides what makes a trace the failure that it is: the root's type, and the application's own
// frames on the way to it. Messages and wrappers have no say.
import ./ledger { Identity }
import ./traces { Exception, Frame, Trace }

// The whole stack of one exception in a chain, innermost first, with the frames that it shares.
fn whole_stack(chain: [Exception], position: Size) -> List<Frame> {
  var outermost_first = List<Frame>()
  for exception in chain[..position + 1] {
    outermost_first.truncate(exception.shared_frames)
    for frame in reverse exception.frames { outermost_first.push(frame) }
  }

  outermost_first.reverse()
  outermost_first
}

fn is_own(frame: Frame) -> Bool { frame.owner == :application }

// A root that was raised on a library's own thread has none of the application's frames, so the
// nearest wrapper that has some stands in. If there's none, the libraries' frames have to do.
fn telling_frames(chain: [Exception]) -> List<Frame> {
  own = whole_stack(chain, chain.size - 1).filter(frame => is_own(frame))
  if not own.is_empty() { return own }

  if chain.find_last_where(link => link.frames.any(frame => is_own(frame))) is some(position) {
    return whole_stack(chain, position).filter(frame => is_own(frame))
  }

  position = chain.find_last_where(link => not link.frames.is_empty()) else return []
  whole_stack(chain, position).filter(frame => frame.owner != :glue)
}

fn function_name(frame: Frame) -> List<u8> { concat([frame.function, " ", frame.file]) }

// Only a function's innermost call counts, so that the depth of a recursion doesn't.
fn call_path(frames: [Frame]) -> List<u8> {
  var seen = Set<List<u8>>(), path = List<u8>()
  for frame in frames {
    name = function_name(frame)
    if seen.has(name) { continue }
    path.extend(concat([name, ":", frame.line, "\n"]))
    seen.add(name)
  }

  path
}

fn is_stack_overflow(exception: Exception) -> Bool {
  exception.type_name.ends_with("StackOverflowError")
}

// A stack runs out at any point of its cycle, so an overflow is known by the functions that recur.
fn recurring_functions(frames: [Frame]) -> List<u8> {
  var calls = Map<List<u8>, Int>()
  for frame in frames { calls.increment(function_name(frame)) }
  calls.filter_map((name, count) => if count > 1 { name } else { none }).sorted().join("\n".bytes)
}

fn origin(trace: Trace) -> List<u8> {
  frames = telling_frames(trace.chain)
  if is_stack_overflow(trace.root()) {
    cycle = recurring_functions(frames)
    if not cycle.is_empty() { return cycle }
  }

  call_path(frames)
}

pub fn identify(trace: Trace) -> Identity {
  claim result.root_type == trace.root().type_name

  Identity { root_type: trace.root().type_name, origin: origin(trace) }
}
