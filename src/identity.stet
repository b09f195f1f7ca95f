// Decides what makes a trace the failure that it is: the root's type, and the application's own
// frames on the way to it. Messages and wrappers have no say.
import ./ledger { Identity }
import ./traces { Exception, Frame, Trace }

// The user's say in which frames count. A pattern is any part of a frame's function or file.
pub data Rules {
  // If there are any, they alone make a frame the application's.
  application: List<Text> = [],
  library: List<Text> = [],
  ignores_lines: Bool = false,
}

// The whole stack of one exception in a chain, innermost first, with the frames that it shares.
fn Rules.whole_stack(self, chain: [Exception], position: Size) -> List<Frame> {
  var outermost_first = List<Frame>()
  for exception in chain[..position + 1] {
    outermost_first.truncate(exception.shared_frames)
    for frame in reverse @steady_frames(exception) { outermost_first.push(frame) }
  }

  outermost_first.reverse()
  outermost_first
}

fn matches(frame: Frame, patterns: [Text]) -> Bool {
  patterns.any(pattern => frame.function.contains(pattern) or frame.file.contains(pattern))
}

fn Rules.is_own(self, frame: Frame) -> Bool {
  if frame.owner == :glue or matches(frame, @library) { return false }
  if @application.is_empty() { frame.owner == :application } else { matches(frame, @application) }
}

// A root that was raised on a library's own thread has none of the application's frames, so the
// nearest wrapper that has some stands in. If there's none, the libraries' frames have to do.
fn Rules.telling_frames(self, chain: [Exception]) -> List<Frame> {
  own = @whole_stack(chain, chain.size - 1).filter(frame => @is_own(frame))
  if not own.is_empty() { return own }

  if chain.find_last_where(link => @steady_frames(link).any(frame => @is_own(frame)))
      is some(position) {
    return @whole_stack(chain, position).filter(frame => @is_own(frame))
  }

  position = chain.find_last_where(link => not link.frames.is_empty()) else return []
  @whole_stack(chain, position).filter(frame => frame.owner != :glue)
}

fn Rules.line_of(self, frame: Frame) -> [u8] {
  if @ignores_lines { "" } else { frame.line }
}

// A function without a name is known by its place.
fn Rules.function_name(self, frame: Frame) -> List<u8> {
  concat([
    if frame.function.is_empty() { @line_of(frame) } else { frame.function },
    " ",
    frame.file,
  ])
}

// The usual names for the function that a decorator puts around another.
fn is_decorator(frame: Frame) -> Bool { frame.function.trim_chars("_") is "wrapper" | "wrapped" }

// Only a function's innermost call counts, so that the depth of a recursion doesn't. A decorator
// counts only if the failure is its own.
fn Rules.call_path(self, frames: [Frame]) -> List<u8> {
  var seen = Set<List<u8>>(), path = List<u8>()
  for frame in frames {
    name = @function_name(frame)
    if seen.has(name) or (is_decorator(frame) and not path.is_empty()) { continue }
    path.extend(concat([name, ":", @line_of(frame), "\n"]))
    seen.add(name)
  }

  path
}

fn is_stack_overflow(exception: Exception) -> Bool {
  exception.type_name.ends_with("StackOverflowError")
    or exception.type_name == "RecursionError".bytes
    or exception.heading[0].ends_with("RangeError: Maximum call stack size exceeded")
}

fn Rules.count_calls(self, frames: [Frame]) -> Map<List<u8>, Int> {
  var calls = Map<List<u8>, Int>()
  for frame in frames { calls.increment(@function_name(frame)) }
  calls
}

// An exception's frames, without any call off an overflow's cycle that its stack ran out in.
fn Rules.steady_frames(self, exception: Exception) -> [Frame] {
  if not is_stack_overflow(exception) { return exception.frames }

  calls = @count_calls(exception.frames)
  start = exception.frames.find_where(frame => calls.get(@function_name(frame)) != 1)
  exception.frames[(start else 0)..]
}

// A stack runs out at any point of its cycle, so an overflow is known by the functions that recur.
fn Rules.recurring_functions(self, frames: [Frame]) -> List<u8> {
  calls = @count_calls(frames)
  calls.filter_map((name, count) => if count > 1 { name } else { none }).sorted().join("\n".bytes)
}

fn Rules.origin(self, exception: Exception, frames: [Frame]) -> List<u8> {
  if is_stack_overflow(exception) {
    cycle = @recurring_functions(frames)
    if not cycle.is_empty() { return cycle }
  }

  @call_path(frames)
}

// An exception that was raised while another was being handled may be a bug in the handler, so it's
// a failure of its own and not a wrapper. So is each member of a group, in whatever order they
// come.
fn Rules.side_failures(self, trace: Trace) -> List<u8> {
  var failures = List<List<u8>>()
  for at in 1..trace.chain.size {
    if trace.chain[at].relation == :context { failures.push(@side_failure(trace.chain[at - 1])) }
  }

  for exception in trace.attached {
    if exception.relation == :member { failures.push(@side_failure(exception)) }
  }

  failures.sort()
  failures.dedup()
  failures.flatten()
}

fn Rules.side_failure(self, exception: Exception) -> List<u8> {
  own = @steady_frames(exception).filter(frame => @is_own(frame))
  concat(["\nand ", exception.type_name, "\n", @origin(exception, own)])
}

pub fn identify(trace: Trace, rules: Rules) -> Identity {
  claim result.root_type == trace.root().type_name

  Identity {
    root_type: trace.root().type_name,
    origin: rules.origin(trace.root(), rules.telling_frames(trace.chain))
      + rules.side_failures(trace),
  }
}
