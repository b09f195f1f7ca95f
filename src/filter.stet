// Turns a log's bytes into the output's, as they arrive. How they're cut up makes no difference.
import ./folding { Folder }
import ./identity { Rules }
import ./printing
import ./reading

// Held bytes are read again when more arrive. Past this size they have to double first, so that a
// huge trace or line doesn't take quadratic time.
const eager_bytes = 256 * 1024

pub type Filter {
  pub readonly folder: Folder,
  // The end of the input so far, which may be part of an unfinished trace or line.
  held: List<u8> = [],
  // How much was still held after the last reading.
  left_over: Size = 0,
}

pub fn Filter.new(rules: Rules) -> Filter { Filter { folder: Folder.new(rules) } }

fn Filter.release(edit self, is_complete: Bool) -> List<u8> {
  var lines = @held.split_inclusive('\n'), out = List<u8>(), used = 0
  if not is_complete and not @held.ends_with("\n") { _ = lines.pop() }

  for piece in reading.split(lines, is_complete) {
    printing.print(piece, @folder.judge(piece), edit out)
    used += piece.lines.sum(line => line.size)
  }

  @held.remove_range(0, used)
  @left_over = @held.size
  out
}

// Takes more of the log, and returns the output that's now certain.
pub fn Filter.feed(edit self, chunk: [u8]) -> List<u8> {
  @held.extend(chunk)
  if @left_over > eager_bytes and @held.size < 2 * @left_over { return [] }
  @release(false)
}

// Returns the output for what's held, when the log has gone quiet. A writer that stopped partway
// through a line has more to say, so then its trace is still held.
pub fn Filter.pause(edit self) -> List<u8> { @release(@held.ends_with("\n")) }

// Returns the rest of the output, when the log has ended.
pub fn Filter.finish(edit self) -> List<u8> { @release(true) }
