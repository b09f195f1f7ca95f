// A stack trace, in the same shape for every runtime. It borrows the lines that it was read from.

// Glue is code that a runtime makes up as it runs, such as a proxy or a reflective call.
pub type Owner = application | library | glue

// The function is empty if it has no name.
pub data Frame { function: [u8], file: [u8], line: [u8], owner: Owner }

// How an exception relates to the one that holds it, and the words for that in a reference.
pub table Relation | joiner: Str {
  cause            | "; caused by "
  context          | "; while handling "
  member           | "; including "
  suppressed       | "; suppressed "
}

pub data Exception {
  type_name: List<u8>,
  // The lines that give its type and its message.
  heading: List<[u8]>,
  // Innermost first.
  frames: List<Frame> = [],
  // How many more frames it has, which are the outermost ones of the exception that it caused.
  shared_frames: Size = 0,
  relation: Relation = :cause,
}

pub type Chain = List<Exception> where it.size > 0

pub data Trace {
  // From the outermost exception to the root cause.
  chain: Chain,
  // The exceptions that it shows beside the chain.
  attached: List<Exception> = [],
  // What a logger put on its first line, if that isn't part of a heading.
  logger_text: [u8] = "",
}

pub fn Trace.root(self) -> read Exception {
  claim result == @chain.last()

  @chain[@chain.size - 1]
}
