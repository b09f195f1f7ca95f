part of printing

proof fn continued_keeps(opening: [u8], exceptions: [Exception], heading: [u8]) {
  require opening.ends_with(heading)
    or any exception in exceptions { heading_text(exception) == heading }
  decreases exceptions.size
  claim continued(opening, exceptions).contains(heading)

  if exceptions.last() is some(last) and heading_text(last) != heading {
    earlier = exceptions[..exceptions.size - 1]
    continued_keeps(opening, earlier, heading)
  }
}
