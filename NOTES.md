# Notes

## Open questions about the spec
- It names no languages. The JVM, Python and Node.js are read, since those have exceptions with
  chains of causes. Any other trace is ordinary text.
- It doesn't say whether a line number is part of a frame. It is, because two lines of one function
  can fail for different reasons.
- It doesn't say which of a chain's messages is "the current message". A reference gives them all.

## Rules that must always hold
1. Traces with different root exception types are never folded together.
2. Every reference points to a trace that was already printed in full.
3. Full traces plus references equal the number of traces read.
4. Ordinary lines come out unchanged and in their order, and none is lost.
5. The same failure is printed in full only once, whatever its messages and wrapper frames.
6. Folding a recursion loses nothing: the original lines can be written out again from what's printed.
