# Notes

## Rules that must always hold
1. Traces whose root types or codes differ, by README.md's rules, are never folded together.
2. Every reference points to a trace that was already printed in full, even with `--grep`.
3. Full traces plus references, plus the traces that `--grep` hid, equal the number of traces read.
4. Ordinary lines come out unchanged and in their order, across all sources, and none is lost. With
   `--grep`, that holds for those that contain a TEXT. On a live log, none waits for its own frames
   longer than about `--wait`.
5. The same failure is printed in full only once, whatever its wrapper frames. Within README.md's
   rules and limits, changing a message never changes a label, whether the error is printed alone or
   as a cause.
6. Folding a recursion loses nothing but the `--prefix` of each line that its note replaces. The rest
   of the original lines can be written out again from what's printed.
7. How the input is cut into chunks never changes the output. Only waiting for input can.
8. Stopping it by SIGINT or SIGTERM loses nothing that it has read and would show, so long as its
   output is read.
9. Lines of different sources never share a trace. Unless it's ended for being quiet, or a line's wait
   for frames runs out, each source has exactly the traces that it would have alone, however the lines
   are interleaved.
10. `--grep` never changes where a trace starts or ends, which traces are the same failure, or a
    failure's label and count.

## Where a trace starts and ends
- A trace needs a recognizable exception type and frames. Its first exception needn't have frames
  itself, if another of its exceptions has some within 200 lines. A Python group's box needs none.
- A heading starts at the nearest line above the frames that has a sure type that isn't prose, or at
  one above it that's indented less. The lines between are its message, up to 200 in all, unless one
  starts with a date, a time, an address or a level.
- To keep ordinary lines safe, these aren't first headings: a type that isn't sure with a message of
  several lines, a never-raised Python cause in lower case (`socket.gaierror`), and a Node name of
  several words that's in brackets or has no colon after it.
- Below a JVM cause that has no frames, a trace that follows as `failed: java.io.IOException`, with
  no date or level, is that cause's message and frames, since MyBatis's messages look the same. A
  never-raised Python cause without a sure type is part of a traceback that it directly follows.
- A message never runs into a thread dump's own lines, such as a thread's state or its `prio=` line.
  A first heading's message may end with a Rust backtrace that has no `at` lines. If that has any, or
  other text comes after it, it's taken for Rust's own error.
- A Python exception's name may have the marks that go with letters, and bytes that aren't UTF-8. One
  in a group's box, or between two links, needs a name just as one below frames does.
- The lines after the first of a Python trace's last message are ordinary, since nothing ends them.
- Another writer's line in the middle of a trace ends it, unless `--prefix` tells them apart. After
  that or a silence, each part is judged by what it holds, so a cut-off wrapper counts as a root.
- A line's frames have begun once any exception of its trace has one, or a Python group's box has
  opened. If they come after its `--wait`, they and the lines between are read without it. But
  without `--prefix`, a heading that's held up by an earlier trace keeps any that come meanwhile.
- A file is read to the size that it had when it was opened. If it shrinks, that's an error.

## Which words are the type
- If several words in a heading could be the type, they all count, but for those that README.md's
  rule reads as message. That rule is for a heading's first line.
- The word before a plain `Error` may be a number, so `HTTP 500 Error` can be prose, but
  `failed. Error`, `[main] Error` and `failed Error [E_X]` can't. Nor is it prose if the sure type
  above it starts no heading, as when that's over 200 lines above the frames.
- On a Node heading's first line, and in a member's name, each word that counts and isn't a sure type
  has the words before it, even if a sure type comes later. A lower-case `error` isn't such a word.
  On a later line only a name's last word can count, so `Bad Gateway: x` changes no label there.
- In a JVM first heading, a semicolon needs a space or the line's end after it, as a colon does. It
  ends no type in the message of a name such as `java.io.IOException:`, nor in a line that opens with
  the name in brackets, as JAXB's messages have.
- A code in brackets goes with the word before it, so `Error [E_X]` is still a plain `Error`. That
  word has to be spelled like a type, with a capital first but not all in capitals, so `app [Error]`
  and `INFO [Error]` aren't types.
- A Node error's `code` counts if it's in single quotes or is plain digits, with or without a minus
  sign, so `1.5` and `5n` don't. If Node prints an error and all of its properties on one line, every
  code there counts, and so does the type of a cause.
- A Node cause is an error if it starts with a capital or a name such as `Échec: `, names a sure
  type, or has a bare word before its message, as the Postgres client's `error: …` does. Any other
  is a plain property.

## Which frames count
- All of the application's frames in the root's whole stack count, with the ones that it shares with
  its wrappers, so that failures with different callers stay apart.
- If it has none, the nearest wrapper that has some stands in. Failing that, the libraries' frames
  count. WebAssembly's frames are a library's.
- Proxies, reflection, the JVM's suppressed exceptions and the frames below Node's "Emitted 'error'
  event" never count. Nor does a function named `wrapper` or `wrapped`, unless it's the innermost
  that would.
- Only a function's innermost call counts, so a recursion's depth doesn't. Functions of one name in
  one file are taken as one, but for the JVM's in different classes.
- A stack overflow is known by the set of functions that recur, without line numbers. If none of
  those count, it's known by their callers.
- The type and frames of each member of a group count, as do those of an error in a Node error's
  other properties, and of a Python exception that was raised "during handling" of another.

## What's printed
- A reference's count includes the trace that was printed in full.
- A reference keeps what a logger put on the trace's first line, and shows a line break in a message
  as `\n`. It leaves out a cause that its wrapper's message ends with, and a Node error's properties.
- A byte-order mark is passed over at the start of any line, since joined logs have several.
- A cycle of frames is only folded if it's at most 200 lines long.
- Every number on the summary's first line has thousands commas. Its rows and references have none.

## With `--prefix`
- Spaces at a pattern's start are inside it, so they match a run of one or more. A tab is literal.
- A line ends before its LF or CR LF. Any number of a pattern's last spaces may be missing there.
- If a pattern has no `{source}`, the lines that match are one source, and the rest are another.
- A source that's named `-` isn't the source of unmatched lines, though the summary shows both so.
- A byte-order mark before a prefix is read as the start of the line without it. So a label's line
  doesn't copy it, and a recursion's note never loses it. A second one, after the prefix, is text.
- A source's waits add up until its next line. A half-written line stops that clock for every source,
  since it could be any one's.
- If the log's last line has no line break, and its trace comes out before other lines that are
  shown, it gets one.

## With `--grep`
- A full print's label has no count, even if hidden traces of its failure came before it.
- TEXT is compared byte for byte, so it needn't be UTF-8. It may start with a dash, so
  `--grep --summary` searches for `--summary`.
- Hidden lines count toward another source's 10,000, and a hidden trace still holds up what follows.

## After a signal
- Output counts as being read while its reader takes 4 KB every 5 seconds, however long that goes on.
  On standard error, the report of lost output waits 5 seconds more.
- A second SIGINT within 200 ms is taken for the same one, and a second SIGTERM changes nothing.
