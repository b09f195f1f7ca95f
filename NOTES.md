# Notes

## Open questions about the spec
- Should `--wait` also limit the lines after a Python trace's last message, or after a JVM cause
  without frames? Ordinary lines are to come out promptly, but a trace whose frames have begun is to
  end as it always has. The second was followed, so JSON lines that keep coming there wait for up to
  200 lines.

## Rules that must always hold
1. Traces whose root types or codes differ, by README.md's rules, are never folded together.
2. Every reference points to a trace that was already printed in full, even with `--grep`.
3. Full traces plus references, plus the traces that `--grep` hid, equal the number of traces read.
4. Ordinary lines come out unchanged and in their order, across all sources, and none is lost. With
   `--grep`, that holds for those that contain a TEXT. On a live log, none waits for its own frames
   longer than about `--wait`.
5. The same failure is printed in full only once, whatever its wrapper frames. Within those rules,
   changing a message never changes a label, whether the error is printed alone or as a cause.
6. Folding a recursion loses nothing but the `--prefix` of each line that its note replaces. The rest
   of the original lines can be written out again from what's printed.
7. How the input is cut into chunks never changes the output. Only waiting for input can.
8. Stopping it by SIGINT or SIGTERM loses nothing that it has read and would show, so long as its
   output is read.
9. Lines of different sources never share a trace. Unless it's ended for being quiet, or a line's wait
   for frames runs out, each source has exactly the traces that it would have alone, however the lines
   are interleaved.
10. `--grep` never changes where a trace starts or ends, which traces are the same failure, or a
    failure's label and count.

## Decisions
- The JVM, Python and Node.js are read, since those have exceptions with chains of causes. Any other
  trace is ordinary text.
- Below a JVM cause that has no frames, a trace that follows as `failed: java.io.IOException`, with
  no date or level, is that cause's message and frames, since MyBatis's messages look the same. A
  never-raised Python cause without a sure type is part of a traceback that it directly follows.
- All of the application's frames count, and not just the innermost few, so that failures with
  different callers stay apart. Where Node cuts a stack at ten frames, that comes before rule 5.
- To keep ordinary lines safe, these aren't first headings: a type that isn't sure with a message of
  several lines, a never-raised Python cause in lower case (`socket.gaierror`), and one with a line
  such as `1.5 !== 2`, which passes for a date or a time.
- A line number is part of a frame, because two lines of one function can fail for different reasons.
- "The current message" is all of a chain's messages, so a reference gives them all.
- A message's later lines are told from ordinary ones as the next section says. Either way the text
  is printed.
- The message "Maximum call stack size exceeded" does change a `RangeError`'s label. Nothing else
  marks a stack overflow in Node, which would get a new label for each point where its stack ran out.
- A line of the log that looks like a label, a reference or a recursion's note isn't marked, as rule
  4 asks. So in a log that was already folded, a reader can't tell it from a new one.

## Where a trace starts and ends
- A trace needs a recognizable exception type and frames. Anything less is ordinary text. Its first
  exception needn't have frames itself, if another of its exceptions has some within 200 lines.
  A Python group's box needs none.
- A heading starts at the nearest line above the frames that has a sure type that isn't prose, or at
  one above it that's indented less. The lines between are its message, up to 200 in all, unless one
  starts with a date, a time, an address or a level.
- A message never runs into a thread dump, so an exception that quotes a thread's state or its
  `prio=` line on a line of its own isn't seen to have the frames below that.
- A first heading's message may end with a Rust backtrace that has no `at` lines. If it has any, or
  other text comes after it, it's taken for Rust's own error.
- A plain `Error` is only prose in a heading's message. If the sure type above it starts no heading,
  as when it's over 200 lines above the frames, the plain `Error` may start one.
- A number is a word before a plain `Error`, so `HTTP 500 Error` can be prose. `failed. Error`,
  `[main] Error` and `failed Error [E_X]` can't.
- A Python exception's name may have the marks that go with letters, and bytes that aren't UTF-8. One
  in a group's box, or between two links, needs a name just as one below frames does.
- The lines after the first of a Python trace's last message are ordinary, since nothing ends them.
- Another writer's line in the middle of a trace ends it, unless `--prefix` tells them apart, and so
  does a silence of `--wait` after a whole line. Each part is then judged by what it holds, so a
  cut-off wrapper counts as a root.
- A line's frames have begun once any exception of its trace has one, or a Python group's box has
  opened. If they come after its `--wait`, they and the lines between are read without it.
- Without `--prefix`, a heading that's held up by an earlier trace keeps any frames that come
  meanwhile.
- A file is read to the size that it had when it was opened. If it shrinks, that's an error.

## What makes two traces the same failure
- If several words in a heading could be the type, they all count, but for those that README.md's
  rule reads as message. That rule is for a heading's first line.
- A Node error's `code` is part of its type if it's in quotes or is plain digits, with or without a
  minus sign, so `1.5` and `5n` aren't. If Node prints an error and all of its properties on one
  line, every code there counts, and so does the type of a cause.
- A Node cause is an error if it starts with a capital or a name such as `Échec: `, names a sure
  type, or has a bare word before its message, as the Postgres client's `error: …` does. Any other
  is a plain property.
- On a Node heading's first line, each word that counts and isn't a sure type has the words before it,
  even if a sure type comes later. So does a member's name. A lower-case `error` isn't such a word.
- A name of several words needs a colon after it to start a heading, and starts none in brackets. On
  a message's later line, only its last word can count, so that `Bad Gateway: x` changes no label
  there.
- In a JVM first heading, a semicolon needs a space or the line's end after it, as a colon does. It
  ends no type in the message of a name such as `java.io.IOException:`, nor in a line that opens with
  the name in brackets, as JAXB's messages have.
- A code in brackets goes with the word before it, so `Error [E_X]` is still a plain `Error`.
- A class name before `[Error]` has to be spelled like a type, with a capital first but not all in
  capitals. So `app [Error]` and `INFO [Error]` aren't types.
- The frames are those of the root's whole stack, with the ones that it shares with its wrappers.
- If none of them is the application's, the nearest wrapper that has some stands in. Failing that,
  the libraries' frames count.
- Proxies and reflection never count. Nor does a function named `wrapper` or `wrapped`, unless it's
  the innermost that would.
- Only a function's innermost call counts, so a recursion's depth doesn't. Functions of one name in
  one file are taken as one, but for the JVM's in different classes.
- A stack overflow is known by the set of functions that recur, without line numbers. If none of
  those count, it's known by their callers.
- The type and frames of each member of a group count, as do those of an error in a Node error's
  other properties, and of a Python exception that was raised "during handling" of another.
- The JVM's suppressed exceptions don't count, and nor do the frames below Node's "Emitted 'error'
  event". WebAssembly's frames are a library's.

## What's printed
- A reference's count includes the trace that was printed in full.
- A reference keeps what a logger put on the trace's first line, and shows a line break in a message
  as `\n`. It leaves out a cause that its wrapper's message ends with, and a Node error's properties.
- A byte-order mark is passed over at the start of any line, since joined logs have several. If it's
  on a repeat's first line, the reference keeps it where it keeps a logger's prefix.
- A cycle of frames is folded if it's at most 200 lines long and occurs at least four times in a row.
- Every number on the summary's first line has thousands commas. Its rows and references have none.
- Added lines end in CR LF if the trace's lines do.

## With `--prefix`
- Spaces at a pattern's start are inside it, so they match a run of one or more. A tab is literal.
- A line ends before its LF or CR LF. Any number of a pattern's last spaces may be missing there.
- If a pattern has no `{source}`, the lines that match are one source, and the rest are another.
- A source that's named `-` isn't the source of unmatched lines, though the summary shows both so.
- A byte-order mark before a prefix is read as the start of the line without it. So a label's line
  doesn't copy it, and a recursion's note never loses it. A second one, after the prefix, is text.
- A source is quiet after 10,000 lines of others, but not after 9,999. Its waits add up until its
  next line. A half-written line stops that clock for every source, since it could be any one's.
- If the log's last line has no line break, and its trace comes out before other lines, it gets one.

## With `--grep`
- A failure's first trace that's shown is printed in full, even if hidden ones came before it, as
  rule 2 asks. Its label's line has no count.
- TEXT is compared byte for byte, so it needn't be UTF-8. It may start with a dash, so
  `--grep --summary` searches for `--summary`.
- Hidden lines count toward another source's 10,000, and a hidden trace still holds up what follows.
- A last line without a line break only gets one if something is shown after it.

## After a signal
- Output counts as being read while its reader takes 4 KB every 5 seconds, however long that goes on.
  On standard error, the report of lost output waits 5 seconds more, and a summary without limit.
- A second SIGINT within 200 ms is taken for the same one, and a second SIGTERM changes nothing.
