# tracefold

During an outage, one exception can bury a log under thousands of stack traces. tracefold is a
command that makes such a log readable. It prints each distinct trace once, and shrinks each repeat
to one line with a label, a count and the current message. Every other line passes through. It reads
the traces of the JVM, Python and Node.js, even when they're mixed in one log.

## Folding a log
Build it in this folder, and give it a log:

    stet build -o tracefold
    ./tracefold examples/outage.log

```
12:00:01 ERROR checkout failed
[trace #1]
java.sql.SQLException: timeout on order 17
	at com.acme.Orders.query(Orders.java:40)
	at com.acme.Shop.checkout(Shop.java:12)
12:00:02 INFO retrying
[trace #1, seen 2 times] java.lang.RuntimeException: retry failed; caused by java.sql.SQLException: timeout on order 18
[trace #2]
java.lang.StackOverflowError
	at com.acme.Bundle.price(Bundle.java:8)
	at com.acme.Item.price(Item.java:21)
	[previous 2 lines repeated 3 more times]
12:00:04 INFO recovered
```

That log has three traces. The first is printed in full under the label `#1`. The second has another
message, a proxy's frame and a wrapper, but it's the same failure, so it becomes a one-line
*reference*. The third is new, and its recursion is folded.

With no file, it reads standard input, so it can follow a log that's still being written. Ctrl-C
stops it.

    tail -n +1 -f examples/outage.log | ./tracefold

| Option | What it does |
|-|-|
| `--app TEXT` | Counts only frames whose function or file contains TEXT. It can be repeated. |
| `--library TEXT` | Doesn't count frames whose function or file contains TEXT, as for a library that it doesn't know. It can be repeated. |
| `--ignore-lines` | Compares frames without line numbers, as for a log that spans a deploy. |
| `--prefix PATTERN` | Reads a log with a prefix on every line, and each of its sources apart. |
| `--grep TEXT` | Shows only the ordinary lines and whole traces that contain TEXT. It can be repeated. |
| `--summary` | Ends with a count of each failure, on standard error. |
| `--wait 5s` | How long a line waits for frames on a pipe, and how long a silence ends a trace. The default is 1s. |

It exits with 2 for a wrong option or input that can't be read, and with 3 if output was lost. A
summary that can't be written doesn't change the exit code.

## How far to trust it
tracefold is written in Stet, whose compiler proves claims about the code. They hold for every input,
in a run that doesn't crash or lose its output.

**It's proved** that each line goes into exactly one trace or is one ordinary line, and that ordinary
lines come out unchanged and in order unless a search hides them. It's also proved that traces never
share a label if different root types were read from them, that every reference points to a trace
that was printed in full, and that the counts add up.

**It's only tested** that it takes the right lines for a trace, the right words for a type in most
headings, and the right frames for a failure. So it can miss a trace, or fold two failures that you'd
keep apart. [Limits](#limits) has the known cases, and the last two sections have the full lists of
[what's proved](#whats-proved) and [what's only tested](#whats-only-tested).

## Searching a log
`--grep` shows only the ordinary lines and the whole traces that contain some text.

    ./tracefold --grep 'order 18' --summary examples/outage.log

```
[trace #1]
java.lang.RuntimeException: retry failed
	at com.acme.Shop.checkout(Shop.java:14)
Caused by: java.sql.SQLException: timeout on order 18
	at com.acme.Orders.query(Orders.java:40)
	at jdk.proxy2/jdk.proxy2.$Proxy9.query(Unknown Source)
	at com.acme.Shop.checkout(Shop.java:12)
3 traces: 1 in full, 0 references, 2 hidden
       2  #1 java.sql.SQLException
       1  #2 java.lang.StackOverflowError
```

**A logger's line and the trace below it are searched apart.** In that log, `--grep 'checkout failed'`
shows `12:00:01 ERROR checkout failed` and hides the trace below it, which doesn't have those words.
Likewise, a trace that matches is shown without the line above it. To see both, give a `--grep` for
each.

**TEXT** is plain text, and case matters. If there are several, any one is enough. It's looked for in
each line as it came in, with any prefix, so `--grep web-2` works. What tracefold adds, such as
`[trace #1]`, isn't searched. It exits with 2 if TEXT is empty or has a CR or LF, but with 0 if
nothing matches.

**A trace is shown** if any of its lines contains TEXT, even one that folding leaves out. Otherwise
all of it is hidden, as is any ordinary line without TEXT. The first trace of a failure that's shown
is printed in full, as above, so that every reference has one to point to.

**Hidden traces still count.** Each failure has the label that it would have without `--grep`, and a
reference's count includes the hidden traces before it. The summary's rows are those of the whole
log. Its first line counts what was printed, and then the traces that were hidden, even if that's 0.

## Logs with a prefix on every line
Docker, Kubernetes and journald put a prefix on every line, and mix the lines of several sources.
Describe the prefix with `--prefix`, and each source's traces are found on their own. This log is
like those of `docker compose logs -t`:

    ./tracefold --prefix '{source} | {any} ' --summary examples/compose.log

```
web-1  | 12:00:01 [trace #1]
web-1  | 12:00:01 java.io.IOException: disk 1
web-1  | 12:00:02 	at com.acme.Store.save(Store.java:9)
web-2  | 12:00:01 [trace #1, seen 2 times] java.io.IOException: disk 2
db     | 12:00:02 checkpoint starting
2 traces: 1 in full, 1 reference
       2  #1 java.io.IOException from web-1 (1), web-2 (1)
```

| The log | The option |
|-|-|
| `docker logs -t`, `kubectl logs --timestamps` | `--prefix time`, which stands for `'{any} '` |
| `docker compose logs` | `--prefix compose`, for `'{source} \| '` |
| `docker compose logs -t` | `--prefix '{source} \| {any} '` |
| `kubectl logs --prefix` | `--prefix '[{source}] '` |
| `kubectl logs --prefix --timestamps` | `--prefix '[{source}] {any} '` |
| `journalctl` | `--prefix journal`, for `'{any} {any} {any} {source} {source}: '` |

**The pattern** matches at a line's start, after any byte-order mark. `{source}` and `{any}` are
fields. Each takes one or more characters, and stops at a space, a tab, the line's end or the
pattern's next character. Spaces inside the pattern match any run of spaces. Those at its end match
exactly, so that indentation survives, but may be missing at a line's end. All else is literal. It
exits with 2 if a pattern has no field, ends in one, has two that touch, or has any other brace.

**A line's source** is the text of its `{source}` fields, joined by spaces. Lines that don't match
have no prefix, and form one more source. Each source's lines are read without their prefixes, as a
log of their own. Labels and counts are shared, so one failure in two replicas is printed in full
once.

**In the output,** each ordinary line or trace comes out where its first line stood, and a trace's
lines stay together. Labels are numbered in that order. Copied lines keep their own prefixes. A
label's line or a reference begins with the prefix of the trace's first line. A recursion is found
without regard to prefixes, and its note begins with the prefix of the first line that it replaces.
Only the prefixes of those replaced lines are lost from a full print.

**A quiet source** doesn't hold up the rest. What it has pending is taken as finished once 10,000
lines of other sources have come since its last. On a pipe, it's also finished after `--wait`
without a line from it, even while others keep writing, and a line waits no longer for frames. Only
time spent waiting for a line to start counts, so neither a slow reader nor a half-written line
splits a trace. At Ctrl-C or SIGTERM, everything that's pending is printed.

**In the summary,** if the pattern has a `{source}`, each row ends with that failure's sources and
their counts, as in `#1 KeyError from web-2 (5), web-1 (2)`. The commonest comes first, and ties go to
the one whose trace of that failure came out first. It shows three at most, and then, for instance,
` and 4 more`. The source of unmatched lines is shown as `-`.

## Live logs and Ctrl-C
On a live log, a line that could be a trace's heading but has no frames below it yet is held for
about `--wait` at most, even while other lines keep coming, and then comes out as ordinary. Each
line's wait starts when it comes. Only time spent waiting for a line to start counts, so a file, a
slow reader or a half-written line uses none of it. Once a trace's frames have begun, it may take any
time, but a silence of `--wait` after a whole line ends it.

At Ctrl-C (SIGINT) or SIGTERM it stops reading, and prints what it would have printed had the input
ended there, with an unfinished last line and any `--summary`. Then it ends by that signal. A second
Ctrl-C ends it at once. It gives up after about 5 seconds if nobody reads its standard output, but a
summary waits for its reader.

## What counts as the same failure
A trace's *heading* is the text above its frames, which gives an exception's type and message. Its
*root* is the exception at the end of its chain of causes.

Two traces are the same failure if their roots have the same type, and were reached through the same
frames of the application's own, with the same line numbers. Frames of the runtime and of well-known
libraries don't count. A Node error's `code` is part of its type if it's a string or a whole number,
as in `Error [ENOENT]` or `Error [14]`, and `5` is the same code as `'5'`. NOTES.md has the details.

UTF-8's byte-order mark is no part of a type. It stays in the output, at the start of its line, or
after the count if that line is folded into a reference.

Traces from other runtimes pass through unfolded, as do those in color or inside JSON, and those with
a prefix on every line unless you give `--prefix`. A JVM's thread dump and the backtraces of Rust's
errors and panics come out unchanged, and count as no trace.

## Type or message?
Text can't always tell a logger's prefix from a message, so there's one rule. A word is a *sure
type* if it's a type that ends in Error, Exception or Throwable (a plain `Error` too), or a dotted
class name that opens the line or directly follows `Exception in thread "…"`. So is a class name with
a sure type in brackets after it, such as Node's `Declined [Error]`, which isn't a plain `Error`.
After a sure type, the rest of that line is message. It doesn't tell failures apart, and `--summary`
leaves it out. So `Error: Payment failed for Alice: declined` is the same failure with Bob in her
place.

Just two kinds of word in that message still count, since either may be the real type:
- one that ends in Error, Exception or Throwable, or has such a type in its brackets, before a colon
  or at the end of the line;
- one that's spelled like a type and stands alone between two colons, when the only sure type before
  it is a plain `Error`, as in `Error: request failed: NotFound: order 7`.

Neither counts where the runtime shows which word is the type: in a JVM or Node cause, below a Python
traceback, or on a line that opens with a name such as `java.io.IOException`.

A semicolon directly after a JVM exception's dotted name ends its type as a colon does, in a first
heading or a cause. So `org.xml.sax.SAXParseException; lineNumber: 1` has the type before it.

A Node error's name may have several words. So where its type isn't sure, the words that are spelled
like a type and directly precede it, with single spaces between, are part of it. `Payment Required`
and `Login Required` are two failures, and each is the same alone, after `12:00:01 ERROR ` or as a
cause.

Below a line with a sure type, as far as its message reaches, a plain `Error`, `Exception` or
`Throwable` is *prose* if it ends its line and follows another word with only a space between, as in
`Internal Server Error`. It neither starts a heading nor counts as a type. `request failed: Error`
does start a heading, and so does `request failed Error` with no such line above it.

## Limits
### Different failures can be folded
A reference still shows its trace's messages, but not its frames.
- A Python program that's installed by pip is taken for a library, so all of its errors of one type
  get one label. Give its folder to `--app`, as in `--app site-packages/shop/`.
- `--ignore-lines` makes all of a Node file's unnamed functions one, so leave it off for a file of
  route handlers.
- `--app` and `--library` don't see the class in a Node frame such as `Shop.load`. Give the file's
  name or the method's.
- Methods of one name in one Python or Node file can hide each other. So can Python's stack overflows
  in different libraries, if a decorator's `wrapper` is on their stacks several times.
- A type in mid-sentence after a logger's `Error:` is read as message, unless it's a sure type. So
  `Error: request failed NotFound: x` is folded with `Error: request failed Conflict: x` if their
  frames are the same. After any other sure type, so are types that stand between colons.
- A message's later line that names an exception, such as `TimeoutError: a`, can be taken for the
  heading, so that different roots get one label.
- The words before a sure type don't count, so the Node errors `Payment Error` and `Login Error` can
  be folded, as can `403: UnknownError` and `400: UnknownError`.
- A Node `code` doesn't count if it has an apostrophe. A Node cause that starts with a capital is
  taken for the root, even if it's another object, such as a `Response`.

### One failure can be split
- The two kinds of word that count in a message split it, as in `Error: Alice: declined` and
  `Error: Bob: declined`, and they set such an error apart from the same one as a cause.
- So can a word that's spelled like a type before the sure type, on a line that has none
  (`Declined: no card for Alice: skipped`), on a message's later lines, or before a Node name of
  several words (`Warning Payment Required: x`).
- A JVM cause without a colon, such as `Declined(order=17)`, gets a new label for each message.
- A wrapper splits a Python failure whose chain has "During handling", as a refused connection's does
  in `requests` or `urllib`. Two decorators around a function that overflows its stack do too.
- The line of a Python syntax error in the text that was parsed counts as a frame, unless you give
  `--ignore-lines`.
- Node prints only ten frames, so an extra wrapper can split a failure. And its
  `RangeError: Maximum call stack size exceeded` is a stack overflow, unlike other RangeErrors.

### A trace can be missed or cut
A missed trace passes through as ordinary lines, so `--grep` shows only those that match. Each part
of a cut trace is folded and searched on its own.
- Node errors with names such as `NOT_FOUND`, `E404`, `notFound` or `Error [Validation Error]` are
  missed. So are a heading with a line such as `1.5 !== 2`, which passes for a time, and a Python
  traceback that quotes a blank source line.
- A chain is cut at a message's later line that starts with a level, such as `FATAL:`, or that names
  an exception, as a wrapped `SAXException`'s does. It's also cut at a Node cause that quotes its
  source line, as one from `require` or `vm` does.
- The later lines of a Python trace's last message, and text after Node's last frame, aren't part of
  the trace. If only they match, `--grep` hides it.
- In a log that was already folded, a recursion's note ends a trace, and the old labels look like new
  ones. Search the original log.
- With `--prefix`, time that tracefold spends paused counts as waiting, so that can cut a trace.

### Ordinary lines can be taken into a trace
They're then folded or hidden with it.
- A line that names an exception, and those after it, can become the heading of a trace below them if
  that's indented, as in Node's `console.log({id, err})`, or if its type isn't sure.
- A trace directly below a JVM cause without frames can be absorbed into it, as a never-raised Python
  cause can into the traceback above.
- Another thread's bare word directly below Python's frames, such as `done` or `done: 17`, can't be
  told from their exception. Any line is taken for it whose text up to any colon is a name, made of
  letters in any alphabet, digits and `_ . - < >`. After any other line, the frames are ordinary text.
- All that's in a Node error's braces is part of its trace, and a reference leaves it out. So a search
  can show a reference that doesn't have the TEXT.

### Some inputs are slow
- An access log whose lines all end in `500 Internal Server Error` can take 40 to 70 times as long as
  another, since each line may be a heading.
- Each `--grep` adds to a search's time, so a thousand take about 30 times as long as one.
- A live log can be held up by a trace that ends in a message, as Python's do, or by a JVM cause
  without frames. Only a silence, a line that starts a record or a trace, or 200 lines show its end.
- With `--prefix`, all that comes after an unfinished trace waits in memory until that trace ends or
  its source goes quiet.

## What's proved
These hold for every input, in a run that doesn't crash or lose its output.

Below, a *trace* is whatever the program took for one, and every other line is *ordinary*. That it
takes the right lines is only tested. So the proofs don't rule out a trace that's missed, one that's
cut short before its real root, or an ordinary line that's taken into a trace, and then folded or
hidden with it. "Limits" has cases of each.

**From input to output, without `--prefix`** (src/main.stet, src/filter.stet)
- Each line that's read goes into exactly one trace or is one ordinary line, once and in order. The
  output is the text for each of those, in that order, and nothing else. If a read fails, that's
  still so for all that came before it, and likewise if it stops reading at a signal.
- How the input is cut into chunks makes no difference: it's split into the traces and lines that
  reading it all at once gives, provided that reading it that way wouldn't crash. Only a read that
  timed out or was canceled can matter, and a regular file never has one.
- Such a read can end a stretch of the log in two ways: by a silence of `--wait` after a whole line,
  or by releasing a held line, which is then read by itself. The rest is split as if each stretch
  were read all at once. That only an overdue line without frames is released is just tested.

**From input to output, with `--prefix`** (src/main.stet, src/prefixed.stet, src/alone.stet)
- Each source is split into the traces and ordinary lines that reading its lines alone gives, with
  their prefixes off, provided that reading them that way wouldn't crash. So each line goes into
  exactly one, and none has lines of two sources. If the source went quiet, each stretch between is
  read alone. A line starts no trace if its frames hadn't begun in the lines that came within `--wait`
  of it. Both depend only on the lines and on the time that was counted as waiting.
- They come out in the order of their first lines, with labels and counts shared in that order. The
  output is the text for each, and nothing else but a line break where one would run into the next.
  That's still so if a read fails or a signal comes, and however the input is cut into chunks.
- Taking a prefix off removes one run of bytes after any byte-order mark, and nothing from a line
  that doesn't match.

**What's written** (src/filter.stet, src/search.stet, src/folding.stet, src/ledger.stet,
src/printing.stet)
- Without `--grep`, everything is shown. With it, an ordinary line or a trace is shown exactly if one
  of its lines, with any prefix, contains a TEXT. Nothing is written for the rest. All that's said
  above of how a log is split holds for any search.
- An ordinary line that's shown is copied byte for byte.
- Two traces get the same label exactly if they have the same *identity*: the root type that was
  read, and the frames that count. A search changes no label.
- Of the traces that are shown, the first with each label is printed in full, and the rest as
  references. Full prints, references and hidden traces add up to the traces read.
- A reference has the label of an earlier full print. Its count is of that label's traces so far,
  hidden or not.
- A full print is its label and then every line of the trace, in order. Only a cycle that occurs four
  times or more in a row can be shortened, to one copy and a note of its length and its repeats.
- A reference is its label, its count, any byte-order mark that the trace starts with, and the
  heading of every exception that was read in the trace.
- With `--prefix`, a cycle's copies are compared without their prefixes. A line that's written keeps
  its own, a label or a reference starts with that of the trace's first line, and a note with that of
  the first line that it replaces.

**Which exception is the root, and its type** (src/reading.stet, and each runtime's module)
- JVM: the root is the last `Caused by:` below the first heading that isn't a suppressed exception's
  or a circular reference. If there's none, it's the first exception.
- Python: the root is the exception that's printed first. Its type is the text up to the colon, on
  the line below its frames. For a group, that's the first line in its box that has a type. A root
  with neither frames nor a box has only the rule for first headings, below.
- Node: the root is the first error or a cause nested in it, and has no cause directly inside it.
  A cause that starts with A to Z or `error: ` is always taken for an error, even if it's another
  object, such as a `Response`.
- The type of a JVM or Node cause is its text up to the next colon, or all of it if there's none,
  even if part of that is a message. But the JVM's ends sooner, at a semicolon directly after its
  dotted name. Node's may have codes added.
- If a trace's first heading opens with a word that's spelled like a type, before ": " or alone,
  that word is the first of its type, whatever the message says. That leaves out a Node error
  without a stack, whose heading is in brackets.

## What's only tested
Tests check the following, and no proof covers them:
- Where a trace and its first heading start and end, and which lines are frames, messages and
  Python's links. Also which text is a Python exception's name, and that thread dumps and Rust's
  backtraces are no traces.
- The rest of "Type or message?": which words are spelled like a type, a type after a logger's
  prefix, which words of a message count, and which are prose. Also a semicolon in a first heading,
  Node's codes and names of several words, and that a member's cause isn't taken for the root.
- That a byte-order mark changes nothing about how a log is read.
- Which of Node's other causes are errors, and where the text starts in one such as `[TypeError: x]`
  or `<ref *1> TypeError: x`.
- Which frames make up an identity, and so that wrappers and messages don't change it.
- That a recursion is found, that a reference is one line with the right words between its headings,
  and that added lines end in CR LF if the trace's do.
- That output comes promptly, and that a read times out only after the wait that it's given. Also when
  a line's frames have begun, and how long it waits for them.
- That it stops promptly at a signal and only then, waits for a slow reader, and ends by that signal.
- What a pattern matches, and so each line's prefix and source. Also which time counts as waiting,
  that the limits for a quiet source are 10,000 lines and `--wait`, and that many sources are fast.
- The options, and so that each TEXT reaches the search as it was given. Also `--summary`, the exit
  codes, and that nothing crashes.

The tests use examples, models of generated logs, headings, searches and interleaved sources,
jumbled and damaged logs, live logs, the real output of Java, Python, Node and Rust, and logs of up
to 143 MB. That a trace has at least one line is checked at run time.

`stet prove` checks the proofs, and `stet test --scripts` runs the tests. A module's tests are beside
it. Those of the whole command are in src/command/, those of "Type or message?" are in src/types/, and
the scripts in test/ run the built program. The claims are beside the code, and their lemmas are
in src/proofs/. Before you change a loop that reads lines, see the top of src/proofs/lines.stet.
