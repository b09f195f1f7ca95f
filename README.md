# tracefold

Prints each distinct stack trace in a log once, and shrinks each repeat to one line with a label, a
count and the current message. Every other line passes through. It reads the traces of the JVM,
Python and Node.js, even mixed in one log.

    stet build -o tracefold
    ./tracefold examples/outage.log
    tail -f examples/outage.log | ./tracefold

The second trace in that log has another message, a proxy's frame and a wrapper, but it's the same
failure. The third is new, and its recursion is folded.

```
12:00:01 ERROR checkout failed
[trace #1]
java.sql.SQLException: timeout on order 17
	at com.acme.Orders.query(Orders.java:40)
	at com.acme.Shop.checkout(Shop.java:12)
12:00:02 INFO retrying
[trace #1, seen 2 times] java.lang.RuntimeException: retry failed; caused by java.sql.SQLException: timeout on order 18
[trace #2]
java.lang.StackOverflowError
	at com.acme.Bundle.price(Bundle.java:8)
	at com.acme.Item.price(Item.java:21)
	[previous 2 lines repeated 3 more times]
12:00:04 INFO recovered
```

Two traces are the same failure if their root causes have the same type, and were reached through
the same frames of the application's own. Frames of the runtime and of well-known libraries don't
count. NOTES.md has the details.

| Option | What it does |
|-|-|
| `--app TEXT` | Counts only frames whose function or file contains TEXT. It can be repeated. |
| `--library TEXT` | Leaves out such frames, as for a library that it doesn't know. It can be repeated. |
| `--ignore-lines` | Compares frames without line numbers, as for a log that spans a deploy. |
| `--summary` | Ends with a count of each failure, on standard error. |
| `--wait 5s` | How long a pipe has to be silent before its last trace is taken as finished. The default is 1s. |

It exits with 2 for a wrong option or input that can't be read, and with 3 if output was lost.

Traces from other runtimes pass through unfolded, as do those in color, inside JSON or with a prefix
on every line. So use `journalctl -o cat` or `docker compose logs --no-log-prefix`.

## Type or message?
Text can't always tell a logger's prefix from a message, so there's one rule. A word is a *sure
type* if it's a type that ends in Error, Exception or Throwable (a plain `Error` too), or a dotted
class name that opens the line or directly follows `Exception in thread "…"`. After a sure type, the
rest of that line is message. It doesn't tell failures apart, and `--summary` leaves it out. So
`Error: Payment failed for Alice: declined` is the same failure with Bob in her place.

Just two kinds of word in that message still count, since either may be the real type:
- one that ends in Error, Exception or Throwable, before a colon or at the end of the line;
- one that's spelled like a type and stands alone between two colons, when the only sure type before
  it is a plain `Error`, as in `Error: request failed: NotFound: order 7`.

Neither counts where the runtime shows which word is the type: in a JVM or Node cause, below a Python
traceback, or on a line that opens with a name such as `java.io.IOException`.

The rule has two limits:
- **Some messages can still split one failure.** Those two kinds of word do, as in
  `Error: Alice: declined` and `Error: Bob: declined`, and they set such an error apart from the same
  one as a cause. So can a word that's spelled like a type before the sure type, on a line that has
  none (`Declined: no card for Alice: skipped`), or on a message's later lines. And Node's
  `RangeError: Maximum call stack size exceeded` is a stack overflow, unlike other RangeErrors.
- **A type in mid-sentence after a logger's `Error:` is read as message,** unless it ends in Error,
  Exception or Throwable. So `Error: request failed NotFound: order 7` and
  `Error: request failed Conflict: order 7` are folded together if their frames are the same. After
  any other sure type, so are types that stand between colons. The reference still shows the line.

## What's proved
- Splitting puts each line into exactly one trace or ordinary piece, in order, and an ordinary piece
  is copied byte for byte.
- Each trace is chosen for either a full print or a reference, and the two counts add up to the
  number of traces.
- A reference has the label of an earlier trace that was chosen for a full print, and the root type
  that was read from the two is the same. No two failures share a label.
- Once a trace has been chosen for a full print, every later one with its identity gets a reference.
- The runs that a recursion is folded into give back the original lines when written out.

## What's only tested
Finding where a trace starts and ends, telling its root type from its message, and which frames make
up its identity. So are the text of labels, references and recursion notes, the loop that joins these
steps as input arrives, and that nothing crashes. The tests use examples, models of generated logs
and headings, jumbled and damaged logs, the real output of Java, Python and Node, and logs of up to
143 MB.
