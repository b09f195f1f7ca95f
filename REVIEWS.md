# Reviews

## 2027-01-07, at 8317522
Tried on the built program:
- Real output of Java 17, Python 3.11, Node 22 and Rust: about 45 kinds of error, and a thread dump.
- 600 damaged logs of three interleaved sources. With `--prefix` and `--grep`, each source had the
  output that it has alone, every reference had its full print, and the summary added up.
- Odd TEXTs (dashes, a byte-order mark, bytes that aren't UTF-8), a live pipe with Ctrl-C, a link,
  a file that's truncated or replaced while it's read, output appended to the input, and a full disk.
- Logs of up to 97 MB, with 200,000 causes in a chain or 5,000 sources.

Nothing crashed, and `--grep` and `--prefix` have no bug of their own that I could find. The bugs are
in what's taken for a trace, a type or a function. Inputs are shortened, and written as for `printf`.

### Bugs, worst first
1. **Text that's no JVM, Python or Node exception is folded, and loses lines.**
   - A JVM thread dump, as `kill -3` writes into the log during an outage:
     `"a" #12\n   java.lang.Thread.State: RUNNABLE\n\tat D.work(D.java:2)\n\n"b" #13\n   java.lang.Thread.State: BLOCKED (on object monitor)\n\tat D.work(D.java:2)\n`.
     It has no exception, so it should come out unchanged (NOTES.md, rule 4). Thread b became
     `[trace #1, seen 2 times] java.lang.Thread.State: BLOCKED (on object monitor)`, which points to
     a running thread. In a real dump, 7 threads lost frames, a sleeping thread was folded into one
     in `accept`, and `--summary` listed five failures of type `java.lang.Thread.State`.
   - Rust's errors with a backtrace:
     `Error: no such order\n\nStack backtrace:\n   0: m::report\n             at ./m.rs:2:68\n   1: m::load\n             at ./m.rs:3:12\n`,
     and then the same with `card declined` and `m::pay`. README.md says that other runtimes' traces
     pass through unfolded. The second became
     `[trace #1, seen 2 times] Error: card declined\nStack backtrace:\n0: m::report`, and lost its
     first `at` line. So different errors got one label. Real panics that end in `value: Error`
     were folded too.
2. **The JDK's `SAXParseException` isn't seen as a trace.** Any malformed XML gives
   `org.xml.sax.SAXParseException; lineNumber: 1; columnNumber: 1; Content is not allowed in prolog.\n\tat X.parse(X.java:5)\n`.
   Twice over, that should be a full print and a reference (SPEC.md), and `--grep prolog` should
   keep the frames (TICKET.md). It's never folded, `--summary` says `0 traces`, and the search prints
   only the first lines. As a cause it's folded, but its type is shown as
   `org.xml.sax.SAXParseException; lineNumber`. README.md warns of some headings that aren't
   recognized, but this is a standard exception whose heading always has that form.
3. **`--app` and `--library` don't see the class in a Node function's name.** README.md says that
   they match a frame whose function contains TEXT, and for the JVM that includes the class.
   - `Error: x\n    at query (/srv/db.js:1:1)\n    at Shop.load (/srv/a.js:5:1)\n`, and then the same
     with `Shop.pay (/srv/a.js:6:1)`, under `--app db.js --app Shop`. Those are two failures, since
     the `Shop` frames count. They were folded into one, and the `Shop.pay` frame was lost.
   - Likewise `--library Retry`, and even `--library Retry.run`, doesn't leave out
     `at Retry.run (/srv/a.js:5:1)`, though `--library run` does.
4. **Node errors with different codes are folded, if the codes have an apostrophe.** Node prints
   those in double quotes: `Error: x\n    at f (/a.js:1:1) {\n  code: "can't pay"\n}\n`, and then the
   same with `"won't ship"`. A code that's a string is part of the type (README.md), so rule 1 keeps
   them apart. The second became `[trace #1, seen 2 times] Error: x`, and its code is nowhere.
5. **A Python traceback that quotes a blank line isn't seen as a trace.** Take the output of
   `python3 -c 'import ast; ast.literal_eval("")'`, which ends
   `  File "<unknown>", line 0\n    \nSyntaxError: invalid syntax\n`. It has a type and frames, so
   repeats should fold. They don't, `--summary` says `0 traces`, and `--grep SyntaxError` prints
   only the last line.
6. **A JVM cause with no colon gets a new label for each message.** An exception with its own
   `toString`, as a Kotlin data class has, gives
   `java.lang.RuntimeException: x\n\tat X.main(X.java:9)\nCaused by: Declined(order=17)\n\tat X.pay(X.java:5)\n\t... 1 more\n`.
   With `order=18` it's the same failure (SPEC.md's "changing messages"). Each order was printed in
   full, with a row of its own in the summary, such as `#2 Declined(order=18)`. That follows the
   proved rule that a cause's type runs to the next colon, but README.md's limits don't warn of it.

### Gaps for the owner to decide
README.md or NOTES.md allows each of these, or doesn't say. I saw them all, and they could hurt.
- **`--grep` misses a Python trace whose match is on a later line of its last message,** or in a
  note. For `ValueError: 1 validation error\n  order 18 has no price`, `--grep 'order 18'` prints
  that one line and hides the trace, which is the ticket's own complaint. The same happens to Node's
  `console.error(err, 'order', 18)`, which puts the text on the last frame's line.
- **Ordinary lines can be taken into an indented trace below them.** With
  `GET /orders failed: TimeoutError\nGET /health 200\n` and then Node's `console.log({id, err})`,
  both lines are the trace's heading. In a repeat they're joined into the reference's one line.
- **A cause's message with a line that starts with a level cuts its chain in two.** Three Python
  chains with different roots, each through `OSError: connect failed\nFATAL:  no entry`, counted as
  six traces. Their outer halves shared one label, with `seen 3 times`.
- **Any Node cause that starts with a capital is taken for the root.** A `TypeError` and a
  `RangeError` from one place, each with `{ cause: response }`, were folded as type `Response {`.
- **A Node reference drops all that's in the braces,** even the order's details in
  `console.error(err, {order, customer, …})`. So a search can show a reference without its TEXT.
- **Searching a log that's already folded cuts traces.** A recursion's note ends the trace, so
  `tracefold log | tracefold --grep 'order 17'` lost the frames and the cause below the note.
- **A Python syntax error's line in the parsed text counts as a frame.** So `ast.literal_eval` gets
  a new label for each line number at which its input is bad.
- **README.md's limits are real:** `Error: request failed NotFound: …` is folded with `… Conflict: …`,
  an `IOException` with an `SQLException` if both messages go on with `TimeoutError: a`, and
  `Error: Alice: declined` is kept apart from `Error: Bob: declined`.
- **Each TEXT adds to a search's time.** On 97 MB, one took 0.8 s, 100 took 3 s and 1,000 took 25 s,
  where `grep -F` took 0.1 s.
- **A summary that can't be written still exits with 0,** as with `--summary 2>/dev/full`.

## 2027-01-07, at ce3a581
The code is as it was at 8317522, so all of the above still stands. This review looked elsewhere:
- About 100 kinds of real error from libraries and runtimes (requests, asyncio, trio, process pools,
  `fetch`, `vm`, `assert`, RMI, JNDI and XML). Each came three times alone and three times as a
  cause, and Python's and Node's in a group too, to see whether it kept one label.
- Stack overflows with decorators, Node errors with names of their own, and two threads writing at once.
- 27 logs of about 20 MB that were shaped to make it look ahead, and one of 474 MB.
- A pipe that's never silent, a paused process, named pipes, closed streams and odd option values.

Nothing crashed, and I found no bug in the options or in opening and reading the input.

### Bugs, worst first
1. **Another writer's line in a Python traceback is taken for its exception.** The input is
   `Traceback (most recent call last):\n  File "a.py", line 1, in f\n{"level": "info", "order": 17}\nKeyError: x\n`,
   and then the same with `18` and `OSError`. NOTES.md says that such a line ends the trace, and that
   frames without a type are ordinary text, so it should all come out unchanged (rule 4). The second
   became `[trace #1, seen 2 times] {"level": "info", "order": 18}`. So an ordinary line was changed,
   and the `OSError` lost its frames to the `KeyError`'s label. In a real run, with one thread
   writing JSON lines while another printed 300 tracebacks, 167 lines were changed like that, and the
   commonest failure in `--summary` was `{"level"`.
2. **Node errors with different names are folded, if the names end in the same word.** Node prints
   `err.name` as it is: `Payment Required: x\n    at f (/a.js:1:1)\n`, and then the same with
   `Login Required`. Those are different root types, which SPEC.md says are never folded, and as
   causes they do get two labels. The second became `[trace #1, seen 2 times] Login Required: x`, and
   `--summary` gave their type as `Required`. So were the names `403` and `400`, with the message
   `UnknownError`.
3. **Decorators decide which Python stack overflows are the same failure.** NOTES.md says that a
   function named `wrapper` doesn't count, and that an overflow with no recurring function that counts
   is known by its callers. Let `logged` be a decorator whose `wrapper` just calls the function.
   - `handle` calls `export`, which overflows in `json.dumps`, and then `clone`, which overflows in
     `copy.deepcopy`. Those are two failures, and without decorators they get two labels. With
     `@logged` on all three, the second was folded into the first, and none of its frames was printed.
   - With `def walk(): walk()`, the calls `walk()` and `logged(logged(walk))()` are one failure (rule
     5). They got two labels.
4. **A wrapper splits a Python failure whose chain has "During handling".** A refused connection in
   `requests` or `urllib` has such a chain, so this is a common one. Run this with `wrap` false and
   then true, and print each traceback:
   ```python
   def fetch(): urllib.request.urlopen("http://127.0.0.1:1/")
   def load(wrap):
       try: fetch()
       except OSError as e:
           if wrap: raise RuntimeError("failed") from e
           raise
   ```
   The root and the calls that led to it are the same, so the second should be a reference (rule 5),
   as it is when every link is a `from e`. Both were printed in full, as `#1 ConnectionRefusedError`
   and `#2 ConnectionRefusedError`.
5. **A Node cause that quotes its source line cuts the trace in two.** Node prints that for a syntax
   error in `require`, and for an error in `vm`:
   `Error: x\n    at f (/a.js:1:1) {\n  [cause]: /p.js:1\n  a b\n    ^\n  \n  SyntaxError: y\n      at g (/a.js:2:1)\n}\n`,
   and then the same with `ReferenceError`. Those are two traces with different roots (SPEC.md). They
   counted as four. The outer halves shared a label, so the second became
   `[trace #1, seen 2 times] Error: x`. A search for the wrapper's message left out the root and its
   frames, though TICKET.md asks for whole traces. NOTES.md's rule on causes allows the first step of
   this, but README.md's limits don't warn of it.
6. **Node errors with some common styles of name aren't seen as traces.** One is
   `NOT_FOUND: order 17\n    at f (/a.js:1:1)\n`. Others are `E404`, `notFound`, and
   `Error [Validation Error]`, which Node prints for `err.name = 'Validation Error'`. Repeats should
   fold, as they do when `NOT_FOUND` is a cause. They never do, `--summary` says `0 traces`, and
   `--grep 'order 17'` prints just the first line. README.md only says that some headings aren't
   recognized, and its example is about a message.
7. **An access log that's full of `Internal Server Error` takes over 60 times as long.** The input is
   5 million lines (474 MB), with no trace, such as
   `web-1  | INFO:     172.18.0.1:40000 - "GET /orders/17 HTTP/1.1" 500 Internal Server Error`. It
   took 108 s, where the same log with `503 Service Unavailable` took 1.6 s. The output was right.
   With `--prefix compose` it took 6 s, but lines such as `GET /orders/17 … 500 Internal Server Error`
   are slow with or without a prefix.

### Gaps for the owner to decide
README.md or NOTES.md allows each of these, or doesn't say. I saw them all, and they could hurt.
- **A Python program that's installed with pip gets one label for each exception type.** Its code is
  in `site-packages`, so its only own frame is the launcher's, in `bin/`. A `KeyError` in `pay` and
  one in `ship` were folded, with no warning. `--app` mends that, if the user knows to give it.
- **A live log can stall while lines keep coming.** After the ordinary line
  `{"level":"error","msg":"TimeoutError: upstream"}`, with a JSON line every half second, nothing came
  out for the 55 s until I closed the pipe. It waits for 200 lines, whatever `--wait` is. With
  `--prefix`, one such source held up the others too.
- **Ordinary lines are taken into a trace whose type isn't sure,** even if it isn't indented. Above
  `NoSuchKey: gone\n    at f (/a.js:1:1)\n`, the lines `{"msg":"retry after TimeoutError: x"}` and
  `{"msg":"order 2 paid"}` were joined into the reference, and the type was `TimeoutError NoSuchKey`.
- **Methods of one name in one file hide each other.** If `Order.save` and `User.save` both fail in
  `super().save()`, and are called from one line, they're folded.
- **`--ignore-lines` makes all of a Node file's unnamed functions one,** so `TypeError`s from two
  route handlers in `routes.js` were folded.
- **Standard exceptions meet the limit on a message that names an exception.** A wrapped
  `SAXException` with a cause counted as two traces, and so did a wrapped `SympifyError`, and an
  uncaught Python 3.11 group that holds a process pool's error.
- **With `--prefix`, time that the process spends paused counts as waiting.** It was stopped for 2 s
  in mid-trace, while the rest arrived in good time. The `Caused by:` became a trace of its own.
  Without `--prefix`, the trace stayed whole.
