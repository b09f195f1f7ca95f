import ./helpers { count_traces, fold, fold_both_ways, fold_bytes, new_filter }
import ./samples { cause_link, context_link, python_frames, python_title, python_trace }

test "a reference has the label, the count and the current messages" {
  expect fold_both_ways("""
    INFO one
    a.Timeout: 5s
    \tat a.S.load(S.java:7)
    INFO two
    12:00:01 ERROR a.Wrapper: order 2
    \tat a.Other.wait(Other.java:1)
    Caused by: a.Timeout: 6s

      Detail: row 2
    \tat a.S.load(S.java:7)
    \tSuppressed: a.Close
    a.Wrapper: a.Timeout: 7s
    \tat a.Other.wait(Other.java:1)
    Caused by: a.Timeout: 7s
    \tat a.S.load(S.java:7)
    INFO three
    """)
    == """
      INFO one
      [trace #1]
      a.Timeout: 5s
      \tat a.S.load(S.java:7)
      INFO two
      [trace #1, seen 2 times] 12:00:01 ERROR a.Wrapper: order 2; caused by a.Timeout: 6s\\nDetail: row 2; suppressed a.Close
      [trace #1, seen 3 times] a.Wrapper: a.Timeout: 7s
      INFO three
      """
}

test "a label's line and a reference end in CR LF if the trace's lines do" {
  trace = "a.X\r\n\tat a.S.f(S.java:1)\r\n"
  expect fold_both_ways(trace + trace) == "[trace #1]\r\n{trace}[trace #1, seen 2 times] a.X\r\n"
}

// Every trace has one of these: a frame, or else Python's title, link or box.
const signs_of_traces: List<Text> = [
  "at ",
  python_title,
  cause_link.trim(),
  context_link.trim(),
  " sub-exception",
]

test "any bytes pass through, unless they hold a trace" (log: List<u8>) {
  is_unchanged = fold_bytes(log, 3) == log
  expect is_unchanged or signs_of_traces.any(sign => log.contains(sign))
  expect is_unchanged == (count_traces(log) == 0)
}

test "an exception without frames is an ordinary line" {
  log = "java.lang.NullPointerException\nretrying\n".repeat(2)
  expect fold_both_ways(log) == log
}

test "a new failure is printed with its recursion folded" {
  pair = "\tat a.S.even(S.java:1)\n\tat a.S.odd(S.java:2)\n"
  expect fold_both_ways("a.X\n" + pair.repeat(50) + "\tat a.S.main(S.java:3)\n".repeat(4))
    == "[trace #1]\na.X\n{pair}\t[previous 2 lines repeated 49 more times]\n"
      + "\tat a.S.main(S.java:3)\n\t[previous line repeated 3 more times]\n"
}

test "a Python reference keeps what a logger put before the title" {
  trace = "12:00 {python_trace}"
  expect fold_both_ways("{trace}more\n{trace}more\n")
    == "[trace #1]\n{trace}more\n[trace #1, seen 2 times] 12:00 KeyError: 1\nmore\n"
}

test "a reference says how each exception relates to the one that holds it" {
  expect fold_both_ways("{python_trace}{context_link}{python_frames}OSError: 2\n".repeat(2))
    .ends_with("\n[trace #1, seen 2 times] OSError: 2; while handling KeyError: 1\n")

  group =
    "AggregateError: all\n    at f (/a.js:1:1) \{\n  [errors]: [\n    [TypeError: 3]\n  ]\n}\n"
  expect fold_both_ways(group.repeat(2))
    .ends_with("\n[trace #1, seen 2 times] AggregateError: all; including TypeError: 3\n")
}

test "a cause is only left out if it's all that follows a colon in its wrapper's message" {
  trace = "a.Wrapper: no a.Timeout\n\tat a.S.f(S.java:1)\nCaused by: a.Timeout\n"
  expect fold_both_ways(trace.repeat(2))
    .ends_with("times] a.Wrapper: no a.Timeout; caused by a.Timeout\n")
}

test "a trace that's too long to read again for each chunk is still read whole" {
  heading = "a.X: {"m".repeat(2 * eager_bytes)}\n"
  trace = "{heading}\tat a.S.f(S.java:1)\n"
  var filter = new_filter(), out = List<u8>()
  for chunk in "{trace}{trace}done\n".bytes.chunks(60_000) { out.append(filter.feed(chunk)) }
  out.append(filter.release_quiet())
  expect out == "[trace #1]\n{trace}[trace #1, seen 2 times] {heading}done\n".bytes
}

test "a silence after a whole line ends a trace, and each part is judged by what it holds" {
  wrapper = "a.Wrapper\n\tat a.S.f(S.java:1)\n"
  var filter = new_filter()
  expect filter.feed(wrapper) == [] and filter.release_quiet() == "[trace #1]\n{wrapper}".bytes
  expect filter.feed("{wrapper}Caused") == [] and filter.release_quiet() == []
  expect filter.feed(" by: a.Root\n") == []
  expect filter.finish() == "[trace #2]\n{wrapper}Caused by: a.Root\n".bytes
}

const boxed = """
    + Exception Group {python_title}
    |   File "a.py", line 1, in f
    | ExceptionGroup: g (1 sub-exception)
    +-+---------------- 1 ----------------
      | KeyError: 1
      +------------------------------------

  """

test "an ordinary line isn't lost because it's a little like a trace's" {
  (above, line) = each(
    ("Error: x\n    at f (/a.js:1:1)\n", "  ... retrying order 17 ...\n"),
    ("a.X\n\tat a.S.f(S.java:1)\n", "  ... suppressed 17 alerts\n"),
    ("a.X\n\tat a.S.f(S.java:1)\n\tat a.S.g(S.java:2)", "12:00:00 INFO paid\n"),
    ("Backup: done\n", "  at 12:30:45\n"),
    (boxed, "  | order 17 | paid |\n"),
  )
  expect fold_both_ways("{above}{line}".repeat(2)).count(line) == 2
}

test "no sentence after a trace is lost, whatever marks of a trace are around it" {
  nested = "    | ExceptionGroup: h (1 sub-exception)\n    +-+---------------- 1 ----------------\n"
  traces: List<Text> = [
    "a.X\n\tat a.S.f(S.java:1)\n",
    "a.X\n\tat a.S.f(S.java:1)\nCaused by: a.Y\n\t... 1 more\n",
    "a.X\n\tat a.S.f(S.java:1)\nCaused by: a.Y\n",
    "Error: x\n    at f (/a.js:1:1)\n",
    "Error: x\n    at f (/a.js:1:1) \{\n  code: 'C'\n}\n",
    python_trace,
    boxed,
    boxed.replace("    | KeyError: 1\n", "{nested}      | KeyError: 1\n  "),
  ]
  indents = ["", " ", "  ", "    ", "      ", "\t"]
  openings = ["", "... ", "... suppressed ", "... 3 ", "at ", "| ", "+- ", "+-- ", "File ", "} "]
  sentences = ["order 17 paid", "12:30:45", "2027-01-06 12:30:45", "v1.2 (beta)"]
  endings = ["", " ...", " more", " |", " --", ",", " \{"]
  starts = indents.flat_map(indent => openings.map(opening => "{indent}{opening}"))
  rests = sentences.flat_map(sentence => endings.map(ending => "{sentence}{ending}\n"))
  for trace in traces {
    for line in starts.flat_map(start => rests.map(rest => start + rest)) {
      out = fold("{trace}{trace}{line}")
      expect out.contains("seen 2 times") and out.ends_with("\n{line}")
    }
  }
}

test "a reference has the later lines of a cause that has no stack" {
  trace = "Error: x\n    at f (/a.js:1:1) \{\n  [cause]: [TypeError: y\n  order 17]\n}\n"
  expect fold_both_ways(trace.repeat(2))
    .ends_with("times] Error: x; caused by TypeError: y\\norder 17\n")
}

test "a cause on its holder's line tells failures apart, and is in a reference" {
  trace = "Error: x\n    at f (/a.js:1:1) \{\n  [cause]: [Error: y] \{ cause: [TypeError: 1] }\n}\n"
  out = fold_both_ways(trace + trace.replace("TypeError", "URIError") + trace.replace(": 1", ": 2"))
  expect out.contains("[trace #2]\n")
  expect out.cut_text("[trace #1, seen 2 times]").1?.contains("TypeError: 2") == true
}

test "a byte-order mark is no part of the first type, and stays on its line" {
  frame = "\tat com.acme.Disk.read(Disk.java:2)\n"
  first = "\u{feff}java.io.IOException: a\n{frame}"
  expect fold_both_ways("{first}java.io.IOException: b\n{frame}")
    == "[trace #1]\n{first}[trace #1, seen 2 times] java.io.IOException: b\n"
}

test "a search gives no reference to a hidden trace, but counts it in later ones" {
  [one, two, three, four] = ["Al 1", "Bo 2", "Al 3", "Bo 4"].map(
    message => "a.X: {message}\n\tat a.S.f(S.java:1)\n"
  ) else panic("there are four")
  var filter = new_filter(Search.of(["Bo"]))
  expect filter.feed("{one}INFO Al\n{two}INFO Bo\n{three}{four}") + filter.finish()
    == "[trace #1]\n{two}INFO Bo\n[trace #1, seen 4 times] a.X: Bo 4\n".bytes
  expect printing.summary(filter.folder)
    == "4 traces: 1 in full, 1 reference, 2 hidden\n       4  #1 a.X"
}
