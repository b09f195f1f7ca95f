// When output comes on a pipe: how long a line waits for frames, and a trace for its next line.
import tasks
import server/scenarios { start_command }
import ../main { keep_logging, time_to_write, type_slowly, with_tool }
import ../samples {
  cause_link, folded_retry_log, python_frames, python_title, retry_log, timeout_trace,
}

test "a live log's lines come out at once, and its last trace after a silence" with scenarios {
  with_tool(() => {
    process = start_command("")
    process.type_text("INFO started\n{timeout_trace}")
    _ = tasks.sleep(500ms)
    expect process.stdout() == "INFO started\n"

    _ = tasks.sleep(1s)
    expect process.stdout() == "INFO started\n[trace #1]\n{timeout_trace}"

    _ = tasks.sleep(1h)
    process.type_text(timeout_trace)
    _ = tasks.sleep(2s)
    expect process.stdout().ends_with("{timeout_trace}[trace #1, seen 2 times] a.Timeout: 5s\n")

    process.close_input()
    expect process.wait_for_exit(1s) == 0
  })
}

test "a silence in the middle of a line, or shorter than --wait, doesn't cut a trace"
    with scenarios {
  (arguments, cut) = each(("", 20), ("--wait 1m", 14))
  with_tool(() => {
    process = start_command(arguments)
    process.type_text(retry_log[..cut])
    _ = tasks.sleep(30s)
    process.type_text(retry_log[cut..])
    process.close_input()
    expect process.wait_for_exit(1s) == 0 and process.stdout() == folded_retry_log
  })
}

test "a huge line doesn't hold up a busy log" with scenarios {
  with_tool(() => {
    process = start_command("")
    process.type_text("INFO {"x".repeat(400_000)}")
    _ = tasks.sleep(1ms)
    process.type_text("\n")
    keep_logging(process, 10)
    expect process.stdout().ends_with("INFO record 9\n")
  })
}

test "whatever came before it, a busy log is at most two seconds behind, but for its writes"
    with scenarios {
  (start, unit, end) = each(
    ("INFO ", "x", "\n"),
    ("a.X\n", "\tat a.S.f(S.java:1)\n", ""),
    ("Error: ", "x", "\n    at f (/a.js:1:1)\n"),
  )
  size = each(1000, 300_000, 3_000_000)

  // The writes are allowed for in whole records, so only the largest size gets any more time.
  records = (2s + time_to_write(size)).ms() / 500
  with_tool(() => {
    process = start_command("--wait 1h")
    process.type_text(start + unit.repeat(size / unit.size))
    _ = tasks.sleep(1ms)
    process.type_text(end)
    keep_logging(process, records)
    expect process.stdout().ends_with("INFO record {records - 1}\n")
  })
}

const json_error = `{"level":"error","msg":"TimeoutError: upstream"}` + "\n"

const json_line = `{"level":"info"}` + "\n"

// A test that calls this is run without a prefix, and with one.
fn each_prefix() -> (Str, Str) { each(("", ""), ("--prefix compose", "a | ")) }

fn with_prefix(prefix: Str, lines: Str) -> Text {
  lines.split_inclusive('\n').map(line => prefix + line).join("")
}

test "a line that names an exception doesn't stall a log that keeps coming" with scenarios {
  (arguments, prefix) = each_prefix()
  first = prefix + each(json_error, "GET /orders/17 500 Internal Server Error\n")
  later = prefix + json_line
  with_tool(() => {
    process = start_command(arguments)
    type_slowly(process, [first, later, later], 400ms)
    expect process.stdout() == first + later.repeat(2)
  })
}

// Lines that may wait for frames, and others that don't end that wait.
table Chatter | text: Str {
  plain       | json_line
  json        | json_error
  access      | "GET /orders/17 500 Internal Server Error\n"
  bracket     | "got [TypeError: x\n"
  caption     | "Caused by: a.SlowException\n"
  stack       | "  File \"a.py\", line 1, in f\n"
  doubtful    | "Note: slow\n"
  blank       | "\n"
}

// A trace's heading, its first frame, and a later one.
table Opening | heading: Str        | first_frame: Str         | later_frame: Str {
  jvm         | "a.XException: x\n" | "\tat a.S.f(S.java:1)\n" | "\tat a.S.g(S.java:2)\n"
  node        | "TypeError: x\n"    | "    at f (/a.js:1:1)\n" | "    at g (/a.js:2:1)\n"
}

type MessageLines = Int where 0 <= it <= 4

type LiveEvent = line(Chatter) | trace(Opening, MessageLines)

type LiveEvents = List<LiveEvent> where it.size <= 12

// An event's lines, and how many of them come before its first frame if it has any.
fn live_lines(event: LiveEvent) -> (Text, Int?) {
  match event {
    :line(chatter) => (chatter.text, none)
    :trace(opening, more) => {
      calls = opening.first_frame + opening.later_frame.repeat(3)
      (opening.heading + "more\n".repeat(more) + calls + "INFO next\n", 1 + more)
    }
  }
}

// A line is typed every 300 ms, so --wait is over between the third and the fourth after it.
test "no line waits longer than --wait for frames, and every heading waits that long" (
  events: LiveEvents,
) with scenarios {
  (arguments, prefix) = each_prefix()
  with_tool(() => {
    process = start_command(arguments)

    // After each line, the output that's due once --wait is over.
    var due = List<Text>(), output = "", label = 0
    for number, event in events {
      (text, before_frame) = live_lines(event)
      is_trace = before_frame is some(count) and count <= 3

      // Each trace is a new failure.
      lines = with_prefix(prefix, text.replace(":1", ":{number}"))
      earlier = copy output
      if is_trace {
        label += 1
        output.add("{prefix}[trace #{label}]\n")
      }

      for line in lines.split_inclusive('\n') {
        output.add(line)
        due.push(if is_trace and not line.ends_with("INFO next\n") { earlier } else { output })
        type_slowly(process, [line], 300ms)
        expect process.stdout().starts_with(due.get(due.size - 4) else "")
      }
    }

    process.close_input()
    expect process.wait_for_exit(1s) == 0 and process.stdout() == output
  })
}

test "a trace whose frames have begun may take any time, and ends after a silence of --wait"
    with scenarios {
  (arguments, prefix) = each_prefix()
  call = "  File \"a.py\", line 1, in f\n"
  (start, rest) = each(
    ("a.X\n\tat a.S.f(S.java:1)\n", "Caused by: a.Y: x\nmore\nmore\n\tat a.S.g(S.java:2)\n"),
    (python_frames, "    f()\n{call}    f()\nKeyError: x\n"),
    ("OSError: x\n{cause_link}{python_frames}", "    f()\n{call}    f()\nKeyError: x\n"),
    ("[Error: x] \{\n  [cause]: Error: y\n      at f (/a.js:1:1)\n", "  a: 1,\n  b: 2,\n  c: 3\n"),
    (
      "  + Exception Group {python_title}\n  | {call}",
      "  |     f()\n  | {call}  | ExceptionGroup: g\n",
    ),
  )
  with_tool(() => {
    process = start_command(arguments)
    type_slowly(process, [with_prefix(prefix, start)], 700ms)
    for line in rest.split_inclusive('\n') { type_slowly(process, [prefix + line], 700ms) }
    expect process.stdout() == ""

    _ = tasks.sleep(400ms)
    expect process.stdout() == with_prefix(prefix, "[trace #1]\n{start}{rest}")
  })
}

test "the wait for the rest of a line doesn't count against a heading" with scenarios {
  (arguments, prefix) = each_prefix()
  with_tool(() => {
    process = start_command(arguments)
    type_slowly(process, ["{prefix}a.X: x\n"], 600ms)
    type_slowly(process, ["{prefix}mo", "re\n{prefix}\tat a.S"], 1h)
    type_slowly(process, [".f(S.java:1)\n"], 2s)
    expect process.stdout()
      == with_prefix(prefix, "[trace #1]\na.X: x\nmore\n\tat a.S.f(S.java:1)\n")
  })
}

test "a heading in an earlier line's message gets its own wait" with scenarios {
  (arguments, prefix) = each_prefix()
  later = ["  RangeError: x\n", "  more\n", "      at f (/a.js:1:1)\n"].map(line => prefix + line)
  with_tool(() => {
    process = start_command(arguments)
    type_slowly(process, [prefix + json_error], 800ms)
    type_slowly(process, later.map(line => line[..]), 400ms)
    _ = tasks.sleep(1s)
    expect process.stdout() == "{prefix}{json_error}{prefix}[trace #1]\n{later.join("")}"
  })
}
