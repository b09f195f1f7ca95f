// Shuffles pieces of every runtime's traces, as interleaved or truncated logs do.
import ./helpers { fold_bytes, new_filter, run_filter }
import ./samples { context_link, python_frames, python_title, python_trace }

pub const fragments: List<Text> = [
  "a.X: m\n\tat a.S.f(S.java:1)",
  "\tat a.S.f(S.java:1)\n".repeat(3) + "\tat a.S.f(S.java:1)",
  "\t... 9223372036854775807 more",
  "\t... 2 more",
  "Caused by: a.Y: m",
  "Caused by: ",
  "Wrapped by: a.Z",
  "\tSuppressed: a.W",
  python_frames.trim_end(),
  "  + Exception Group {python_title}",
  "  | ExceptionGroup: g",
  "  +-+---- 1 ----",
  "    |",
  "    +--------",
  "KeyError: 1",
  "\n{context_link.trim()}\n",
  "Error: m\n    at f (a.js:1:1) \{",
  "  [cause]: TypeError: m",
  "  [cause]: [",
  "      at a.js:2:2 \{",
  "  code: 'X',",
  "}",
  "Error []: ]",
  "[TypeError: m] \{",
  "[TypeError: m",
  "  m] \{",
  "  parent: [Error: m] \{ code: 'X', cause: [URIError] }",
  "Emitted 'error' event at:",
  "    at eval (eval at f (a.js:1:1), <anonymous>:1:1)",
  "  | ExceptionGroup: g (1 sub-exception)",
  "",
]

// A line of a trace, perhaps with one byte changed, or a numbered record.
type Step = fragment(u8) | damaged(u8, at: u8, byte: u8) | record

fn build(steps: [Step]) -> List<u8> {
  var log = List<u8>()
  for number, step in steps {
    match step {
      :fragment(pick) => log.extend(fragments[Int(pick) % fragments.size] + "\n")
      :damaged(pick, at, byte) => {
        var text = concat([fragments[Int(pick) % fragments.size], " "])
        text[Int(at) % text.size] = byte
        log.append(concat([text, "\n"]))
      }
      :record => log.extend("12:00:00 record {number}\n")
    }
  }

  log
}

fn records(text: [u8]) -> List<[u8]> { text.lines().filter(line => line.starts_with("12:00:00 ")) }

test "in any jumble, records survive, references point back, and the counts add up" (
  steps: List<Step>,
  size: u8,
) {
  log = build(steps + steps)
  var filter = new_filter()
  out = run_filter(edit filter, log, Int(size) + 1)
  expect fold_bytes(log) == out
  expect records(out) == records(log)

  var counts = List<Int>()
  for line in out.lines() {
    if line == "[trace #{counts.size + 1}]".bytes {
      counts.push(1)
    } else if line.strip_prefix("[trace #") is some(rest) {
      label = try rest.cut(',').0.to_int()
      expect 1 <= label <= counts.size
      counts[label - 1] += 1
      expect rest.starts_with("{label}, seen {counts[label - 1]} times] ")
    }
  }

  expect counts.sum() == filter.folder.ledger.traces
}

const mark = "\u{feff}"

// Each is read by how its first line starts.
const openings: List<Text> = [
  "a.Declined: for Alice: m\nmore\n\tat a.S.f(S.java:1)",
  "a.XException: after TypeError: m\n\tat a.S.f(S.java:1)",
  "NotFound\n    at f (a.js:1:1)",
  "failed: TypeError: m\n    at f (a.js:1:1)",
  "  Error: m\n  TypeError: m\n      at f (a.js:1:1)",
  "  [TypeError: m] \{\n    [cause]: Error\n        at f (a.js:1:1)\n  }\n  ordinary",
  python_trace.trim_end(),
  "  | ExceptionGroup: g (1 sub-exception)\n  +-+---- 1 ----\n    | KeyError: 1\n    +--------",
  "12:00:00 started\n    at f (a.js:1:1)\nTypeError: m",
]

// Logs that were joined have a mark where each began.
test "a byte-order mark is kept, and changes nothing else" (steps: List<Step>) {
  for opening in openings {
    log = concat([opening, "\n", build(steps), "INFO the end\n"])
    out = fold_bytes(concat([mark, log, log, mark, log]))
    expect out.replace(mark, "") == fold_bytes(log + log + log)
    expect out.utf8_lossy().count(mark) == 2
    expect (out.strip_prefix("[trace #1]\n") else out).starts_with(mark + opening.cut('\n').0)
  }
}
