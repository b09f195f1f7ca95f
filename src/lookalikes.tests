// Stacks that aren't an exception's, among the traces and mentions that a log has around them.
import ./helpers { fold }
import ./samples { cause_link, python_trace }

const calls =
  "\tat D.work(D.java:2)\n\t- locked <0x01> (a java.lang.Object)\n\tat D.run(D.java:7)\n"

// The ways that a JVM prints a thread, by `kill -3`, `jstack` or `ThreadInfo`.
fn dumps(thread: Str) -> List<Text> {
  header = "\"{thread}\" #12 daemon prio=5 os_prio=0 tid=0x01 nid=0x02 runnable\n"
  state = "   java.lang.Thread.State: "
  [
    "\"{thread}\" #12\n{state}BLOCKED (on object monitor)\n{calls}",
    "Full thread dump OpenJDK 64-Bit Server VM (17 mixed mode):\n\n{header}{state}RUNNABLE\n{calls}\n",
    "{header}{state}RUNNABLE\n\n",
    "{header}{state}RUNNABLE\n   No compile task\n\n{header}{state}WAITING (parking)\n{calls}",
    "{header}   Carrying virtual thread #21\n{calls}",
    "{header}{state}RUNNABLE\n{calls}\t- waiting on the Class initialization monitor for a.Shop\n{calls}",
    "\"{thread}\" prio=5 Id=13 BLOCKED on java.lang.Object@55 owned by \"{thread}\" Id=14\n{calls}",
    "\"{thread}\" Id=1 RUNNABLE\n{calls}",
    "Found one Java-level deadlock:\n=====\n\"{thread}\":\n  which is held by \"{thread}\"\n\n"
      + "Java stack information for the threads listed above:\n=====\n"
      + "\"{thread}\":\n{calls}".repeat(2),
  ]
}

// Rust's frames in its short and its full style, and with some or all of their places unknown.
const rust_stacks: List<Text> = [
  "   0: m::report\n             at ./m.rs:2:68\n   1: m::load\n             at ./m.rs:3:12\n",
  "   0:     0x556c28e9298a - m::report\n                               at /src/m.rs:117:9\n",
  "   0: m::report\n   1: __libc_start_call_main\n             at ./csu/libc_start.h:58:16\n",
  "   0: m::report\n             at .\\src\\m.rs:2\n",
  "   0: <unknown>\n   1: m::main\n",
]

fn backtraces(stack: Str) -> List<Text> {
  [
    "Error: no such order\n\nStack backtrace:\n{stack}",
    "Error: no such order\n\nCaused by:\n    0: Timeout: 5s\n    1: IoError: closed\n\nStack backtrace:\n{stack}",
    "Error: no such order\nCaused by: IoError: closed\nstack backtrace:\n{stack}",
    "thread 'main' panicked at m.rs:8:71:\ncalled `Result::unwrap()` on an `Err` value: Error\n"
      + "stack backtrace:\n{stack}note: Some details are omitted\n",
    "thread 'main' panicked at m.rs:8:71:\nindex out of bounds\nstack backtrace:\n{stack}",
  ]
}

fn other_stacks() -> List<Text> {
  ["main", "Pool: TimeoutError: 1"].flat_map(thread => dumps(thread))
    + rust_stacks.flat_map(stack => backtraces(stack))
    + ["Error: failed: {rust_stacks[0]}"].list()
}

// Each trace, and what its reference says.
const traces: List<(Text, Text)> = [
  ("a.XException: m\n\tat a.S.f(S.java:1)\n", "a.XException: m"),
  ("a.X\n\tat a.S.f(S.java:1)\nCaused by: a.Y\n", "a.X; caused by a.Y"),
  ("TypeError: m\n    at /a.js:1:1\n", "TypeError: m"),
  ("NotFound: m\n    at f (/a.js:1:1)\n", "NotFound: m"),
  (python_trace, "KeyError: 1"),
]

test "a dump or a backtrace comes out unchanged, whatever is around it, and traces still fold" {
  mention = each("", "saw a TimeoutError: 5s\n", "a.XException: m\nCaused by: a.Y\n")
  for stack in other_stacks() {
    for (trace, said) in traces {
      between = mention + stack + stack
      expect fold(trace + between + trace)
        == "[trace #1]\n{trace}{between}[trace #1, seen 2 times] {said}\n"
    }
  }
}

test "a dump or a backtrace isn't the message of a Python cause below it" {
  for stack in other_stacks() {
    expect fold("{stack}NotFound: m\n{cause_link}{python_trace}")
      .starts_with("{stack}[trace #1]\nNotFound")
  }
}

test "a real trace may have a line that's a little like a dump's or a backtrace's" {
  message = each(
    "java.lang.Thread.State: BLOCKED",
    "m\n\"order\" #12 is unpaid",
    "m\n\"items\":",
    "m\n\t- waiting on the bank",
    "m\n   1: the first row",
    "m\nStack backtrace:\nnone was captured",
    "m\n\nStack backtrace:\n   0: <unknown>\n   1: napi::call\n",
  )
  frame = each("\tat a.S.f(S.java:1)", "    at /a.js:1:1", "    at https://shop.rs:81/a.js:1:1")
  trace = "a.XException: {message}\n{frame}\n"
  expect fold(trace + trace).starts_with("[trace #1]\n{trace}[trace #1, seen 2 times] ")
}
