import ./lines { Cursor }
import ./reading
import ./samples { cause_link, context_link, python_title }

fn identity_of(log: Str, rules: Rules) -> Identity {
  lines = log.bytes.split_inclusive('\n')
  var cursor = Cursor.new(lines)
  identify(reading.read_trace(edit cursor) else panic("not a trace: {log}"), rules)
}

fn is_same(one: Str, other: Str, rules: Rules = Rules {}) -> Bool {
  identity_of(one, rules) == identity_of(other, rules)
}

// Writes a JVM exception from frames such as "a.S.load:7 a.S.main:1".
fn java(heading: Str, frames: Str) -> Text {
  var text = "{heading}\n"
  for frame in frames.words() {
    (method, line) = frame.cut(':')
    text.add("\tat {method}(S.java:{line else "1"})\n")
  }

  text
}

const timeout = java("a.Timeout: 5s", "a.S.query:6 a.S.load:7 a.S.main")

test "messages, libraries, proxies and wrappers don't change a failure" {
  expect is_same(
    timeout,
    each(
      java("a.Timeout: 9s", "a.S.query:6 a.S.load:7 a.S.main"),
      java(
        "a.Timeout",
        "java.net.Socket.read a.S.query:6 a.S.load:7 a.S$$SpringCGLIB$$0.load a.S.main",
      ),
      java("a.Wrapper", "a.Errors.wrap a.S.load:9 a.S.main")
        + java("Caused by: a.Timeout", "a.S.query:6 a.S.load:7")
        + "\t... 1 more\n",
      java("a.Wrapper", "a.Other.wait") + "Caused by: {timeout}",
      timeout + "\tSuppressed: a.Close\n",
    ),
  )
}

test "another root type, line or caller makes another failure" {
  expect not is_same(
    timeout,
    each(
      java("b.Timeout: 5s", "a.S.query:6 a.S.load:7 a.S.main"),
      timeout + "Caused by: a.Root\n\t... 3 more\n",
      java("a.Timeout: 5s", "a.S.query:8 a.S.load:7 a.S.main"),
      java("a.Timeout: 5s", "a.S.query:6 a.S.save:7 a.S.main"),
    ),
  )
}

test "a root without the application's frames is placed by its wrapper, or else by the libraries" {
  root = java("Caused by: a.Timeout", "io.netty.Loop.run")
  expect is_same(java("a.One", "a.S.load") + root, java("a.Two", "a.S.load") + root)
  expect not is_same(java("a.One", "a.S.load") + root, java("a.One", "a.S.save") + root)
  expect is_same(java("a.X", "java.A.f"), java("a.X", "java.A.f sun.reflect.Accessor7.invoke"))
  expect not is_same(java("a.X", "java.A.f"), java("a.X", "java.A.g"))
}

test "a recursion's depth doesn't matter, nor where its stack ran out" {
  expect is_same(java("a.X", "a.S.f:2 a.S.main"), java("a.X", "a.S.f:2 a.S.f:3 a.S.f:4 a.S.main"))

  overflow = java("java.lang.StackOverflowError", "a.S.odd a.S.even ".repeat(9))
  expect is_same(
    overflow,
    java("java.lang.StackOverflowError", "a.S.log a.S.even:9 " + "a.S.odd a.S.even ".repeat(8)),
  )
  expect not is_same(overflow, java("java.lang.StackOverflowError", "a.S.odd ".repeat(9)))
}

// Writes a Python exception from frames such as "main:1 load:7".
fn python(frames: Str, heading: Str) -> Text {
  var text = "{python_title}\n"
  for frame in frames.words() {
    (function, line) = frame.cut(':')
    text.add("  File \"shop.py\", line {line else "1"}, in {function}\n")
  }

  "{text}{heading}\n"
}

test "in Python, a wrapper or a decorator doesn't change a failure, and a caller does" {
  plain = python("main load:5 query", "OSError: a")
  wrapped = python("load:5 query", "OSError: b") + cause_link
  expect is_same(plain, wrapped + python("main load:6", "RuntimeError"))
  expect not is_same(plain, wrapped + python("retry load:6", "RuntimeError"))
  expect is_same(plain, python("main wrapper load:5 _wrapped query", "OSError"))
  expect not is_same(python("main wrapper:1", "OSError"), python("main wrapper:2", "OSError"))
}

test "a new bug in a handler isn't hidden behind the failure that it was handling" {
  handling = python("load:5", "KeyError") + context_link
  expect is_same(
    handling + python("load:6", "OSError: a"),
    handling + python("load:6", "OSError: b"),
  )
  expect not is_same(
    handling + python("load:6", "OSError"),
    handling + python("load:6", "NameError"),
  )
}

fn group(members: [Text]) -> Text {
  var text = "  + Exception Group {python_title}\n  | ExceptionGroup: g\n"
  for member in members { text.add("    +---- 1 ----\n    | {member}\n") }
  text
}

test "groups are the same if their members' types are" {
  expect is_same(group(["OSError: a", "KeyError"]), group(["KeyError", "OSError: b", "KeyError"]))
  expect not is_same(group(["OSError", "KeyError"]), group(["OSError", "TypeError"]))
}

test "the user can say whose frames are whose" {
  retried = java("a.Timeout", "a.S.query:6 b.Retry.run a.S.load:7 a.S.main")
  expect not is_same(timeout, retried)
  expect is_same(timeout, retried, Rules { library: ["b.Retry"] })
  expect is_same(timeout, retried, Rules { application: ["a.S."] })

  one = java("a.X", "org.apache.mine.A.f a.S.main")
  other = java("a.X", "org.apache.mine.A.g a.S.main")
  expect is_same(one, other)
  expect not is_same(one, other, Rules { application: ["org.apache.mine", "a.S."] })
}

test "a proxy doesn't count, even if the user's pattern matches it" {
  proxied = java("a.Timeout", "a.S.query:6 a.S$$SpringCGLIB$$0.query a.S.load:7 a.S.main")
  expect is_same(timeout, proxied, Rules { application: ["a.S"] })
}

test "of several wrappers that could stand in for a root, it's the nearest" {
  package = each("a", "java")  // The application's frames, or else only the libraries'.
  root = "Caused by: a.Timeout\n"
  load = java("Caused by: a.Inner", "{package}.S.load") + root
  save = java("Caused by: a.Inner", "{package}.S.save") + root
  outer = java("a.Outer", "{package}.S.get")
  expect is_same(outer + load, java("a.Outer", "{package}.S.put") + load)
  expect not is_same(outer + load, outer + save)
}

test "functions of one name in two files are different functions" {
  load = python("main load", "KeyError")
  expect not is_same(load, load.replace("shop.py", "till.py"))
}

// Writes a Node error from frames such as "load:7 main:1".
fn node(heading: Str, frames: Str) -> Text { java(heading, frames).replace("(S.java", " (/s.js:1") }

test "Python's and Node's overflows are known by the functions that recur" {
  cycle = "odd even ".repeat(5)
  expect is_same(python(cycle, "RecursionError"), python(cycle + "odd:9 log", "RecursionError"))
  expect not is_same(python(cycle, "KeyError"), python(cycle + "odd:9 log", "KeyError"))

  overflow = "RangeError: Maximum call stack size exceeded"
  expect is_same(node(overflow, cycle), node(overflow, "log even:9 " + cycle))
  expect not is_same(node("RangeError: x", cycle), node("RangeError: x", "log even:9 " + cycle))
}

test "an overflow in which nothing recurs is known by its frames" {
  overflow = "java.lang.StackOverflowError"
  expect not is_same(java(overflow, "a.S.load"), java(overflow, "a.S.save"))
}

test "a handler's failure is known by the application's frames" {
  handling = python("load:5", "KeyError") + context_link
  failure = python("load:6 undo", "OSError")
  in_library = "  File \"site-packages/db.py\", line 1, in close\nOSError"
  expect is_same(handling + failure, handling + failure.replace("OSError", in_library))
  expect not is_same(handling + failure, handling + python("load:6 report", "OSError"))
}

test "a Python root gets its callers through any number of wrappers" {
  wrapped = python("query:2", "OSError")
    + cause_link
    + python("load:5 query:3", "KeyError")
    + cause_link
    + python("main load:6", "RuntimeError")
  expect is_same(wrapped, python("main load:5 query:2", "OSError"))
}

test "a function of the catcher's name in another file isn't the catcher" {
  helper = "  File \"errors.py\", line 1, in load\nRuntimeError"
  wrapper = python("main load:6 report", "RuntimeError").replace("RuntimeError", helper)
  expect is_same(
    python("load:5", "OSError") + cause_link + wrapper,
    python("main load:5", "OSError"),
  )
}

test "the application's own class isn't a proxy because of its name" {
  expect not is_same(
    java("a.X", "a.Gateway$ProxyHandler.route:7 a.S.main"),
    java("a.X", "a.Gateway$ProxyHandler.close:9 a.S.main"),
  )
}

test "without line numbers, a Node function that has no name may move" {
  expect is_same("Error\n    at /a.js:10:7", "Error\n    at /a.js:12:7", Rules {
    ignores_lines: true,
  })
}

test "a frame's line tells failures apart exactly if lines aren't ignored" (one: u16, other: u16) {
  python_frame = "{python_title}\n  File \"a.py\", line #"
  trace = each(
    "a.X\n\tat a.S.f(S.java:#)",
    "a.X\n\tat app//a.S.lambda$f$0(S.java:#) ~[a.jar:1.0]",
    "{python_frame}, in <lambda>\nKeyError",
    "{python_frame}\nSyntaxError",
    "Error\n    at f (/a.js:#:#)",
    "Error\n    at Object.<anonymous> (/a.js:#:#)",
    "Error\n    at eval (eval at f (/a.js:#:#), <anonymous>:#:#)",
    "Error\n    at eval (eval at g (eval at f (/a.js:#:#)), <anonymous>:1:1)",
    "Error\n    at async file:///a.mjs:#:#",
    "Error\n    at f (/a.js:1:1) \{\n  parent: TypeError\n      at /a.js:#:#\n}",
    "RangeError: Maximum call stack size exceeded\n    at /a.js:#:#\n    at /a.js:#:#",
  )
  (first, second) = (trace.replace("#", "{one}"), trace.replace("#", "{other}"))
  expect is_same(first, second, Rules { ignores_lines: true })
  expect is_same(first, second) == (one == other)
}

test "an overflow is one failure in a handler too, and in a library that calls back" {
  handling = python("load:5", "KeyError") + context_link
  cycle = "odd even ".repeat(5)
  expect is_same(
    handling + python(cycle, "RecursionError"),
    handling + python(cycle + "odd", "RecursionError"),
  )

  overflow = "java.lang.StackOverflowError"
  hashing = "java.util.ArrayList.hashCodeRange java.util.ArrayList.hashCode ".repeat(5)
  expect is_same(java(overflow, hashing), java(overflow, "a.Key.hashCode {hashing}"))
}

// A Python overflow that main starts, which runs out this far into its cycle and then in a leaf.
fn overflow_in(cycle: Str, further: Int, leaf: Str) -> Text {
  last_pass = cycle.words().list().first_items(further).join(" ")
  python("main {"{cycle} ".repeat(3)}{last_pass} {leaf}", "RecursionError")
    .replace("shop.py\", line 1, in lib_", "site-packages/lib.py\", line 1, in ")
}

// Traces that have this Python exception in each place where it counts.
fn placings(exception: Str) -> List<Text> {
  other = python("load", "KeyError")
  [
    exception,
    exception + cause_link + other,
    other + context_link + exception,
    group([exception.trim_end().replace("\n", "\n    | ")]),
  ]
}

test "wherever an overflow is, its label doesn't depend on where its stack ran out" {
  cycle = each("a b c", "a lib_b c", "lib_a lib_b lib_c")
  first = placings(overflow_in(cycle, 0, ""))
  again = placings(overflow_in(cycle, each(0..3), each("", "log", "lib_log", "log lib_write")))
  another = placings(overflow_in("a b d", 0, ""))
  for at, trace in first {
    expect is_same(trace, again[at])
    expect not is_same(trace, another[at])
  }
}
