// When a plain `Error` that ends a later line is prose, and when it starts a heading.
import ../helpers { fold, summary_of }
import ./generating { Runtime, node_frame, sure_roots, traces_of }

test "a message's line that ends in a plain Error doesn't hide the type above it" {
  expect fold("""
    TypeError: bad reply
    Internal Server Error
        at call (/srv/api.js:4:9)
    RangeError: bad reply
    Internal Server Error
        at call (/srv/api.js:4:9)
    TypeError: bad reply
    Not Found
        at call (/srv/api.js:4:9)
    12:00:01 ERROR call failed: RangeError: bad reply
    Unknown Exception
        at call (/srv/api.js:4:9)

    """)
    == """
      [trace #1]
      TypeError: bad reply
      Internal Server Error
          at call (/srv/api.js:4:9)
      [trace #2]
      RangeError: bad reply
      Internal Server Error
          at call (/srv/api.js:4:9)
      [trace #1, seen 2 times] TypeError: bad reply\\nNot Found
      [trace #2, seen 2 times] 12:00:01 ERROR call failed: RangeError: bad reply\\nUnknown Exception

      """
}

test "a plain Error starts a heading beside a colon, or where no message reaches it" {
  expect fold("""
    request failed Error
        at call (/srv/api.js:4:9)
    INFO saw a TypeError: retrying
    request failed: Error
        at call (/srv/api.js:4:9)
    INFO saw a RangeError: retrying
    12:00:02 request failed Error
        at call (/srv/api.js:4:9)
    INFO saw a TypeError: retrying
    request failed Error: no reply
        at call (/srv/api.js:4:9)

    """)
    == """
      [trace #1]
      request failed Error
          at call (/srv/api.js:4:9)
      INFO saw a TypeError: retrying
      [trace #1, seen 2 times] request failed: Error
      INFO saw a RangeError: retrying
      [trace #1, seen 3 times] 12:00:02 request failed Error
      INFO saw a TypeError: retrying
      [trace #1, seen 4 times] request failed Error: no reply

      """
}

table Plain | text: Str {
  error     | "Error"
  exception | "Exception"
  throwable | "Throwable"
}

// What may come before a plain type on its line, and whether that ends in a word and one space.
table Lead  | text: Str                       | is_prose: Bool {
  words     | "Internal Server "              | true
  letter    | "a "                            | true
  number    | "HTTP 500 "                     | true
  accented  | "café "                         | true
  indented  | "  unknown "                    | true
  labeled   | "reply: Bad Gateway "           | true
  nothing   | ""                              | false
  colon     | "request failed: "              | false
  full_stop | "request failed. "              | false
  dash      | "request failed - "             | false
  spaces    | "request failed  "              | false
  tab       | "request failed\t"              | false
  bracket   | "[main] "                       | false
  thread    | "Exception in thread \"main\" " | false
}

// With the lines around them, these are within the 200 that a message may have.
type ProseLines = List<(Lead, Plain)> where it.size <= 190

test "prose below a sure type neither hides it nor changes it, wherever it's printed" (
  runtime: Runtime,
  later: ProseLines,
) {
  prose = later
    .filter(((lead, _)) => lead.is_prose)
    .map(((lead, plain)) => "\n{lead.text}{plain.text}")
    .join("")
  for root in sure_roots(runtime) {
    for trace in traces_of(runtime, "{root.text}: bad reply{prose}") {
      expect summary_of(trace) == "1 trace: 1 in full, 0 references\n       1  #1 {root.text}"
    }
  }
}

test "a plain type that ends a later line starts a heading unless it's prose" {
  (lead, plain) = (each(Lead.all), each(Plain.all))
  (above, below) = ("TypeError: x\n", "{lead.text}{plain.text}\n{node_frame}\n")
  expect fold(above + below)
    == if lead.is_prose { "[trace #1]\n{above}{below}" } else { "{above}[trace #1]\n{below}" }
}

test "only a plain type is prose, and only as far as a sure type's message reaches" {
  (above, line, root) = each(
    ("TypeError: x\n" + "more\n".repeat(198), "failed Error", "TypeError"),
    ("TypeError: x\n" + "more\n".repeat(199), "failed Error", "Error"),
    ("TypeError: x\nINFO next\n", "failed Error", "Error"),
    ("Note: x\n", "failed Error", "Error"),
    ("TypeError: x\n", "failed RangeError", "RangeError"),
    ("TypeError: x\n", "failed Error [E_X]", "Error [E_X]"),
  )
  expect summary_of("{above}{line}\n{node_frame}").ends_with("#1 {root}")
}

test "prose doesn't count in the brackets of an error without a stack" {
  members = "\{\n  [errors]: [\n    TypeError: y\n    {node_frame}\n  ]\n}"
  expect summary_of("[AggregateError: x\nInternal Server Error{each("", "\nmore")}] {members}")
    .ends_with("#1 AggregateError")
}
