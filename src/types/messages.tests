// What a message may and may not do to a trace's label.
import ../helpers { fold, summary_of }
import ./generating {
  Holding, Part, Runtime, Word, harmless_message, holding, jvm_frame, line_of, node_frame,
  sure_roots, traces_of,
}

test "a name in a plain Error's message doesn't make a new failure" {
  expect fold("""
    Error: Payment failed for Alice: card declined
        at charge (/srv/pay.js:4:9)
    Error: Payment failed for Bob: card declined
        at charge (/srv/pay.js:4:9)
    Error: cannot open Report.Pdf
        at charge (/srv/pay.js:4:9)
    12:00:01 ERROR request failed: Error: Charge failed for HtmD7nFdaq3n: card declined
        at charge (/srv/pay.js:4:9)

    """)
    == """
      [trace #1]
      Error: Payment failed for Alice: card declined
          at charge (/srv/pay.js:4:9)
      [trace #1, seen 2 times] Error: Payment failed for Bob: card declined
      [trace #1, seen 3 times] Error: cannot open Report.Pdf
      [trace #1, seen 4 times] 12:00:01 ERROR request failed: Error: Charge failed for HtmD7nFdaq3n: card declined

      """
}

test "a name in a dotted class's message doesn't make a new failure, but another class does" {
  expect fold("""
    com.acme.Declined: Payment failed for Alice: card declined
    \tat com.acme.Pay.charge(Pay.java:4)
    com.acme.Declined: Bob: card declined
    \tat com.acme.Pay.charge(Pay.java:4)
    Exception in thread "main" com.acme.Declined: Payment failed for Carol: card declined
    \tat com.acme.Pay.charge(Pay.java:4)
    com.acme.Expired: Payment failed for Alice: card declined
    \tat com.acme.Pay.charge(Pay.java:4)

    """)
    == """
      [trace #1]
      com.acme.Declined: Payment failed for Alice: card declined
      \tat com.acme.Pay.charge(Pay.java:4)
      [trace #1, seen 2 times] com.acme.Declined: Bob: card declined
      [trace #1, seen 3 times] Exception in thread "main" com.acme.Declined: Payment failed for Carol: card declined
      [trace #2]
      com.acme.Expired: Payment failed for Alice: card declined
      \tat com.acme.Pay.charge(Pay.java:4)

      """
}

test "a class that a message mentions doesn't make a new failure" {
  expect fold("""
    Exception in thread "Thread-0" java.lang.IllegalStateException: No handler for com.acme.Cart: giving up
    \tat com.acme.Pay.charge(Pay.java:4)
    Exception in thread "Thread-1" java.lang.IllegalStateException: No handler for com.acme.Order: giving up
    \tat com.acme.Pay.charge(Pay.java:4)
    java.lang.IllegalStateException: closed
    \tat com.acme.Pay.charge(Pay.java:4)

    """)
    == """
      [trace #1]
      Exception in thread "Thread-0" java.lang.IllegalStateException: No handler for com.acme.Cart: giving up
      \tat com.acme.Pay.charge(Pay.java:4)
      [trace #1, seen 2 times] Exception in thread "Thread-1" java.lang.IllegalStateException: No handler for com.acme.Order: giving up
      [trace #1, seen 3 times] java.lang.IllegalStateException: closed

      """
}

test "a cause is the same failure as the error alone, whatever their messages" {
  expect fold("""
    Error: Payment failed for Alice: card declined
        at charge (/srv/pay.js:4:9)
    TypeError: checkout failed
        at run (/srv/node_modules/q/index.js:1:1) \{
      [cause]: Error: Payment failed for Bob: card declined
          at charge (/srv/pay.js:4:9)
    }

    """)
    == """
      [trace #1]
      Error: Payment failed for Alice: card declined
          at charge (/srv/pay.js:4:9)
      [trace #1, seen 2 times] TypeError: checkout failed; caused by Error: Payment failed for Bob: card declined

      """
}

test "a word alone between colons after a plain Error still counts" {
  expect fold("""
    Error: request failed: NotFound: order 7
        at charge (/srv/pay.js:4:9)
    Error: request failed: Conflict: order 7
        at charge (/srv/pay.js:4:9)
    Error: NotFound: order 8
        at charge (/srv/pay.js:4:9)

    """)
    == """
      [trace #1]
      Error: request failed: NotFound: order 7
          at charge (/srv/pay.js:4:9)
      [trace #2]
      Error: request failed: Conflict: order 7
          at charge (/srv/pay.js:4:9)
      [trace #1, seen 2 times] Error: NotFound: order 8

      """
}

test "a word that ends in Error still counts in a message" {
  expect fold("""
    Error: could not charge TypeError: no card for Alice: skipped
        at charge (/srv/pay.js:4:9)
    Error: could not charge RangeError: no card for Alice: skipped
        at charge (/srv/pay.js:4:9)
    Error: could not charge TypeError: no card for Bob: skipped
        at charge (/srv/pay.js:4:9)

    """)
    == """
      [trace #1]
      Error: could not charge TypeError: no card for Alice: skipped
          at charge (/srv/pay.js:4:9)
      [trace #2]
      Error: could not charge RangeError: no card for Alice: skipped
          at charge (/srv/pay.js:4:9)
      [trace #1, seen 2 times] Error: could not charge TypeError: no card for Bob: skipped

      """
}

test "a line without a sure type is known by every word that could be one" {
  expect fold("""
    Shop: request failed NotFound: order 7
        at charge (/srv/pay.js:4:9)
    Shop: request failed Conflict: order 7
        at charge (/srv/pay.js:4:9)
    Shop: request failed NotFound: order 8
        at charge (/srv/pay.js:4:9)

    """)
    == """
      [trace #1]
      Shop: request failed NotFound: order 7
          at charge (/srv/pay.js:4:9)
      [trace #2]
      Shop: request failed Conflict: order 7
          at charge (/srv/pay.js:4:9)
      [trace #1, seen 2 times] Shop: request failed NotFound: order 8

      """
}

test "no message changes a failure's label or type, wherever its root is printed" (
  runtime: Runtime,
  parts: List<Part>,
) {
  for root in sure_roots(runtime) {
    traces = traces_of(runtime, root.text)
      + traces_of(runtime, "{root.text}: {harmless_message(root, parts)}")
    expect summary_of(traces.join("\n"))
      == "{traces.size} traces: 1 in full, {traces.size - 1} references\n"
        + "{traces.size}".pad_start(8)
        + "  #1 {root.text}"
  }
}

test "no message makes two sure types one failure, wherever they're printed" (
  runtime: Runtime,
  parts: List<Part>,
) {
  roots = sure_roots(runtime)
  for place in 0..traces_of(runtime, "").size {
    traces = roots.map(root => traces_of(runtime, "{root.text}: {line_of(parts)}")[place])
    expect summary_of(traces.join("\n")).starts_with("{roots.size} traces: {roots.size} in full")
  }
}

// A word, and those that are spelled like a type and directly precede it.
fn with_words_before(parts: [Part], at: Int) -> Text {
  before = parts.get(at - 1) else return parts[at].word.text
  if before.has_colon or not before.word.is_type or before.word.text.ends_with("]") {
    return parts[at].word.text
  }

  "{with_words_before(parts, at - 1)} {parts[at].word.text}"
}

// The words of a one-line heading that tell failures apart, by the rule in README.md.
fn counted_words(parts: [Part], runtime: Runtime) -> List<Text> {
  var counted = List<Text>(), sure_types = List<Word>()
  for at, part in parts {
    word = part.word
    may_end_line = at == 0 or word.has_suffix or word.is_dotted
    if not word.is_type or not (part.has_colon or (at == parts.size - 1 and may_end_line)) {
      continue
    }

    // The JVM starts a line this way, so nothing after it can be the type.
    if at == 0 and word.is_dotted and word.has_suffix { return [word.text] }

    follows_thread = at > 0 and parts[at - 1] == Part { word: :thread, has_colon: false }
    is_sure = word.has_suffix or (word.is_dotted and (at == 0 or follows_thread))
    is_alone = at > 0 and parts[at - 1].has_colon and part.has_colon
    if sure_types.is_empty()
        or word.has_suffix
        or (is_alone and sure_types.all(sure => sure == :error)) {
      counted.push(
        if runtime == :node and not is_sure { with_words_before(parts, at) } else { word.text }
      )
    }

    if is_sure { sure_types.push(word) }
  }

  counted.dedup()
  counted
}

fn expect_counted_words(parts: [Part]) {
  for (runtime, frame) in [(Runtime.node, node_frame), (Runtime.jvm, jvm_frame)] {
    words = counted_words(parts, runtime).join(" ")
    expect summary_of("{line_of(parts)}\n{frame}")
      == if words.is_empty() {
        "0 traces: 0 in full, 0 references"
      } else {
        "1 trace: 1 in full, 0 references\n       1  #1 {words}"
      }
  }
}

test "a heading's type is the words that the rule counts" (parts: List<Part>) {
  expect_counted_words(parts)
}

test "every heading of three words has the type that the rule counts" {
  parts = Word.all.flat_map(word => [false, true].map(has_colon => Part { word, has_colon }))
  for first in parts {
    for second in parts {
      for third in parts { expect_counted_words([first, second, third]) }
    }
  }
}

test "a message's later lines count by their own rule, whatever is above them" {
  expect summary_of("Error: failed for Alice: x\nretry for Bob: y\n{node_frame}")
    .ends_with("#1 Error Bob")
  expect summary_of("com.acme.Declined: for Alice: x\n  Error: for Bob: y\n{jvm_frame}")
    .ends_with("#1 com.acme.Declined Error Bob")
  expect summary_of("TypeError: for Alice: x\nfor Bob: y\nfor a.Cart: z\nHint: w\n{node_frame}")
    .ends_with("#1 TypeError a.Cart Hint")
}

test "a later line doesn't hide the class after a thread's name" {
  log = ["Declined", "Expired"]
    .map(name => "Exception in thread \"main\" com.acme.{name}: x\nDetail: y\n{jvm_frame}\n")
    .join("")
  expect summary_of(log).starts_with("2 traces: 2 in full")
}

// With a first and a last line, these make up the 200 that a message may have.
type LaterLines = List<List<Part>> where it.size <= 198

test "the later lines of a held error's message are in its reference, and don't change its label" (
  place: Holding,
  later: LaterLines,
) {
  (heading, has_stack) = each(("Error: y", true), ("Error: y", false), ("NotFound: y", true))
  lines = ["{heading}"].list() + later.map(parts => line_of(parts)) + ["the end"]
  out = fold(holding(place, heading, has_stack) + holding(place, lines.join("\n"), has_stack))
  reference = try out.lines().last()
  expect reference.starts_with("[trace #1, seen 2 times] ")
  expect reference.contains(" {lines.filter(line => not line.is_empty()).join("\\n")}; ")
}
