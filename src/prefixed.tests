import ./helpers { count_traces }
import ./samples { context_link }

fn compose_filter(search: Search = Search.everything()) -> PrefixedFilter {
  PrefixedFilter.new(Pattern.parse("compose"), Rules {}, Patience { wait: 1s }, search)
}

fn fold_prefixed_in_chunks(log: Str, chunk_size: Int) -> Text {
  var filter = compose_filter(), out = List<u8>()
  for chunk in log.bytes.chunks(chunk_size) { out.append(filter.feed(chunk)) }
  (out + filter.finish()).utf8_lossy()
}

// Each example is tried whole, and a byte at a time.
fn fold_prefixed(log: Str) -> Text { fold_prefixed_in_chunks(log, each(1, 1 << 20)) }

const trace = "a | a.X\na | \tat a.S.f(S.java:1)\n"
const cause = "a | Caused by: a.Y\n"

test "a source is ended by 10,000 lines of others, and not by 9,999" {
  others = "b | up\n".repeat(9_998) + "no prefix\n"
  size = each(100, 1 << 20)
  expect fold_prefixed_in_chunks("{trace}{others}{cause}", size)
    == "a | [trace #1]\n{trace}{cause}{others}"
  expect fold_prefixed_in_chunks("{trace}{others}c | up\n{cause}", size)
    == "a | [trace #1]\n{trace}{others}c | up\n{cause}"
}

test "what a quiet source held up comes out with the line that ends it" {
  var filter = compose_filter()
  expect filter.feed(trace + "b | up\n".repeat(9_999) + "b | up") == []
  expect filter.feed("\n") == "a | [trace #1]\n{trace}{"b | up\n".repeat(10_000)}".bytes
}

test "a last line without a line break only gets one if it would run into another" {
  end = each("\n", "\r\n")
  (heading, frame, other) = ("a | a.X{end}", "a | \tat a.S.f(S.java:1)", "b | up{end}")
  expect fold_prefixed("{heading}{other}{frame}")
    == "a | [trace #1]{end}{heading}{frame}{end}{other}"
  expect fold_prefixed("{other}{heading}{frame}") == "{other}a | [trace #1]{end}{heading}{frame}"
  expect fold_prefixed("{heading}{other}b | u") == "{heading}{other}b | u"
}

fn search_log(text: Str, log: Str) -> Text {
  var filter = compose_filter(Search.of([copy text.bytes]))
  (filter.feed(log) + filter.finish()).utf8_lossy()
}

test "a search only gives a last line its break if that line and a later one are both shown" {
  end = each("\n", "\r\n")
  (heading, frame) = ("a | a.X: red{end}", "a | \tat a.S.f(S.java:1)")
  (hidden, shown) = ("b | blue{end}", "c | red too{end}")
  full = "a | [trace #1]{end}{heading}{frame}"
  expect search_log("red", heading + hidden + frame) == full
  expect search_log("red", heading + hidden + shown + hidden + frame) == full + end + shown
  expect search_log("too", heading + hidden + shown + hidden + frame) == shown
}

test "hidden lines count toward the 10,000 that end a source" {
  others = "b | up\n".repeat(9_999)
  expect search_log("a.Y", trace + others + cause) == "a | [trace #1]\n{trace}{cause}"
  expect search_log("a.Y", "{trace}{others}b | up\n{cause}") == cause
}

test "a trace that's too long to read again for each chunk is still read whole" {
  long = "a | a.X: {"m".repeat(2 * eager_bytes)}\nb | up\na | \tat a.S.f(S.java:1)\n"
  expect fold_prefixed_in_chunks("{long}{trace}", 60_000)
    == "a | [trace #1]\n{long.replace("b | up\n", "")}b | up\na | [trace #1, seen 2 times] a.X\n"
}

// Counts the traces that these lines have without --prefix.
fn traces_in(lines: [List<u8>]) -> Int {
  count_traces(lines.flat_map(line => concat([line, "\n"])))
}

test "any bytes pass through, unless a source's lines hold a trace on their own" (
  drawn: List<(u8, List<u8>)>,
) {
  lines = drawn.flat_map(((name, text)) => text.split('\n').map(line => (name % 3, copy line)))
  log = lines.flat_map(((name, line)) => concat(["{name} | ", line, "\n"]))
  traces = lines.group_by(line => line.0).values().sum(own => traces_in(own.map(line => line.1)))

  var filter = compose_filter()
  out = filter.feed(log) + filter.finish()
  expect filter.printer.folder.ledger.traces == traces and (out == log) == (traces == 0)
}

test "Python's link between two words is a trace, as it is without --prefix" {
  link = context_link.trim()
  lines = ["Aa", link, "b", link]
  log = lines.map(line => "a | {line}\n").join("")
  expect traces_in(lines.map(line => concat([line]))) == 1
    and fold_prefixed(log) == "a | [trace #1]\n{log}"
}
