// The names that Node errors give themselves: those of several words, and the lower-case `error`.
import ../helpers { summary_of }
import ./generating { Holding, holding, node_frame, traces_of }

table NameWord | text: Str {
  payment      | "Payment"
  login        | "Login"
  not_found    | "NotFound"
  error        | "Error"
  accented     | "Échec"
}

// A Node error's name whose last word isn't a sure type.
fn unsure_name(words: [NameWord]) -> Text {
  words.map(word => "{word.text} ").join("") + "Required"
}

test "a Node error's whole name is its type, wherever it's printed" (words: List<NameWord>) {
  name = unsure_name(words)
  logged = [
    "12:00:01 ERROR ", "12:00:01 error ", "[Shop] ", "request failed: ", "Shop  ", "Shop\t",
  ].map(prefix => "{prefix}{name}: order 17\n{node_frame}")
  traces = traces_of(:node, "{name}: order 18") + logged
  expect summary_of(traces.join("\n"))
    == "{traces.size} traces: 1 in full, {traces.size - 1} references\n"
      + "{traces.size}".pad_start(8)
      + "  #1 {name}"
}

test "two Node errors are one failure only if their names are the same, even as members" (
  one: List<NameWord>,
  other: List<NameWord>,
) {
  headings = [one, other].map(words => "{unsure_name(words)}: x")
  full = if one == other { 1 } else { 2 }
  alone = headings.map(heading => "{heading}\n{node_frame}\n")
  expect summary_of(alone.join("")).starts_with("2 traces: {full} in full")
  for place in Holding.all {
    held =
      headings.map(heading => holding(place, heading, true).replace("[cause]: [URI", "a: [URI"))
    expect summary_of(held.join("")).starts_with("2 traces: {full} in full")
  }
}

test "the words before a sure type, or in its message, are no part of a name" {
  (heading, root) = each(
    ("Uncaught TypeError: x", "TypeError"),
    ("Payment Error: x", "Error"),
    ("Error: Payment Required: x", "Error"),
    ("TypeError: x\nBad Gateway: y", "TypeError"),
    ("Error: x\nfor Alice Smith: y", "Error Smith"),
  )
  expect summary_of("{heading}\n{node_frame}").ends_with("#1 {root}")
}

test "a Postgres error is the same failure alone or as a cause, and isn't its wrapper's" {
  wrapper = "Error: query failed\n    at run (/srv/run.js:1:1)"
  log = [
    "error: no table\n{node_frame}",
    "{wrapper} \{\n  [cause]: error: no column\n  {node_frame}\n}",
    wrapper,
  ].join("\n")
  expect summary_of(log)
    == "3 traces: 2 in full, 1 reference\n       2  #1 error\n       1  #2 Error"
}
