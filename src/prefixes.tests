// Gives the source, the prefix and the rest, with a slash between them.
fn shown(pattern: Str, line: Str) -> Text {
  (source, stripped) = Pattern.parse(pattern).strip(line)
  :named(name) = source else {
    expect stripped == line.bytes
    return "unmatched"
  }

  "{name.utf8_lossy()}/{prefix_of(line, stripped).utf8_lossy()}/{stripped.utf8_lossy()}"
}

test "three names stand for patterns" {
  expect shown("time", "12:00:01Z \tat f\n") == "/12:00:01Z /\tat f\n"
  expect shown("compose", "web-1  | up\n") == "web-1/web-1  | /up\n"
  expect shown("journal", "Jan  7 12:00:10 box shop[41]: a: b\n")
    == "box shop[41]/Jan  7 12:00:10 box shop[41]: /a: b\n"
  expect shown("journal", "-- Boot 5f3a --\n") == "unmatched"
  expect not Pattern.parse("time").has_source() and Pattern.parse("compose").has_source()
}

test "a field takes one or more characters, up to a blank or the pattern's next character" {
  expect shown(`[{source}] `, "[a/b] c] d") == "a/b/[a/b] /c] d"
  expect shown(`[{source}] `, each("[] x", "[a b] x", "[a\tb] x", "[a]b] x", " [a] x", "[a\n"))
    == "unmatched"
  expect shown("time", each("", "\n", "\r\n", " x\n", "\tat f\n", "a\tb c\n")) == "unmatched"
  expect shown("\{source}\t", "a\t\tb") == "a/a\t/\tb"
}

test "a field stops at a whole character, and not at another that starts with the same byte" {
  expect shown(`{source}│ `, "a─b│ x") == "a─b/a─b│ /x"
}

test "spaces inside a pattern match any run of spaces" {
  expect shown(`{source}   |`, "a | x") == "a/a |/ x"
  expect shown(` {source}:`, "   a:x") == "a/   a:/x"
  expect shown("compose", each("a| x", "a\t| x", "a \t| x")) == "unmatched"
}

test "spaces at a pattern's end match exactly, but may be missing at a line's end" {
  expect shown("compose", "a |     at f\n") == "a/a | /    at f\n"
  expect shown(`{source}:  `, each("a: x\n", "a:x\n", "a: \tx\n")) == "unmatched"

  (spaces, end) = (each("", " ", "  "), each("", "\n", "\r\n"))
  expect shown(`{source}:  `, "a:{spaces}{end}") == "a/a:{spaces}/{end}"
  expect shown(`{source} `, "a{end}") == "a/a/{end}"
}

test "a prefix comes after a byte-order mark, which stays with the rest" {
  expect shown("compose", "\u{feff}a | x\n") == "a/a | /\u{feff}x\n"
  expect shown("compose", "\u{feff}x\n") == "unmatched"
}

test "a pattern with a mistake is refused" {
  expect Pattern.parse(each("", " ", "compse", "time ")) fails :no_field
  expect Pattern.parse(each(`{any}`, `{any} {source}`)) fails :ends_in_field
  expect Pattern.parse(each(`{any}{source} `, `{any}{any}:`)) fails :fields_touch
  expect Pattern.parse(
    each(`{host} `, `{any} } `, `{any}{ `, `{{any}} `, `{any} {`, `{Any} `)
  ) fails :stray_brace
}

test "no byte of a line is lost" (start: u8, rest: List<u8>) {
  starts = ["", "a |", "a | ", "\u{feff}a | ", "\u{feff}"]
  line = concat([starts[Int(start) % starts.size], rest])
  (_, stripped) = Pattern.parse("compose").strip(line)
  mark = mark_of(line)
  expect concat([mark, prefix_of(line, stripped), stripped[mark.size..]]) == line
}
