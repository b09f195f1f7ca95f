fn search_for(texts: [Str]) -> Search { Search.of(texts.map(text => copy text.bytes)) }

// The piece's own lines are left empty, since it's the originals that are searched.
fn shows(texts: [Str], log: [u8]) -> Bool {
  search_for(texts).shows(Piece { lines: [], originals: log.split_inclusive('\n'), trace: none })
}

test "a text is plain, and its case matters" {
  expect shows(["ann.b"], "hello ann.b\n") and shows(["[42]"], "job [42]")
  expect not shows(["ann.b"], "hello Ann.B\n") and not shows(["ann.b"], "hello annab\n")
  expect not shows(["[42]"], "job 4\n")
}

test "any one text on any one line is enough" {
  expect shows([each("one", "two", "three"), "four"], "one\ntwo\nthree\n")
  expect shows(["four", "two"], "one\ntwo\nthree\n")
  expect not shows(["four", "onetwo"], "one\ntwo\nthree\n")
}

test "with no texts, everything is shown" (log: List<u8>) { expect shows([], log) }

test "a text can't be empty or have a line break, but it can be blank" {
  expect search_for(["a", ""]) fails :empty
  expect search_for(["a", each("a\nb", "\r", "b\r\n")]) fails :line_break
  expect shows([" "], "a b\n") and shows(["\t"], "\tat\n")
}
