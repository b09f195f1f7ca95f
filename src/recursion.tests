// Each letter is a frame, and a dot is some other line.
fn shape(letters: Str) -> Text {
  owned = letters.bytes.map(letter => if letter == '.' { "." } else { "at {Char(letter)}" })
  lines = owned.map(line => line.bytes)
  var text = ""
  for run in fold(lines) {
    cycle = run.lines.map(line => line[line.size - 1]).utf8_lossy()
    text.add(if run.copies > 1 { "({cycle}){run.copies}" } else { cycle })
  }

  text
}

test "a cycle of frames is folded from four copies on" {
  expect shape("xaaay") == "xaaay"
  expect shape("xaaaay") == "x(a)4y"
  expect shape("x" + "abc".repeat(300) + "ab") == "x(abc)300ab"
  expect shape("a".repeat(16)) == "(a)16"
  expect shape("aaaab".repeat(5)) == "(aaaab)5"
  expect shape("aaaabbbb") == "(a)4(b)4"
}

test "a cycle starts at a frame" {
  expect shape("......") == "......"
  expect shape(".a".repeat(5) + ".") == ".(a.)5"
}

test "a cycle is folded if it's at most 200 lines long" {
  longest = "a" + ".".repeat(199)
  expect shape(longest.repeat(4)) == "({longest})4"
  expect shape("{longest}.".repeat(4)) == "{longest}.".repeat(4)
}
