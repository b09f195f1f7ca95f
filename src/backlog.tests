// Each letter is a line from the source of that name, and a dot is a second of waiting.
fn backlog_of(letters: Str) -> Backlog {
  var backlog = Backlog.new(Patience { lines: 3, wait: 2s })
  for letter in letters.bytes {
    if letter == '.' {
      backlog.count_wait(1s)
    } else {
      backlog.add(:named([letter.lower_ascii()]), [letter], [letter])
    }
  }

  backlog
}

// A full stop shows that the lines are complete.
fn Backlog.shown(self, limit: Int = 9) -> Text {
  window = @window(limit)
  "{window.texts.join("".bytes).utf8_lossy()}{if window.is_complete { "." } else { "" }}"
}

test "the source of the oldest line comes next, and is forgotten when it has no more" {
  var backlog = backlog_of("abAaB")
  expect backlog.shown() == "aAa" and backlog.shown(2) == "aA"
  backlog.remove(2)
  expect backlog.shown() == "bB"
  backlog.remove(1)
  expect backlog.shown() == "a"
  backlog.remove(1)
  expect backlog.shown() == "B" and backlog.held.size == 1
  backlog.remove(1)
  expect backlog.is_empty() and backlog.held.is_empty()
}

test "a source is quiet after enough lines of others since its last, even if it then goes on" {
  expect backlog_of("abb").shown() == "a" and backlog_of("abbAbb").shown() == "aA"
  expect backlog_of(each("abcb", "abcbA")).shown() == "a."
}

test "a source is quiet after enough waiting since its last line, whatever others write" {
  expect backlog_of("a.b").shown() == "a" and backlog_of("a.A.").shown() == "aA"
  expect backlog_of(each("a..", "a.b.", "a.b.A")).shown() == "a."
  expect backlog_of(".a.b").wait_limit() == 1s and backlog_of("a.A.A").wait_limit() == 2s
  expect backlog_of("a...").wait_limit() == 0s
}

test "the oldest line is overdue after enough waiting since it came, whatever its source writes" {
  (letters, in_time, is_overdue) =
    each(("a.A", 2, false), ("a.A.", 2, true), ("a.A.A", 2, true), (".a.AbA", 3, false))
  window = backlog_of(letters).window(9)
  expect window.in_time == in_time and window.is_overdue == is_overdue
  expect backlog_of("a.A").wait_limit() == 1s and backlog_of("a.A.").wait_limit() == 1s
}

test "the end of the log completes only a window that has all of a source's lines" {
  var backlog = backlog_of("aA")
  backlog.end()
  expect backlog.shown() == "aA." and backlog.shown(1) == "a"
}
