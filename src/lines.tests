test "a log record is known by how it starts" {
  expect is_log_record(
    each(
      "2027-01-06 12:00:00 started",
      "[12:00:00] started",
      "10.0.0.1 - - GET /",
      "Jan  6 12:00:00 web started",
      "INFO:root:started",
      "[WARN] slow",
      "2027/01/06 started",
      "Dec 24 12:00:00 web started",
      "ERROR failed",
      "FATAL failed",
    )
  )
  expect not is_log_record(each("", "1) Error in x", "42", "DETAIL: row 1", "May not be", "  INFO"))
}

fn size_before_end(text: Str) -> (Size?, Bool) {
  lines = text.bytes.split_inclusive('\n')
  var cursor = Cursor.new(lines)
  size = cursor.message_size(line => line == "end", line => line == "other")
  (size, cursor.wants_more)
}

test "a message runs up to the line that confirms it" {
  expect size_before_end("a\nend\n") == (1, false)
  expect size_before_end("a\r\n\r\nb\r\nend\r\n") == (3, false)
  expect size_before_end("a\nb\n") == (none, true)
  expect size_before_end("a\nINFO b\nend\n") == (none, false)
  expect size_before_end("a\nother\nend\n") == (none, false)
  expect size_before_end("a\n".repeat(200) + "end\n") == (200, false)
  expect size_before_end("a\n".repeat(201) + "end\n") == (none, false)
}
