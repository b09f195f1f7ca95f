import ./lines { Cursor }

fn type_of(heading: Str) -> Text { type_in(heading.bytes.lines(), :plain).utf8_lossy() }

test "a type is found with or without a message or a prefix" {
  expect type_of(
    each(
      "java.io.IOException",
      "java.io.IOException: no such host: Alpha",
      "java.io.IOException: can't load com.acme.OtherException",
      "Exception in thread \"main\" java.io.IOException: closed",
      "2027-01-06 12:00:00 ERROR [pool-1] failed: java.io.IOException: can't read com.acme.Order",
    )
  ) == "java.io.IOException"
  expect type_of("com.acme.Shop$Boom: x") == "com.acme.Shop$Boom"
  expect type_of("com.acme.订单Exception: x") == "com.acme.订单Exception"
  expect type_of("request failed: TypeError: bad user Bob: x\nHint: y\nz") == "TypeError"
  expect type_of("handleError: Error [ERR_CLOSED]: x") == "Error [ERR_CLOSED]"
  expect type_of("Error: ENOENT: no such file") == "Error"
  expect type_of("NotFound") == "NotFound"
  expect type_of("error: relation \"orders\" does not exist") == "error"
}

test "a prefix that looks like a type doesn't hide a real one that the rule counts" {
  prefix = each("", "Error: ", "ERROR Failed: ", "AppError: oops ", "com.acme.Service: ")
  message = each(": x", ": after RangeError: x")
  expect type_of("{prefix}TypeError{message}") != type_of("{prefix}SyntaxError{message}")
  if prefix is "AppError: oops " | "com.acme.Service: " {
    // After these sure types, a name without a suffix is message.
    expect type_of("{prefix}com.acme.Boom{message}") == type_of("{prefix}boom{message}")
  } else {
    expect type_of("{prefix}com.acme.Boom{message}") != type_of("{prefix}com.acme.Bang{message}")
  }

  expect type_of("Error: NoSuchKey{message}") != type_of("Error: AccessDenied{message}")
}

test "a line that mentions an exception doesn't hide the type below it" {
  expect type_of("TypeError: x\nRefused: y") != type_of("TypeError: x\nDenied: y")
  expect type_of("TypeError: x\nHint: y") != type_of("RangeError: x\nHint: y")
}

fn heading_size(text: Str) -> Size? {
  lines = text.bytes.split_inclusive('\n')
  var cursor = Cursor.new(lines)
  opening = try Opening.of(try cursor.peek())
  cursor.message_size(line => line == "frame", line => opening.is_interrupted_by(line))
}

test "a heading is the nearest exception above the frames" {
  expect heading_size("TypeError: a\nb\nframe\n") == 2
  expect heading_size("TypeError: a\n  RangeError: b\nframe\n") == 2
  expect heading_size("NotFound: a\nframe\n") == 1
  expect heading_size("Note: a\nb\nframe\n") is none
  expect heading_size("TypeError: a\nRangeError: b\nframe\n") is none
  expect heading_size("started\nframe\n") is none
}
