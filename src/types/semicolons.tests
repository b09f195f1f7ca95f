// Where a semicolon ends a type, as in the JVM's `org.xml.sax.SAXParseException; lineNumber: 1`.
import ../helpers { fold, summary_of }
import ../samples { cause_link, python_frames }
import ./generating { Part, Word, harmless_message, jvm_frame, node_frame, traces_of }

test "a semicolon after a JVM exception's dotted name ends its type, wherever it's printed" (
  parts: List<Part>,
) {
  for root in Word.all.filter(word => word.is_dotted) {
    traces = traces_of(:jvm, root.text)
      + traces_of(:jvm, "{root.text};")
      + traces_of(:jvm, "{root.text}; {harmless_message(root, parts)}")
    expect summary_of(traces.join("\n"))
      == "{traces.size} traces: 1 in full, {traces.size - 1} references\n"
        + "{traces.size}".pad_start(8)
        + "  #1 {root.text}"
  }
}

test "a semicolon ends a JVM type just as a colon does, whatever is above it or before it" (
  parts: List<Part>,
) {
  above = each(
    "",
    "saw a TypeError: x\n",
    "a.XException: x\n",
    "a.X\n{jvm_frame}\nCaused by: a.Y\n",
    "a.X\nCaused by: a.Y\n",
  )
  (prefix, name) = each(
    ("", "a.Declined"),
    ("12:00:01 ERROR ", "a.Declined"),
    ("12:00:01 ERROR Failed: ", "a.Declined"),
    ("failed: ", "a.SAXParseException"),
    ("Error: ", "a.SAXParseException"),
    ("com.acme.Shop: ", "a.SAXParseException"),
  )
  message = harmless_message(:declined, parts)
  expect summary_of("{above}{prefix}{name}; {message}\n{jvm_frame}")
    == summary_of("{above}{prefix}{name}: {message}\n{jvm_frame}")
}

test "a sure type after a semicolon doesn't hide a doubtful one before it" {
  expect summary_of("12:00:01 ERROR a.Declined; after a.XException: x\n{jvm_frame}")
    .ends_with("#1 a.Declined a.XException")
}

test "a semicolon ends no type in a message, after an undotted name, or in Node or Python" {
  sax = "a.SAXParseException; lineNumber: 1"
  (log, root) = each(
    ("Exception in thread \"main\" a.XException: {sax}\n{jvm_frame}", "a.XException"),
    ("Exception in thread \"main\" a.Declined: {sax}\n{jvm_frame}", "a.Declined"),
    (
      "a.UnmarshalException\n - with linked exception:\n[{sax}]\n{jvm_frame}",
      "a.UnmarshalException",
    ),
    ("a.X\n{jvm_frame}\nCaused by: Declined; order: 17", "Declined; order"),
    ("a.X\n{jvm_frame}\nCaused by: a.Declined(17; 18): x", "a.Declined(17; 18)"),
    ("Error: {sax}\n{node_frame}", "Error"),
    ("TypeError: x\n{sax}\n{node_frame}", "TypeError"),
    ("Error: x\n{node_frame} \{\n  [cause]: A.Error; at: 1\n}", "A.Error; at"),
    ("OSError: x\n{sax}\n{cause_link}{python_frames}KeyError", "OSError"),
  )
  expect summary_of(log) == "1 trace: 1 in full, 0 references\n       1  #1 {root}"
  expect summary_of("{sax}\n{node_frame}\nSAXParseException; x\n{jvm_frame}")
    .starts_with("0 traces")
}

test "a word between a type's semicolon and a colon stands alone, as it does between two colons" {
  expect summary_of("Error: failed a.Declined; NoCard: x\n{jvm_frame}").ends_with("#1 Error NoCard")
}

test "a later line with a semicolon starts a JVM heading, unless it's indented further" {
  (above, sax) = ("TypeError: x\n", "a.SAXParseException; line 1\n{jvm_frame}\n")
  expect fold("{above}{sax}") == "{above}[trace #1]\n{sax}"
  expect fold("{above}  {sax}") == "[trace #1]\n{above}  {sax}"
}

test "a name before a semicolon only lets a heading have several lines above the JVM's frames" {
  first = "a.SAXParseException; Line: 1\n"
  expect summary_of("{first}more\n{jvm_frame}").ends_with("#1 a.SAXParseException")
  expect summary_of("{first}more\n{node_frame}").starts_with("0 traces")
  expect summary_of("{first}\n{node_frame}").ends_with("#1 Line")
}

test "above a frame that could be the JVM's or Node's, a semicolon decides whose rule is used" {
  frame = "    at /srv/v1.0/(shop.old)/pay.js:4:9"
  expect summary_of("Payment Required: x\n{frame}").ends_with("#1 Payment Required")
  expect summary_of("Payment Required: a.Declined; x\n{frame}").ends_with("#1 Required a.Declined")
}
