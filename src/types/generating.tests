// Generates headings, and prints them in each place where a runtime can. The other files in this
// folder use it to test README.md's "Type or message?".
import ../samples { cause_link, python_frames }

// The words that generated headings are made of. A suffix is Error, Exception or Throwable, at the
// end of the word or of a type in brackets after it.
pub table Word | text: Str                      | is_type: Bool | is_dotted: Bool | has_suffix: Bool {
  prose        | "failed"                       | false         | false           | false
  capitals     | "ENOENT"                       | false         | false           | false
  quoted       | "\"cart\""                     | false         | false           | false
  thread       | "Exception in thread \"main\"" | false         | false           | false
  person       | "Alice"                        | true          | false           | false
  order_id     | "HtmD7nFdaq3n"                 | true          | false           | false
  coded        | "NotFound [E404]"              | true          | false           | false
  file         | "Report.Pdf"                   | true          | true            | false
  declined     | "com.acme.Declined"            | true          | true            | false
  error        | "Error"                        | true          | false           | true
  exception    | "Exception"                    | true          | false           | true
  type_error   | "TypeError"                    | true          | false           | true
  throwable    | "OddThrowable"                 | true          | false           | true
  subclass     | "Declined [Error]"             | true          | false           | true
  renamed      | "Error [AbortError]"           | true          | false           | true
  io_exception | "java.io.IOException"          | true          | true            | true
}

pub data Part { word: Word, has_colon: Bool }

pub fn line_of(parts: [Part]) -> Text {
  parts.map(part => "{part.word.text}{if part.has_colon { ":" } else { "" }}").join(" ")
}

pub const node_frame = "    at charge (/srv/pay.js:4:9)"
pub const jvm_frame = "\tat com.acme.Pay.charge(Pay.java:4)"

pub type Runtime = node | jvm | python

// Python never puts brackets after a type.
pub fn sure_roots(runtime: Runtime) -> List<Word> {
  Word.all
    .filter(word => word.has_suffix or word.is_dotted)
    .filter(word => runtime != :python or not word.text.has('['))
}

// Traces of one failure, with its root's heading in each place where the runtime may print it.
pub fn traces_of(runtime: Runtime, heading: Str) -> List<Text> {
  // Node indents every line of an error that another holds.
  (held, deeper) = (heading.replace("\n", "\n  "), heading.replace("\n", "\n    "))
  match runtime {
    :node => [
      "{heading}\n{node_frame}",
      "TypeError: x\n    at run (/srv/run.js:1:1) \{\n  [cause]: {held}\n  {node_frame}\n}",
      "[TypeError: x] \{\n  [cause]: {held}\n  {node_frame}\n}",
      "[TypeError: x [1]\n\nURIError: [2]\nmore] \{\n  [cause]: {held}\n  {node_frame}\n}",
      "12:00:01 failed: [Wrapper: x] \{\n  code: 'W',\n  [cause]: {held}\n  {node_frame}\n}",
      "[TypeError] \{\n  [cause]: [URIError] \{\n    [cause]: {deeper}\n    {node_frame}\n  }\n}",
    ]
    :jvm => [
      "{heading}\n{jvm_frame}",
      "Exception in thread \"pool: 1\" {heading}\n{jvm_frame}",
      "12:00:01 Exception in thread \"the \"pay\" job\" {heading}\n{jvm_frame}",
      "Exception in thread \"a\" Exception in thread \"b\" {heading}\n{jvm_frame}",
      "Error: an ordinary line\nException in thread \"main\" {heading}\n{jvm_frame}",
      "Exception in thread \"main\" {heading}\nand a later line\n{jvm_frame}",
      "a.Wrapper\n\tat a.S.run(S.java:1)\nCaused by: {heading}\n{jvm_frame}",
      "a.WrapperException: x\nCaused by: {heading}\n{jvm_frame}",
      "a.Wrapper: x\nand a later line\nCaused by: a.Middle\nCaused by: {heading}\n{jvm_frame}",
      "a.Wrapper\n\tSuppressed: a.Close\n\t\tat a.S.f(S.java:1)\nCaused by: {heading}\n{jvm_frame}",
      "{heading}\nWrapped by: a.WrapperException\n{jvm_frame}",
    ]
    :python => [
      "{python_frames}{heading}",
      "{python_frames}{heading}\n{cause_link}{python_frames}KeyError",
      "{heading}\n{cause_link}{python_frames}KeyError",
    ]
  }
}

// Writes a message that has neither of the two kinds of word that may still count.
pub fn harmless_message(root: Word, parts: [Part]) -> Text {
  var kept = List<Part>()
  for part in parts.filter(part => not part.word.has_suffix) {
    is_alone = part.has_colon and (kept.last()?.has_colon else true)
    if root == :error and is_alone { kept.push(Part { word: :prose, has_colon: false }) }
    kept.push(part)
  }

  line_of(kept)
}

pub type Holding = cause | property | item

// A Node trace that holds an error with this heading, which has a code and a cause of its own.
pub fn holding(place: Holding, heading: Str, has_stack: Bool) -> Text {
  error = (if has_stack { "{heading}\n{node_frame}" } else { "[{heading}]" })
    + " \{\n  code: 'C',\n  [cause]: [URIError: deep]\n}"
  property = match place {
    :cause => "[cause]: {error}"
    :property => "parent: {error}"
    :item => "[errors]: [\n  {error.replace("\n", "\n  ")}\n]"
  }

  "TypeError: x\n    at run (/srv/run.js:1:1) \{\n  {property.replace("\n", "\n  ")}\n}\n"
}
