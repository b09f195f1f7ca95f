import ./reading

const log = """
  started
  a.Timeout: 5s
  \tat a.S.load(S.java:7)
  a.Refused
  \tat a.S.load(S.java:7)
  a.Timeout: 9s
  \tat a.S.load(S.java:7)
  """

test "only a trace that's been seen gets a reference" {
  var folder = Folder.new(Rules {}), verdicts = List<Verdict>()
  lines = log.bytes.split_inclusive('\n')
  for piece in reading.split(lines, true) { verdicts.push(folder.judge(piece)) }
  expect verdicts == [:ordinary, :full(1), :full(2), :reference(Tally { label: 1, count: 2 })]
}

fn search_log(text: Str) -> (List<Verdict>, Totals) {
  var folder = Folder.new(Rules {}, Search.of([copy text.bytes])), verdicts = List<Verdict>()
  lines = log.bytes.split_inclusive('\n')
  for piece in reading.split(lines, true) { verdicts.push(folder.judge(piece)) }
  (verdicts, folder.totals)
}

test "a hidden trace takes its label, and a failure is printed in full when it's first shown" {
  expect search_log("Refused")
    == ([:hidden_line, :hidden_trace(1), :full(2), :hidden_trace(1)], Totals { full: 1, hidden: 2 })
  expect search_log("9s")
    == ([:hidden_line, :hidden_trace(1), :hidden_trace(2), :full(1)], Totals { full: 1, hidden: 2 })
  expect search_log("start")
    == ([:ordinary, :hidden_trace(1), :hidden_trace(2), :hidden_trace(1)], Totals { hidden: 3 })
}

test "a trace waits for the line that ends it" {
  lines = log.bytes.split_inclusive('\n')
  expect reading.split(lines, false).map(piece => piece.lines.size) == [1, 2, 2]
}
