// Builds logs from events whose failures are known, and works out the output from the spec's words.
import ./helpers { fold, new_filter, run_filter, summary_of }
import ./printing
import ./samples { cause_link, python_title }
import ./search { Search }

type Runtime = jvm | python | node

table Root | text: Str {
  timeout  | "TimeoutError"
  refused  | "Refused"
}

type Site = load | save

// What makes a failure the one that it is.
data Failure { runtime: Runtime, root: Root, site: Site }

// What may differ between its traces.
data Looks { order: u8, is_wrapped: Bool, has_library_frame: Bool, is_recursive: Bool }

table Ordinary | text: Str {
  record       | "2027-01-06 12:00:00 INFO started"
  mention      | "ERROR failed with java.io.IOException: closed"
  frameless    | "TypeError: x"
  plain        | "retrying"
  labeled      | "Note: slow"
  indented     | "    at the till"
  brace        | "}"
  blank        | ""
}

type Event = ordinary(Ordinary) | trace(Failure, Looks)

fn frame(runtime: Runtime, function: Str, is_library: Bool = false) -> Text {
  folder = if is_library { "site-packages/node_modules" } else { "shop" }
  match runtime {
    :jvm => "\tat {if is_library { "java" } else { "shop" }}.S.{function}(S.java:1)"
    :python => "  File \"{folder}/s.py\", line 1, in {function}\n    call()"
    :node => "    at {function} ({folder}/s.js:1:1)"
  }
}

fn root_heading(failure: Failure, looks: Looks) -> Text {
  "{if failure.runtime == :jvm { "shop." } else { "" }}{failure.root.text}: order {looks.order}"
}

const wrapper = "shop.WrapperError: failed"

fn trace_text(failure: Failure, looks: Looks) -> Text {
  runtime = failure.runtime
  var frames = [frame(runtime, failure.site.name)].list()
  if looks.is_recursive { frames.push(frames[0]) }
  if looks.has_library_frame { frames.push(frame(runtime, "dispatch", is_library: true)) }
  if runtime == :python { frames.reverse() }

  stack = frames.join("\n")
  heading = root_heading(failure, looks)
  outer = frame(runtime, "wrap")
  match (runtime, looks.is_wrapped) {
    (:jvm | :node, false) => "{heading}\n{stack}\n"
    (:python, false) => "{python_title}\n{stack}\n{heading}\n"
    (:jvm, true) => "{wrapper}\n{outer}\nCaused by: {heading}\n{stack}\n"
    (:node, true) => "{wrapper}\n{outer} \{\n  [cause]: {heading}\n  {frames.join("\n  ")}\n}\n"
    (:python, true) =>
      "{python_title}\n{stack}\n{heading}\n{cause_link}{python_title}\n{outer}\n{wrapper}\n"
  }
}

// A line that names an exception, followed by "Refused: …" and Node's frames, is byte for byte a
// trace with a longer message. Returns the ordinary lines that are read that way.
fn taken_as_message(above: [Ordinary], failure: Failure, looks: Looks) -> [Ordinary] {
  from above

  if failure.runtime != :node or failure.root != :refused or looks.is_wrapped { return [] }
  start = above.find_last_where(line => line is :record | :mention | :frameless) else return []
  if above[start] == :record { [] } else { above[start..] }
}

// What a search looks for. Each is in some part of a log, but for those that only the output has.
table Wanted | text: Str {
  order      | "order 1"
  wrapper    | "Wrapper"
  library    | "dispatch"
  site       | "save"
  failed     | "failed"
  retrying   | "retrying"
  label      | "trace #"
  joiner     | "; caused by"
}

fn is_wanted(text: Str, wanted: [Wanted]) -> Bool {
  wanted.is_empty() or wanted.any(one => text.contains(one.text))
}

fn text_of(lines: [Ordinary], wanted: [Wanted] = []) -> Text {
  lines.map(line => "{line.text}\n").filter(line => is_wanted(line, wanted)).join("")
}

fn log_and_output(events: [Event], wanted: [Wanted] = []) -> (Text, Text) {
  var log = "", output = "", above = List<Ordinary>()
  var seen = List<(Failure, Text)>(), labels = List<(Failure, Text)>(), printed = Set<Int>()
  for event in events {
    match event {
      :ordinary(line) => above.push(line)
      :trace(failure, looks) => {
        message = taken_as_message(above, failure, looks)
        log.add(text_of(above) + trace_text(failure, looks))
        output.add(text_of(above[..above.size - message.size], wanted))

        key = (failure, text_of(message.first_items(1)))
        seen.push(key)
        labels.push_unique(key)
        label = (labels.find(key) else panic("it was just added")) + 1
        whole = text_of(message) + trace_text(failure, looks)
        if is_wanted(whole, wanted) and printed.has(label) {
          output.add("[trace #{label}, seen {seen.count(other => other == key)} times] ")
          if looks.is_wrapped { output.add("{wrapper}; caused by ") }
          for line in message {
            if line != :blank { output.add("{line.text.trim()}\\n") }
          }

          output.add("{root_heading(failure, looks)}\n")
        } else if is_wanted(whole, wanted) {
          printed.add(label)
          output.add("[trace #{label}]\n{whole}")
        }

        above.clear()
      }
    }
  }

  (log + text_of(above), output + text_of(above, wanted))
}

test "the output matches the model's, however the log arrives" (events: List<Event>, size: u8) {
  (log, output) = log_and_output(events)
  expect fold(log, Int(size) + 1) == output
}

test "a search's output matches the model's, and its summary counts what was printed" (
  events: List<Event>,
  first: Wanted,
  second: Wanted?,
  size: u8,
) {
  wanted = [first, second else first]
  (log, output) = log_and_output(events, wanted)
  var filter = new_filter(Search.of(wanted.map(one => copy one.text.bytes)))
  expect run_filter(edit filter, log, Int(size) + 1).utf8_lossy() == output

  traces = events.count(event => event is :trace(_, _))
  references = output.count(" times] ")
  full = output.count("[trace #") - references
  totals = "{traces.with_noun("trace", "traces")}: {full.with_commas()} in full, "
    + "{references.with_noun("reference", "references")}, "
    + "{(traces - full - references).with_commas()} hidden"

  summary = printing.summary(filter.folder)
  whole_summary = summary_of(log)
  expect summary.cut('\n') == (totals[..], whole_summary.cut('\n').1)
}

test "every pair of traces matches the model, with any line between them" {
  one = Failure { runtime: each(Runtime.all), root: :timeout, site: :load }
  other = Failure { runtime: each(Runtime.all), root: each(Root.all), site: each(Site.all) }
  looks = Looks {
    order: 1,
    is_wrapped: each(false, true),
    has_library_frame: false,
    is_recursive: false,
  }

  changed = Looks {
    order: 2,
    is_wrapped: each(false, true),
    has_library_frame: true,
    is_recursive: true,
  }

  between: Event = :ordinary(each(Ordinary.all))
  (log, output) = log_and_output([:trace(one, looks), between, :trace(other, changed)])
  expect fold(log) == output
}
