// Builds logs from events whose failures are known, and works out the output from the spec's words.
import ./filter { Filter }
import ./identity { Rules }

type Runtime = jvm | python | node

table Root | text: Str {
  timeout  | "TimeoutError"
  refused  | "Refused"
}

type Site = load | save

// What makes a failure the one that it is.
data Failure { runtime: Runtime, root: Root, site: Site }

// What may differ between its traces.
data Looks { order: u8, is_wrapped: Bool, has_library_frame: Bool, is_recursive: Bool }

table Ordinary | text: Str {
  record       | "2027-01-06 12:00:00 INFO started"
  mention      | "ERROR failed with java.io.IOException: closed"
  frameless    | "TypeError: x"
  plain        | "retrying"
  labeled      | "Note: slow"
  indented     | "    at the till"
  brace        | "}"
  blank        | ""
}

type Event = ordinary(Ordinary) | trace(Failure, Looks)

fn frame(runtime: Runtime, function: Str, is_library: Bool = false) -> Text {
  folder = if is_library { "site-packages/node_modules" } else { "shop" }
  match runtime {
    :jvm => "\tat {if is_library { "java" } else { "shop" }}.S.{function}(S.java:1)"
    :python => "  File \"{folder}/s.py\", line 1, in {function}\n    call()"
    :node => "    at {function} ({folder}/s.js:1:1)"
  }
}

fn root_heading(failure: Failure, looks: Looks) -> Text {
  "{if failure.runtime == :jvm { "shop." } else { "" }}{failure.root.text}: order {looks.order}"
}

const wrapper = "shop.WrapperError: failed"

fn trace_text(failure: Failure, looks: Looks) -> Text {
  runtime = failure.runtime
  var frames = [frame(runtime, failure.site.name)].list()
  if looks.is_recursive { frames.push(frames[0]) }
  if looks.has_library_frame { frames.push(frame(runtime, "dispatch", is_library: true)) }
  if runtime == :python { frames.reverse() }

  stack = frames.join("\n")
  heading = root_heading(failure, looks)
  outer = frame(runtime, "wrap")
  title = "Traceback (most recent call last):"
  match (runtime, looks.is_wrapped) {
    (:jvm | :node, false) => "{heading}\n{stack}\n"
    (:python, false) => "{title}\n{stack}\n{heading}\n"
    (:jvm, true) => "{wrapper}\n{outer}\nCaused by: {heading}\n{stack}\n"
    (:node, true) => "{wrapper}\n{outer} \{\n  [cause]: {heading}\n  {frames.join("\n  ")}\n}\n"
    (:python, true) => "{title}\n{stack}\n{heading}\n\n"
      + "The above exception was the direct cause of the following exception:\n\n"
      + "{title}\n{outer}\n{wrapper}\n"
  }
}

// A line that names an exception, followed by "Refused: …" and Node's frames, is byte for byte a
// trace with a longer message. Returns the ordinary lines that are read that way.
fn taken_as_message(above: [Ordinary], failure: Failure, looks: Looks) -> [Ordinary] {
  from above

  if failure.runtime != :node or failure.root != :refused or looks.is_wrapped { return [] }
  start = above.find_last_where(line => line is :record | :mention | :frameless) else return []
  if above[start] == :record { [] } else { above[start..] }
}

fn text_of(lines: [Ordinary]) -> Text { lines.map(line => "{line.text}\n").join("") }

fn log_and_output(events: [Event]) -> (Text, Text) {
  var log = "", output = "", above = List<Ordinary>()
  var seen = List<(Failure, Text)>(), labels = List<(Failure, Text)>()
  for event in events {
    match event {
      :ordinary(line) => above.push(line)
      :trace(failure, looks) => {
        message = taken_as_message(above, failure, looks)
        log.add(text_of(above) + trace_text(failure, looks))
        output.add(text_of(above[..above.size - message.size]))

        key = (failure, text_of(message.first_items(1)))
        seen.push(key)
        if labels.find(key) is some(at) {
          output.add("[trace #{at + 1}, seen {seen.count(other => other == key)} times] ")
          if looks.is_wrapped { output.add("{wrapper}; caused by ") }
          for line in message {
            if line != :blank { output.add("{line.text.trim()}\\n") }
          }

          output.add("{root_heading(failure, looks)}\n")
        } else {
          labels.push(key)
          output.add("[trace #{labels.size}]\n{text_of(message)}{trace_text(failure, looks)}")
        }

        above.clear()
      }
    }
  }

  (log + text_of(above), output + text_of(above))
}

fn fold(log: [u8], chunk_size: Int) -> List<u8> {
  var filter = Filter.new(Rules {}), out = List<u8>()
  for chunk in log.chunks(chunk_size) { out.append(filter.feed(chunk)) }
  out + filter.finish()
}

test "the output matches the model's, however the log arrives" (events: List<Event>, size: u8) {
  (log, output) = log_and_output(events)
  expect fold(log, Int(size) + 1).utf8_lossy() == output
}

test "every pair of traces matches the model, with any line between them" {
  one = Failure { runtime: each(Runtime.all), root: :timeout, site: :load }
  other = Failure { runtime: each(Runtime.all), root: each(Root.all), site: each(Site.all) }
  looks = Looks {
    order: 1,
    is_wrapped: each(false, true),
    has_library_frame: false,
    is_recursive: false,
  }

  changed = Looks {
    order: 2,
    is_wrapped: each(false, true),
    has_library_frame: true,
    is_recursive: true,
  }

  between: Event = :ordinary(each(Ordinary.all))
  (log, output) = log_and_output([:trace(one, looks), between, :trace(other, changed)])
  expect fold(log, log.size).utf8_lossy() == output
}
