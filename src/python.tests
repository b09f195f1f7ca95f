import ./outlines { outline }
import ./samples { cause_link, python_frames }

test "a chain is turned around, and the root gets its catcher's callers" {
  expect outline("""
    ERROR:root:Traceback (most recent call last):
      File "shop.py", line 5, in load
        query()
        ^^^^^^^
      File "/venv/site-packages/db.py", line 3, in query
      [Previous line repeated 9 more times]
    socket.timeout: timed out
    DETAIL: row 0


    The above exception was the direct cause of the following exception:

    Traceback (most recent call last):
      File "shop.py", line 25, in <module>
        load()
      File "shop.py", line 6, in load
        raise RuntimeError("order") from e
    RuntimeError: order
    a second line

    done
    """)
    == "RuntimeError(load:6, <module>:25) < socket.timeout(query:3 library, load:5, +1), then 3"
}

const raised = "{python_frames}KeyError\n"

test "a cause that was never raised is still the root" {
  expect outline("NotFound: x\n{cause_link}{raised}") == "KeyError(f:1) < NotFound()"
  expect outline("{raised}{cause_link}OSError: x\n{cause_link}{raised}")
    == "KeyError(f:1) < OSError() < KeyError(f:1)"
  expect outline("{raised}ValueError: x\n{cause_link}{raised}") == "KeyError(f:1), then 7"
}

test "a line above a traceback isn't its cause" {
  expect outline("failed: OSError: x\n{raised.replace("KeyError", "timeout")}{cause_link}{raised}")
    == "no trace"
}

test "a syntax error's place is a frame" {
  expect outline("""
    Traceback (most recent call last):
      File "f.py", line 1
        x = = 1
            ^
    SyntaxError: invalid syntax
    """)
    == "SyntaxError(:1)"
}

test "a traceback that was cut off isn't a trace" {
  expect outline(python_frames + each("", "INFO: next", "server has started", raised)) == "no trace"
  expect outline("ValueError: x\n{cause_link}") == "no trace"
  expect outline(raised + cause_link + python_frames) == "KeyError(f:1), then 4"
}

const group = """
    + Exception Group Traceback (most recent call last):
    |   File "shop.py", line 21, in run
    |     wait
    | ExceptionGroup: two (2 sub-exceptions)
    +-+---------------- 1 ----------------
      | Traceback (most recent call last):
      |   File "shop.py", line 3, in query
      | TimeoutError: 5s
      | DETAIL: row 0
      |
      | The above exception was the direct cause of the following exception:
      |
      | Traceback (most recent call last):
      |   File "shop.py", line 6, in load
      | RuntimeError: order
      +---------------- 2 ----------------
      | ExceptionGroup: inner (1 sub-exception)
      +-+---------------- 1 ----------------
        | TypeError: a
        +------------------------------------

  """

test "a group's members are read, wherever it is in the chain" {
  members = "member TimeoutError(query:3) member RuntimeError(load:6) member ExceptionGroup() member TypeError()"
  expect outline(group) == "ExceptionGroup(run:21) {members}"
  expect outline("{group}      | a table |\n") == "ExceptionGroup(run:21) {members}, then 1"
  expect outline(group + cause_link + raised) == "KeyError(f:1) < ExceptionGroup(run:21) {members}"
  expect outline(raised + cause_link + group) == "ExceptionGroup(run:21) < KeyError(f:1) {members}"
}

test "a library's frames are known by its folder" {
  folder = each(
    "/usr/lib/python3.12",
    "/usr/lib64/python3.9",
    "/x/dist-packages",
    "C:\\Py\\Lib\\x",
    "<frozen os>",
  )
  expect outline(raised.replace("a.py", "{folder}/a.py")) == "KeyError(f:1 library)"
}

test "a member's frames are turned around, so that the innermost is first" {
  inner = "|   File \"shop.py\", line 3, in query\n"
  expect outline(group.replace(inner, "|   File \"shop.py\", line 2, in load\n    {inner}"))
    .contains("member TimeoutError(query:3, load:2)")
}

test "a group goes on after one inside it has closed" {
  closed = group.trim_end()
  linked = "    |\n    | {cause_link.trim()}\n    |"
  between = each("    +---------------- 3 ----------------", linked)
  expect outline("{closed}\n{between}\n    | OSError: b\n    +------------------------------------")
    .ends_with("member TypeError() member OSError()")
}

test "a group that was never raised is still the root" {
  untitled = group.lines()[3..].join("\n")
  expect outline("{untitled}\n{cause_link}{raised}")
    .starts_with("KeyError(f:1) < ExceptionGroup() member")
}

test "a group goes on past a message that Python 3.11 lets out of its box" {
  expect outline(group.replace("    | DETAIL", "DETAIL")) == outline(group)
}

type Message = one_line | boxed | let_out
data Boxed { was_raised: Bool, message: Message }

fn boxed_text(exception: Boxed, margin: Str, title_line: Str, name: Str, ending: Str) -> Text {
  traceback = "{title_line}\n{margin}|   File \"a.py\", line 1, in f\n"
  later = match exception.message {
    :one_line => ""
    :boxed => "\n{margin}|\n{margin}| Detail: y"
    :let_out => "\n\n  field\nDetail: y"
  }

  "{if exception.was_raised { traceback } else { "" }}{margin}| {name}: x{later}{ending}\n"
}

test "a group is read whole, however it and its members are printed" (
  was_raised: Bool,
  first: Boxed,
  others: List<Boxed>,
) {
  whole = Boxed { was_raised, message: :one_line }
  var text = boxed_text(whole, "  ", "  {group_title}", "ExceptionGroup", " (2 sub-exceptions)")
  var members = ""
  for at, member in [first].list() + others {
    text.add("{if at == 0 { "  +-" } else { "    " }}+---------------- {at + 1} ----------------\n")
    text.add(boxed_text(member, "    ", "    | {title}", "OSError", ""))
    members.add(" member OSError({if member.was_raised { "f:1" } else { "" }})")
  }

  text.add("    +------------------------------------\n")
  found = "ExceptionGroup({if was_raised { "f:1" } else { "" }})"
  expect outline(text + cause_link + raised) == "KeyError(f:1) < {found}{members}"
  expect outline(raised + cause_link + text + cause_link + raised)
    == "KeyError(f:1) < {found} < KeyError(f:1){members}"
  expect outline(raised + text + cause_link + raised).starts_with("KeyError(f:1), then ")
}

// What a line's text up to its colon may be made of, and whether a name can have that in it.
table Part  | text: Str     | is_in_names: Bool {
  word      | "Declined"    | true
  digit     | "7"           | true
  local     | "f.<locals>." | true
  script    | "my-app_v"    | true
  accented  | "Défaut"      | true
  combining | "e\u{301}"    | true
  cyrillic  | "Ошибка"      | true
  han       | "订单"        | true
  hindi     | "त्रुटि"        | true
  json      | "\{\"level\"" | false
  logfmt    | "order=paid"  | false
  bracketed | "[worker]"    | false
  path      | "/orders/"    | false
  sentence  | "all done"    | false
  color     | "\u{1b}[32m"  | false
  check     | "✓"           | false
  ellipsis  | "…"           | false
  quoted    | "«ok»"        | false
  wide      | "完成，"      | false
  no_break  | "a\u{a0}b"    | false
  emoji     | "🚀"          | false
}

fn expect_exception_only_if(is_name: Bool, text: Str) {
  for line in ["{text}\n", "{text}: order=17\n"] {
    expect outline(python_frames + line) == if is_name { "{text}(f:1)" } else { "no trace" }
    expect outline(raised + cause_link + python_frames + line)
      == if is_name { "{text}(f:1) < KeyError(f:1)" } else { "KeyError(f:1), then 5" }
    expect outline(raised + cause_link + line + cause_link + raised).contains("{text}()") == is_name
  }
}

test "a line is an exception exactly if its text up to any colon is a name" (parts: List<Part>) {
  text = "x" + parts.map(part => part.text).join("")
  expect_exception_only_if(parts.all(part => part.is_in_names), text)
}

test "a name has letters, digits and five marks, and nothing else of ASCII" {
  byte = u8(each(0..128))
  if byte == '\n' { return }
  is_name = byte.is_letter() or byte.is_digit() or "_.-<>".has(byte)
  expect_exception_only_if(is_name, "Bad{Char(byte)}Order")
}

test "a name in Latin-1 is still a name" {
  expect parse_type(concat(["D", [0xe9], "faut: x"])) == concat(["D", [0xe9], "faut"])
}
