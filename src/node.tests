import ./outlines { outline }

test "frames come in several forms" {
  expect outline("""
    request failed: TypeError: x
        at async Layer.handle [as run] (/app/node_modules/express/layer.js:95:5)
        at new Order (file:///app/(shop)/order.js:3:9)
        at Array.map (<anonymous>)
        at async Promise.all (index 2)
        at async /app/main.js:10:70
        at node:internal/main/run_main_module:36:49
        at the next line
    """)
    == "TypeError(handle:95:5 library, Order:3:9, map: glue, all: glue, :10:70, :36:49 library), then 1"
}

test "causes are followed through the properties, to the closing brace" {
  expect outline("""
    Error: order
        at load (/a.js:4:54)
        ... 6 lines matching cause stack trace ...
        at main (/a.js:9:1) \{
      headers: \{
        Accept: 'text/plain',
        cause: 'none',
        Note: 'TypeError: quoted'
      },
      [cause]: NotFound [Error]: timeout

      Hint: row 0
          at query (/a.js:3:30) \{
        code: 'X',
        cause: [Error: ENOENT: no such file] \{
          errno: -2
        }
      }
    }
      indented, but ordinary
    """)
    == "Error(load:4:54, main:9:1) < NotFound [Error] [X](query:3:30) < Error(), then 1"
}

test "errors in other properties are members, and so are their causes" {
  expect outline("""
    AggregateError: all
        at f (/a.js:1:1) \{
      [cause]: [TypeError],
      parent: SyntaxError: p
          at g (/a.js:2:1) \{
        [cause]: [URIError: deep]
      },
      [errors]: [
        RangeError: a
            at h (/a.js:3:1),
        NotFound: b
            at i (/a.js:4:1)
      ]
    }
    """)
    == "AggregateError(f:1:1) < TypeError() member SyntaxError(g:2:1) member URIError() member RangeError(h:3:1) member NotFound(i:4:1)"
}

test "an error's own code is part of its type" {
  expect outline(
    "Error: x\n    at f (/a.js:1:1) \{\n  code: 'ENOENT',\n  reply: \{\n    code: 'r1'\n  }\n}"
  ) == "Error [ENOENT](f:1:1)"
  expect outline("Error [E_X]: x\n    at f (/a.js:1:1) \{\n  code: 'E_X'\n}")
    == "Error [E_X](f:1:1)"
}

test "a cause that isn't an error isn't the root" {
  cause = each(
    "'TypeError: x'",
    "undefined",
    "/a: b/",
    "reply \{ code: 1 }",
    "[ a: 1 ]",
    "\{ Code: 1 }",
    "[Circular *1]",
  )
  expect outline("Error: s\n    at f (/a.js:1:1) \{\n  [cause]: {cause}\n}") == "Error(f:1:1)"
}

test "properties that were cut off end at the next ordinary line" {
  expect outline("Error: s\n    at f (/a.js:1:1) \{\n  code: 1,\nstarted\n}")
    == "Error [1](f:1:1), then 2"
}

test "the frames of older versions of Node aren't the application's" {
  expect outline("Error\n    at load (internal/modules/loader.js:1:2)\n    at Array.map (native)")
    == "Error(load:1:2 library, map: glue)"
}

test "a cause that's part of a circle is still the root" {
  expect outline("Error\n    at f (/a.js:1:1) \{\n  [cause]: <ref *1> TypeError: x\n}")
    == "Error(f:1:1) < TypeError()"
}

test "an error that's indented, as in a list, has its causes and ends at its own brace" {
  expect outline(
    "  Error: x\n      at f (/a.js:1:1) \{\n    [cause]: [TypeError: y]\n  },\n  'next'\n]"
  ) == "Error(f:1:1) < TypeError(), then 2"
}

test "a member's cause isn't the root, even as deep as the root's own would be" {
  expect outline("""
    Error: x
        at f (/a.js:1:1) \{
      [cause]: [TypeError: y],
      parent: [SyntaxError: p] \{
        [cause]: [URIError: deep]
      }
    }
    """)
    == "Error(f:1:1) < TypeError() member SyntaxError() member URIError()"
}

test "a cause whose type is in lower case is still the root" {
  // Node's Postgres client calls its own "error".
  name = each("error", "abortError")
  expect outline(
    "Error: x\n    at f (/a.js:1:1) \{\n  [cause]: {name}: y\n      at g (/a.js:2:1) \{\n    code: 'C'\n  }\n}"
  ) == "Error(f:1:1) < {name} [C](g:2:1)"
}

test "a first error without a stack still has its cause and its members" {
  expect outline("[TypeError: x] \{\n  [cause]: NotFound: y\n      at f (/a.js:1:1)\n}")
    == "TypeError() < NotFound(f:1:1)"
  expect outline("""
    failed: [AggregateError: All promises were rejected] \{
      [errors]: [
        TypeError: a
            at f (/a.js:1:1),
        URIError: b
            at g (/a.js:2:1)
      ]
    }
    """)
    == "AggregateError() member TypeError(f:1:1) member URIError(g:2:1)"
}

test "an error without a stack is only a trace if one in its braces has frames" {
  stackless = "[Error: no such file] \{\n  errno: -2\n}\n"
  expect outline(stackless + each("", "TypeError: x\n    at f (/a.js:1:1)")) == "no trace"
  expect outline("Error: can't read {stackless}    at f (/a.js:1:1)") == "Error(f:1:1)"
}

test "a trace goes on past WebAssembly's frames, and past where its error was emitted" {
  expect outline("""
    Error: x
        at f (/a.js:1:1)
        at wasm://wasm/22cad77e:wasm-function[1]:0x27
        at g (/a.js:2:1) \{
      [cause]: [TypeError: y]
    }
    """)
    == "Error(f:1:1, : library, g:2:1) < TypeError()"
  expect outline("""
    Error: listen EADDRINUSE: address already in use
        at Server.listen (node:net:2120:5)
    Emitted 'error' event on Server instance at:
        at emitErrorNT (node:net:1977:8) \{
      code: 'EADDRINUSE'
    }
    """)
    == "Error [EADDRINUSE](listen:2120:5 library)"
}

// The lines that Node may print below an error's first frame.
table StackLine | text: Str {
  named         | "    at Shop.load [as run] (/a.js:1:1)"
  unnamed       | "    at async file:///a.mjs:1:1"
  on_windows    | "    at C:\\Program Files (x86)\\a.js:1:1"
  builtin       | "    at new Promise (<anonymous>)"
  awaited       | "    at async Promise.all (index 0)"
  evaluated     | "    at eval (eval at load (/a.js:1:1), <anonymous>:1:7)"
  wasm          | "    at wasm://wasm/22cad77e:wasm-function[1]:0x27"
  named_wasm    | "    at db.query (wasm://wasm/db-22cad77e:wasm-function[12]:0x1f3)"
  gap           | "    ... 6 lines matching cause stack trace ..."
}

test "whatever its stack has, an error's code and cause are read" (
  stack: List<StackLine>,
  emitter: List<StackLine>?,
) {
  var lines = ["Error: x", "    at f (/a.js:1:1)"].list() + stack.map(line => line.text)
  if emitter is some(frames) {
    lines.push(each("Emitted 'error' event at:", "Emitted 'error' event on Socket instance at:"))
    lines.append(frames.map(line => line.text))
    lines.push("    at emit (/a.js:9:1)")
  }

  found = outline("{lines.join("\n")} \{\n  code: 'C',\n  [cause]: [TypeError: y]\n}")
  expect found.starts_with("Error [C](f:1:1") and found.ends_with(") < TypeError()")
  expect not found.contains("emit")
}

test "an error that a cause's message mentions doesn't take its frames or its code" {
  expect outline("""
    Error: x
        at f (/a.js:1:1) \{
      [cause]: Error: Command failed
      TypeError: y
          at g (/a.js:2:1) \{
        code: 'EACCES'
      }
    }
    """)
    == "Error(f:1:1) < Error [EACCES](g:2:1)"
}

test "a member has its code, and so has a cause that fits on one line" {
  expect outline("Error\n    at f (/a.js:1:1) \{\n  [cause]: [Error: x] \{ code: 'ENOENT' }\n}")
    == "Error(f:1:1) < Error [ENOENT]()"
  expect outline("""
    AggregateError
        at f (/a.js:1:1) \{
      [errors]: [
        Error: x
            at g (/a.js:2:1) \{
          code: 'EACCES'
        }
      ]
    }
    """)
    == "AggregateError(f:1:1) member Error [EACCES](g:2:1)"
}

type Code = named(u8) | whole(i32) | quoted(i32) | fraction(i32) | list(i32) | undefined

// How Node prints a code, and what that adds to its error's type.
fn printed_and_counted(code: Code) -> (Text, Text) {
  match code {
    :named(number) => ("'E{number}'", " [E{number}]")
    :whole(number) => ("{number}", " [{number}]")
    :quoted(number) => ("'{number}'", " [{number}]")
    :fraction(number) => ("{number}.5", "")
    :list(number) => ("[ {number} ]", "")
    :undefined => ("undefined", "")
  }
}

// An error, with its type and message, that may hold others.
data Drawn {
  code: Code?,
  has_message: Bool,
  has_stack: Bool,
  is_code_last: Bool,
  held: List<Drawn>,
}

// Writes it as Node does, with the errors that it holds under this key.
fn inspect(error: Drawn, key: Str) -> Text {
  heading = if error.has_message { "TypeError: x" } else { "TypeError" }
  base = if error.has_stack { "{heading}\n    at f (/a.js:1:1)" } else { "[{heading}]" }
  var properties = error.held.map(held => "{key}: {inspect(held, key)}")
  if error.code is some(code) {
    at = if error.is_code_last { properties.size } else { 0 }
    properties.insert(at, "code: {printed_and_counted(code).0}")
    properties.insert(0, "errno: -2")
  }

  if properties.is_empty() { return base }
  if not error.has_stack and error.held.is_empty() { return "{base} \{ {properties.join(", ")} }" }
  "{base} \{\n  {properties.join(",\n").replace("\n", "\n  ")}\n}"
}

fn outlines_in(error: Drawn) -> List<Text> {
  code = error.code.map(drawn => printed_and_counted(drawn).1) else ""
  ["TypeError{code}({if error.has_stack { "f:1:1" } else { "" }})"].list()
    + error.held.flat_map(held => outlines_in(held))
}

fn with_one_cause(error: Drawn) -> Drawn {
  Drawn { ..error, held: error.held.first_items(1).map(held => with_one_cause(held)) }
}

test "the root and each member have their own code, and no other's" (drawn: Drawn) {
  group = Drawn { ..drawn, has_stack: true }
  expect outline(inspect(group, "parent")) == outlines_in(group).join(" member ")

  // A wrapper's type has no say, so only the root's code matters.
  chain = with_one_cause(group)
  found = outline(inspect(chain, "[cause]"))
  expect found.count(" < ") == outlines_in(chain).size - 1
  expect found.ends_with(try outlines_in(chain).last())
}

test "a code in a heading's brackets is the same as one among the properties" (code: Code) {
  (printed, counted) = printed_and_counted(code)
  properties = each("", " \{\n  code: {printed}\n}")
  expect outline("Error{counted}: x\n    at f (/a.js:1:1){properties}") == "Error{counted}(f:1:1)"
}

test "a first error without a stack may have a message of several lines" {
  expect outline("[TypeError: x\nmore] \{\n  [cause]: NotFound: y\n      at f (/a.js:1:1)\n}")
    == "TypeError() < NotFound(f:1:1)"
}

test "a cause's name may start with a capital that isn't ASCII" {
  expect outline(
    "Error: x\n    at f (/a.js:1:1) \{\n  [cause]: Échec Total: y\n      at g (/a.js:2:1)\n}"
  ) == "Error(f:1:1) < Échec Total(g:2:1)"
}
