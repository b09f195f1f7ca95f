// Runs the real main on a simulated machine. The tests here are of its input, its exit codes and
// the options on frames. Those in command/ use these helpers, and have a file for each other
// subject.
import tasks
import server/scenarios { CommandResult, run_command, start_command }
import ./samples { folded_retry_log, retry_log }

// The machine has one file, which is named "in".
pub fn with_file(contents: Str, scene: fn()) {
  scenarios.run(main, autostart: false, files: [("in", contents)], scene)
}

pub fn with_tool(scene: fn()) { with_file(retry_log, scene) }

// Types each text, and waits after it.
pub fn type_slowly(process: scenarios.HostProcess, texts: [Str], gap: Duration) {
  for text in texts {
    process.type_text(text)
    _ = tasks.sleep(gap)
  }
}

// Types a record every half second, so that there's never a silence.
pub fn keep_logging(process: scenarios.HostProcess, records: Int) {
  for number in 0..records {
    process.type_text("INFO record {number}\n")
    _ = tasks.sleep(500ms)
  }
}

// A simulated write takes up to 2 ms, whatever its size.
pub fn time_to_write(size: Int) -> Duration { 2ms * (size / block_bytes) }

test "the command reads a file or standard input" with scenarios {
  with_tool(() => {
    expect run_command("in") == CommandResult { stdout: folded_retry_log }
    expect run_command("", input: retry_log) == CommandResult { stdout: folded_retry_log }
    expect run_command("-", input: retry_log) == CommandResult { stdout: folded_retry_log }
    expect run_command("") == CommandResult {}
  })
}

test "a missing file or a wrong option exits with 2" with scenarios {
  with_tool(() => {
    expect run_command("x")
      == CommandResult { exit_code: 2, stderr: "tracefold: \"x\": no such file or folder\n" }
    expect run_command("--fast").exit_code == 2
    expect run_command("--help").stdout.contains("usage")
  })
}

test "a reader that goes away ends the tool with 141" with scenarios {
  with_tool(() => {
    process = start_command("in")
    process.close_output()
    expect process.wait_for_exit(1m) == 141
  })
}

test "options widen what counts as the same failure, but never to another type" with scenarios {
  called = "a.X\n\tat a.S.f(S.java:1)\n\tat b.T.g(T.java:"
  input = "{called}1)\n{called}2)\n{called.replace("a.X", "a.Y")}2)\n"
  with_tool(() => {
    expect run_command("", input: input).stdout.count("seen 2 times") == 0
    for arguments in ["--ignore-lines", "--app a.S", "--library x --library T.java"] {
      expect run_command(arguments, input: input).stdout
        .contains("seen 2 times] a.X\n[trace #2]\na.Y")
    }
  })
}

test "another thread's line isn't taken for a traceback's exception" with scenarios {
  input = """
    Traceback (most recent call last):
      File "a.py", line 1, in f
    \{"level": "info", "order": 17}
    KeyError: x
    Traceback (most recent call last):
      File "a.py", line 1, in f
    \{"level": "info", "order": 18}
    OSError: x

    """
  summary = "0 traces: 0 in full, 0 references\n"
  with_tool(() => {
    result = run_command("--summary", input: input)
    expect result == CommandResult { stdout: input, stderr: summary }
  })
}

test "only a name is a traceback's exception, even a local class's" with scenarios {
  input = """
    Traceback (most recent call last):
      File "a.py", line 1, in f
    order_17=paid
    KeyError: x
    Traceback (most recent call last):
      File "a.py", line 1, in f
    order_17=paid
    OSError: x
    12:00:01 INFO next
    Traceback (most recent call last):
      File "a.py", line 1, in f
    f.<locals>.Declined: order 17
    Traceback (most recent call last):
      File "a.py", line 1, in f
    f.<locals>.Declined: order 18

    """
  output = """
    Traceback (most recent call last):
      File "a.py", line 1, in f
    order_17=paid
    KeyError: x
    Traceback (most recent call last):
      File "a.py", line 1, in f
    order_17=paid
    OSError: x
    12:00:01 INFO next
    [trace #1]
    Traceback (most recent call last):
      File "a.py", line 1, in f
    f.<locals>.Declined: order 17
    [trace #1, seen 2 times] f.<locals>.Declined: order 18

    """
  summary = "2 traces: 1 in full, 1 reference\n       2  #1 f.<locals>.Declined\n"
  with_tool(() => {
    result = run_command("--summary", input: input)
    expect result == CommandResult { stdout: output, stderr: summary }
  })
}

test "a thread dump comes out unchanged, and the traces around it fold" with scenarios {
  input = """
    java.io.IOException: disk 1
    \tat D.work(D.java:2)
    Full thread dump OpenJDK 64-Bit Server VM (17.0.9+9 mixed mode):

    "a" #12 prio=5 runnable
       java.lang.Thread.State: RUNNABLE
    \tat D.work(D.java:2)
    \t- locked <0x01> (a java.lang.Object)
    \tat D.run(D.java:7)

    "b" #13 prio=5 waiting for monitor entry
       java.lang.Thread.State: BLOCKED (on object monitor)
    \tat D.work(D.java:2)
    \t- waiting to lock <0x01> (a java.lang.Object)
    \tat D.run(D.java:7)

    java.io.IOException: disk 2
    \tat D.work(D.java:2)

    """
  output = """
    [trace #1]
    java.io.IOException: disk 1
    \tat D.work(D.java:2)
    Full thread dump OpenJDK 64-Bit Server VM (17.0.9+9 mixed mode):

    "a" #12 prio=5 runnable
       java.lang.Thread.State: RUNNABLE
    \tat D.work(D.java:2)
    \t- locked <0x01> (a java.lang.Object)
    \tat D.run(D.java:7)

    "b" #13 prio=5 waiting for monitor entry
       java.lang.Thread.State: BLOCKED (on object monitor)
    \tat D.work(D.java:2)
    \t- waiting to lock <0x01> (a java.lang.Object)
    \tat D.run(D.java:7)

    [trace #1, seen 2 times] java.io.IOException: disk 2

    """
  summary = "2 traces: 1 in full, 1 reference\n       2  #1 java.io.IOException\n"
  with_tool(() => {
    result = run_command("--summary", input: input)
    expect result == CommandResult { stdout: output, stderr: summary }
  })
}

test "so do Rust's backtraces" with scenarios {
  input = """
    TypeError: order 17
        at f (/a.js:1:1)
    Error: no such order

    Stack backtrace:
       0: m::report
                 at ./m.rs:2:68
       1: m::load
                 at ./m.rs:3:12
    Error: card declined

    Stack backtrace:
       0: m::report
                 at ./m.rs:2:68
       1: m::pay
                 at ./m.rs:3:12
    TypeError: order 18
        at f (/a.js:1:1)

    """
  output = """
    [trace #1]
    TypeError: order 17
        at f (/a.js:1:1)
    Error: no such order

    Stack backtrace:
       0: m::report
                 at ./m.rs:2:68
       1: m::load
                 at ./m.rs:3:12
    Error: card declined

    Stack backtrace:
       0: m::report
                 at ./m.rs:2:68
       1: m::pay
                 at ./m.rs:3:12
    [trace #1, seen 2 times] TypeError: order 18

    """
  summary = "2 traces: 1 in full, 1 reference\n       2  #1 TypeError\n"
  with_tool(() => {
    result = run_command("--summary", input: input)
    expect result == CommandResult { stdout: output, stderr: summary }
  })
}

test "a Node error's name may have several words" with scenarios {
  input = """
    Payment Required: order 17
        at f (/a.js:1:1)
    Login Required: order 18
        at f (/a.js:1:1)
    12:00:01 ERROR Payment Required: order 19
        at f (/a.js:1:1)
    Error: retry failed
        at g (/a.js:5:1) \{
      [cause]: Login Required: order 20
          at f (/a.js:1:1)
    }

    """
  output = """
    [trace #1]
    Payment Required: order 17
        at f (/a.js:1:1)
    [trace #2]
    Login Required: order 18
        at f (/a.js:1:1)
    [trace #1, seen 2 times] 12:00:01 ERROR Payment Required: order 19
    [trace #2, seen 2 times] Error: retry failed; caused by Login Required: order 20

    """
  summary = "4 traces: 2 in full, 2 references\n       2  #1 Payment Required\n       2  #2 Login Required\n"
  with_tool(() => {
    result = run_command("--summary", input: input)
    expect result == CommandResult { stdout: output, stderr: summary }
  })
}

test "bad XML is one failure, whatever follows its type's semicolon" with scenarios {
  input = """
    org.xml.sax.SAXParseException; lineNumber: 1; columnNumber: 1; Content is not allowed in prolog.
    \tat X.parse(X.java:5)
    \tat X.main(X.java:9)
    org.xml.sax.SAXParseException; lineNumber: 3; columnNumber: 9; Premature end of file.
    \tat X.parse(X.java:5)
    \tat X.main(X.java:9)
    java.lang.RuntimeException: bad order
    \tat X.main(X.java:9)
    Caused by: org.xml.sax.SAXParseException; systemId: file:///a.xml; lineNumber: 2; columnNumber: 4; Premature end of file.
    \tat X.parse(X.java:5)
    \t... 1 more

    """
  output = """
    [trace #1]
    org.xml.sax.SAXParseException; lineNumber: 1; columnNumber: 1; Content is not allowed in prolog.
    \tat X.parse(X.java:5)
    \tat X.main(X.java:9)
    [trace #1, seen 2 times] org.xml.sax.SAXParseException; lineNumber: 3; columnNumber: 9; Premature end of file.
    [trace #1, seen 3 times] java.lang.RuntimeException: bad order; caused by org.xml.sax.SAXParseException; systemId: file:///a.xml; lineNumber: 2; columnNumber: 4; Premature end of file.

    """
  summary = "3 traces: 1 in full, 2 references\n       3  #1 org.xml.sax.SAXParseException\n"
  with_tool(() => {
    result = run_command("--summary", input: input)
    expect result == CommandResult { stdout: output, stderr: summary }
  })
}
