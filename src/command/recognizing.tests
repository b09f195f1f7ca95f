// What the command takes for a trace and for its type, on logs as users have them.
import server/scenarios { CommandResult, run_command }
import ../main { with_tool }

test "another thread's line isn't taken for a traceback's exception" with scenarios {
  input = """
    Traceback (most recent call last):
      File "a.py", line 1, in f
    \{"level": "info", "order": 17}
    KeyError: x
    Traceback (most recent call last):
      File "a.py", line 1, in f
    \{"level": "info", "order": 18}
    OSError: x

    """
  summary = "0 traces: 0 in full, 0 references\n"
  with_tool(() => {
    result = run_command("--summary", input: input)
    expect result == CommandResult { stdout: input, stderr: summary }
  })
}

test "only a name is a traceback's exception, even a local class's" with scenarios {
  input = """
    Traceback (most recent call last):
      File "a.py", line 1, in f
    order_17=paid
    KeyError: x
    Traceback (most recent call last):
      File "a.py", line 1, in f
    order_17=paid
    OSError: x
    12:00:01 INFO next
    Traceback (most recent call last):
      File "a.py", line 1, in f
    f.<locals>.Declined: order 17
    Traceback (most recent call last):
      File "a.py", line 1, in f
    f.<locals>.Declined: order 18

    """
  output = """
    Traceback (most recent call last):
      File "a.py", line 1, in f
    order_17=paid
    KeyError: x
    Traceback (most recent call last):
      File "a.py", line 1, in f
    order_17=paid
    OSError: x
    12:00:01 INFO next
    [trace #1]
    Traceback (most recent call last):
      File "a.py", line 1, in f
    f.<locals>.Declined: order 17
    [trace #1, seen 2 times] f.<locals>.Declined: order 18

    """
  summary = "2 traces: 1 in full, 1 reference\n       2  #1 f.<locals>.Declined\n"
  with_tool(() => {
    result = run_command("--summary", input: input)
    expect result == CommandResult { stdout: output, stderr: summary }
  })
}

test "a thread dump comes out unchanged, and the traces around it fold" with scenarios {
  input = """
    java.io.IOException: disk 1
    \tat D.work(D.java:2)
    Full thread dump OpenJDK 64-Bit Server VM (17.0.9+9 mixed mode):

    "a" #12 prio=5 runnable
       java.lang.Thread.State: RUNNABLE
    \tat D.work(D.java:2)
    \t- locked <0x01> (a java.lang.Object)
    \tat D.run(D.java:7)

    "b" #13 prio=5 waiting for monitor entry
       java.lang.Thread.State: BLOCKED (on object monitor)
    \tat D.work(D.java:2)
    \t- waiting to lock <0x01> (a java.lang.Object)
    \tat D.run(D.java:7)

    java.io.IOException: disk 2
    \tat D.work(D.java:2)

    """
  output = """
    [trace #1]
    java.io.IOException: disk 1
    \tat D.work(D.java:2)
    Full thread dump OpenJDK 64-Bit Server VM (17.0.9+9 mixed mode):

    "a" #12 prio=5 runnable
       java.lang.Thread.State: RUNNABLE
    \tat D.work(D.java:2)
    \t- locked <0x01> (a java.lang.Object)
    \tat D.run(D.java:7)

    "b" #13 prio=5 waiting for monitor entry
       java.lang.Thread.State: BLOCKED (on object monitor)
    \tat D.work(D.java:2)
    \t- waiting to lock <0x01> (a java.lang.Object)
    \tat D.run(D.java:7)

    [trace #1, seen 2 times] java.io.IOException: disk 2

    """
  summary = "2 traces: 1 in full, 1 reference\n       2  #1 java.io.IOException\n"
  with_tool(() => {
    result = run_command("--summary", input: input)
    expect result == CommandResult { stdout: output, stderr: summary }
  })
}

test "Rust's backtraces come out unchanged, and the traces around them fold" with scenarios {
  input = """
    TypeError: order 17
        at f (/a.js:1:1)
    Error: no such order

    Stack backtrace:
       0: m::report
                 at ./m.rs:2:68
       1: m::load
                 at ./m.rs:3:12
    Error: card declined

    Stack backtrace:
       0: m::report
                 at ./m.rs:2:68
       1: m::pay
                 at ./m.rs:3:12
    TypeError: order 18
        at f (/a.js:1:1)

    """
  output = """
    [trace #1]
    TypeError: order 17
        at f (/a.js:1:1)
    Error: no such order

    Stack backtrace:
       0: m::report
                 at ./m.rs:2:68
       1: m::load
                 at ./m.rs:3:12
    Error: card declined

    Stack backtrace:
       0: m::report
                 at ./m.rs:2:68
       1: m::pay
                 at ./m.rs:3:12
    [trace #1, seen 2 times] TypeError: order 18

    """
  summary = "2 traces: 1 in full, 1 reference\n       2  #1 TypeError\n"
  with_tool(() => {
    result = run_command("--summary", input: input)
    expect result == CommandResult { stdout: output, stderr: summary }
  })
}

test "a Node error's name may have several words" with scenarios {
  input = """
    Payment Required: order 17
        at f (/a.js:1:1)
    Login Required: order 18
        at f (/a.js:1:1)
    12:00:01 ERROR Payment Required: order 19
        at f (/a.js:1:1)
    Error: retry failed
        at g (/a.js:5:1) \{
      [cause]: Login Required: order 20
          at f (/a.js:1:1)
    }

    """
  output = """
    [trace #1]
    Payment Required: order 17
        at f (/a.js:1:1)
    [trace #2]
    Login Required: order 18
        at f (/a.js:1:1)
    [trace #1, seen 2 times] 12:00:01 ERROR Payment Required: order 19
    [trace #2, seen 2 times] Error: retry failed; caused by Login Required: order 20

    """
  summary = "4 traces: 2 in full, 2 references\n       2  #1 Payment Required\n       2  #2 Login Required\n"
  with_tool(() => {
    result = run_command("--summary", input: input)
    expect result == CommandResult { stdout: output, stderr: summary }
  })
}

test "bad XML is one failure, whatever follows its type's semicolon" with scenarios {
  input = """
    org.xml.sax.SAXParseException; lineNumber: 1; columnNumber: 1; Content is not allowed in prolog.
    \tat X.parse(X.java:5)
    \tat X.main(X.java:9)
    org.xml.sax.SAXParseException; lineNumber: 3; columnNumber: 9; Premature end of file.
    \tat X.parse(X.java:5)
    \tat X.main(X.java:9)
    java.lang.RuntimeException: bad order
    \tat X.main(X.java:9)
    Caused by: org.xml.sax.SAXParseException; systemId: file:///a.xml; lineNumber: 2; columnNumber: 4; Premature end of file.
    \tat X.parse(X.java:5)
    \t... 1 more

    """
  output = """
    [trace #1]
    org.xml.sax.SAXParseException; lineNumber: 1; columnNumber: 1; Content is not allowed in prolog.
    \tat X.parse(X.java:5)
    \tat X.main(X.java:9)
    [trace #1, seen 2 times] org.xml.sax.SAXParseException; lineNumber: 3; columnNumber: 9; Premature end of file.
    [trace #1, seen 3 times] java.lang.RuntimeException: bad order; caused by org.xml.sax.SAXParseException; systemId: file:///a.xml; lineNumber: 2; columnNumber: 4; Premature end of file.

    """
  summary = "3 traces: 1 in full, 2 references\n       3  #1 org.xml.sax.SAXParseException\n"
  with_tool(() => {
    result = run_command("--summary", input: input)
    expect result == CommandResult { stdout: output, stderr: summary }
  })
}
