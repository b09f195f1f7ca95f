// What `--grep` shows and hides.
import server/scenarios { CommandResult, run_command }
import ../main { with_file, with_tool }

test "a search shows whole traces, with the labels and counts of the whole log" with scenarios {
  input = """
    java.io.IOException: disk full
    \tat com.acme.Store.save(Store.java:9)
    12:00:01 INFO order 17 placed
    java.sql.SQLException: timeout on order 17
    \tat com.acme.Orders.query(Orders.java:40)
    12:00:02 INFO order 18 placed
    java.sql.SQLException: timeout on order 18
    \tat com.acme.Orders.query(Orders.java:40)
    java.io.IOException: disk full
    \tat com.acme.Store.save(Store.java:9)
    java.sql.SQLException: timeout on order 17, second try
    \tat com.acme.Orders.query(Orders.java:40)
    12:00:03 WARN gave up on order 17

    """
  output = """
    12:00:01 INFO order 17 placed
    [trace #2]
    java.sql.SQLException: timeout on order 17
    \tat com.acme.Orders.query(Orders.java:40)
    [trace #2, seen 3 times] java.sql.SQLException: timeout on order 17, second try
    12:00:03 WARN gave up on order 17

    """
  summary = """
    5 traces: 1 in full, 1 reference, 3 hidden
           3  #2 java.sql.SQLException
           2  #1 java.io.IOException

    """
  with_tool(() => {
    result = run_command("--grep 'order 17' --summary", input: input)
    expect result == CommandResult { stdout: output, stderr: summary }
  })
}

test "a search treats a logger's line and the trace below it apart" with scenarios {
  input = """
    12:00:01 ERROR order 17 failed
    Traceback (most recent call last):
      File "shop.py", line 7, in load
    KeyError: 'cart'
    12:00:02 ERROR order 18 failed
    Traceback (most recent call last):
      File "shop.py", line 7, in load
    KeyError: 'cart'

    """
  output = """
    12:00:02 ERROR order 18 failed

    """
  with_tool(() => {
    result = run_command("--grep 'order 18'", input: input)
    expect result == CommandResult { stdout: output }
  })
}

test "a search shows a repeat for a frame that its reference leaves out" with scenarios {
  call = "\tat com.acme.Store.save(Store.java:9)\r\n"
  first = "java.io.IOException: disk 1\r\n{call}"
  input = "{first}12:00:01 INFO retrying\r\njava.io.IOException: disk 2\r\n{call}"
  output = "[trace #1]\r\n{first}[trace #1, seen 2 times] java.io.IOException: disk 2\r\n"
  summary = "2 traces: 1 in full, 1 reference, 0 hidden\n       2  #1 java.io.IOException\n"
  with_file(input, () => {
    expect run_command("--grep Store.java:9 --summary in")
      == CommandResult { stdout: output, stderr: summary }
  })
}

test "a search needs only one of several plain texts" with scenarios {
  input = """
    12:00:01 INFO hello Ann.B
    12:00:02 INFO hello annab

    Traceback (most recent call last):
      File "/srv/shop.py", line 7, in load
        row = rows[key]
    KeyError: 'k7'

    The above exception was the direct cause of the following exception:

    Traceback (most recent call last):
      File "/srv/shop.py", line 9, in load
        raise ValueError(who) from e
    ValueError: no cart for ann.b
    12:00:03 INFO job 4
    TypeError: bad cart
        at total (/srv/cart.js:4:9)
    12:00:04 INFO job [42] for ann.b
    12:00:05 INFO job [42] done
    """
  output = """
    [trace #1]
    Traceback (most recent call last):
      File "/srv/shop.py", line 7, in load
        row = rows[key]
    KeyError: 'k7'

    The above exception was the direct cause of the following exception:

    Traceback (most recent call last):
      File "/srv/shop.py", line 9, in load
        raise ValueError(who) from e
    ValueError: no cart for ann.b
    12:00:04 INFO job [42] for ann.b
    12:00:05 INFO job [42] done
    """
  with_tool(() => {
    result = run_command("--grep ann.b --grep '[42]'", input: input)
    expect result == CommandResult { stdout: output }
  })
}

test "a search looks in prefixes, and a summary keeps hidden traces' sources" with scenarios {
  input = """
    web-2  | java.io.IOException: disk 1
    web-1  | java.io.IOException: disk 2
    web-2  | \tat com.acme.Store.save(Store.java:9)
    web-1  | \tat com.acme.Store.save(Store.java:9)
    db     | 12:00:01 INFO checkpoint
    db     | 12:00:02 INFO web-2 connected
    web-2  | java.io.IOException: disk 3
    web-2  | \tat com.acme.Store.save(Store.java:9)

    """
  output = """
    web-2  | [trace #1]
    web-2  | java.io.IOException: disk 1
    web-2  | \tat com.acme.Store.save(Store.java:9)
    db     | 12:00:02 INFO web-2 connected
    web-2  | [trace #1, seen 3 times] java.io.IOException: disk 3

    """
  summary = """
    3 traces: 1 in full, 1 reference, 1 hidden
           3  #1 java.io.IOException from web-2 (2), web-1 (1)

    """
  with_tool(() => {
    result = run_command("--prefix compose --grep web-2 --summary", input: input)
    expect result == CommandResult { stdout: output, stderr: summary }
  })
}

test "a search looks in the lines that a recursion's note replaces" with scenarios {
  input = """
    12:00:00 INFO walking
    12:00:01 java.lang.StackOverflowError
    12:00:02 \tat com.acme.Tree.walk(Tree.java:5)
    12:00:03 \tat com.acme.Tree.walk(Tree.java:5)
    12:00:04 \tat com.acme.Tree.walk(Tree.java:5)
    12:00:05 \tat com.acme.Tree.walk(Tree.java:5)
    12:00:06 \tat com.acme.Tree.walk(Tree.java:5)
    12:00:07 INFO done

    """
  output = """
    12:00:01 [trace #1]
    12:00:01 java.lang.StackOverflowError
    12:00:02 \tat com.acme.Tree.walk(Tree.java:5)
    12:00:03 \t[previous line repeated 4 more times]

    """
  with_tool(() => {
    result = run_command("--prefix time --grep 12:00:04", input: input)
    expect result == CommandResult { stdout: output }
  })
}

test "a search for bad XML shows its frames" with scenarios {
  input = """
    org.xml.sax.SAXParseException; lineNumber: 3; columnNumber: 9; Premature end of file.
    \tat X.parse(X.java:5)
    \tat X.main(X.java:9)
    12:00:01 INFO next
    org.xml.sax.SAXParseException; lineNumber: 1; columnNumber: 1; Content is not allowed in prolog.
    \tat X.parse(X.java:5)
    \tat X.main(X.java:9)

    """
  output = """
    [trace #1]
    org.xml.sax.SAXParseException; lineNumber: 1; columnNumber: 1; Content is not allowed in prolog.
    \tat X.parse(X.java:5)
    \tat X.main(X.java:9)

    """
  summary =
    "2 traces: 1 in full, 0 references, 1 hidden\n       2  #1 org.xml.sax.SAXParseException\n"
  with_tool(() => {
    result = run_command("--grep prolog --summary", input: input)
    expect result == CommandResult { stdout: output, stderr: summary }
  })
}

test "what the program adds isn't searched, and finding nothing is no error" with scenarios {
  call = "\tat com.acme.Store.save(Store.java:9)\n"
  input = "java.io.IOException: disk 1\n{call}12:00:01 INFO retrying\n"
    + "java.io.IOException: disk 2\n{call}"
  summary = "2 traces: 0 in full, 0 references, 2 hidden\n       2  #1 java.io.IOException\n"
  with_tool(() => {
    expect run_command("--grep 'trace #1' --grep seen --summary", input: input)
      == CommandResult { stderr: summary }
  })
}

test "a search text that's empty or has a line break exits with 2, and the message names --grep"
    with scenarios {
  arguments = each("--grep ''", "--grep=", "--grep hello --grep 'a\nb'", "--grep 'hello\r'")
  with_tool(() => {
    result = run_command(arguments, input: "hello\n")
    expect result.exit_code == 2 and result.stdout == "" and result.stderr.contains("--grep")
  })
}

test "--help gives --grep, and its text may look like an option" with scenarios {
  with_tool(() => {
    expect run_command("--help").stdout.contains("--grep TEXT")
    expect run_command("--grep -Xmx", input: "java -Xmx2g\nXmx\n")
      == CommandResult { stdout: "java -Xmx2g\n" }
  })
}
