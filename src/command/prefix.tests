// How `--prefix` reads a whole log. live_sources.tests has the logs that come slowly.
import server/scenarios { CommandResult, run_command }
import ../main { with_tool }

test "a time on every line doesn't stop traces or a recursion from being folded" with scenarios {
  input = """
    2027-01-07T12:00:00.001Z INFO started
    2027-01-07T12:00:00.002Z java.sql.SQLException: timeout on order 17
    2027-01-07T12:00:00.003Z \tat com.acme.Orders.query(Orders.java:40)
    2027-01-07T12:00:00.004Z INFO retrying
    2027-01-07T12:00:00.005Z java.sql.SQLException: timeout on order 18
    2027-01-07T12:00:00.006Z \tat com.acme.Orders.query(Orders.java:40)
    2027-01-07T12:00:00.007Z java.lang.StackOverflowError
    2027-01-07T12:00:00.008Z \tat com.acme.Bundle.price(Bundle.java:8)
    2027-01-07T12:00:00.009Z \tat com.acme.Item.price(Item.java:21)
    2027-01-07T12:00:00.010Z \tat com.acme.Bundle.price(Bundle.java:8)
    2027-01-07T12:00:00.011Z \tat com.acme.Item.price(Item.java:21)
    2027-01-07T12:00:00.012Z \tat com.acme.Bundle.price(Bundle.java:8)
    2027-01-07T12:00:00.013Z \tat com.acme.Item.price(Item.java:21)
    2027-01-07T12:00:00.014Z \tat com.acme.Bundle.price(Bundle.java:8)
    2027-01-07T12:00:00.015Z \tat com.acme.Item.price(Item.java:21)
    2027-01-07T12:00:00.016Z INFO recovered

    """
  output = """
    2027-01-07T12:00:00.001Z INFO started
    2027-01-07T12:00:00.002Z [trace #1]
    2027-01-07T12:00:00.002Z java.sql.SQLException: timeout on order 17
    2027-01-07T12:00:00.003Z \tat com.acme.Orders.query(Orders.java:40)
    2027-01-07T12:00:00.004Z INFO retrying
    2027-01-07T12:00:00.005Z [trace #1, seen 2 times] java.sql.SQLException: timeout on order 18
    2027-01-07T12:00:00.007Z [trace #2]
    2027-01-07T12:00:00.007Z java.lang.StackOverflowError
    2027-01-07T12:00:00.008Z \tat com.acme.Bundle.price(Bundle.java:8)
    2027-01-07T12:00:00.009Z \tat com.acme.Item.price(Item.java:21)
    2027-01-07T12:00:00.010Z \t[previous 2 lines repeated 3 more times]
    2027-01-07T12:00:00.016Z INFO recovered

    """
  with_tool(() => {
    result = run_command("--prefix time", input: input)
    expect result == CommandResult { stdout: output }
  })
}

test "one failure in two replicas is printed in full once, where its first line stood"
    with scenarios {
  input = """
    Attaching to db, web-1, web-2
    web-1  | java.io.IOException: disk 1
    web-2  | java.io.IOException: disk 2
    web-2  | \tat com.acme.Store.save(Store.java:9)
    db     | checkpoint starting
    web-2  | \tat com.acme.Shop.checkout(Shop.java:12)
    web-2  | INFO retrying
    web-1  | \tat com.acme.Store.save(Store.java:9)
    web-2  | java.io.IOException: disk 3
    web-2  | \tat com.acme.Store.save(Store.java:9)
    web-1  | \tat com.acme.Shop.checkout(Shop.java:12)
    web-2      | \tat com.acme.Shop.checkout(Shop.java:12)
    db         | checkpoint complete

    """
  output = """
    Attaching to db, web-1, web-2
    web-1  | [trace #1]
    web-1  | java.io.IOException: disk 1
    web-1  | \tat com.acme.Store.save(Store.java:9)
    web-1  | \tat com.acme.Shop.checkout(Shop.java:12)
    web-2  | [trace #1, seen 2 times] java.io.IOException: disk 2
    db     | checkpoint starting
    web-2  | INFO retrying
    web-2  | [trace #1, seen 3 times] java.io.IOException: disk 3
    db         | checkpoint complete

    """
  summary = """
    3 traces: 1 in full, 2 references
           3  #1 java.io.IOException from web-2 (2), web-1 (1)

    """
  with_tool(() => {
    result = run_command("--summary --prefix compose", input: input)
    expect result == CommandResult { stdout: output, stderr: summary }
  })
}

test "lines of different sources never share a trace" with scenarios {
  input = """
    api | saw a TypeError: retrying
    a   | java.lang.RuntimeException: failed
    b   | java.lang.RuntimeException: failed
    a   | \tat com.acme.Shop.checkout(Shop.java:12)
    b   | \tat com.acme.Shop.checkout(Shop.java:12)
    b   | Caused by: java.sql.SQLException: timeout
    a   | Caused by: java.io.IOException: disk
    cli |     at charge (/srv/pay.js:4:9)
    b   | \tat com.acme.Store.save(Store.java:9)
    a   | \tat com.acme.Store.save(Store.java:9)
    b   | \t... 1 more
    a   | \t... 1 more
    api | INFO ok

    """
  output = """
    api | saw a TypeError: retrying
    a   | [trace #1]
    a   | java.lang.RuntimeException: failed
    a   | \tat com.acme.Shop.checkout(Shop.java:12)
    a   | Caused by: java.io.IOException: disk
    a   | \tat com.acme.Store.save(Store.java:9)
    a   | \t... 1 more
    b   | [trace #2]
    b   | java.lang.RuntimeException: failed
    b   | \tat com.acme.Shop.checkout(Shop.java:12)
    b   | Caused by: java.sql.SQLException: timeout
    b   | \tat com.acme.Store.save(Store.java:9)
    b   | \t... 1 more
    cli |     at charge (/srv/pay.js:4:9)
    api | INFO ok

    """
  with_tool(() => {
    result = run_command("--prefix compose", input: input)
    expect result == CommandResult { stdout: output }
  })
}

test "a journal's processes are read apart, with their blank lines" with scenarios {
  input = """
    -- Boot 5f3a --
    Jan  7 12:00:10 box shop[41]: Traceback (most recent call last):
    Jan  7 12:00:10 box shop[42]: Traceback (most recent call last):
    Jan  7 12:00:11 box shop[41]:   File "/srv/shop.py", line 7, in load
    Jan  7 12:00:11 box shop[42]:   File "/srv/shop.py", line 7, in load
    Jan  7 12:00:12 box shop[41]:     return rows[key]
    Jan  7 12:00:12 box shop[42]:     return rows[key]
    Jan  7 12:00:13 box shop[41]: KeyError: 17
    Jan  7 12:00:13 box shop[42]: KeyError: 18
    Jan  7 12:00:14 box shop[41]:
    Jan  7 12:00:14 box shop[42]:\u{20}
    Jan  7 12:00:15 box shop[41]: The above exception was the direct cause of the following exception:
    Jan  7 12:00:15 box shop[42]: The above exception was the direct cause of the following exception:
    Jan  7 12:00:16 box shop[41]:
    Jan  7 12:00:16 box shop[42]:\u{20}
    Jan  7 12:00:17 box shop[41]: Traceback (most recent call last):
    Jan  7 12:00:17 box shop[42]: Traceback (most recent call last):
    Jan  7 12:00:18 box shop[41]:   File "/srv/shop.py", line 9, in load
    Jan  7 12:00:18 box shop[42]:   File "/srv/shop.py", line 9, in load
    Jan  7 12:00:19 box shop[41]:     raise LookupError(key) from e
    Jan  7 12:00:19 box shop[42]:     raise LookupError(key) from e
    Jan  7 12:00:20 box shop[41]: LookupError: no order 17
    Jan  7 12:00:20 box shop[42]: LookupError: no order 18
    Jan  7 12:00:30 box systemd[1]: shop.service: Main process exited

    """
  output = """
    -- Boot 5f3a --
    Jan  7 12:00:10 box shop[41]: [trace #1]
    Jan  7 12:00:10 box shop[41]: Traceback (most recent call last):
    Jan  7 12:00:11 box shop[41]:   File "/srv/shop.py", line 7, in load
    Jan  7 12:00:12 box shop[41]:     return rows[key]
    Jan  7 12:00:13 box shop[41]: KeyError: 17
    Jan  7 12:00:14 box shop[41]:
    Jan  7 12:00:15 box shop[41]: The above exception was the direct cause of the following exception:
    Jan  7 12:00:16 box shop[41]:
    Jan  7 12:00:17 box shop[41]: Traceback (most recent call last):
    Jan  7 12:00:18 box shop[41]:   File "/srv/shop.py", line 9, in load
    Jan  7 12:00:19 box shop[41]:     raise LookupError(key) from e
    Jan  7 12:00:20 box shop[41]: LookupError: no order 17
    Jan  7 12:00:10 box shop[42]: [trace #1, seen 2 times] LookupError: no order 18; caused by KeyError: 18
    Jan  7 12:00:30 box systemd[1]: shop.service: Main process exited

    """
  summary = """
    2 traces: 1 in full, 1 reference
           2  #1 KeyError from box shop[41] (1), box shop[42] (1)

    """
  with_tool(() => {
    result = run_command("--summary --prefix journal", input: input)
    expect result == CommandResult { stdout: output, stderr: summary }
  })
}

test "the lines that don't match a pattern are one more source" with scenarios {
  input = """
    [pod/pay-a/app] 12:00:01 ERROR request failed: Error: call 1\r
    [pod/pay-b/app] 12:00:01 Error: call 2\r
    Error: call 3\r
    [pod/pay-a/app] 12:00:02     at charge (/srv/pay.js:4:9) \{\r
        at charge (/srv/pay.js:4:9) \{\r
    [pod/pay-b/app] 12:00:02     at charge (/srv/pay.js:4:9) \{\r
    [pod/pay-b/app] 12:00:03   code: 14\r
    [pod/pay-a/app] 12:00:03   code: 5\r
      code: 14\r
    }\r
    [pod/pay-a/app] 12:00:04 }\r
    [pod/pay-b/app] 12:00:04 }\r
    [pod/pay-b/app] 12:00:05 ERROR request failed: Error: call 4\r
    [pod/pay-b/app] 12:00:06 second line\r
    [pod/pay-b/app] 12:00:07     at charge (/srv/pay.js:4:9) \{\r
    [pod/pay-b/app] 12:00:08   code: 5\r
    [pod/pay-b/app] 12:00:09 }\r

    """
  output = """
    [pod/pay-a/app] 12:00:01 [trace #1]\r
    [pod/pay-a/app] 12:00:01 ERROR request failed: Error: call 1\r
    [pod/pay-a/app] 12:00:02     at charge (/srv/pay.js:4:9) \{\r
    [pod/pay-a/app] 12:00:03   code: 5\r
    [pod/pay-a/app] 12:00:04 }\r
    [pod/pay-b/app] 12:00:01 [trace #2]\r
    [pod/pay-b/app] 12:00:01 Error: call 2\r
    [pod/pay-b/app] 12:00:02     at charge (/srv/pay.js:4:9) \{\r
    [pod/pay-b/app] 12:00:03   code: 14\r
    [pod/pay-b/app] 12:00:04 }\r
    [trace #2, seen 2 times] Error: call 3\r
    [pod/pay-b/app] 12:00:05 [trace #1, seen 2 times] ERROR request failed: Error: call 4\\nsecond line\r

    """
  summary = """
    4 traces: 2 in full, 2 references
           2  #1 Error [5] from pod/pay-a/app (1), pod/pay-b/app (1)
           2  #2 Error [14] from pod/pay-b/app (1), - (1)

    """
  with_tool(() => {
    result = run_command(`--summary --prefix '[{source}] {any} '`, input: input)
    expect result == CommandResult { stdout: output, stderr: summary }
  })
}

test "a byte-order mark comes before a prefix" with scenarios {
  input = """
    \u{feff}e | TypeError: row 1
    e |     at load (/srv/a.js:1:2)
    b | TypeError: row 2
    b |     at load (/srv/a.js:1:2)
    d | TypeError: row 3
    d |     at load (/srv/a.js:1:2)
    c | TypeError: row 4
    c |     at load (/srv/a.js:1:2)
    a | TypeError: row 5
    a |     at load (/srv/a.js:1:2)
    c | TypeError: row 6
    c |     at load (/srv/a.js:1:2)

    """
  output = """
    e | [trace #1]
    \u{feff}e | TypeError: row 1
    e |     at load (/srv/a.js:1:2)
    b | [trace #1, seen 2 times] TypeError: row 2
    d | [trace #1, seen 3 times] TypeError: row 3
    c | [trace #1, seen 4 times] TypeError: row 4
    a | [trace #1, seen 5 times] TypeError: row 5
    c | [trace #1, seen 6 times] TypeError: row 6

    """
  summary = """
    6 traces: 1 in full, 5 references
           6  #1 TypeError from c (2), e (1), b (1) and 2 more

    """
  with_tool(() => {
    result = run_command("--summary --prefix compose", input: input)
    expect result == CommandResult { stdout: output, stderr: summary }
  })
}

test "a wrong pattern exits with 2, and the message names --prefix" with scenarios {
  pattern = each("compse", "''", `{source}`, `{any}{source}:`, `{host}:`, `{any}}`)
  with_tool(() => {
    result = run_command("--prefix {pattern}", input: "web-1 | hello\n")
    expect result.exit_code == 2 and result.stdout == "" and result.stderr.contains("--prefix")
  })
}

test "without --prefix, a log with prefixes passes through" with scenarios {
  input =
    "web-1 | java.io.IOException: disk\nweb-1 | \tat com.acme.Store.save(Store.java:9)\n".repeat(2)
  with_tool(() => {
    expect run_command("", input: input) == CommandResult { stdout: input }
  })
}
