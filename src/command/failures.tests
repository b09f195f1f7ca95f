// Which traces the command takes for the same failure, and the options that change that.
import server/scenarios { CommandResult, run_command }
import ../main { with_tool }

test "options widen what counts as the same failure, but never to another type" with scenarios {
  called = "a.X\n\tat a.S.f(S.java:1)\n\tat b.T.g(T.java:"
  input = "{called}1)\n{called}2)\n{called.replace("a.X", "a.Y")}2)\n"
  with_tool(() => {
    expect run_command("", input: input).stdout.count("seen 2 times") == 0
    for arguments in ["--ignore-lines", "--app a.S", "--library x --library T.java"] {
      expect run_command(arguments, input: input).stdout
        .contains("seen 2 times] a.X\n[trace #2]\na.Y")
    }
  })
}

test "--app leaves out the frames that it doesn't match" with scenarios {
  input = """
    java.io.IOException: disk 1
    \tat net.pool.Lease.take(Lease.java:3)
    \tat com.acme.Store.save(Store.java:9)
    java.io.IOException: disk 2
    \tat net.pool.Lease.renew(Lease.java:8)
    \tat com.acme.Store.save(Store.java:9)
    java.sql.SQLException: disk 3
    \tat net.pool.Lease.take(Lease.java:3)
    \tat com.acme.Store.save(Store.java:9)

    """
  output = """
    [trace #1]
    java.io.IOException: disk 1
    \tat net.pool.Lease.take(Lease.java:3)
    \tat com.acme.Store.save(Store.java:9)
    [trace #1, seen 2 times] java.io.IOException: disk 2
    [trace #2]
    java.sql.SQLException: disk 3
    \tat net.pool.Lease.take(Lease.java:3)
    \tat com.acme.Store.save(Store.java:9)

    """
  with_tool(() => {
    result = run_command("--app com.acme", input: input)
    expect result == CommandResult { stdout: output }
  })
}

test "--library and --ignore-lines leave a failure to its own functions" with scenarios {
  input = """
    Traceback (most recent call last):
      File "/srv/shop.py", line 7, in load
      File "/srv/vendor/db.py", line 3, in get
    KeyError: 17
    Traceback (most recent call last):
      File "/srv/shop.py", line 12, in load
      File "/srv/vendor/db.py", line 9, in fetch
    KeyError: 18
    Traceback (most recent call last):
      File "/srv/shop.py", line 7, in save
      File "/srv/vendor/db.py", line 3, in get
    KeyError: 19

    """
  output = """
    [trace #1]
    Traceback (most recent call last):
      File "/srv/shop.py", line 7, in load
      File "/srv/vendor/db.py", line 3, in get
    KeyError: 17
    [trace #1, seen 2 times] KeyError: 18
    [trace #2]
    Traceback (most recent call last):
      File "/srv/shop.py", line 7, in save
      File "/srv/vendor/db.py", line 3, in get
    KeyError: 19

    """
  with_tool(() => {
    result = run_command("--library /vendor/ --ignore-lines", input: input)
    expect result == CommandResult { stdout: output }
  })
}

test "a suppressed exception, a proxy and a wrapper below it don't change a JVM failure"
    with scenarios {
  input = """
    java.io.IOException: disk 1
    \tat com.acme.Store.save(Store.java:9)
    java.io.IOException: disk 2
    \tat com.acme.Store.save(Store.java:9)
    \tSuppressed: java.lang.IllegalStateException: close
    \t\tat com.acme.Store.close(Store.java:20)
    java.io.IOException: disk 3
    \tat com.acme.Store.save(Store.java:9)
    \tat jdk.proxy2/jdk.proxy2.$Proxy9.save(Unknown Source)
    Wrapped by: java.lang.RuntimeException: failed
    \tat com.acme.Shop.retry(Shop.java:14)

    """
  output = """
    [trace #1]
    java.io.IOException: disk 1
    \tat com.acme.Store.save(Store.java:9)
    [trace #1, seen 2 times] java.io.IOException: disk 2; suppressed java.lang.IllegalStateException: close
    [trace #1, seen 3 times] java.lang.RuntimeException: failed; caused by java.io.IOException: disk 3

    """
  with_tool(() => {
    result = run_command("", input: input)
    expect result == CommandResult { stdout: output }
  })
}

test "what Python raises while it handles an exception is part of the failure" with scenarios {
  input = """
    Traceback (most recent call last):
      File "shop.py", line 7, in load
    KeyError: 17

    During handling of the above exception, another exception occurred:

    Traceback (most recent call last):
      File "shop.py", line 9, in load
    OSError: order 17
    Traceback (most recent call last):
      File "shop.py", line 7, in load
    KeyError: 18

    During handling of the above exception, another exception occurred:

    Traceback (most recent call last):
      File "shop.py", line 9, in load
    OSError: order 18
    Traceback (most recent call last):
      File "shop.py", line 7, in load
    KeyError: 19

    During handling of the above exception, another exception occurred:

    Traceback (most recent call last):
      File "shop.py", line 9, in load
    NameError: order 19

    """
  output = """
    [trace #1]
    Traceback (most recent call last):
      File "shop.py", line 7, in load
    KeyError: 17

    During handling of the above exception, another exception occurred:

    Traceback (most recent call last):
      File "shop.py", line 9, in load
    OSError: order 17
    [trace #1, seen 2 times] OSError: order 18; while handling KeyError: 18
    [trace #2]
    Traceback (most recent call last):
      File "shop.py", line 7, in load
    KeyError: 19

    During handling of the above exception, another exception occurred:

    Traceback (most recent call last):
      File "shop.py", line 9, in load
    NameError: order 19

    """
  with_tool(() => {
    result = run_command("", input: input)
    expect result == CommandResult { stdout: output }
  })
}

test "an AggregateError is known by its members, in any order" with scenarios {
  input = """
    AggregateError: all failed
        at run (/srv/a.js:9:1) \{
      [errors]: [
        TypeError: a
            at call (/srv/a.js:4:9),
        RangeError: b
            at call (/srv/a.js:4:9)
      ]
    }
    AggregateError: all failed
        at run (/srv/a.js:9:1) \{
      [errors]: [
        RangeError: c
            at call (/srv/a.js:4:9),
        TypeError: d
            at call (/srv/a.js:4:9)
      ]
    }
    AggregateError: all failed
        at run (/srv/a.js:9:1) \{
      [errors]: [
        TypeError: e
            at call (/srv/a.js:4:9),
        URIError: f
            at call (/srv/a.js:4:9)
      ]
    }

    """
  output = """
    [trace #1]
    AggregateError: all failed
        at run (/srv/a.js:9:1) \{
      [errors]: [
        TypeError: a
            at call (/srv/a.js:4:9),
        RangeError: b
            at call (/srv/a.js:4:9)
      ]
    }
    [trace #1, seen 2 times] AggregateError: all failed; including RangeError: c; including TypeError: d
    [trace #2]
    AggregateError: all failed
        at run (/srv/a.js:9:1) \{
      [errors]: [
        TypeError: e
            at call (/srv/a.js:4:9),
        URIError: f
            at call (/srv/a.js:4:9)
      ]
    }

    """
  with_tool(() => {
    result = run_command("", input: input)
    expect result == CommandResult { stdout: output }
  })
}

test "a Node overflow is one failure, wherever in its cycle it ran out" with scenarios {
  input = """
    RangeError: Maximum call stack size exceeded
        at even (/srv/a.js:1:20)
        at odd (/srv/a.js:2:19)
        at even (/srv/a.js:1:20)
        at odd (/srv/a.js:2:19)
        at even (/srv/a.js:1:20)
        at odd (/srv/a.js:2:19)
        at even (/srv/a.js:1:20)
        at odd (/srv/a.js:2:19)
        at even (/srv/a.js:1:20)
        at odd (/srv/a.js:2:19)
    RangeError: Maximum call stack size exceeded
        at odd (/srv/a.js:2:19)
        at even (/srv/a.js:1:20)
        at odd (/srv/a.js:2:19)
        at even (/srv/a.js:1:20)
        at odd (/srv/a.js:2:19)
        at even (/srv/a.js:1:20)
        at odd (/srv/a.js:2:19)
        at even (/srv/a.js:1:20)
        at odd (/srv/a.js:2:19)
        at even (/srv/a.js:1:20)

    """
  output = """
    [trace #1]
    RangeError: Maximum call stack size exceeded
        at even (/srv/a.js:1:20)
        at odd (/srv/a.js:2:19)
        [previous 2 lines repeated 4 more times]
    [trace #1, seen 2 times] RangeError: Maximum call stack size exceeded

    """
  with_tool(() => {
    result = run_command("", input: input)
    expect result == CommandResult { stdout: output }
  })
}
