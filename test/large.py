#!/usr/bin/env python3
"""Runs the built program, $PROGRAM, on an outage's worth of traces and on huge or awkward ones."""
from running import FRAME, fold_file

FRAMEWORK = "".join(f"\tat org.springframework.web.F{n}.run(F.java:{n})\n" for n in range(60))
PYTHON = 'Traceback (most recent call last):\n  File "a.py", line 1, in f\nKeyError: 1\n'
LINK = "\nThe above exception was the direct cause of the following exception:\n\n"


def expect_folded(name, trace):
    lines, _ = fold_file(name, trace * 2)
    assert lines[0] == "[trace #1]" and lines[-1].startswith("[trace #1, seen 2 times] ")
    assert sum(line.startswith("[trace #") for line in lines) == 2
    return lines


def expect_unchanged(name, log):
    assert fold_file(name, log)[0] == log.splitlines()


outage = "".join(
    f"INFO request {n}\na.Timeout: {n}\n\tat a.S.f(S.java:{n % 10})\n{FRAMEWORK}"
    for n in range(50_000)
)
lines, _ = fold_file("an outage", outage)
assert [line for line in lines if line.startswith("INFO")] == [f"INFO request {n}" for n in range(50_000)]
assert sum(line.startswith("[trace #") for line in lines) == 50_000
assert lines[-1] == "[trace #10, seen 5000 times] a.Timeout: 49999"

lines, _ = fold_file("a search of an outage", outage, "--grep", "49989", "--grep", "49999")
assert lines[:3] == ["INFO request 49989", "[trace #10]", "a.Timeout: 49989"]
assert lines[64:] == ["INFO request 49999", "[trace #10, seen 5000 times] a.Timeout: 49999"]

lines, _ = fold_file("a search of a deep recursion", "a.Bug\n" + FRAME * 1_000_000 + "\tat a.S.main(S.java:2)\n", "--grep", "main")
assert lines[0] == "[trace #1]" and len(lines) == 5
assert fold_file("a long text that nearly matches", "a" * 30_000_000, "--grep", "a" * 50_000 + "b" + "a" * 50_000)[0] == []

lines, _ = fold_file("all distinct", "".join(f"a.Bug: x\n\tat a.S.f(S.java:{n})\n" for n in range(300_000)))
assert lines[-3] == "[trace #300000]"

assert len(expect_folded("deep recursion", "a.Bug\n" + FRAME * 1_000_000)) == 5
expect_folded("many frames", "a.Bug\n" + "".join(f"\tat a.S.f{n}(S.java:1)\n" for n in range(200_000)))
expect_folded("many causes", "a.Bug\n" + FRAME + f"Caused by: a.Bug\n{FRAME}\t... 999999 more\n" * 100_000)
expect_folded("many links", LINK.join([PYTHON] * 50_000))
expect_folded("many properties", "Error\n    at a.js:1:1 {\n" + "  Key: 1,\n" * 300_000 + "}\n")
expect_folded("unclosed brackets", "Error\n    at a.js:1:1 {\n" + "  [TypeError: 1\n" * 20_000 + "}\n")
expect_folded("a long heading", "Error: " + 'Exception in thread "t" a.Bug: x" a.Bug: Bob: ' * 200_000 + "x\n" + FRAME)
expect_folded("many semicolons", "a.Bug; " * 1_000_000 + "x\n" + FRAME)
expect_folded("a long name", "Payment " * 1_000_000 + "Required: x\n    at a.js:1:1\n")

expect_unchanged("a huge thread dump", f'"t" #1\n   java.lang.Thread.State: RUNNABLE\n{FRAME}\n' * 300_000)
expect_unchanged("Rust's errors", "Error: x\n\nStack backtrace:\n   0: m::f\n             at ./m.rs:2:68\n" * 300_000)
expect_unchanged("one long line", "Word: " * 5_000_000)
expect_unchanged("prose without frames", ("TypeError: x\n" + "Internal Server Error\n" * 150) * 500)
expect_unchanged("no frames", ("TypeError: x\n" + "  RangeError: y\n" * 150) * 500)
expect_unchanged("causes without frames", "failed: a.XException\nCaused by: a.YException\n" * 50_000)
expect_unchanged("errors without stacks", "[TypeError: x\n" * 100_000)
expect_unchanged("only titles", "  | + Exception Group Traceback (most recent call last):\n" * 200_000)
expect_unchanged("titles in frames", '  File "a", line 1, in Traceback (most recent call last):\n' * 200_000)
expect_unchanged("no traces", "2027-01-06 12:00:00 INFO request served in 5 ms: ok\n" * 1_000_000)
