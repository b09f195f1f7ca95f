#!/usr/bin/env python3
"""Runs the built program, $PROGRAM, with --prefix, on huge logs and on many sources."""
from running import FRAME, fold_file

COMPOSE = ["--prefix", "compose", "--summary"]
FRAMES = [f"\tat a.S.f{n}(S.java:1)\n" for n in range(200)]


def many_sources():
    """Every source is in the middle of a trace at once. However short --wait is, a file has no waits."""
    trace = ["a.Timeout: x\n", *FRAMES]
    log = "".join(f"p{source} | {line}" for line in trace for source in range(9000))
    lines, summary = fold_file("9,000 traces at once", log, *COMPOSE, "--wait", "1us")
    assert lines[:202] == ["p0 | [trace #1]", *(f"p0 | {line[:-1]}" for line in trace)]
    assert lines[202:] == [f"p{n} | [trace #1, seen {n + 1} times] a.Timeout: x" for n in range(1, 9000)]
    assert summary.endswith("#1 a.Timeout from p0 (1), p1 (1), p2 (1) and 8997 more\n"), summary

    lines, searched = fold_file("a search of 9,000 traces", log, *COMPOSE, "--grep", "p8000 |", "--grep", "p8999 |")
    assert lines[:202] == ["p8000 | [trace #1]", *(f"p8000 | {line[:-1]}" for line in trace)]
    assert lines[202:] == ["p8999 | [trace #1, seen 9000 times] a.Timeout: x"]
    assert searched.splitlines() == ["9,000 traces: 1 in full, 1 reference, 8,998 hidden", *summary.splitlines()[1:]]


def short_lives():
    """Each source fails and is never heard from again."""
    lines, summary = fold_file("300,000 sources", "".join(
        f"p{n} | a.Bug: x\nweb | INFO request {n}\np{n} | {FRAME}" for n in range(300_000)
    ), *COMPOSE)
    assert [line for line in lines if "INFO" in line] == [f"web | INFO request {n}" for n in range(300_000)]
    assert lines[-2] == "p299999 | [trace #1, seen 300000 times] a.Bug: x"
    assert summary.endswith(" and 299997 more\n"), summary


def huge_pieces():
    lines, _ = fold_file("deep recursion", "a | a.Bug\n" + f"a | {FRAME}b | INFO up\n" * 1_000_000, *COMPOSE)
    assert lines[3] == "a | \t[previous line repeated 999999 more times]"
    assert lines[4:] == ["b | INFO up"] * 1_000_000

    others = "b | INFO up\n" * 9999
    lines, _ = fold_file("a trace that trickles", "a | a.Bug\n" + "".join(f"{others}a | {frame}" for frame in FRAMES), *COMPOSE)
    assert lines[201] == f"a | {FRAMES[-1][:-1]}" and len(lines) == 202 + 200 * 9999

    for name, log in [("one long line", "a | " + "Word: " * 5_000_000), ("one long word", "w" * 30_000_000),
                      ("no frames", ("a | TypeError: x\n" + "a |   RangeError: y\nb | TypeError: z\n" * 150) * 500)]:
        assert fold_file(name, log, *COMPOSE)[0] == log.splitlines()


many_sources()
short_lives()
huge_pieces()
