#!/usr/bin/env python3
"""Runs the built program, $PROGRAM, with --prefix: on huge logs, many sources and real pipes."""
import os
import subprocess
import threading
import time
from signal import SIGTERM
from subprocess import PIPE

COMMAND = [os.environ["PROGRAM"], "--prefix", "compose"]
FRAME = "\tat a.S.f(S.java:1)\n"
FRAMES = [f"\tat a.S.f{n}(S.java:1)\n" for n in range(200)]


def fold(name, log, *arguments):
    """Returns the output's lines and the summary. Quadratic time would pass the timeout."""
    with open("log", "w") as file:
        file.write(log)
    start = time.monotonic()
    result = subprocess.run([*COMMAND, "--summary", *arguments, "log"], capture_output=True, timeout=60)
    print(f"{name}: {len(log) / 1e6:.0f} MB in {time.monotonic() - start:.2f} s")
    assert result.returncode == 0, result.stderr
    return result.stdout.decode().splitlines(), result.stderr.decode()


def many_sources():
    """Every source is in the middle of a trace at once. However short --wait is, a file has no waits."""
    trace = ["a.Timeout: x\n", *FRAMES]
    log = "".join(f"p{source} | {line}" for line in trace for source in range(9000))
    lines, summary = fold("9,000 traces at once", log, "--wait", "1us")
    assert lines[:202] == ["p0 | [trace #1]", *(f"p0 | {line[:-1]}" for line in trace)]
    assert lines[202:] == [f"p{n} | [trace #1, seen {n + 1} times] a.Timeout: x" for n in range(1, 9000)]
    assert summary.endswith("#1 a.Timeout from p0 (1), p1 (1), p2 (1) and 8997 more\n"), summary

    lines, searched = fold("a search of 9,000 traces", log, "--grep", "p8000 |", "--grep", "p8999 |")
    assert lines[:202] == ["p8000 | [trace #1]", *(f"p8000 | {line[:-1]}" for line in trace)]
    assert lines[202:] == ["p8999 | [trace #1, seen 9000 times] a.Timeout: x"]
    assert searched.splitlines() == ["9,000 traces: 1 in full, 1 reference, 8,998 hidden", *summary.splitlines()[1:]]


def short_lives():
    """Each source fails and is never heard from again."""
    lines, summary = fold("300,000 sources", "".join(
        f"p{n} | a.Bug: x\nweb | INFO request {n}\np{n} | {FRAME}" for n in range(300_000)
    ))
    assert [line for line in lines if "INFO" in line] == [f"web | INFO request {n}" for n in range(300_000)]
    assert lines[-2] == "p299999 | [trace #1, seen 300000 times] a.Bug: x"
    assert summary.endswith(" and 299997 more\n"), summary


def huge_pieces():
    lines, _ = fold("deep recursion", "a | a.Bug\n" + f"a | {FRAME}b | INFO up\n" * 1_000_000)
    assert lines[3] == "a | \t[previous line repeated 999999 more times]"
    assert lines[4:] == ["b | INFO up"] * 1_000_000

    others = "b | INFO up\n" * 9999
    lines, _ = fold("a trace that trickles", "a | a.Bug\n" + "".join(f"{others}a | {frame}" for frame in FRAMES))
    assert lines[201] == f"a | {FRAMES[-1][:-1]}" and len(lines) == 202 + 200 * 9999

    for name, log in [("one long line", "a | " + "Word: " * 5_000_000), ("one long word", "w" * 30_000_000),
                      ("no frames", ("a | TypeError: x\n" + "a |   RangeError: y\nb | TypeError: z\n" * 150) * 500)]:
        assert fold(name, log)[0] == log.splitlines()


def piped(wait, scene):
    """A program that hangs is killed, and then has the wrong output."""
    with subprocess.Popen([*COMMAND, "--wait", wait], stdin=PIPE, stdout=PIPE) as process:
        timer = threading.Timer(30, process.kill)
        timer.start()
        try:
            scene(process)
        finally:
            timer.cancel()
            process.kill()


def send(process, text):
    process.stdin.write(text.encode())
    process.stdin.flush()


def quiet_source(process):
    """The other source writes far fewer than 10,000 lines, and never pauses for --wait."""
    first = []
    reader = threading.Thread(target=lambda: first.append(process.stdout.readline()))
    reader.start()
    send(process, f"a | a.Bug\na | {FRAME}")
    while reader.is_alive():
        send(process, "b | INFO up\n")
        reader.join(0.02)
    assert first == [b"a | [trace #1]\n"], first


def slow_reader(process):
    """The output's pipe fills while a trace is open, and stays full for longer than --wait."""
    def write():
        send(process, f"b | {'x' * 1_000_000}\na | a.Bug\na | {FRAME}")
        time.sleep(0.2)
        send(process, "a | Caused by: a.Root\n")
        process.stdin.close()

    writer = threading.Thread(target=write)
    writer.start()
    time.sleep(3)
    out = process.stdout.read().decode()
    writer.join()
    assert out.endswith(f"x\na | [trace #1]\na | a.Bug\na | {FRAME}a | Caused by: a.Root\n"), out[-200:]


def stopped(process):
    send(process, f"c | INFO up\na | a.Bug\nb | a.Bug\nb | {FRAME}a | {FRAME}c | unfin")
    assert process.stdout.readline() == b"c | INFO up\n"
    process.send_signal(SIGTERM)
    out = process.stdout.read().decode()
    assert out == f"a | [trace #1]\na | a.Bug\na | {FRAME}b | [trace #1, seen 2 times] a.Bug\nc | unfin", out
    assert process.wait() == -SIGTERM


many_sources()
short_lives()
huge_pieces()
piped("500ms", quiet_source)
piped("1500ms", slow_reader)
piped("1h", stopped)
