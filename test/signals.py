#!/usr/bin/env python3
"""Stops the built program, $PROGRAM, by real signals, with each kind of input and of reader."""
import os
import subprocess
import time
from signal import SIGINT, SIGTERM, default_int_handler, signal
from subprocess import PIPE, STDOUT

from running import FRAME, PROGRAM, running, send

COMMAND = [PROGRAM, "--summary"]
TRACE = b"a.Timeout: 5s\n\tat a.S.load(S.java:7)\n"
LOG = b"".join(b"INFO request %d\n%b" % (n, TRACE) for n in range(400_000))

# If this script was started with SIGINT ignored, the program would inherit that.
signal(SIGINT, default_int_handler)
with open("large", "wb") as file:
    file.write(LOG)


def summarizing(*arguments, stdin=PIPE, stderr=PIPE):
    return running("--summary", *arguments, stdin=stdin, stderr=stderr, bufsize=0)


def expect_as_if_ended(process, stop, out, log):
    assert process.wait() == -stop, process.returncode
    ended = subprocess.run(COMMAND, input=log, capture_output=True, check=True)
    assert out == ended.stdout, (len(out), len(ended.stdout))
    errors = process.stderr.read()
    assert errors == ended.stderr, errors


def silent_pipe(stop):
    log = b"INFO started\n" + TRACE + b"unfinished"
    with summarizing("--wait", "1h") as process:
        process.stdin.write(log)
        out = process.stdout.readline()
        process.send_signal(stop)
        expect_as_if_ended(process, stop, out + process.stdout.read(), log)


def busy_pipe(stop):
    """The program has read exactly what it didn't leave in the pipe."""
    with subprocess.Popen(["cat", "large"], stdout=PIPE) as cat, summarizing("--wait", "1h", stdin=cat.stdout) as process:
        out = b""
        while len(out) < 1_000_000:
            out += process.stdout.read(65536) or exit("the output ended early")
        process.send_signal(stop)
        out += process.stdout.read()
        left = len(cat.stdout.read())
        assert left > len(LOG) / 2, left
        expect_as_if_ended(process, stop, out, LOG[:-left])


def large_file(stop):
    """Neither its reads nor its writes ever have to wait. These lines are ordinary, but slow to read."""
    log = b"[TypeError: x\n" * 2_000_000
    with open("plain", "wb") as file:
        file.write(log)
    with open("out", "wb") as out, subprocess.Popen([*COMMAND, "plain"], stdout=out, stderr=PIPE) as process:
        while os.path.getsize("out") == 0 and process.poll() is None:
            time.sleep(0.001)
        process.send_signal(stop)
        process.wait()
        with open("out", "rb") as file:
            printed = file.read()
        assert len(printed) < len(log)
        expect_as_if_ended(process, stop, printed, log[:len(printed)])


def slow_reader():
    """The signal comes partway through a write, whose reader goes on for longer than a stall may."""
    log = b"x" * 3_000_000 + b"\n"
    with summarizing() as process:
        process.stdin.write(log)
        out = process.stdout.read(1)
        process.send_signal(SIGTERM)
        for _ in range(32):
            time.sleep(0.25)
            out += process.stdout.read(1024)
        expect_as_if_ended(process, SIGTERM, out + process.stdout.read(), log)


def several_sources():
    with running("--prefix", "compose", "--wait", "1h") as process:
        send(process, f"c | INFO up\na | a.Bug\nb | a.Bug\nb | {FRAME}a | {FRAME}c | unfin")
        assert process.stdout.readline() == b"c | INFO up\n"
        process.send_signal(SIGTERM)
        out = process.stdout.read().decode()
        assert out == f"a | [trace #1]\na | a.Bug\na | {FRAME}b | [trace #1, seen 2 times] a.Bug\nc | unfin", out
        assert process.wait() == -SIGTERM


def no_reader(stops, seconds, stderr=PIPE):
    with summarizing("large", stderr=stderr) as process:
        process.stdout.read(1)
        for stop in stops:
            time.sleep(0.5)
            process.send_signal(stop)
        assert process.wait(seconds) == -stop, process.returncode


for stop in [SIGINT, SIGTERM]:
    silent_pipe(stop)
    busy_pipe(stop)
    large_file(stop)

slow_reader()
several_sources()
no_reader([SIGINT, SIGINT], seconds=2)
no_reader([SIGTERM], seconds=10)
no_reader([SIGTERM], seconds=15, stderr=STDOUT)  # Its complaint then waits 5 s too.
