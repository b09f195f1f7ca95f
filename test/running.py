"""Runs the built program, $PROGRAM, for the scripts in this folder."""
import contextlib
import os
import subprocess
import threading
import time
from subprocess import PIPE

PROGRAM = os.environ["PROGRAM"]
FRAME = "\tat a.S.f(S.java:1)\n"


def fold_file(name, log, *arguments):
    """Returns the output's lines, and standard error. Quadratic time on a huge log would pass the timeout."""
    with open("log", "w") as file:
        file.write(log)
    start = time.monotonic()
    result = subprocess.run([PROGRAM, *arguments, "log"], capture_output=True, timeout=60)
    print(f"{name}: {len(log) / 1e6:.0f} MB in {time.monotonic() - start:.2f} s")
    assert result.returncode == 0, result.stderr
    return result.stdout.decode().splitlines(), result.stderr.decode()


@contextlib.contextmanager
def running(*arguments, stdin=PIPE, **options):
    """A program that hangs is killed after 30 s, and then has the wrong output or exit code."""
    with subprocess.Popen([PROGRAM, *arguments], stdin=stdin, stdout=PIPE, **options) as process:
        timer = threading.Timer(30, process.kill)
        timer.start()
        try:
            yield process
        finally:
            timer.cancel()
            process.kill()


def send(process, text):
    process.stdin.write(text.encode())
    process.stdin.flush()
