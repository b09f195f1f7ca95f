#!/usr/bin/env python3
"""Runs the built program, $PROGRAM, on real pipes that have a line which names an exception."""
import os
import select
import subprocess
import threading
import time
from subprocess import PIPE

ERROR = '{"level":"error","msg":"TimeoutError: upstream"}\n'
INFO = '{"level":"info"}\n'
FRAME = "\tat a.S.f(S.java:1)\n"


def busy_log(send, output):
    """Fewer than 200 lines follow it, and there's never a silence of --wait."""
    send(ERROR)
    for _ in range(100):
        send(INFO)
        if select.select([output], [], [], 0.1)[0]:
            assert output.readline().decode().endswith(ERROR)
            return
    assert False, "the line was held for 10 s"


def slow_reader(send, output):
    """The output's pipe fills while a heading waits, and stays full for longer than --wait."""
    def write():
        send(f"INFO {'x' * 1_000_000}\n", "a.Bug: x\n")
        time.sleep(0.2)
        send("more\n", FRAME, "INFO done\n")

    writer = threading.Thread(target=write)
    writer.start()
    time.sleep(3)
    output.readline()
    assert output.readline().endswith(b"[trace #1]\n")
    writer.join()


for arguments, prefix in [([], ""), (["--prefix", "compose"], "a | ")]:
    for scene in [busy_log, slow_reader]:
        with subprocess.Popen([os.environ["PROGRAM"], "--wait", "1500ms", *arguments], stdin=PIPE, stdout=PIPE) as process:
            def send(*lines):
                process.stdin.write("".join(prefix + line for line in lines).encode())
                process.stdin.flush()

            timer = threading.Timer(30, process.kill)
            timer.start()
            try:
                scene(send, process.stdout)
            finally:
                timer.cancel()
                process.kill()
