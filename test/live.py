#!/usr/bin/env python3
"""Runs the built program, $PROGRAM, on real pipes, where it has to wait for lines."""
import select
import threading
import time

from running import FRAME, running, send

COMPOSE = ["--prefix", "compose"]
ERROR = '{"level":"error","msg":"TimeoutError: upstream"}\n'
INFO = '{"level":"info"}\n'
HUGE = f"INFO {'x' * 1_000_000}\n"


def busy_log(arguments, prefix):
    """Fewer than 200 lines follow one that names an exception, and there's never a silence of --wait."""
    with running("--wait", "1500ms", *arguments) as process:
        send(process, prefix + ERROR)
        for _ in range(100):
            send(process, prefix + INFO)
            if select.select([process.stdout], [], [], 0.1)[0]:
                assert process.stdout.readline().decode() == prefix + ERROR
                return
        assert False, "the line was held for 10 s"


def quiet_source():
    """The other source writes far fewer than 10,000 lines, and never pauses for --wait."""
    with running("--wait", "500ms", *COMPOSE) as process:
        first = []
        reader = threading.Thread(target=lambda: first.append(process.stdout.readline()))
        reader.start()
        send(process, f"a | a.Bug\na | {FRAME}")
        while reader.is_alive():
            send(process, "b | INFO up\n")
            reader.join(0.02)
        assert first == [b"a | [trace #1]\n"], first


def slow_reader(arguments, huge, label, start, rest):
    """A huge line fills the output's pipe after a trace's start, and it stays full for longer than --wait."""
    with running("--wait", "1500ms", *arguments) as process:
        def write():
            send(process, huge + start)
            time.sleep(0.2)
            send(process, rest)

        writer = threading.Thread(target=write)
        writer.start()
        time.sleep(3)
        expected = huge + label + start + rest
        out = process.stdout.read(len(expected)).decode()
        writer.join()
        assert out == expected, out[-200:]


for arguments, prefix in [([], ""), (COMPOSE, "a | ")]:
    busy_log(arguments, prefix)

    # A heading is waiting for its frames.
    slow_reader(arguments, prefix + HUGE, f"{prefix}[trace #1]\n", f"{prefix}a.Bug: x\n",
                f"{prefix}more\n{prefix}{FRAME}{prefix}INFO done\n")

quiet_source()

# A trace's frames have begun, and the huge line is another source's.
slow_reader(COMPOSE, f"b | {HUGE}", "a | [trace #1]\n", f"a | a.Bug\na | {FRAME}", "a | Caused by: a.Root\n")
