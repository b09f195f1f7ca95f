// Pieces of traces that tests in several files build their logs from.

pub const python_title = "Traceback (most recent call last):"

// A traceback as far as its exception, and a whole one.
pub const python_frames = "{python_title}\n  File \"a.py\", line 1, in f\n"
pub const python_trace = "{python_frames}KeyError: 1\n"

// Python's two links between exceptions, with the blank lines around them.
pub const cause_link = "\nThe above exception was the direct cause of the following exception:\n\n"
pub const context_link = "\nDuring handling of the above exception, another exception occurred:\n\n"

// A log in which one failure comes twice, and the output for it.
pub const timeout_trace = "a.Timeout: 5s\n\tat a.S.load(S.java:7)\n"
pub const retry_log = "{timeout_trace}INFO retrying\n{timeout_trace}"

pub const folded_retry_log =
  "[trace #1]\n{timeout_trace}INFO retrying\n[trace #1, seen 2 times] a.Timeout: 5s\n"

// For `--prefix compose`: the lines of a trace from the source a, and an ordinary line from b.
pub const heading_from_a = "a | a.X\n"
pub const frame_from_a = "a | \tat a.S.f(S.java:1)\n"
pub const cause_from_a = "a | Caused by: a.Y\n"
pub const line_from_b = "b | up\n"
