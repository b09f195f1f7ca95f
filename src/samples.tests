// Pieces of traces that tests in several files build their logs from.

pub const python_title = "Traceback (most recent call last):"

// A traceback as far as its exception, and a whole one.
pub const python_frames = "{python_title}\n  File \"a.py\", line 1, in f\n"
pub const python_trace = "{python_frames}KeyError: 1\n"

// Python's two links between exceptions, with the blank lines around them.
pub const cause_link = "\nThe above exception was the direct cause of the following exception:\n\n"
pub const context_link = "\nDuring handling of the above exception, another exception occurred:\n\n"
