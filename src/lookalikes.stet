// Knows the stacks that look like an exception's and aren't: a JVM's thread dump, whose frames are
// the same as a trace's, and Rust's backtrace, whose places are spelled like Node's frames.
import ./lines { indent, is_number }

// A dump's own lines that start like a heading, or that can stand between one and some frames.
const dump_openings: List<Text> = [
  "java.lang.Thread.State: ",
  "Java stack information for the threads listed above:",
  "- waiting on the Class initialization monitor for ",
]

// What follows a thread's name, as in `"main" #1 prio=5` or `"main" Id=1 RUNNABLE`.
const thread_details: List<Text> = [" prio=", "\" Id="]

// Rust indents a frame's place at least this far.
const place_indent = 13

pub fn is_in_thread_dump(line: [u8]) -> Bool {
  text = line.trim_start()
  dump_openings.any(opening => text.starts_with(opening))
    or (text.starts_with("\"") and thread_details.any(detail => text.contains(detail)))
}

// A deadlock's report has just `"name":` above a thread's frames.
fn is_thread_name(line: [u8]) -> Bool { line.strip_prefix("\"")?.cut('"').1 is some(":") }

// Such as `0: m::report`.
fn is_rust_frame(text: [u8]) -> Bool {
  text.cut_bytes(": ") is (number, some(_)) and is_number(number)
}

// Such as `at ./m.rs:2:68`. A frame's place may also be in another language's file.
fn is_rust_place(line: [u8], above: [u8]) -> Bool {
  file = line.cut_last(':').0.cut_last(':').0
  line.trim_start().starts_with("at ")
    and not line.ends_with(")")
    and (file.ends_with(".rs") or (indent(line) >= place_indent and is_rust_frame(above)))
}

// A real message may end with a backtrace, from a library in Rust. Any other line below one means
// that the backtrace was over, and that the frames are another error's.
fn runs_past_backtrace(heading: [[u8]]) -> Bool {
  title =
    heading.find_where(text => text.equals_no_case_ascii("stack backtrace:")) else return false
  later = heading[title + 1..].filter(text => not text.is_empty())
  later.first() is some(first) and is_rust_frame(first) and not is_rust_frame(later[later.size - 1])
}

// Whether what reads as a heading, or the line below it, is part of such a stack.
pub fn reaches_other_stack(heading: [[u8]], below: [u8]) -> Bool {
  is_thread_name(heading[0])
    or heading.any(text => is_in_thread_dump(text))
    or is_rust_place(below, heading[heading.size - 1])
    or runs_past_backtrace(heading)
}
