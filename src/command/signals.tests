// What the command prints when SIGINT or SIGTERM stops it.
import tasks
import server/scenarios { run_command, start_command }
import ../main { type_slowly, with_tool }
import ../samples {
  cause_from_a, frame_from_a, heading_from_a, line_from_b, retry_log, timeout_trace,
}

test "Ctrl-C doesn't lose a trace, a mention or the summary" with scenarios {
  mention = "saw a TypeError: retrying\nstill here\n"
  (typed, printed, totals) = each(
    (timeout_trace, "[trace #1]\n{timeout_trace}", "1 trace: 1 in full"),
    (mention, mention, "0 traces: 0 in full"),
  )
  with_tool(() => {
    process = start_command("--summary")
    process.type_text(typed)
    _ = tasks.sleep(500ms)
    process.signal(:int)
    expect process.wait_for_exit(100ms) == 130
    expect process.stdout() == printed and process.stderr().starts_with(totals)
  })
}

test "wherever and whenever a signal comes, the output is as if the input had ended there" (
  cut: u8,
  is_term: Bool,
  is_after_silence: Bool,
) with scenarios {
  whole = "{retry_log}saw a TypeError: retrying\nstill here\n{timeout_trace}Caused by: a.Root\n"
  typed = whole[..Int(cut) % (whole.size + 1)]
  with_tool(() => {
    ended = run_command("--summary", input: typed)
    process = start_command("--summary")
    process.type_text(typed)
    _ = tasks.sleep(if is_after_silence { 1h } else { 500ms })
    process.signal(if is_term { :term } else { :int })
    expect process.wait_for_exit(100ms) == if is_term { 143 } else { 130 }
    expect process.stdout() == ended.stdout and process.stderr() == ended.stderr
  })
}

test "wherever a signal comes, all that each source has pending is printed" (cut: u8, is_term: Bool)
    with scenarios {
  whole = "{heading_from_a}c | a.X\n{line_from_b}{frame_from_a}c | \tat a.S.f(S.java:1)\nsaw a TypeError: x\n{cause_from_a}"
  typed = whole[..Int(cut) % (whole.size + 1)]
  with_tool(() => {
    ended = run_command("--prefix compose --summary", input: typed)
    process = start_command("--prefix compose --summary")
    type_slowly(process, [typed], 500ms)
    process.signal(if is_term { :term } else { :int })
    expect process.wait_for_exit(100ms) == if is_term { 143 } else { 130 }
    expect process.stdout() == ended.stdout and process.stderr() == ended.stderr
  })
}

test "a live search waits for a trace's later lines, and Ctrl-C doesn't lose them" with scenarios {
  with_tool(() => {
    process = start_command("--prefix compose --grep a.Y --summary")
    type_slowly(process, [heading_from_a + frame_from_a, line_from_b, "b | saw a.Y\n"], 300ms)
    expect process.stdout() == ""

    type_slowly(process, [cause_from_a], 300ms)
    process.signal(:int)
    expect process.wait_for_exit(100ms) == 130
    expect process.stdout()
      == "a | [trace #1]\n{heading_from_a}{frame_from_a}{cause_from_a}b | saw a.Y\n"
    expect process.stderr().starts_with("1 trace: 1 in full, 0 references, 0 hidden\n")
  })
}
