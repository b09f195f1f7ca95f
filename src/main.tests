// These tests run the real main on a simulated machine.
import tasks
import server/scenarios { CommandResult, run_command, start_command }

const trace = "a.Timeout: 5s\n\tat a.S.load(S.java:7)\n"
const log = "{trace}INFO retrying\n{trace}"
const folded = "[trace #1]\n{trace}INFO retrying\n[trace #1, seen 2 times] a.Timeout: 5s\n"

fn with_tool(scene: fn()) {
  scenarios.run(main, autostart: false, files: [("in", log)], scene)
}

test "it reads a file or standard input" with scenarios {
  with_tool(() => {
    expect run_command("in") == CommandResult { stdout: folded }
    expect run_command("", input: log) == CommandResult { stdout: folded }
    expect run_command("-", input: log) == CommandResult { stdout: folded }
    expect run_command("") == CommandResult {}
  })
}

test "a missing file or a wrong option exits with 2" with scenarios {
  with_tool(() => {
    expect run_command("x")
      == CommandResult { exit_code: 2, stderr: "tracefold: \"x\": no such file or folder\n" }
    expect run_command("--fast").exit_code == 2
    expect run_command("--help").stdout.contains("usage")
  })
}

test "a reader that goes away ends the tool with 141" with scenarios {
  with_tool(() => {
    process = start_command("in")
    process.close_output()
    expect process.wait_for_exit(1m) == 141
  })
}

test "a live log's lines come out at once, and its last trace after a silence" with scenarios {
  with_tool(() => {
    process = start_command("")
    process.type_text("INFO started\n{trace}")
    _ = tasks.sleep(500ms)
    expect process.stdout() == "INFO started\n"

    _ = tasks.sleep(1s)
    expect process.stdout() == "INFO started\n[trace #1]\n{trace}"

    _ = tasks.sleep(1h)
    process.type_text(trace)
    _ = tasks.sleep(2s)
    expect process.stdout().ends_with("{trace}[trace #1, seen 2 times] a.Timeout: 5s\n")

    process.close_input()
    expect process.wait_for_exit(1s) == 0
  })
}

test "a silence in the middle of a line, or shorter than --wait, doesn't cut a trace"
    with scenarios {
  (arguments, cut) = each(("", 20), ("--wait 1m", 14))
  with_tool(() => {
    process = start_command(arguments)
    process.type_text(log[..cut])
    _ = tasks.sleep(30s)
    process.type_text(log[cut..])
    process.close_input()
    expect process.wait_for_exit(1s) == 0 and process.stdout() == folded
  })
}

test "options widen what counts as the same failure, but never to another type" with scenarios {
  called = "a.X\n\tat a.S.f(S.java:1)\n\tat b.T.g(T.java:"
  input = "{called}1)\n{called}2)\n{called.replace("a.X", "a.Y")}2)\n"
  with_tool(() => {
    expect run_command("", input: input).stdout.count("seen 2 times") == 0
    for arguments in ["--ignore-lines", "--app a.S", "--library x --library T.java"] {
      expect run_command(arguments, input: input).stdout
        .contains("seen 2 times] a.X\n[trace #2]\na.Y")
    }
  })
}

test "a summary goes to standard error, with the commonest failure first" with scenarios {
  with_tool(() => {
    result = run_command("--summary", input: trace.replace("Timeout", "Refused") + log)
    expect result.stderr
      == "3 traces: 2 in full, 1 reference\n       2  #2 a.Timeout\n       1  #1 a.Refused\n"
    expect run_command("--summary in").stdout == folded
  })
}

test "a summary gives a type without its message's words" with scenarios {
  input = ["Alice", "Bob"]
    .map(name => "Error: Payment failed for {name}: declined\n    at charge (/srv/pay.js:4:9)\n")
    .join("")
  with_tool(() => {
    expect run_command("--summary", input: input).stderr
      == "2 traces: 1 in full, 1 reference\n       2  #1 Error\n"
  })
}

test "a summary gives a numeric code" with scenarios {
  input = "Error: 14 UNAVAILABLE: reset\n    at call (/srv/api.js:4:9) \{\n  code: 14\n}\n"
  with_tool(() => {
    expect run_command("--summary", input: input).stderr.ends_with("#1 Error [14]\n")
  })
}

// Types a record every half second, so that there's never a silence.
fn keep_logging(process: scenarios.HostProcess, records: Int) {
  for number in 0..records {
    process.type_text("INFO record {number}\n")
    _ = tasks.sleep(500ms)
  }
}

test "a huge line doesn't hold up a busy log" with scenarios {
  with_tool(() => {
    process = start_command("")
    process.type_text("INFO {"x".repeat(400_000)}")
    _ = tasks.sleep(1ms)
    process.type_text("\n")
    keep_logging(process, 10)
    expect process.stdout().ends_with("INFO record 9\n")
  })
}

test "whatever came before it, a busy log is at most two seconds behind, but for its writes"
    with scenarios {
  (start, unit, end) = each(
    ("INFO ", "x", "\n"),
    ("a.X\n", "\tat a.S.f(S.java:1)\n", ""),
    ("Error: ", "x", "\n    at f (/a.js:1:1)\n"),
  )
  size = each(1000, 300_000, 3_000_000)

  // A simulated write takes up to 2 ms whatever its size. That's allowed for in whole records, so
  // only the largest size gets any more time.
  writing = 2ms * (size / block_bytes)
  records = (2s + writing).ms() / 500
  with_tool(() => {
    process = start_command("--wait 1h")
    process.type_text(start + unit.repeat(size / unit.size))
    _ = tasks.sleep(1ms)
    process.type_text(end)
    keep_logging(process, records)
    expect process.stdout().ends_with("INFO record {records - 1}\n")
  })
}

test "Ctrl-C doesn't lose a trace, a mention or the summary" with scenarios {
  mention = "saw a TypeError: retrying\nstill here\n"
  (typed, printed, totals) = each(
    (trace, "[trace #1]\n{trace}", "1 trace: 1 in full"),
    (mention, mention, "0 traces: 0 in full"),
  )
  with_tool(() => {
    process = start_command("--summary")
    process.type_text(typed)
    _ = tasks.sleep(500ms)
    process.signal(:int)
    expect process.wait_for_exit(100ms) == 130
    expect process.stdout() == printed and process.stderr().starts_with(totals)
  })
}

test "wherever and whenever a signal comes, the output is as if the input had ended there" (
  cut: u8,
  is_term: Bool,
  is_after_silence: Bool,
) with scenarios {
  whole = "{log}saw a TypeError: retrying\nstill here\n{trace}Caused by: a.Root\n"
  typed = whole[..Int(cut) % (whole.size + 1)]
  with_tool(() => {
    ended = run_command("--summary", input: typed)
    process = start_command("--summary")
    process.type_text(typed)
    _ = tasks.sleep(if is_after_silence { 1h } else { 500ms })
    process.signal(if is_term { :term } else { :int })
    expect process.wait_for_exit(100ms) == if is_term { 143 } else { 130 }
    expect process.stdout() == ended.stdout and process.stderr() == ended.stderr
  })
}
