// Runs the real main on a simulated machine. The tests here are of its input and its exit codes.
// Those in command/ use these helpers, and have a file for each other subject.
import tasks
import server/scenarios { CommandResult, run_command, start_command }
import ./samples { folded_retry_log, retry_log }

// The machine has one file, which is named "in".
pub fn with_file(contents: Str, scene: fn()) {
  scenarios.run(main, autostart: false, files: [("in", contents)], scene)
}

pub fn with_tool(scene: fn()) { with_file(retry_log, scene) }

// Types each text, and waits after it.
pub fn type_slowly(process: scenarios.HostProcess, texts: [Str], gap: Duration) {
  for text in texts {
    process.type_text(text)
    _ = tasks.sleep(gap)
  }
}

// Types a record every half second, so that there's never a silence.
pub fn keep_logging(process: scenarios.HostProcess, records: Int) {
  for number in 0..records {
    process.type_text("INFO record {number}\n")
    _ = tasks.sleep(500ms)
  }
}

// A simulated write takes up to 2 ms, whatever its size.
pub fn time_to_write(size: Int) -> Duration { 2ms * (size / block_bytes) }

test "the command reads a file or standard input" with scenarios {
  with_tool(() => {
    expect run_command("in") == CommandResult { stdout: folded_retry_log }
    expect run_command("", input: retry_log) == CommandResult { stdout: folded_retry_log }
    expect run_command("-", input: retry_log) == CommandResult { stdout: folded_retry_log }
    expect run_command("") == CommandResult {}
  })
}

test "a missing file or a wrong option exits with 2" with scenarios {
  with_tool(() => {
    expect run_command("x")
      == CommandResult { exit_code: 2, stderr: "tracefold: \"x\": no such file or folder\n" }
    expect run_command("--fast").exit_code == 2
    expect run_command("--help").stdout.contains("usage")
  })
}

test "a --wait of no time exits with 2, and the message names it" with scenarios {
  with_tool(() => {
    result = run_command("--wait 0s", input: "hello\n")
    expect result.exit_code == 2 and result.stdout == "" and result.stderr.contains("--wait")
  })
}

test "a reader that goes away ends the tool with 141" with scenarios {
  with_tool(() => {
    process = start_command("in")
    process.close_output()
    expect process.wait_for_exit(1m) == 141
  })
}
