// These tests run the real main on a simulated machine.
import server/scenarios { CommandResult, run_command, start_command }

const trace = "a.Timeout: 5s\n\tat a.S.load(S.java:7)\n"
const log = "{trace}INFO retrying\n{trace}"
const folded = "[trace #1]\n{trace}INFO retrying\n[trace #1, seen 2 times] a.Timeout: 5s\n"

fn with_tool(scene: fn()) {
  scenarios.run(main, autostart: false, files: [("in", log)], scene)
}

test "it reads a file or standard input" with scenarios {
  with_tool(() => {
    expect run_command("in") == CommandResult { stdout: folded }
    expect run_command("", input: log) == CommandResult { stdout: folded }
    expect run_command("-", input: log) == CommandResult { stdout: folded }
    expect run_command("") == CommandResult {}
  })
}

test "a missing file or a wrong option exits with 2" with scenarios {
  with_tool(() => {
    expect run_command("x")
      == CommandResult { exit_code: 2, stderr: "tracefold: \"x\": no such file or folder\n" }
    expect run_command("--fast").exit_code == 2
    expect run_command("--help").stdout.contains("usage")
  })
}

test "a reader that goes away ends the tool with 141" with scenarios {
  with_tool(() => {
    process = start_command("in")
    process.close_output()
    expect process.wait_for_exit(1m) == 141
  })
}
