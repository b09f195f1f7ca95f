// What `--summary` writes to standard error.
import server/scenarios { CommandResult, run_command }
import ../main { with_tool }
import ../samples { folded_retry_log, frame_from_a, heading_from_a, retry_log, timeout_trace }

test "a summary goes to standard error, with the commonest failure first" with scenarios {
  with_tool(() => {
    result =
      run_command("--summary", input: timeout_trace.replace("Timeout", "Refused") + retry_log)
    expect result.stderr
      == "3 traces: 2 in full, 1 reference\n       2  #2 a.Timeout\n       1  #1 a.Refused\n"
    expect run_command("--summary in").stdout == folded_retry_log
  })
}

test "a summary gives a type without its message's words" with scenarios {
  input = ["Alice", "Bob"]
    .map(name => "Error: Payment failed for {name}: declined\n    at charge (/srv/pay.js:4:9)\n")
    .join("")
  with_tool(() => {
    expect run_command("--summary", input: input).stderr
      == "2 traces: 1 in full, 1 reference\n       2  #1 Error\n"
  })
}

test "a summary gives a numeric code" with scenarios {
  input = "Error: 14 UNAVAILABLE: reset\n    at call (/srv/api.js:4:9) \{\n  code: 14\n}\n"
  with_tool(() => {
    expect run_command("--summary", input: input).stderr.ends_with("#1 Error [14]\n")
  })
}

test "every number on a summary's first line has commas, and none in its rows or a reference"
    with scenarios {
  distinct = List.filled_by(1200, line => "Error: order\n    at f (/a.js:{line}:1)\n").join("")
  repeats = "Error: order\n    at f (/a.js:0:1)\n".repeat(1300)
  hidden = "Error: x\n    at f (/a.js:1:1)\n".repeat(1001)
  with_tool(() => {
    expect run_command("--grep order --summary", input: hidden) == CommandResult {
      stderr: "1,001 traces: 0 in full, 0 references, 1,001 hidden\n    1001  #1 Error\n",
    }

    result = run_command("--summary", input: distinct + repeats)
    expect result.stderr.starts_with("2,500 traces: 1,200 in full, 1,300 references\n    1301  #1 ")
    expect result.stderr.ends_with("\n       1  #1200 Error\n")
    expect result.stdout.ends_with("\n[trace #1, seen 1301 times] Error: order\n")
  })
}

test "a summary's ties go to the source whose trace of that failure came out first" with scenarios {
  // z is the first to write and to fail, and y's trace is the first of the second failure to end.
  others =
    ["y", "z"].map(name => "{heading_from_a}{frame_from_a}a | up\n".replace("a |", "{name} |"))
  input = "z | a.Y\nz | \tat a.S.f(S.java:1)\n{heading_from_a}{others.join("")}{frame_from_a}"
  with_tool(() => {
    expect run_command("--prefix compose --summary", input: input).stderr
      .ends_with("#2 a.X from a (1), y (1), z (1)\n       1  #1 a.Y from z (1)\n")
  })
}

test "a summary has no sources if the pattern has none" with scenarios {
  with_tool(() => {
    expect run_command(`--prefix '{any} | ' --summary`, input: heading_from_a + frame_from_a).stderr
      == "1 trace: 1 in full, 0 references\n       1  #1 a.X\n"
  })
}
