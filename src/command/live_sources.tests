// When output comes on a pipe with `--prefix`, where one source can go quiet while others write.
import tasks
import server/scenarios { start_command }
import ../main { keep_logging, type_slowly, with_tool }
import ../samples { cause_from_a, frame_from_a, heading_from_a, line_from_b }

test "a source is ended after --wait without a line, even while another keeps writing"
    with scenarios {
  with_tool(() => {
    process = start_command("--prefix compose")
    type_slowly(
      process,
      [line_from_b + heading_from_a + frame_from_a, line_from_b, line_from_b],
      300ms,
    )
    expect process.stdout() == line_from_b

    type_slowly(process, [line_from_b], 200ms)
    expect process.stdout()
      == "{line_from_b}a | [trace #1]\n{heading_from_a}{frame_from_a}{line_from_b.repeat(3)}"

    type_slowly(process, [cause_from_a], 1h)
    expect process.stdout().ends_with("{line_from_b}{cause_from_a}")
  })
}

test "a source is ended on time, even while an older trace holds up its output" with scenarios {
  older = "b | b.X\n"
  calls = ["1", "2", "3"].map(line => "b | \tat b.S.f(S.java:{line})\n")
  with_tool(() => {
    process = start_command("--prefix compose")
    type_slowly(
      process,
      [older + calls[0] + heading_from_a + frame_from_a, calls[1], calls[2] + cause_from_a],
      600ms,
    )
    _ = tasks.sleep(1s)
    expect process.stdout()
      == "b | [trace #1]\n{older}{calls.join("")}a | [trace #2]\n{heading_from_a}{frame_from_a}{cause_from_a}"
    process.type_text(heading_from_a + frame_from_a)
    _ = tasks.sleep(2s)
    expect process.stdout().ends_with("{cause_from_a}a | [trace #2, seen 2 times] a.X\n")
  })
}

test "a line's wait runs out even while another source's trace holds up its output" with scenarios {
  calls = ["1", "2", "3"].map(line => "b | \tat b.S.f(S.java:{line})\n")
  with_tool(() => {
    process = start_command("--prefix compose")
    type_slowly(
      process,
      ["b | b.X\n" + calls[0] + heading_from_a, calls[1] + "a | more\n", calls[2] + frame_from_a],
      600ms,
    )
    _ = tasks.sleep(1s)
    expect process.stdout()
      == "b | [trace #1]\nb | b.X\n{calls.join("")}{heading_from_a}a | more\n{frame_from_a}"
  })
}

test "neither shorter waits nor a half-written line of any source splits a trace" with scenarios {
  with_tool(() => {
    process = start_command("--prefix compose")
    type_slowly(process, [heading_from_a, frame_from_a], 900ms)
    type_slowly(process, ["b |", " u"], 1h)
    type_slowly(process, ["p\na"], 1h)
    type_slowly(process, [cause_from_a[1..]], 2s)
    expect process.stdout()
      == "a | [trace #1]\n{heading_from_a}{frame_from_a}{cause_from_a}{line_from_b}"
  })
}

test "a huge trace doesn't hold up a log with prefixes, whether it's busy or stops in mid-line"
    with scenarios {
  is_busy = each(true, false)
  with_tool(() => {
    process = start_command(if is_busy { "--prefix compose --wait 1h" } else { "--prefix compose" })
    type_slowly(
      process,
      ["a | a.X: {"m".repeat(400_000)}\n{frame_from_a}", "a | INFO done\n"],
      100ms,
    )
    if is_busy { keep_logging(process, 4) } else { type_slowly(process, ["b |"], 2s) }
    expect process.stdout().ends_with(if is_busy { "INFO record 3\n" } else { "a | INFO done\n" })
  })
}
