// The command line, and the loop that reads the log and writes the output.
import cli
import io
import tasks
import ./filter { Filter }
import ./identity { Rules }
import ./printing

// Prints each distinct stack trace in a log once, and a one-line reference for each repeat.
data Options {
  file: cli.FileOrDash?,  // the log, if it isn't on standard input
  app: List<Text>,        // count only frames whose function or file contains this
  library: List<Text>,    // don't count frames whose function or file contains this
  ignore_lines: Bool,     // compare frames without their line numbers
  summary: Bool,          // end with a count of each failure, on standard error
  wait: Wait = 1s,        // take a trace as finished after this much silence
}

type Wait = Duration where it > 0s, "has to be more than 0s"

Options is cli.Cli {
  file as "FILE", app as "--app TEXT", library as "--library TEXT"
}

type Failure = read_failed(io.Error) | write_failed(io.Error)

fn write(output: [u8]) {
  if output.is_empty() { return }
  io.write_stdout(output) catch e { fail Failure.write_failed(e) }
}

type Arrival = chunk(List<u8>) | quiet | ended

fn receive(edit input: io.Reader, wait: Duration) -> Arrival {
  // Only a stream can go quiet. From a file, `busy` means that it was truncated as it was read.
  next = if input.size() is not none {
    input.next()
  } else {
    tasks.limit_waits(wait, () => input.next()) catch io.Error { reason: :busy | :canceled, .. } {
      return :quiet
    }
  }

  if next is some(chunk) { :chunk(chunk) } else { :ended }
}

fn run(options: Options) {
  var input = io.reader_or_stdin(options.file?.path()) catch e { fail Failure.read_failed(e) }
  rules = Rules {
    application: options.app,
    library: options.library,
    ignores_lines: options.ignore_lines,
  }

  var filter = Filter.new(rules), is_quiet = true
  loop {
    arrival = receive(edit input, if is_quiet { forever } else { options.wait }) catch e {
      write(filter.finish())  // What was read before the failure isn't lost.
      fail Failure.read_failed(e)
    }

    is_quiet = arrival is :quiet
    match arrival {
      :chunk(chunk) => write(filter.feed(chunk))
      :quiet => write(filter.pause())
      :ended => break
    }
  }

  write(filter.finish())
  if options.summary { io.print_error(printing.summary(filter.folder.ledger)) }
}

fn main() -> u8 {
  options = cli.read<Options>("tracefold") catch e { return cli.report(e) }
  run(options) catch failure {
    return match failure {
      :read_failed(e) => io.report(2, "tracefold: {e}")
      :write_failed(e) if e.reason is :closed => 141  // As after `| head`.
      :write_failed(e) => io.report(3, "tracefold: the output is incomplete: {e}")
    }
  }

  0
}
