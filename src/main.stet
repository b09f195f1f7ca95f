// The command line, and the loop that reads the log and writes the output.
import cli
import io
import ./filter { Filter }

// Prints each distinct stack trace in a log once, and a one-line reference for each repeat.
data Options {
  file: cli.FileOrDash?,  // the log, if it isn't on standard input
}

Options is cli.Cli { file as "FILE" }

type Failure = read_failed(io.Error) | write_failed(io.Error)

fn write(output: [u8]) {
  if output.is_empty() { return }
  io.write_stdout(output) catch e { fail Failure.write_failed(e) }
}

fn run(options: Options) {
  var input = io.reader_or_stdin(options.file?.path()) catch e { fail Failure.read_failed(e) }
  var filter = Filter.new()
  loop {
    next = input.next() catch e {
      write(filter.finish())  // What was read before the failure isn't lost.
      fail Failure.read_failed(e)
    }

    chunk = next else break
    write(filter.feed(chunk))
  }

  write(filter.finish())
}

fn main() -> u8 {
  options = cli.read<Options>("tracefold") catch e { return cli.report(e) }
  run(options) catch failure {
    return match failure {
      :read_failed(e) => io.report(2, "tracefold: {e}")
      :write_failed(e) if e.reason is :closed => 141  // As after `| head`.
      :write_failed(e) => io.report(3, "tracefold: the output is incomplete: {e}")
    }
  }

  0
}
