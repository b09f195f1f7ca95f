// The command line, and the loop that reads the log and writes the output.
import cli
import io
import sockets
import system
import tasks
import ./any_filter { AnyFilter }
import ./filter { Filter, Stretch }
import ./identity { Rules }
import ./prefixed { PrefixedFilter }
import ./prefixes { Pattern }
import ./search { Search }
import ./waiting { Patience }

// How often a busy log's output catches up after a huge line or trace.
const catch_up_interval = 1s

// Output is written in blocks, so that a slow reader can be told from one that has stopped. Larger
// writes are faster, but one that's cut short is reported as lost, even if the rest follows.
const block_bytes = 4096

// Prints each distinct stack trace in a log once, and a one-line reference for each repeat.
data Options {
  file: cli.FileOrDash?,    // the log, if it isn't on standard input
  app: List<Text>,          // count only frames whose function or file contains this
  library: List<Text>,      // don't count frames whose function or file contains this
  ignore_lines: Bool,       // compare frames without their line numbers
  prefix: Text?,            // what starts each line: time, compose, journal or a pattern
  grep: List<cli.AnyText>,  // show only the lines and whole traces that contain this
  summary: Bool,            // end with a count of each failure, on standard error
  wait: Wait = 1s,          // how long a line waits for frames, and a trace for its next line
}

type Wait = Duration where it > 0s, "has to be more than 0s"

Options is cli.Cli {
  file as "FILE",
  app as "--app TEXT",
  library as "--library TEXT",
  prefix as "--prefix PATTERN",
  grep as "--grep TEXT"
}

type Failure = read_failed(io.Error) | write_failed(io.Error)

// Whether SIGINT or SIGTERM has come. A task only learns that when it waits or yields, and it's
// warned if it goes on yielding after that.
fn is_stopping() -> Bool { tasks.is_canceled() or not tasks.yield_now() }

// A signal doesn't cancel this write. It then has 5 s from the signal, which is what `as_cleanup`
// gives, or from its own start if that's later.
fn write_block(block: [u8]) {
  claim if succeeds { io.printed() == block }

  if tasks.is_canceled() {
    tasks.uncanceled(5s, () => io.write_stdout(block))
  } else {
    as_cleanup(() => io.write_stdout(block))
  }
}

fn write(output: [u8]) {
  claim if succeeds { io.printed() == output } else { fails :write_failed(_) }

  for block in output.chunks(block_bytes) {
    write_block(block) catch e { fail Failure.write_failed(e) }
  }
}

type Arrival = chunk(List<u8>) | timed_out(Duration) | ended | stopped

fn receive(edit input: io.Reader, limit: Duration) -> Arrival {
  claim io.Reader.next.calls.size <= 1
  claim if succeeds {
    match result {
      :chunk(chunk) => any io.Reader.next(_) returned next { next == chunk }
      :timed_out(time) => time == limit
        and (old input).size() is none
        and io.Reader.next failed io.Error { reason: :busy | :canceled, .. }
      :ended => io.Reader.next returned none
      :stopped => not (io.Reader.next returned _)
        and (is_stopping returned true or io.Reader.next failed io.Error { reason: :canceled, .. })
    }
  }

  if is_stopping() { return :stopped }

  // Only a stream's read can time out. From a file, `busy` means that it was truncated as it was
  // read.
  next = if input.size() is not none {
    input.next() catch io.Error { reason: :canceled, .. } { return :stopped }
  } else {
    tasks.limit_waits(limit, () => input.next()) catch io.Error { reason: :busy | :canceled, .. } {
      return if is_stopping() { :stopped } else { :timed_out(limit) }
    }
  }

  if next is some(chunk) { :chunk(chunk) } else { :ended }
}

// All that has been read from the input.
spec fn received() -> [u8] {
  receive.calls.flat_map(call => if call.result is some(:chunk(chunk)) { chunk } else { [] })
}

// The limits of the reads that have timed out since the last chunk, added up.
spec fn timeouts() -> Duration { timeouts_in(receive.calls.map(call => call.result)) }

spec fn timeouts_in(arrivals: [Arrival?]) -> Duration {
  some(some(:timed_out(limit))) = arrivals.last() else return 0s
  timeouts_in(arrivals[..arrivals.size - 1]) + limit
}

// Prints the output for the whole input, as it arrives.
fn fold_input(edit input: io.Reader, edit filter: AnyFilter) {
  proved require filter.is_new()
  claim filter.has_settings_of(old filter)

  // It reads to the end or a signal, and prints the output for all that was read, even if a read
  // then fails.
  claim if succeeds { last receive returned :ended | :stopped }
  claim if succeeds or fails :read_failed(_) {
    filter.input() == received() and filter.is_all_printed() and io.printed() == filter.output()
  }

  // Without prefixes, the log is one stretch unless a read times out. So the output then depends on
  // the input's bytes alone.
  claim if succeeds and filter is :plain(plain) {
    plain.ended == [Stretch { bytes: received() }] or receive returned :timed_out(_)
  }

  // There, all that's held is only ended by timeouts that add up to `--wait`, or by the end of the
  // input. Overdue lines are only looked for when a read has timed out.
  claim before receive(_, limit) {
    old filter is not :plain(plain) or limit <= plain.waits.patience.wait or limit == forever
  }

  claim before Filter.release_quiet(plain) {
    last receive returned :timed_out(_) and timeouts() >= plain.waits.patience.wait
  }

  claim before Filter.release_overdue(_) { last receive returned :timed_out(_) }
  claim Filter.finish.calls.size <= 1

  var caught_up = Clock.monotonic()
  loop {
    invariant io.printed() == filter.output() and filter.input() == received()
    invariant filter.has_settings_of(old filter) and filter.is_open()
    invariant if filter is :plain(plain) {
      plain.waits.timeouts == timeouts()
        and timeouts() >= 0s
        and (plain.ended.is_empty() or receive returned :timed_out(_))
    }

    started = Clock.monotonic()
    arrival = receive(edit input, filter.wait_limit()) catch e {
      write(filter.finish())  // What was read before the failure isn't lost.
      fail Failure.read_failed(e)
    }

    // Only the read is timed, so a slow reader of the output uses up no line's wait. Nor does a
    // file.
    if input.size() is none { filter.count_wait(Clock.monotonic() - started) }

    prove io.printed() == filter.output()
    match arrival {
      :chunk(chunk) => write(filter.feed(chunk))
      :timed_out(limit) => write(filter.time_out(limit))
      :ended | :stopped => break
    }

    prove io.printed() == filter.output()
    prove filter is not :plain(plain) or plain.waits.timeouts == timeouts()
    if Clock.monotonic() - caught_up >= catch_up_interval {
      write(filter.catch_up())
      caught_up = Clock.monotonic()
      prove io.printed() == filter.output()
    }
  }

  write(filter.finish())
}

fn run(options: Options, pattern: Pattern?, search: Search) {
  claim never uses Stdout except [fold_input]
  claim if succeeds { fold_input.calls.size == 1 and fold_input returned _ }
  claim before fold_input(_, filter) { (filter is :plain(_)) == (pattern is none) }

  var input = io.reader_or_stdin(options.file?.path()) catch e { fail Failure.read_failed(e) }
  rules = Rules {
    application: options.app,
    library: options.library,
    ignores_lines: options.ignore_lines,
  }

  patience = Patience { wait: options.wait }
  var filter: AnyFilter = match pattern {
    some(prefix) => :prefixed(PrefixedFilter.new(prefix, rules, patience, search, options.summary))
    none => :plain(Filter.new(rules, patience, search))
  }

  fold_input(edit input, edit filter)
  if options.summary { io.print_error(filter.summary()) }
}

fn run_and_report(options: Options) -> u8 {
  pattern = options.prefix.map(text => Pattern.parse(text)) catch mistake {
    return cli.report(cli.invalid("tracefold", "--prefix {mistake.message}"))
  }

  texts = options.grep.map(given => system.raw_name_bytes(given.text()))
  search = Search.of(texts) catch mistake {
    return cli.report(cli.invalid("tracefold", "--grep {mistake.message}"))
  }

  run(options, pattern, search) catch failure {
    return match failure {
      :read_failed(e) => io.report(2, "tracefold: {e}")
      :write_failed(e) if e.reason is :closed => 141  // As after `| head`.
      :write_failed(e) => io.report(3, "tracefold: the output is incomplete: {e}")
    }
  }

  0
}

fn main() -> u8 {
  options = cli.read<Options>("tracefold") catch e { return cli.report(e) }

  // A slow reader may need any time at all, so after a signal, only `write_block` limits the wait.
  (exit_code, caught) = sockets.until_signal([:int, :term], forever, () => run_and_report(options))
  if caught is some(signal) { Signals.exit_with_signal(signal) }
  exit_code
}
