// Runs a log through a filter without prefixes, for the tests that don't need the whole command.
import ./filter { Filter }
import ./identity { Rules }
import ./printing
import ./search { Search }
import ./waiting { Patience }

// A chunk of this size holds any test's log.
const whole = 1 << 40

pub fn new_filter(search: Search = Search.everything()) -> Filter {
  Filter.new(Rules {}, Patience { wait: 1s }, search)
}

// Gives the filter all of a log, and returns all of its output.
pub fn run_filter(edit filter: Filter, log: [u8], chunk_size: Int = whole) -> List<u8> {
  var out = List<u8>()
  for chunk in log.chunks(chunk_size) { out.append(filter.feed(chunk)) }
  out + filter.finish()
}

pub fn fold_bytes(log: [u8], chunk_size: Int = whole) -> List<u8> {
  var filter = new_filter()
  run_filter(edit filter, log, chunk_size)
}

pub fn fold(log: Str, chunk_size: Int = whole) -> Text { fold_bytes(log, chunk_size).utf8_lossy() }

// The test is run with the log whole, and again with a byte at a time.
pub fn fold_both_ways(log: Str) -> Text { fold(log, each(1, whole)) }

pub fn summary_of(log: Str) -> Text {
  var filter = new_filter()
  _ = run_filter(edit filter, log)
  printing.summary(filter.folder)
}

pub fn count_traces(log: [u8]) -> Int {
  var filter = new_filter()
  _ = run_filter(edit filter, log)
  filter.folder.ledger.traces
}
