// What main's loop asks of a filter, with or without `--prefix`. Each call that returns bytes
// returns the next part of the output. waiting.stet has the rules for waits.
import ./filter { Filter, Stretch }
import ./prefixed { PrefixedFilter }
import ./printing

pub type AnyFilter = plain(Filter) | prefixed(PrefixedFilter)

// Takes more of the log, and returns the output that's now certain.
pub fn AnyFilter.feed(edit self, chunk: [u8]) -> List<u8> {
  proved require @is_open()
  claim @output() == (old self).output() + result and @has_settings_of(old self)
  claim @input() == (old self).input() + chunk and @is_open()
  claim if self is :plain(filter) and old self is :plain(earlier) {
    filter.ended == earlier.ended and filter.waits.timeouts == 0s
  }

  match edit self {
    :plain(filter) => filter.feed(chunk)
    :prefixed(filter) => filter.feed(chunk)
  }
}

// Returns the output that `feed` put off while it held a lot.
pub fn AnyFilter.catch_up(edit self) -> List<u8> {
  claim @output() == (old self).output() + result and @has_settings_of(old self)
  claim @stands_as(old self)

  match edit self {
    :plain(filter) => filter.catch_up()
    :prefixed(filter) => filter.catch_up()
  }
}

// How long the next read may wait, before `time_out` may have something to return.
pub fn AnyFilter.wait_limit(self) -> Duration {
  match self {
    :plain(filter) => filter.wait_limit()
    :prefixed(filter) => filter.wait_limit()
  }
}

// Takes the time that a read spent, which is waiting unless a line was half written.
pub fn AnyFilter.count_wait(edit self, time: Duration) {
  claim @output() == (old self).output() and @has_settings_of(old self)
  claim @stands_as(old self)

  match edit self {
    :plain(filter) => filter.count_wait(time)
    :prefixed(filter) => filter.count_wait(time)
  }
}

// Returns the output for overdue lines and quiet sources, once a read with this limit has timed
// out.
pub fn AnyFilter.time_out(edit self, limit: Duration) -> List<u8> {
  claim @output() == (old self).output() + result and @has_settings_of(old self)
  claim @input() == (old self).input() and @is_open() == (old self).is_open()
  claim if self is :plain(filter) and old self is :plain(earlier) {
    filter.waits.timeouts == earlier.waits.timeouts + limit
  }

  match edit self {
    :plain(filter) => filter.time_out(limit)
    :prefixed(filter) => filter.time_out()
  }
}

// Returns the rest of the output, when the log has ended.
pub fn AnyFilter.finish(edit self) -> List<u8> {
  proved require @is_open()
  claim @output() == (old self).output() + result and @has_settings_of(old self)
  claim @input() == (old self).input() and @is_all_printed()
  claim if self is :plain(filter) and old self is :plain(earlier) {
    filter.ended == earlier.ended + [Stretch { bytes: earlier.open }]
  }

  match edit self {
    :plain(filter) => filter.finish()
    :prefixed(filter) => filter.finish()
  }
}

pub fn AnyFilter.summary(self) -> Text {
  match self {
    :plain(filter) => printing.summary(filter.folder)
    :prefixed(filter) => filter.summary()
  }
}

// All that has been fed.
pub spec fn AnyFilter.input(self) -> [u8] {
  match self {
    :plain(filter) => filter.input()
    :prefixed(filter) => filter.input()
  }
}

// All that has been returned.
pub spec fn AnyFilter.output(self) -> [u8] {
  match self {
    :plain(filter) => filter.output()
    :prefixed(filter) => filter.output()
  }
}

pub spec fn AnyFilter.is_new(self) -> Bool {
  match self {
    :plain(filter) => filter.is_new()
    :prefixed(filter) => filter.is_new()
  }
}

// Whether it can take more of the log.
pub spec fn AnyFilter.is_open(self) -> Bool {
  self is not :prefixed(filter) or (filter.is_cut_into_lines() and not filter.backlog.is_ended)
}

// Whether it has come no further in the log: there's no new input, stretch or timeout.
pub spec fn AnyFilter.stands_as(self, earlier: AnyFilter) -> Bool {
  @input() == earlier.input()
    and @is_open() == earlier.is_open()
    and (self is not :plain(filter)
      or earlier is not :plain(same)
      or (filter.ended == same.ended and filter.waits.timeouts == same.waits.timeouts))
}

// Whether all that has been fed is in the right pieces, and those have been printed.
pub spec fn AnyFilter.is_all_printed(self) -> Bool {
  match self {
    :plain(filter) => filter.is_all_printed()
    :prefixed(filter) => filter.is_all_printed()
  }
}

pub spec fn AnyFilter.has_settings_of(self, other: AnyFilter) -> Bool {
  match self {
    :plain(filter) => other is :plain(same) and filter.has_settings_of(same)
    :prefixed(filter) => other is :prefixed(same) and filter.has_settings_of(same)
  }
}
