// How much one poll may read, so that the keys still work during a backlog.
//
// Counting views takes time for each byte. But every line can make a check for outbreaks, so bytes
// don't bound the time that those take, and there's a limit on each.
import ./follower { Line }

pub type Budget {
  end_offset: Size,
  deadline: MonotonicTime,
  is_out_of_time: Bool = false,
  // Where the first line that was refused begins. All those after it are refused too.
  pub readonly first_refused: Size? = none,
}

// `offset` is where the poll begins to read.
pub fn Budget.new(offset: Size, max_bytes: Size, max_check_time: Duration) -> Budget {
  Budget { end_offset: offset + max_bytes, deadline: Clock.monotonic() + max_check_time }
}

pub fn Budget.allows_chunk_at(self, offset: Size) -> Bool { offset < @end_offset }

// A line that couldn't be read has no offset to come back to, so it's never the first to be
// refused.
pub fn Budget.admit(edit self, line: Line?) -> Bool {
  if @is_out_of_time and @first_refused is none { @first_refused = line?.offset }
  @first_refused is none
}

// The clock is only read after a check, so that other lines don't pay for that.
pub fn Budget.note_check(edit self) { @is_out_of_time = Clock.monotonic() >= @deadline }
