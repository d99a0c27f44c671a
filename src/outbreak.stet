// One outbreak of a question, from the check at which it begins to the one at which it's over.
import ./board { Board, MinGain }
import ./merged { Merged }
import ./summary { Range }

pub type State = going_on | unclear | over(Moment)

// What the board knows of its recent window, just before a view moves it on.
pub type Check { pub readonly time: Moment, pub readonly recent: Merged, has_empty_slice: Bool }

pub fn Check.of(board: Board) -> Check {
  Check {
    time: board.end(),
    recent: board.merge(:recent),
    has_empty_slice: not board.covers_recent_window(),
  }
}

pub type Outbreak {
  pub readonly question: Text,
  pub readonly began: Moment,
  // Its earlier range when it began.
  pub readonly before: Range,
  // It's going on while its recent count surely reaches this.
  pub readonly bar: Int,
  // From the highest low end to the highest high end of its recent ranges.
  pub readonly peak: Range,
  pub readonly state: State = :going_on,
}

// Whether a question has surely doubled, and gained enough. The bar itself could overflow here.
pub fn breaks_out(recent: Range, earlier: Range, min_gain: MinGain) -> Bool {
  recent.low - earlier.high >= max(earlier.high, min_gain)
}

// Returns none if the question doesn't break out. The earlier window has to be whole.
pub fn Outbreak.begin(
  question: Str,
  check: Check,
  earlier: Merged,
  min_gain: MinGain,
) -> Outbreak? {
  (peak, before) = (check.recent.range(question), earlier.range(question))
  if not breaks_out(peak, before, min_gain) { return none }
  bar = before.high + max(before.high, min_gain)
  Outbreak { question, began: check.time, before, bar, peak }
}

pub fn Outbreak.is_open(self) -> Bool { @state is not :over(_) }

// Settles the state at a later check, unless it's over.
pub fn Outbreak.update(edit self, check: Check) {
  if not @is_open() { return }
  recent = check.recent.range(@question)
  @peak = Range { low: max(@peak.low, recent.low), high: max(@peak.high, recent.high) }
  @state = if recent.low >= @bar {
    :going_on
  } else if recent.high < @bar and not check.has_empty_slice {
    :over(check.time)
  } else {
    :unclear
  }
}
