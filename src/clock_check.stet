// Tells which views are dated too far ahead of the clock.
//
// A recount reads lines again, and has to put the same views back. So a line keeps the answer that
// it got the first time, whatever the clock says by then.

// The board moves on to the time of the latest view, so one that's dated years ahead would empty it
// and make all the others too old. This allows for clocks that differ a little.
const max_clock_lead = 1m

// The answer that a line gets when it's first read.
pub fn is_too_far_ahead(time: Moment, now: Moment) -> Bool { time > now + max_clock_lead }

// It gives the answers for the lines from `offset` up to the next cutoff.
data Cutoff { offset: Size, latest_allowed: Moment }

pub type ClockCheck {
  // One is added only when the last would give the wrong answer, which on a live file is about once
  // a minute. So memory doesn't grow with the number of lines, or of those that are skipped.
  cutoffs: List<Cutoff> = [],
  // The lines that begin before this offset have had their answers.
  pub readonly checked_to: Size = 0,
}
  claim @cutoffs.is_empty() == (@checked_to == 0)
  claim every cutoff in @cutoffs { cutoff.offset < @checked_to }
  claim every j in 0..@cutoffs.size {
    every i in 0..j { @cutoffs[i].offset < @cutoffs[j].offset }
  }

// Whether a view would be called ahead if its line were read again.
pub spec fn ClockCheck.recalls_ahead(self, offset: Int, time: Moment) -> Bool {
  @cutoffs.get(position_for(@cutoffs, offset)) is some(cutoff) and time > cutoff.latest_allowed
}

// The position of the last cutoff that begins by `offset`, or else of the first.
spec fn position_for(cutoffs: [Cutoff], offset: Int) -> Int {
  cutoffs.find_last_where(cutoff => cutoff.offset <= offset) else 0
}

pub fn ClockCheck.new() -> ClockCheck {
  claim result.checked_to == 0

  ClockCheck {}
}

// `offset` is where the view's line begins in the file.
pub fn ClockCheck.is_ahead(edit self, offset: Size, time: Moment, now: Moment) -> Bool {
  // A new line is judged by the clock, and an old one isn't.
  claim if offset >= old @checked_to {
    result == (time.micros() - now.micros() > 60_000_000) and @checked_to == offset + 1
  } else {
    identical(self, old self)
  }

  // This answer is remembered, and no earlier one changes.
  claim result == @recalls_ahead(offset, time)
  claim every earlier in 0..old @checked_to {
    every other: Moment {
      @recalls_ahead(earlier, other) == (old self).recalls_ahead(earlier, other)
    }
  }

  if offset < @checked_to { return time > @cutoffs[@cutoff_for(offset)].latest_allowed }

  is_ahead = is_too_far_ahead(time, now)
  if not (@cutoffs.last() is some(last) and (time > last.latest_allowed) == is_ahead) {
    @cutoffs.push(Cutoff { offset, latest_allowed: now + max_clock_lead })
  }

  @checked_to = offset + 1
  is_ahead
}

// Drops what's only needed for the lines before `offset`, which mustn't be asked about again.
pub fn ClockCheck.forget_before(edit self, offset: Size) {
  claim @checked_to == old @checked_to
  claim every later in offset..@checked_to {
    every time: Moment {
      @recalls_ahead(later, time) == (old self).recalls_ahead(later, time)
    }
  }

  @cutoffs.remove_range(0, @cutoff_for(offset))
}

fn ClockCheck.cutoff_for(self, offset: Size) -> Size {
  claim result == position_for(@cutoffs, offset)

  max(@cutoffs.partition_point(cutoff => cutoff.offset <= offset) - 1, 0)
}
