// A Space-Saving summary, which counts any number of questions with a fixed number of counters.
//
// When the counters are all in use, a new question takes over the one with the lowest count. It
// might have had that many views already, so what it inherits is kept as doubt.

// The lowest and the highest that a count could be.
pub data Range { low: Int, high: Int }

pub spec fn Range.includes(self, count: Int) -> Bool { @low <= count <= @high }

pub fn Range.is_exact(self) -> Bool { @low == @high }

pub type Summary {
  pub readonly capacity: Size,
  pub readonly counters: Map<Text, Range> = Map(),
  // The most views that a question with no counter can have had.
  pub readonly ceiling: Int = 0,
  // The position where the search for the lowest counter resumes.
  cursor: Size = 0,
  // Every view that was added. It exists only in proofs, where it defines the true counts.
  pub readonly views: ProofOnly<List<Text>> = proof_only([]),
}
  claim 1 <= @capacity and @counters.size <= @capacity
  claim every question: Text {
    match @counters.get(question) {
      some(counter) => counter.includes(@views.count_of(question))
      none => @views.count_of(question) <= @ceiling
    }
  }

  // These keep the ranges narrow: see `doubt_is_small`.
  claim every _, counter in @counters {
    0 <= counter.low and counter.high - counter.low <= @ceiling <= counter.high
  }
  claim @counters.values().sum(counter => counter.high) == @views.size
  claim @ceiling == 0 or (@ceiling > 0 and @counters.size == @capacity)
  claim @cursor <= @counters.size
    and every at in 0..@cursor { @counters.value_at(at).high > @ceiling }

pub fn Summary.new(capacity: Size) -> Summary {
  require capacity >= 1
  claim result.capacity == capacity and result.views.is_empty()

  Summary { capacity }
}

pub fn Summary.add(edit self, question: Str) {
  claim @views == old @views + [question] and @capacity == old @capacity

  if edit @counters.get(question) is some(counter) {
    counter = Range { low: counter.low + 1, high: counter.high + 1 }
  } else {
    if @counters.size == @capacity {
      lowest = @find_lowest()
      @counters.swap_remove(copy @counters.key_at(lowest))
    }

    @counters[question] = Range { low: 1, high: @ceiling + 1 }
  }

  @views = proof_only(@views + [question])
}

// Returns the position of a counter with the lowest count, and raises the ceiling to that count.
//
// The cursor sweeps the counters once for each step of the ceiling, and the ceiling rises at most
// once in `capacity` views. So a view takes constant time on average, with no heap to keep up.
fn Summary.find_lowest(edit self) -> Size {
  proved require @counters.size == @capacity
  claim result == @cursor
    and result < @counters.size
    and @counters.value_at(result).high == @ceiling
  claim identical(self, Summary { ..old self, ceiling: @ceiling, cursor: @cursor })

  loop {
    if @cursor == @counters.size {
      @ceiling += 1
      @cursor = 0
    }

    if @counters.value_at(@cursor).high == @ceiling { return @cursor }
    @cursor += 1
  }
}

pub fn Summary.range(self, question: Str) -> Range {
  claim result.includes(@views.count_of(question))
  claim 0 <= result.low and result.high - result.low <= @ceiling

  @counters.get(question) else Range { low: 0, high: @ceiling }
}

// No range is wider than the views divided by the counters, and a question that has more views than
// that has a counter.
pub proof fn doubt_is_small(summary: Summary) {
  claim summary.ceiling * summary.capacity <= summary.views.size
}
