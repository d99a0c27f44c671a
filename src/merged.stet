// What several slices know about each question, added up.
//
// Adding a slice visits only that slice's counters, so a window takes time for each of its
// counters, and not for each question in each slice.
import ./summary { Range }
import ./time_slice { TimeSlice }

// The highest count is kept as its distance from the ceiling, so a slice that has no counter for
// the question leaves this as it is.
data Counter { low: Int = 0, above_ceiling: Int = 0 }

pub type Merged {
  counters: Map<Text, Counter> = Map(),
  // The most views that a question with no counter in any of the slices can have had.
  pub readonly ceiling: Int = 0,
}

pub spec fn Merged.has(self, question: Str) -> Bool { @counters.has(question) }

pub spec fn Merged.low(self, question: Str) -> Int { @counters.get(question)?.low else 0 }

pub spec fn Merged.high(self, question: Str) -> Int {
  @ceiling + (@counters.get(question)?.above_ceiling else 0)
}

pub fn Merged.new() -> Merged {
  claim result.ceiling == 0 and every question: Text { not result.has(question) }

  Merged {}
}

pub fn Merged.add(edit self, slice: TimeSlice) {
  claim @ceiling == old @ceiling + slice.others.ceiling
  claim every question: Text {
    @has(question) == ((old self).has(question) or slice.has_counter(question))
      and @low(question) == (old self).low(question) + slice.range(question).low
      and @high(question) == (old self).high(question) + slice.range(question).high
  }

  for question in slice.questions() {
    in_slice = slice.range(question)
    edit counter = @counters.get_or_insert(question, Counter {})
    counter.low += in_slice.low
    counter.above_ceiling += in_slice.high - slice.others.ceiling
  }

  @ceiling += slice.others.ceiling
}

pub fn Merged.range(self, question: Str) -> Range {
  claim result.low == @low(question) and result.high == @high(question)

  counter = @counters.get(question) else Counter {}
  Range { low: counter.low, high: @ceiling + counter.above_ceiling }
}

// The questions that have a counter in any of the slices.
pub fn Merged.questions(self) -> List<Text> { @counters.keys() }
