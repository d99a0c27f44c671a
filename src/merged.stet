// What several slices know about each question, added up.
//
// Adding a slice visits only that slice's counters, so a window takes time for each of its
// counters, and not for each question in each slice.
import ./summary { Range }
import ./time_slice { TimeSlice }

// The highest count is kept as its distance from the ceiling, so a slice that has no counter for
// the question leaves this as it is.
data Total { low: Int = 0, above_ceiling: Int = 0 }

pub type Merged {
  totals: Map<Text, Total> = Map(),
  // The most views that a question with no counter in any of the slices can have had.
  pub readonly ceiling: Int = 0,
}

pub spec fn Merged.has(self, question: Str) -> Bool { @totals.has(question) }

pub spec fn Merged.low(self, question: Str) -> Int { @totals.get(question)?.low else 0 }

pub spec fn Merged.high(self, question: Str) -> Int {
  @ceiling + (@totals.get(question)?.above_ceiling else 0)
}

// Whether the question's range holds `count`, and is no wider than the ceiling.
pub spec fn Merged.brackets(self, question: Str, count: Int) -> Bool {
  0 <= @low(question) <= count <= @high(question) <= @low(question) + @ceiling
}

pub fn Merged.new() -> Merged {
  claim result.ceiling == 0 and every question: Text { not result.has(question) }

  Merged {}
}

pub fn Merged.add(edit self, slice: TimeSlice) {
  claim @ceiling == old @ceiling + slice.others.ceiling
  claim every question: Text {
    @has(question) == ((old self).has(question) or slice.has_counter(question))
      and @low(question) == (old self).low(question) + slice.range(question).low
      and @high(question) == (old self).high(question) + slice.range(question).high
  }

  for question in slice.questions() {
    in_slice = slice.range(question)
    edit total = @totals.get_or_insert(question, Total {})
    total.low += in_slice.low
    total.above_ceiling += in_slice.high - slice.others.ceiling
  }

  @ceiling += slice.others.ceiling
}

pub fn Merged.range(self, question: Str) -> Range {
  claim result.low == @low(question) and result.high == @high(question)

  total = @totals.get(question) else Total {}
  Range { low: total.low, high: @ceiling + total.above_ceiling }
}

// The questions that have a counter in any of the slices.
pub fn Merged.questions(self) -> List<Text> { @totals.keys() }
