// The counters for one slice of time. Each pinned question has one to itself, and all the other
// questions share the rest.
import ./summary { Range, Summary }

pub type TimeSlice {
  pub readonly pinned: Map<Text, Int>,
  pub readonly others: Summary,
  pub readonly is_empty: Bool = true,
  // Every view that was added. It exists only in proofs, where it defines the true counts.
  pub readonly views: ProofOnly<List<Text>> = proof_only([]),
}
  claim every question: Text {
    @views.count_of(question) == (@pinned.get(question) else @others.views.count_of(question))
  }
  claim @others.views.size <= @views.size
  claim @is_empty == @views.is_empty()

pub spec fn TimeSlice.is_for(self, capacity: Int, pins: Set<Text>) -> Bool {
  @pinned.size == pins.size
    and @others.capacity == capacity - pins.size
    and every pin in pins { @pinned.has(pin) }
}

pub fn TimeSlice.new(capacity: Size, pins: Set<Text>) -> TimeSlice {
  require pins.size < capacity
  claim result.is_for(capacity, pins) and result.views.is_empty()

  pinned = Map.of(pins.keys(), pin => (pin, 0))
  TimeSlice { pinned, others: Summary.new(capacity - pinned.size) }
}

pub fn TimeSlice.add(edit self, question: Str) {
  claim @views == old @views + [question]
  claim @pinned.size == (old @pinned).size and @others.capacity == old @others.capacity
  claim every pin: Text { @pinned.has(pin) == (old @pinned).has(pin) }

  if edit @pinned.get(question) is some(count) { count += 1 } else { @others.add(question) }
  @is_empty = false
  @views = proof_only(@views + [question])
}

pub fn TimeSlice.range(self, question: Str) -> Range {
  claim result.includes(@views.count_of(question))
  claim if @pinned.has(question) { result.low == result.high }
  claim 0 <= result.low and result.high - result.low <= @others.ceiling

  if @pinned.get(question) is some(count) {
    Range { low: count, high: count }
  } else {
    @others.range(question)
  }
}

pub spec fn TimeSlice.has_counter(self, question: Str) -> Bool {
  @pinned.has(question) or @others.counters.has(question)
}

pub fn TimeSlice.questions(self) -> Set<Text> {
  claim every question: Text { result.has(question) == @has_counter(question) }

  Set.of(@pinned.keys() + @others.counters.keys())
}

pub fn TimeSlice.counters_in_use(self) -> Int { @pinned.size + @others.counters.size }
