type Question = Int where 0 <= it < 8
type Capacity = Size where 1 <= it <= 5

fn summary_of(capacity: Capacity, views: Str) -> Summary {
  var summary = Summary.new(capacity)
  for question in views.words() { summary.add(question) }
  summary
}

test "counts are exact while there are counters to spare" {
  summary = summary_of(2, "a b a")
  expect summary.range("a") == Range { low: 2, high: 2 }
  expect summary.range("b") == Range { low: 1, high: 1 }
  expect summary.range("c") == Range { low: 0, high: 0 }
}

test "a new question takes over the lowest counter, and inherits its count as doubt" {
  summary = summary_of(2, "a a a b b c")
  expect summary.range("a") == Range { low: 3, high: 3 }
  expect summary.range("b") == Range { low: 0, high: 2 }
  expect summary.range("c") == Range { low: 1, high: 3 }
}

test "only one of several tied counters is taken over" {
  expect summary_of(3, "a a b b c c d").counters.count((_, counter) => counter.is_exact()) == 2
}

test "ranges hold the true counts, and are narrow" (capacity: Capacity, views: List<Question>) {
  var summary = Summary.new(capacity)
  for question in views { summary.add("{question}") }

  expect summary.counters.size == min(capacity, Set.of(views).size)
  for question in 0..8 {
    range = summary.range("{question}")
    expect range.low <= views.count(view => view == question) <= range.high
    expect range.high - range.low <= views.size / capacity
  }
}
