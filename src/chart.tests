import ./board { Settings }

fn between(low: Int, high: Int) -> Range { Range { low, high } }

// Each window is one slice of ten seconds. The earlier one begins at second 0.
fn chart_of(counters_per_slice: Size, views: [(Int, Str)]) -> Chart {
  var board = Board.new(Settings {
    max_counters: 2 * counters_per_slice,
    slice_length: 10s,
    slices_per_window: 1,
  })

  for (second, questions) in views {
    for question in questions.words() { _ = board.add(Moment.from_seconds(second), question) }
  }

  Chart.of(board)
}

fn Chart.row(self, question: Str) -> Row {
  @rows.first_where(row => row.question == question) else panic("{question} isn't listed")
}

test "a question rises only when its whole range is above the earlier one" {
  expect trend_of(between(11, 20), between(5, 10), :whole) == :rising(1)
  expect trend_of(between(10, 20), between(5, 10), :whole) == :too_close
  expect trend_of(between(3, 6), between(5, 10), :whole) == :too_close
  expect trend_of(between(3, 5), between(5, 10), :whole) == :not_rising
  expect trend_of(between(7, 7), between(7, 7), :whole) == :not_rising
}

test "a question that may have been busy before isn't called rising" {
  // The earlier slice has forgotten a, which could have had up to 3 views.
  expect chart_of(1, [(0, "b b b c"), (10, "a a a")]).row("a").trend == :too_close
  expect chart_of(1, [(0, "b b b c"), (10, "a a a a")]).row("a").trend == :rising(1)
}

test "nothing rises until the views cover the earlier window" {
  expect chart_of(2, [(1, "b"), (10, "a a")]).row("a").trend == :too_early
  expect chart_of(2, [(0, "b"), (10, "a a")]).row("a").trend == :rising(2)
}

test "exact counts have certain ranks, and ties share one" {
  chart = chart_of(4, [(0, "a a a b b c c d")])
  expect ["a", "b", "c", "d"].map(question => chart.row(question).rank)
    == [1, 2, 2, 4].map(place => Rank { best: place, worst: place })
}

test "ranks that overlap are too close to call" {
  // The ranges are 9, 3 to 5, 4 and 1 to 3, and up to 2 for the rest.
  chart = chart_of(4, [(0, "a a a a a a a a a c c c c x x y y b b b d")])
  expect chart.row("a").rank == Rank { best: 1, worst: 1 }
  expect chart.row("b").rank == Rank { best: 2, worst: 3 }
  expect chart.row("c").rank == Rank { best: 2, worst: 3 }
  expect chart.row("d").rank == Rank { best: 3, worst: none }
  expect chart.unlisted_ceiling == 2
}

test "an empty board has an empty chart" { expect chart_of(1, []) == Chart {} }

type Question = Int where 0 <= it < 7
type Capacity = Size where 1 <= it <= 5

test "the chart agrees with counting every view" (
  capacity: Capacity,
  earlier: List<Question>,
  recent: List<Question>,
) {
  views = [
    (0, "0 " + earlier.map(n => "{n}").join(" ")),
    (10, "0 " + recent.map(n => "{n}").join(" ")),
  ]
  chart = chart_of(capacity, views.map(view => (view.0, view.1[..])))
  counts = List.filled_by(7, question => (recent + [0]).count(n => n == question))
  for question, count in counts {
    row = chart.rows.first_where(listed => listed.question == "{question}") else {
      expect count <= chart.unlisted_ceiling
      continue
    }

    place = 1 + counts.count(other => other > count)
    expect row.rank.best <= place
    if row.rank.worst is some(worst) { expect place <= worst }

    gain = count - (earlier + [0]).count(n => n == question)
    if row.trend is :rising(least) { expect gain >= least >= 1 }
    if row.trend is :not_rising { expect gain <= 0 }
  }
}
