import ./summary { Range }

// Each window is two slices of ten seconds.
fn board_with(max_counters: Size, pins: [Text] = []) -> Board {
  Board.new(Settings { max_counters, slice_length: 10s, slices_per_window: 2 }, Set.of(pins))
}

fn Board.add_at(edit self, second: Int, questions: Str) {
  for question in questions.words() { expect @add(Moment.from_seconds(second), question) }
}

fn exactly(count: Int) -> Range { Range { low: count, high: count } }

test "views move from the recent window to the earlier one, and then leave" {
  var board = board_with(8)
  board.add_at(100, "a a")
  board.add_at(119, "a")
  expect board.merge(:earlier).range("a") == exactly(0)
    and board.merge(:recent).range("a") == exactly(3)

  board.add_at(120, "b")
  expect board.merge(:earlier).range("a") == exactly(2)
    and board.merge(:recent).range("a") == exactly(1)

  board.add_at(140, "b")
  expect board.merge(:earlier).range("a") == exactly(1)
    and board.merge(:recent).range("a") == exactly(0)
}

test "merging adds up the doubt of each slice" {
  var board = board_with(4)
  board.add_at(100, "a a b")  // This leaves a with 0 to 2.
  board.add_at(110, "b b a")  // And this with 1 to 3.
  expect board.merge(:recent).range("a") == Range { low: 1, high: 5 }
}

test "a view that's out of order counts in its own slice, unless that has left" {
  var board = board_with(8)
  board.add_at(130, "a")
  board.add_at(100, "a")
  expect not board.add(Moment.from_seconds(99), "a")
  expect board.merge(:earlier).range("a") == exactly(1)
    and board.merge(:recent).range("a") == exactly(1)
}

test "a gap of centuries empties the board in one step" {
  var board = board_with(8)
  board.add_at(-5, "a")
  board.add_at(200_000_000_000, "b")
  expect board.counters_in_use() == 1 and board.merge(:recent).range("b") == exactly(1)
}

test "a pinned question keeps its counter, however rare it is" {
  var board = board_with(8, ["rare"])
  board.add_at(100, "a a rare b b c c")
  board.add_at(120, "d e f")
  expect board.merge(:earlier).range("rare") == exactly(1)
    and board.merge(:recent).range("rare") == exactly(0)
  expect Set.of(board.merge(:recent).questions()) == Set.of(["rare", "f"])

  // The pin has one in each of the four slices, and the others use the second in two of them.
  expect board.counters_in_use() == 6
}

type Second = Int where -20 <= it < 60
type Question = Int where 0 <= it < 6
type Limit = Size where 4 <= it <= 20

test "ranges hold the true counts, within the limit" (
  limit: Limit,
  wanted_pins: List<Question>,
  views: List<(Second, Question)>,
) {
  pins = Set.of(wanted_pins).keys().first_items(limit / 4 - 1).map(pin => "{pin}")
  var board = board_with(limit, pins), latest = -20
  for (second, question) in views {
    _ = board.add(Moment.from_seconds(second), "{question}")
    latest = max(latest, second)
    expect board.counters_in_use() <= limit
  }

  end = latest.floor_div(10) * 10 + 10
  for (window, start) in [(Window.earlier, end - 40), (Window.recent, end - 20)] {
    in_window = views.filter(view => start <= view.0 < start + 20)
    for question in 0..6 {
      range = board.merge(window).range("{question}")
      expect range.low <= in_window.count(view => view.1 == question) <= range.high
      expect range.high - range.low <= in_window.size / (limit / 4 - pins.size)
      if pins.has("{question}") { expect range.is_exact() }
    }
  }
}
