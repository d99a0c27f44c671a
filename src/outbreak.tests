import ./board { Settings }

fn between(low: Int, high: Int) -> Range { Range { low, high } }

// Each window is two slices of ten seconds. `slices` has the views of each, from second 0 on.
fn board_of(slices: [Str], counters_per_slice: Size = 9, min_gain: MinGain = 3) -> Board {
  var board = Board.new(Settings {
    max_counters: 4 * counters_per_slice,
    slice_length: 10s,
    slices_per_window: 2,
    outbreak_gain: min_gain,
  })

  for at, questions in slices {
    for question in questions.words() { _ = board.add(Moment.from_seconds(10 * at), question) }
  }

  board
}

fn outbreak_of_b(board: Board) -> Outbreak {
  min_gain = board.settings.outbreak_gain else panic("the board doesn't look for outbreaks")
  Outbreak.begin("b", Check.of(board), board.merge(:earlier), min_gain)
    else panic("b didn't break out")
}

test "a question breaks out only if it has surely doubled and gained enough" {
  expect breaks_out(between(8, 8), between(4, 4), 3) and breaks_out(between(4, 4), between(1, 1), 3)
  expect not breaks_out(between(7, 20), between(0, 4), 3)
  expect not breaks_out(between(3, 20), between(0, 1), 3)
  expect not breaks_out(between(9, 9), between(1, 1), Int.max_value())
}

test "the bar is the top of the earlier range, doubled or plus the gain, whichever is more" {
  (min_gain, bar) = each((1, 4), (5, 7))
  outbreak = outbreak_of_b(board_of(["b", "b c", "a", "b b b b b b b"], 1, min_gain))
  expect outbreak.began == Moment.from_seconds(40) and outbreak.state == :going_on
  expect outbreak.before == between(1, 2) and outbreak.peak == between(7, 7)
  expect outbreak.bar == bar
}

test "an outbreak goes on at the bar, and is over below it unless a recent slice is empty" {
  var outbreak = outbreak_of_b(board_of(["a", "a", "a", "b b b b"]))
  (fifth, sixth, state) = each(
    ("b", "b b", State.going_on),
    ("", "b b b", State.going_on),
    ("b", "b", State.over(Moment.from_seconds(60))),
    ("a", "a", State.over(Moment.from_seconds(60))),
    ("", "a", State.unclear),
  )
  outbreak.update(Check.of(board_of(["", "", "", "", fifth, sixth])))
  expect outbreak.state == state and outbreak.peak == between(4, 4)
}

test "an outbreak with no counter is unclear while it could reach the bar, which raises its peak" {
  var outbreak = outbreak_of_b(board_of(["a", "a", "a", "b b b b"]))
  outbreak.update(Check.of(board_of(["c c c c c d", "a"], counters_per_slice: 1)))
  expect outbreak.state == :unclear and outbreak.peak == between(4, 5)
}

test "an outbreak that's over never changes" {
  var outbreak = outbreak_of_b(board_of(["a", "a", "a", "b b b"]))
  outbreak.update(Check.of(board_of(["", "", "", "", "a", "a"])))
  over = copy outbreak
  outbreak.update(Check.of(board_of(["", "", "", "", "", "a", "b b b b b"])))
  expect outbreak.state == over.state and outbreak.peak == over.peak and not outbreak.is_open()
}
