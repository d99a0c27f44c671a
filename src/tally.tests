import ./summary { Range }

const settings = Settings { max_counters: 8, slice_length: 10s, slices_per_window: 2 }
const now = Moment.from_seconds(1000)

fn tally_of(lines: [Str]) -> Tally {
  var tally = Tally.new(settings)
  for offset, line in lines { tally.add_line(Line { offset, bytes: line.bytes }, now) }
  tally
}

test "a line that can't be counted is skipped, and the reason is kept" {
  var tally = tally_of(["1000 a", "", " \t", "nonsense", "5 a", "969 a", "1000 a"])
  tally.add_line(none, now)
  expect tally.skipped == Skipped { unreadable: 2, too_old: 2 }
  expect tally.board.merge(:recent).range("a") == Range { low: 2, high: 2 }
}

test "a view that's dated far ahead doesn't empty the board" {
  tally = tally_of(["1000 a", "9999-12-31T23:59:59Z b", "1061 b", "1000 a"])
  expect tally.skipped == Skipped { in_the_future: 2 }
  expect tally.board.merge(:recent).range("a") == Range { low: 2, high: 2 }
}

test "a clock may be a minute ahead" { expect tally_of(["1060 a"]).skipped == Skipped {} }

test "a recount leaves out the lines from before the windows" {
  var tally = tally_of(["100 a", "oops", "110 a", "111 a", "oops", "125 a", "150 a"])
  expect tally.rewind(Set()) == 5 and tally.skipped == Skipped { unreadable: 2 }
  expect tally.rewind(Set()) == 5 and tally.board.counters_in_use() == 0
}
