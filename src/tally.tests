import ./summary { Range }

const settings = Settings { max_counters: 8, slice_length: 10s, slices_per_window: 2 }
const now = Moment.from_seconds(1000)

fn tally_of(lines: [Str], outbreak_gain: Int? = none) -> Tally {
  var tally = Tally.new(Settings { ..settings, outbreak_gain })
  for offset, line in lines { _ = tally.add_line(Line { offset, bytes: line.bytes }, now) }
  tally
}

test "a line that can't be counted is skipped, and the reason is kept" {
  var tally = tally_of(["1000 a", "", " \t", "nonsense", "5 a", "969 a", "1000 a"])
  _ = tally.add_line(none, now)
  expect tally.skipped == Skipped { unreadable: 2, too_old: 2 }
  expect tally.board.merge(:recent).range("a") == Range { low: 2, high: 2 }
}

test "a view that's dated far ahead doesn't empty the board" {
  tally = tally_of(["1000 a", "9999-12-31T23:59:59Z b", "1061 b", "1000 a"])
  expect tally.skipped == Skipped { in_the_future: 2 }
  expect tally.board.merge(:recent).range("a") == Range { low: 2, high: 2 }
}

test "a clock may be a minute ahead" { expect tally_of(["1060 a"]).skipped == Skipped {} }

test "a recount leaves out the lines from before the windows" {
  var tally = tally_of(["100 a", "oops", "110 a", "111 a", "oops", "125 a", "150 a"])
  expect tally.rewind(Set()) == 5 and tally.skipped == Skipped { unreadable: 2 }
  expect tally.rewind(Set()) == 5 and tally.board.counters_in_use() == 0
}

const spike: List<Str> = ["100 a", "110 a", "120 a", "130 b", "130 b", "130 b"]

fn Tally.peaks(self) -> List<(Int, Range)> {
  @outbreaks.listed.map(entry => (entry.began.seconds(), entry.peak))
}

test "the windows are checked just before a view moves them, however far" {
  line = each("140 b", "900 b")
  expect tally_of(spike + [line], outbreak_gain: 3).peaks() == [(140, Range { low: 3, high: 3 })]
  expect tally_of(spike + [line]).peaks() == []
}

test "a line that doesn't move the windows makes no check" {
  expect tally_of(spike + [each("139 b", "5 b", "1061 b", "140")], outbreak_gain: 3).peaks() == []
}

test "a late view never revises a check, even if it's counted again" {
  lines = spike + ["140 a", "130 b", "110 b", "110 b"]
  var tally = tally_of(lines, outbreak_gain: 3)
  for offset in tally.rewind(Set.of(["b"]))..lines.size {
    _ = tally.add_line(Line { offset, bytes: lines[offset].bytes }, now)
  }

  expect tally.peaks() == [(140, Range { low: 3, high: 3 })]
  _ = tally.add_line(Line { offset: lines.size, bytes: "150 a".bytes }, now)
  expect tally.peaks() == [(140, Range { low: 4, high: 4 })]
}

test "checks after a pin use its exact counts, and those before it stay as they were" {
  lines: List<Str> = [
    "100 a", "110 a", "120 a", "130 a", "130 c", "130 b", "130 b", "130 b", "140 a",
  ]
  var tally = tally_of(lines, outbreak_gain: 3)
  for offset in tally.rewind(Set.of(["b"]))..lines.size {
    _ = tally.add_line(Line { offset, bytes: lines[offset].bytes }, now)
  }

  expect tally.peaks() == [(140, Range { low: 3, high: 4 })]
  for at, line in ["140 c", "140 d", "140 e", "140 b", "140 b", "150 a"] {
    _ = tally.add_line(Line { offset: lines.size + at, bytes: line.bytes }, now)
  }

  expect tally.peaks() == [(140, Range { low: 5, high: 5 })]
}
