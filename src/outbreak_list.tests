import ./board { Settings }

// A board on which every question has a counter, and which is checked after each slice.
type Site { board: Board, list: OutbreakList = OutbreakList.new(), second: Int = 0 }

fn Site.new(slices_per_window: Size = 1) -> Site {
  Site {
    board: Board.new(Settings {
      max_counters: 6000,
      slice_length: 10s,
      slices_per_window,
      outbreak_gain: 3,
    }),
  }
}

// Each slice also has a view of "steady".
fn Site.add_slices(edit self, slices: [Str]) {
  for questions in slices {
    for question in "steady {questions}".words() {
      _ = @board.add(Moment.from_seconds(@second), question)
    }

    @list.check(@board, 3)
    @second += 10
  }
}

// Each outbreak's question, the second when it began, and whether it's open.
fn Site.listed(self) -> List<(Text, Int, Bool)> {
  @list.listed.map(entry => (entry.question, entry.began.seconds(), entry.is_open()))
}

// Three views of each of the questions from `q{first}` to `q{last}`.
fn spikes(first: Int, last: Int) -> Text {
  var questions = ""
  for number in first..=last { questions.add("q{number.zero_pad(3)} ".repeat(3)) }
  questions
}

test "nothing begins while it's too early or there's a gap, but an outbreak can end then" {
  var site = Site.new()
  site.add_slices(["a a a"])
  site.second += 10
  site.add_slices(["b b b", "c c c"])
  site.second += 10
  site.add_slices(["d d d"])
  expect site.listed() == [("c", 40, false)]
}

test "a young outbreak holds its question back, which can break out anew after it" {
  var site = Site.new()
  site.add_slices(["", "a a a", "a ".repeat(9), "", "a a a"])
  expect site.listed() == [("a", 50, true), ("a", 20, false)]
}

test "a question doesn't break out at the check that ends its young outbreak, but can at the next" {
  var site = Site.new(slices_per_window: 3)
  site.add_slices(["a ".repeat(10), "", "", "a ".repeat(3), "a ".repeat(3), "a ".repeat(14)])
  expect site.listed() == [("a", 60, true)]

  site.add_slices([""])  // It has gone from 3 views to 17, but its bar is 20.
  expect site.listed() == [("a", 60, false)]
  site.add_slices([""])
  expect site.listed() == [("a", 80, true), ("a", 60, false)]
}

test "a question can break out at the check that ends its old outbreak" {
  var site = Site.new(slices_per_window: 2)
  site.add_slices(["a ".repeat(10), "", "", "a ".repeat(20), ""])
  site.second += 10
  site.add_slices([""])  // The empty slice keeps it open, and a late view then fills that.
  _ = site.board.add(Moment.from_seconds(50), "steady")
  expect site.listed() == [("a", 40, true)]

  site.add_slices(["a a a"])
  expect site.listed() == [("a", 80, true), ("a", 40, false)]
}

test "open outbreaks come first, then the newest, and then they're by question" {
  var site = Site.new()
  site.add_slices(["", "z z z b b b b a a a", "z z z y y y", "z z z x x x x w w w"])
  expect site.listed() == [
    ("w", 40, true),
    ("x", 40, true),
    ("z", 20, true),
    ("y", 30, false),
    ("a", 20, false),
    ("b", 20, false),
  ]
}

test "bigger gains get room first, and one that found none can have it later" {
  var site = Site.new()
  site.add_slices(["", spikes(1, 102) + "q102"])
  expect site.listed().last_items(2) == [("q099", 20, true), ("q102", 20, true)]
  expect site.listed().size == 100 and site.list.has_left_out

  site.add_slices([spikes(100, 100).repeat(2)])
  expect site.listed()[0] == ("q100", 30, true)
}

test "a full list pushes out one that's over, once the same check has settled the states" {
  var site = Site.new()
  site.add_slices(["", spikes(1, 100)])
  expect site.listed().size == 100 and not site.list.has_left_out

  site.add_slices([spikes(4, 102)])
  expect site.listed().first_items(3)
    == [("q101", 30, true), ("q102", 30, true), ("q004", 20, true)]
  expect site.listed().last_items(2) == [("q100", 20, true), ("q001", 20, false)]
  expect site.listed().size == 100 and site.list.has_left_out
}

test "of old outbreaks that began together, one that's over goes first, and then the last question" {
  var site = Site.new()
  site.add_slices(["", spikes(1, 100), spikes(1, 100), spikes(2, 102)])
  expect site.listed().first_items(3)
    == [("q101", 40, true), ("q102", 40, true), ("q002", 20, true)]
  expect site.listed().last() == ("q099", 20, true) and site.listed().size == 100
}
