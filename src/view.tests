// The board itself: its rows, heading and footnotes, its keys, and screens of other sizes.
import system { FakeDisk }
import ./drawn { SlicesPerWindow }
import ./screen { Screen, Setup, append, down, save, views }
import ./screen_text

with Fs, Disk, FileInfo, FileControl = FakeDisk.new()

test "rows show ranges, ranks and trends" {
  contents = views(0, "b b b b c c c c") + views(15, "a a a a a a a a a c c c c x x y y b b b d")
  var screen = Screen.new(contents, Setup { counters: 8, window: 1, now: Moment.from_seconds(20) })
  lines = screen.lines()
  expect lines[..7] == [
    "Rising Questions ● live 6 of 8 counters",
    "Recent 00:00:10–00:00:15, earlier 00:00:00–00:00:10, UTC 1970-01-01",
    "Rank Question Recent Earlier Trend",
    "1 a 9 0 ▲ +9",
    "2–3 c 4 4 not rising",
    "2–3 b 3–5 4 unclear",
    "3+ d 1–3 0 ▲ +1",
  ]
  expect lines.has("A question with no counter had at most 2 recent views.")
}

test "a file isn't called empty before it has been read" {
  save(views(15, "a"))
  var screen = Screen.before_reading()
  first_frame = screen.render().text()
  expect first_frame.contains("reading 0%") and not first_frame.contains("No views yet")
}

test "an empty file says what a line should be, and the first view has no trend yet" {
  var screen = Screen.new("", Setup { counters: 8, window: 1 })
  expect screen.lines().any(line => line.starts_with("No views yet"))
  append(views(15, "a"))
  expect screen.lines().has("1 a 1 ? too early")
}

test "a file that begins at the very end of the earlier window has no trend" {
  var screen =
    Screen.new("10.999 a\n11.1 a\n11.5 a\n11.9 a\n", Setup { counters: 2, slice: 1s, window: 1 })
  expect screen.lines()[3] == "1 a 3 ? too early"
}

test "an empty slice in the earlier window is a gap, until a late view fills it" {
  var screen = Screen.new("1000 a\n1020 a\n1030 a\n")
  is_pinned = each(false, true)
  if is_pinned { screen.press("p") }
  mark = if is_pinned { "◆ " } else { "" }
  expect screen.rows() == ["{mark}1 a 2 1 gap"]
  expect screen_text.panel(screen.lines()).join(" ")
    == "a No trend: the file has no views for part of the earlier window. Rank 1, for certain."

  screen.press("r")
  append("1011 c\n")
  expect screen.rows() == ["{mark}1 a 2 1 ▲ +1"]
}

test "a stray old first line leaves a gap, until the earlier window has filled" {
  var screen = Screen.new("5 x\n1020 a\n1030 a\n")
  expect screen.rows() == ["1 a 2 0 gap"]
  append("1040 a\n")
  expect screen.rows() == ["1 a 2 1 gap"]
  append("1050 a\n1051 a\n")
  expect screen.rows() == ["1 a 3 2 ▲ +1"]
}

test "an empty slice in the recent window isn't a gap" {
  var screen = Screen.new("1000 a\n1010 a\n" + views(1030, "a a a"))
  expect screen.rows() == ["1 a 3 2 ▲ +1"]
  screen.press("p")
  expect screen.rows() == ["◆ 1 a 3 2 ▲ +1"]
}

test "the screen admits to old views, skipped lines, a new file and a failed read" {
  var screen =
    Screen.new("15 a\noops\n", Setup { counters: 8, window: 1, now: Moment.from_seconds(200) })
  lines = screen.lines()
  expect lines[0].contains("last view 3 min ago")
    and lines.has("Lines skipped: 1 not TIME QUESTION")

  save("15 b\n")
  expect screen.lines().has("The file was replaced at 00:03:20 UTC, so counting started again.")

  Fs.denied = ["views.log"]
  expect screen.lines().any(line => line.starts_with("Can't read the file"))
  Fs.denied = []
  expect screen.lines().has("1 b 1 ? too early")
}

test "the heading dates windows that are days long" {
  var screen = Screen.new("2027-01-03T18:03:20Z a\n", Setup { counters: 14, slice: 24h, window: 7 })
  expect screen.lines()[1..3] == [
    "Recent 2026-12-28 00:00:00–2027-01-03 18:03:20,",
    "earlier 2026-12-21 00:00:00–2026-12-28 00:00:00, UTC",
  ]
}

type Unit = second | hour | day
type Span { count: Int, unit: Unit } where 1 <= count <= 48

fn Span.seconds(self) -> Int {
  @count * match @unit {
    :second => 1
    :hour => 3600
    :day => 86_400
  }
}

test "every time on the screen reads back as the moment that it stands for" (
  slice: Span,
  slices_per_window: SlicesPerWindow,
  time_of_view: Span,
  time_since_replaced: Span,
) {
  (length, latest) = (slice.seconds(), 1_728_000_000 + time_of_view.seconds() - 1)
  replaced = Moment.from_seconds(latest)
  save("")
  var screen = Screen.before_reading(Setup {
    counters: 6,
    slice: 1s * length,
    window: slices_per_window,
    now: replaced,
  })

  save("{latest} a\n")
  _ = screen.lines()
  screen.now += 1s * time_since_replaced.seconds()
  lines = screen.lines()

  split = (latest / length + 1 - slices_per_window) * length
  expect screen_text.window_ends(lines).map(end => end.seconds())
    == [split - slices_per_window * length, split, split, latest]
  expect screen_text.replaced_at(lines, screen.now) == replaced
}

test "a question can't send codes to the terminal" {
  var screen = Screen.new("15 a\x1b[2Jb\n", Setup { counters: 8, window: 1 })
  expect screen.lines().has("1 a\u{fffd}[2Jb 1 ? too early")
}

// The text of the table's rows that's drawn in this color.
fn Screen.colored_in_table(edit self, color: tui.Color) -> List<Text> {
  _ = @lines()
  runs = @render()
    .runs()[3..3 + @app.row_count()]
    .flat_map(line => line.filter(run => run.style.color == color))
  runs
    .filter(run => not run.text.contains("━") and not run.text.is_blank())
    .map(run => copy run.text.trim())
}

test "a rank is marked if it isn't certain" {
  contents = views(15, "a a a a a a a a a c c c c x x y y b b b d")
  var screen = Screen.new(contents, Setup { counters: 8, window: 1 })
  expect screen.colored_in_table(:yellow) == ["2–3", "2–3", "3+"]
}

test "a question is red only if it has surely doubled" {
  // Each may have had two views before.
  contents = views(0, "x x y y z") + views(15, "a a a a b b b")
  var screen = Screen.new(contents, Setup { counters: 4, window: 1 })
  expect screen.colored_in_table(:red) == ["a", "▲ +2"]
  expect screen.colored_in_table(:green) == ["▲ +1"]
}

test "the selection stays with its question, except on the top row" {
  var screen = Screen.new(views(15, "one one one two two six"), Setup { counters: 8, window: 1 })
  append(views(15, "two two"))
  _ = screen.lines()
  expect screen.selection().contains("two")

  screen.press(down)
  append(views(15, "six six six"))
  _ = screen.lines()
  expect screen.selection().contains("one")
}

test "p pins the selected question, which is then exact and on top, and p again unpins it" {
  contents = views(0, "b b x x y y z") + views(15, "a a a a a a b x y z b b")
  var screen = Screen.new(contents, Setup { counters: 6, window: 1 })
  before = screen.lines()
  expect before[3..5] == ["1 a 6 0–2 ▲ +4", "2 b 2–4 0–2 unclear"]

  screen.press(down + "p")
  expect screen.lines()[3] == "◆ 2 b 3 2 ▲ +1"
  expect screen.selection().contains("◆")

  screen.press("p")
  expect screen.lines() == before
}

test "p offers to unpin as soon as it's pressed, though the recount isn't over" {
  var screen = Screen.new(views(15, "a"), Setup { counters: 6, window: 1 })
  Fs.denied = ["views.log"]
  screen.press("p")
  expect screen.lines().any(line => line.starts_with("p unpin"))
}

type PinStep = press_p | press_down | stall | resume

test "p always does what the screen offers" (steps: List<PinStep>) {
  var screen = Screen.new(views(15, "qa qa qa qb qb qc"), Setup { counters: 12, window: 1 })
  var pins = Set<Text>()
  for step in steps {
    offers_unpin = screen.lines().any(line => line.starts_with("p unpin"))
    match step {
      :press_p => {
        question = screen.selected_question() else panic("no row is selected")
        expect offers_unpin == pins.has(question)
        if offers_unpin { _ = pins.swap_remove(question) } else { pins.add(question) }
        screen.press("p")
      }
      :press_down => screen.press(down)
      :stall => Fs.denied = ["views.log"]
      :resume => Fs.denied = []
    }
  }

  Fs.denied = []
  pinned = screen_text.rows(screen.lines()).filter(row => row.is_pinned)
  expect Set.of(pinned.map(row => row.question)) == pins
}

test "a pin that has no counter is refused, with the reason" {
  var screen = Screen.new(views(15, "a a b"), Setup { counters: 4, window: 1 })
  screen.press("p" + down + "p")
  lines = screen.lines()
  expect lines.count(line => line.contains("◆")) == 1
  expect lines.any(line => line.starts_with("No counter is free"))

  screen.session.advance(notice_time)
  expect not screen.lines().any(line => line.starts_with("No counter is free"))
}

test "r lists the rising questions by their gain, and r again lists them all" {
  contents = views(0, "a a a a b b b") + views(15, "a a a a b b b b c c")
  var screen = Screen.new(contents, Setup { counters: 8, window: 1 })
  before = screen.lines()
  screen.press("r")
  expect screen.lines()[3..6] == ["3 c 2 0 ▲ +2", "1 b 4 3 ▲ +1", ""]

  screen.press("r")
  expect screen.lines() == before
}

test "the list of rising questions may be empty" {
  save(views(0, "a") + views(15, "a"))
  var screen = Screen.before_reading(Setup { counters: 8, window: 1 })
  screen.press("rp")
  expect screen.lines().has("No question is surely rising.")
}

test "r gives no all-clear when no trend can be judged" {
  (contents, sentence) = each(
    ("1032 b\n1033 b\n", "Too early to tell what's rising."),
    ("1000 a\n1020 a\n1030 a\n", "Can't tell what's rising: the earlier window has a gap."),
  )
  save(contents)
  var screen = Screen.before_reading()
  screen.press("r")
  expect screen.lines()[2..5] == ["", sentence, ""]
}

test "bars share one scale, and give way to the question on a narrow screen" {
  contents = views(15, "a a a a a a a a b b c c")
  var screen = Screen.new(contents, Setup { counters: 4, window: 1, size: (100, 24) })
  bars = screen.render().text().lines()[3..5].map(line => (line.count("━"), line.count("┄")))
  expect bars == [(17, 0), (4, 5)]

  screen.session.resize((60, 24))
  expect not screen.render().text().contains("━")
}

test "a narrow screen leaves out the earlier count" {
  contents = views(0, "x") + views(15, "segfault")
  var screen = Screen.new(contents, Setup { counters: 4, window: 1, size: (40, 12) })
  expect screen.lines().has("1 segfault 1 ▲ +1")
}

test "a screen of any size can be drawn" {
  size = (each(0, 1, 7, 30, 59, 76, 300), each(0, 1, 4, 19, 60))
  contents = views(0, "x") + views(15, "a a b c 世界")
  var screen = Screen.new(contents, Setup { counters: 6, window: 1, size })
  screen.press(down + "prq")
  expect screen.session.has_quit()
}

test "a long question can be drawn on a screen of any width" {
  question = each("世", "x").repeat(each(1, 3, 500))
  var screen =
    Screen.new(views(15, question), Setup { counters: 2, window: 1, size: (each(0..12), 60) })
  expect screen.lines().size <= 60
}

// Cut short, "1,500–3,800" could pass for an exact 1,500.
test "a small screen marks a number that's cut off, and has no row without the footnote" {
  contents = "0 x\n" + "15 a\n".repeat(2300) + "15 b\n".repeat(1500)
  var screen = Screen.new(contents, Setup { counters: 2, window: 1 }), sizes_with_a_row = 0
  for width in 1..=80 {
    for height in [3, 4, 5, 6, 7, 8, 10, 24] {
      screen.session.resize((width, height))
      lines = screen.lines()
      row = lines.first_where(line => line.starts_with("1+")) else continue
      sizes_with_a_row += 1
      for cell in row.words() {
        expect cell.contains("…") or ["1+", "b", "1,500–3,800", "0", "▲", "+1,500"].has(cell)
      }

      expect lines.join(" ").contains("A question with no counter had at most 2,300 recent views.")
    }
  }

  expect sizes_with_a_row >= 200
}
