import io
import random
import system { FakeDisk }
import ./drawn { Key, Limit, Question, SlicesPerWindow }
import ./plain_count { PlainCount }
import ./screen {
  Screen, Setup, append, burst, down, old_path, path, rotate, save, spike, steady_views, up, views,
}
import ./screen_text

with Fs, Disk, FileInfo, FileControl = FakeDisk.new()

test "rows show ranges, ranks and trends" {
  contents = views(0, "b b b b c c c c") + views(15, "a a a a a a a a a c c c c x x y y b b b d")
  var screen = Screen.new(contents, Setup { counters: 8, window: 1, now: Moment.from_seconds(20) })
  lines = screen.lines()
  expect lines[..7] == [
    "Rising Questions ● live 6 of 8 counters",
    "Recent 00:00:10–00:00:15, earlier 00:00:00–00:00:10, UTC 1970-01-01",
    "Rank Question Recent Earlier Trend",
    "1 a 9 0 ▲ +9",
    "2–3 c 4 4 not rising",
    "2–3 b 3–5 4 unclear",
    "3+ d 1–3 0 ▲ +1",
  ]
  expect lines.has("A question with no counter had at most 2 recent views.")
}

test "an empty file says what a line should be, and the first view has no trend yet" {
  var screen = Screen.new("", Setup { counters: 8, window: 1 })
  expect screen.lines().any(line => line.starts_with("No views yet"))
  append(views(15, "a"))
  expect screen.lines().has("1 a 1 ? too early")
}

test "a file that begins at the very end of the earlier window has no trend" {
  var screen =
    Screen.new("10.999 a\n11.1 a\n11.5 a\n11.9 a\n", Setup { counters: 2, slice: 1s, window: 1 })
  expect screen.lines()[3] == "1 a 3 ? too early"
}

test "an empty slice in the earlier window is a gap, until a late view fills it" {
  var screen = Screen.new("1000 a\n1020 a\n1030 a\n")
  is_pinned = each(false, true)
  if is_pinned { screen.press("p") }
  mark = if is_pinned { "◆ " } else { "" }
  expect screen.rows() == ["{mark}1 a 2 1 gap"]
  expect screen_text.panel(screen.lines()).join(" ")
    == "a No trend: the file has no views for part of the earlier window. Rank 1, for certain."

  screen.press("r")
  append("1011 c\n")
  expect screen.rows() == ["{mark}1 a 2 1 ▲ +1"]
}

test "a stray old first line leaves a gap, until the earlier window has filled" {
  var screen = Screen.new("5 x\n1020 a\n1030 a\n")
  expect screen.rows() == ["1 a 2 0 gap"]
  append("1040 a\n")
  expect screen.rows() == ["1 a 2 1 gap"]
  append("1050 a\n1051 a\n")
  expect screen.rows() == ["1 a 3 2 ▲ +1"]
}

test "an empty slice in the recent window isn't a gap" {
  var screen = Screen.new("1000 a\n1010 a\n" + views(1030, "a a a"))
  expect screen.rows() == ["1 a 3 2 ▲ +1"]
  screen.press("p")
  expect screen.rows() == ["◆ 1 a 3 2 ▲ +1"]
}

test "the selection stays with its question, except on the top row" {
  var screen = Screen.new(views(15, "one one one two two six"), Setup { counters: 8, window: 1 })
  append(views(15, "two two"))
  _ = screen.lines()
  expect screen.selection().contains("two")

  screen.press(down)
  append(views(15, "six six six"))
  _ = screen.lines()
  expect screen.selection().contains("one")
}

test "the screen admits to old views, skipped lines, a new file and a failed read" {
  var screen =
    Screen.new("15 a\noops\n", Setup { counters: 8, window: 1, now: Moment.from_seconds(200) })
  lines = screen.lines()
  expect lines[0].contains("last view 3 min ago")
    and lines.has("Lines skipped: 1 not TIME QUESTION")

  save("15 b\n")
  expect screen.lines().has("The file was replaced at 00:03:20 UTC, so counting started again.")

  Fs.denied = ["views.log"]
  expect screen.lines().any(line => line.starts_with("Can't read the file"))
  Fs.denied = []
  expect screen.lines().has("1 b 1 ? too early")
}

test "a rotated log carries on, and pins are exact after its old files are gone" {
  var screen = Screen.new(steady_views, Setup { is_rotated: true })
  expect screen.rows() == ["1 a 2 2 not rising"]
  rotate("")
  io.append_lines(old_path, "1031 b\n")
  expect screen.rows() == ["1 a 2 2 not rising", "2 b 1 0 ▲ +1"]
  append("1032 b\n1033 b\n")
  expect screen.rows() == ["1 b 3 0 ▲ +3", "2 a 2 2 not rising"] and screen.notes() == []

  io.append_lines(old_path, "1034 b\n")
  io.remove(old_path)
  screen.press("p" + down + "p")
  expect screen.rows() == ["◆ 1 b 3 0 ▲ +3", "◆ 2 a 2 2 not rising"]

  rotate("1040 a\n")
  screen.press(up + "p")
  expect screen.rows() == ["◆ 2 a 2 2 not rising", "1 b 3 0 ▲ +3"] and screen.notes() == []
}

test "a rotation skips an unfinished line, and a file that's emptied still starts again" {
  var screen = Screen.new(steady_views, Setup { is_rotated: true, now: Moment.from_seconds(2000) })
  append("1031 b")
  rotate("1032 c\n")
  expect screen.rows() == ["1 a 2 2 not rising", "2 c 1 0 ▲ +1"]
  expect screen.notes() == ["Lines skipped: 1 not TIME QUESTION"]

  io.open_to_write(path).resize(0)
  append("1035 d\n")
  expect screen.notes() == ["The file was replaced at 00:33:20 UTC, so counting started again."]
  expect screen.rows() == ["1 d 1 ? too early"]

  rotate("1036 d\n")
  expect screen.rows() == ["1 d 2 ? too early"]
}

test "an old file that's cut short starts the counts again, once a pin needs it" {
  save(steady_views)
  var screen = Screen.before_reading(Setup { is_rotated: true, now: Moment.from_seconds(2000) })
  rotate("1032 a\n")
  _ = screen.lines()
  io.open_to_write(old_path).resize(each(0, steady_views.size - 1))
  expect screen.rows() == ["1 a 3 2 ▲ +1"] and screen.notes() == []

  screen.press("p")
  expect screen.notes() == ["The file was replaced at 00:33:20 UTC, so counting started again."]
  expect screen.rows() == ["◆ 1 a 1 ? too early"]
}

test "without --rotated, a rotation starts the counts again" {
  var screen = Screen.new(steady_views, Setup { now: Moment.from_seconds(2000) })
  rotate("1032 b\n1033 b\n")
  expect screen.notes() == ["The file was replaced at 00:33:20 UTC, so counting started again."]
  expect screen.rows() == ["1 b 2 ? too early"]

  screen.press("r")
  expect screen.lines().has("Too early to tell what's rising.")
}

test "the heading dates windows that are days long" {
  var screen = Screen.new("2027-01-03T18:03:20Z a\n", Setup { counters: 14, slice: 24h, window: 7 })
  expect screen.lines()[1..3] == [
    "Recent 2026-12-28 00:00:00–2027-01-03 18:03:20,",
    "earlier 2026-12-21 00:00:00–2026-12-28 00:00:00, UTC",
  ]
}

type Unit = second | hour | day
type Span { count: Int, unit: Unit } where 1 <= count <= 48

fn Span.seconds(self) -> Int {
  @count * match @unit {
    :second => 1
    :hour => 3600
    :day => 86_400
  }
}

test "every time on the screen reads back as the moment that it stands for" (
  slice: Span,
  slices_per_window: SlicesPerWindow,
  time_of_view: Span,
  time_since_replaced: Span,
) {
  (length, latest) = (slice.seconds(), 1_728_000_000 + time_of_view.seconds() - 1)
  replaced = Moment.from_seconds(latest)
  save("")
  var screen = Screen.before_reading(Setup {
    counters: 6,
    slice: 1s * length,
    window: slices_per_window,
    now: replaced,
  })

  save("{latest} a\n")
  _ = screen.lines()
  screen.now += 1s * time_since_replaced.seconds()
  lines = screen.lines()

  split = (latest / length + 1 - slices_per_window) * length
  expect screen_text.window_ends(lines).map(end => end.seconds())
    == [split - slices_per_window * length, split, split, latest]
  expect screen_text.replaced_at(lines, screen.now) == replaced
}

test "a question can't send codes to the terminal" {
  var screen = Screen.new("15 a\x1b[2Jb\n", Setup { counters: 8, window: 1 })
  expect screen.lines().has("1 a\u{fffd}[2Jb 1 ? too early")
}

test "p pins the selected question, which is then exact and on top, and p again unpins it" {
  contents = views(0, "b b x x y y z") + views(15, "a a a a a a b x y z b b")
  var screen = Screen.new(contents, Setup { counters: 6, window: 1 })
  before = screen.lines()
  expect before[3..5] == ["1 a 6 0–2 ▲ +4", "2 b 2–4 0–2 unclear"]

  screen.press(down + "p")
  expect screen.lines()[3] == "◆ 2 b 3 2 ▲ +1"
  expect screen.selection().contains("◆")

  screen.press("p")
  expect screen.lines() == before
}

test "p offers to unpin as soon as it's pressed, though the recount isn't over" {
  var screen = Screen.new(views(15, "a"), Setup { counters: 6, window: 1 })
  Fs.denied = ["views.log"]
  screen.press("p")
  expect screen.lines().any(line => line.starts_with("p unpin"))
}

type PinStep = press_p | press_down | stall | resume

test "p always does what the screen offers" (steps: List<PinStep>) {
  var screen = Screen.new(views(15, "qa qa qa qb qb qc"), Setup { counters: 12, window: 1 })
  var pins = Set<Text>()
  for step in steps {
    offers_unpin = screen.lines().any(line => line.starts_with("p unpin"))
    match step {
      :press_p => {
        question = screen.selected_question() else panic("no row is selected")
        expect offers_unpin == pins.has(question)
        if offers_unpin { _ = pins.swap_remove(question) } else { pins.add(question) }
        screen.press("p")
      }
      :press_down => screen.press(down)
      :stall => Fs.denied = ["views.log"]
      :resume => Fs.denied = []
    }
  }

  Fs.denied = []
  pinned = screen_text.rows(screen.lines()).filter(row => row.is_pinned)
  expect Set.of(pinned.map(row => row.question)) == pins
}

test "a pin that has no counter is refused, with the reason" {
  var screen = Screen.new(views(15, "a a b"), Setup { counters: 4, window: 1 })
  screen.press("p" + down + "p")
  lines = screen.lines()
  expect lines.count(line => line.contains("◆")) == 1
  expect lines.any(line => line.starts_with("No counter is free"))

  screen.session.advance(notice_time)
  expect not screen.lines().any(line => line.starts_with("No counter is free"))
}

test "r lists the rising questions by their gain, and r again lists them all" {
  contents = views(0, "a a a a b b b") + views(15, "a a a a b b b b c c")
  var screen = Screen.new(contents, Setup { counters: 8, window: 1 })
  before = screen.lines()
  screen.press("r")
  expect screen.lines()[3..6] == ["3 c 2 0 ▲ +2", "1 b 4 3 ▲ +1", ""]

  screen.press("r")
  expect screen.lines() == before
}

test "the list of rising questions may be empty" {
  save(views(0, "a") + views(15, "a"))
  var screen = Screen.before_reading(Setup { counters: 8, window: 1 })
  screen.press("rp")
  expect screen.lines().has("No question is surely rising.")
}

test "r gives no all-clear when no trend can be judged" {
  (contents, sentence) = each(
    ("1032 b\n1033 b\n", "Too early to tell what's rising."),
    ("1000 a\n1020 a\n1030 a\n", "Can't tell what's rising: the earlier window has a gap."),
  )
  save(contents)
  var screen = Screen.before_reading()
  screen.press("r")
  expect screen.lines()[2..5] == ["", sentence, ""]
}

test "bars share one scale, and give way to the question on a narrow screen" {
  contents = views(15, "a a a a a a a a b b c c")
  var screen = Screen.new(contents, Setup { counters: 4, window: 1, size: (100, 24) })
  bars = screen.render().text().lines()[3..5].map(line => (line.count("━"), line.count("┄")))
  expect bars == [(17, 0), (4, 5)]

  screen.session.resize((60, 24))
  expect not screen.render().text().contains("━")
}

// The text of the table's rows that's drawn in this color.
fn Screen.colored_in_table(edit self, color: tui.Color) -> List<Text> {
  _ = @lines()
  runs = @render()
    .runs()[3..3 + @app.row_count()]
    .flat_map(line => line.filter(run => run.style.color == color))
  runs
    .filter(run => not run.text.contains("━") and not run.text.is_blank())
    .map(run => copy run.text.trim())
}

test "a rank is marked if it isn't certain" {
  contents = views(15, "a a a a a a a a a c c c c x x y y b b b d")
  var screen = Screen.new(contents, Setup { counters: 8, window: 1 })
  expect screen.colored_in_table(:yellow) == ["2–3", "2–3", "3+"]
}

test "a question is red only if it has surely doubled" {
  // Each may have had two views before.
  contents = views(0, "x x y y z") + views(15, "a a a a b b b")
  var screen = Screen.new(contents, Setup { counters: 4, window: 1 })
  expect screen.colored_in_table(:red) == ["a", "▲ +2"]
  expect screen.colored_in_table(:green) == ["▲ +1"]
}

test "a narrow screen leaves out the earlier count" {
  contents = views(0, "x") + views(15, "segfault")
  var screen = Screen.new(contents, Setup { counters: 4, window: 1, size: (40, 12) })
  expect screen.lines().has("1 segfault 1 ▲ +1")
}

type Burst = Int where 1 <= it <= 400
type Seconds = Int where 0 <= it < 40

// A view is dated so many seconds before the clock, and one that's ahead is just too far after it.
type Step = view(Seconds, Question, Burst) | view_ahead(Question) | wait(Seconds) | press(Key)

// The real screen, and a count of every view to compare it with.
type Trial { screen: Screen, model: PlainCount, shows_all: Bool = true }

fn Trial.new(limit: Limit, slices_per_window: SlicesPerWindow) -> Trial {
  save("")
  screen = Screen.before_reading(Setup {
    counters: limit,
    slice: 1s * plain_count.slice_seconds,
    window: slices_per_window,
    size: (140, 24),  // No sentence has to wrap.
    now: Moment.from_seconds(1000),
  })

  Trial { screen, model: PlainCount.new(limit, slices_per_window) }
}

fn Trial.view(edit self, lead: Int, question: Question, burst: Burst) {
  now = @screen.now.seconds()
  append("{now + lead} q{question}\n".repeat(burst))
  @model.add(now + lead, "q{question}", burst, now)
}

// Takes one step, checks the whole screen, and returns its rows.
fn Trial.run(edit self, step: Step) -> List<screen_text.ShownRow> {
  match step {
    :view(age, question, burst) => @view(-age, question, burst)
    :view_ahead(question) => @view(61, question, 1)
    :wait(seconds) => @screen.now += 1s * seconds
    :press(:down) => @screen.press(down)
    :press(:up) => @screen.press(up)
    :press(:pin) => {
      if @screen.selected_question() is some(question) { @model.toggle_pin(question) }
      @screen.press("p")
    }
    :press(:order) => {
      @screen.press("r")
      @shows_all = not @shows_all
    }
  }

  lines = @screen.lines()
  rows = screen_text.rows(lines)
  if @shows_all { @model.expect_shown(lines) } else { @expect_only_rising(lines) }

  if rows.is_empty() {
    expect lines[3] == @model.empty_list_sentence()
  } else {
    question = @screen.selected_question()
    selected = rows.first_where(row => row.question == question) else panic("no row is selected")
    expect screen_text.panel(lines) == plain_count.panel_for(selected)
  }

  rows
}

// Looks at the whole list to compare with, and then goes back to the row that was selected.
fn Trial.expect_only_rising(edit self, lines: [Text]) {
  selected = @screen.app.selected
  @screen.press("r")
  whole_list = @screen.lines()
  @screen.press("r" + down.repeat(selected))

  @model.expect_shown(whole_list)
  expected = screen_text.rows(whole_list).filter(row => row.is_pinned or row.trend.starts_with("▲"))
  expect screen_text.rows(lines).sorted_by(row => row.question)
    == expected.sorted_by(row => row.question)
  expect screen_text.unlisted_ceiling(lines) == screen_text.unlisted_ceiling(whole_list)
}

test "whatever is viewed and pressed, the screen tells the truth" (
  limit: Limit,
  slices_per_window: SlicesPerWindow,
  steps: List<Step>,
) {
  set_time_limit(120s)
  var trial = Trial.new(limit, slices_per_window)
  for step in steps { _ = trial.run(step) }
}

fn busy_step(edit rng: random.Rng) -> Step {
  match rng.below(16) {
    0 => :wait(rng.below(20))
    1 => :view_ahead(rng.below(6))
    2 => :view(rng.below(40), rng.below(6), 1 + rng.below(40))
    3 => :press(:down)
    4..=6 => :press(Key.all[rng.below(Key.all.size)])
    else => :view(0, rng.below(6), 1 + rng.below(40))
  }
}

// Generated lists are mostly too short to fill both windows.
test "it does so on a long, busy run, which has every kind of trend and rank" {
  set_time_limit(120s)
  slices_per_window = each(1, 2, 3)
  var trial = Trial.new(8 * slices_per_window, slices_per_window), rng = random.new(1)
  var rows = List<screen_text.ShownRow>()
  for step in [Step.view(0, 0, 1), :press(:pin)] { rows.append(trial.run(step)) }
  for _ in 0..500 { rows.append(trial.run(busy_step(edit rng))) }

  // Such a run seldom leaves a slice empty, so it ends with an outage.
  if not trial.shows_all { _ = trial.run(:press(:order)) }
  for _ in 0..2 { _ = trial.run(:wait(39)) }
  for question in 0..6 { rows.append(trial.run(:view(0, question, 1))) }

  for trend in ["▲", "not rising", "too early", "gap"] {
    for is_pinned in [false, true] {
      expect rows.any(row => row.trend.starts_with(trend) and row.is_pinned == is_pinned)
    }
  }

  expect rows.any(row => row.trend == "unclear")
  expect rows.any(row => row.rank.low == row.rank.high)
  expect rows.any(row => row.rank.low < row.rank.high < screen_text.no_worst_rank)
  expect rows.any(row => row.rank.high == screen_text.no_worst_rank)
}

test "a screen of any size can be drawn" {
  size = (each(0, 1, 7, 30, 59, 76, 300), each(0, 1, 4, 19, 60))
  contents = views(0, "x") + views(15, "a a b c 世界")
  var screen = Screen.new(contents, Setup { counters: 6, window: 1, size })
  screen.press(down + "prq")
  expect screen.session.has_quit()
}

test "a long question can be drawn on a screen of any width" {
  question = each("世", "x").repeat(each(1, 3, 500))
  var screen =
    Screen.new(views(15, question), Setup { counters: 2, window: 1, size: (each(0..12), 60) })
  expect screen.lines().size <= 60
}

// Cut short, "1,500–3,800" could pass for an exact 1,500.
test "a small screen marks a number that's cut off, and has no row without the footnote" {
  contents = "0 x\n" + "15 a\n".repeat(2300) + "15 b\n".repeat(1500)
  var screen = Screen.new(contents, Setup { counters: 2, window: 1 }), sizes_with_a_row = 0
  for width in 1..=80 {
    for height in [3, 4, 5, 6, 7, 8, 10, 24] {
      screen.session.resize((width, height))
      lines = screen.lines()
      row = lines.first_where(line => line.starts_with("1+")) else continue
      sizes_with_a_row += 1
      for cell in row.words() {
        expect cell.contains("…") or ["1+", "b", "1,500–3,800", "0", "▲", "+1,500"].has(cell)
      }

      expect lines.join(" ").contains("A question with no counter had at most 2,300 recent views.")
    }
  }

  expect sizes_with_a_row >= 200
}

test "a file isn't called empty before it has been read" {
  save(views(15, "a"))
  var screen = Screen.before_reading()
  first_frame = screen.render().text()
  expect first_frame.contains("reading 0%") and not first_frame.contains("No views yet")
}

test "every list counts the outbreaks, even an empty one" {
  var screen = Screen.new("", Setup { outbreak: 3 })
  screen.press(each("", "r"))
  expect screen.outbreak_line() == "Outbreaks: 0 open, 0 new"
  append(spike)
  expect screen.outbreak_line() == "Outbreaks: 0 open, 0 new"
  append("1040 a\n")
  expect screen.outbreak_line() == "Outbreaks: 1 open, 1 new"
  append("1050 a\n1060 a\n")
  expect screen.outbreak_line() == "Outbreaks: 0 open, 1 new"
}

test "nothing is recorded without a doubling, after a gap, or for too small a gain" {
  contents = each(
    "1000 c\n".repeat(4) + steady_views + "1031 c\n".repeat(7) + "1040 a\n",
    "1000 a\n1020 a\n" + views(1030, "b b b") + "1040 a\n",
    steady_views + views(1031, "b b") + "1040 a\n",
  )
  var screen = Screen.new(contents, Setup { outbreak: 3 })
  expect screen.outbreak_line() == "Outbreaks: 0 open, 0 new"
}

test "without --outbreak there's no line, and o does nothing" {
  var screen = Screen.new(spike + "1040 a\n")
  before = screen.lines()
  screen.press("o")
  expect screen.lines() == before and not before.join("").lower_ascii().contains("outbreak")
}

test "an outbreak is recorded, goes on, ends, is pinned and breaks out anew" {
  var screen = Screen.new(spike, Setup { outbreak: 3 })
  screen.press("o")
  expect screen.lines().has("No outbreak recorded.")
  expect screen.outbreak_line() == "Outbreaks: 0 open, 0 new"
  screen.press("o")
  append("1040 a\n")
  expect screen.outbreak_line() == "Outbreaks: 1 open, 1 new"
  expect screen.outbreaks() == ["b 00:17:20 0 3 going on"]
  expect screen.outbreak_line() == "Outbreaks: 1 open, 0 new"

  append(views(1041, "b b b b") + "1050 a\n" + views(1051, "b b") + "1060 a\n1061 b\n1070 a\n")
  expect screen.lines().has("2 b 1 6 not rising")
  expect screen.outbreaks() == ["b 00:17:20 0 7 going on"]
  append("1080 a\n1090 a\n")
  over = "b 00:17:20 0 7 over 00:18:00"
  expect screen.outbreaks() == [over] and screen.rows() == ["1 a 2 2 not rising"]

  screen.press("op")
  expect screen_text.outbreak_rows(screen.lines()) == ["◆ {over}"]
  expect screen.lines().any(line => line.starts_with("p unpin"))
  screen.press("o")
  expect screen.outbreak_line() == "Outbreaks: 0 open, 0 new"
  expect screen.rows()[0] == "◆ 2 b 0 1 not rising"
  append(views(1091, "b b b b") + "1100 a\n")
  expect screen.outbreaks() == ["◆ b 00:18:20 1 4 going on", "◆ {over}"]
}

test "a backlog gives the outbreak that following the file did" {
  contents = spike
    + "1040 a\n"
    + views(1041, "b b b b")
    + "1050 a\n"
    + views(1051, "b b")
    + "1060 a\n1061 b\n1070 a\n1080 a\n1090 a\n"
  var screen = Screen.new(contents, Setup { outbreak: 3 })
  expect screen.outbreak_line() == "Outbreaks: 0 open, 1 new"
  expect screen.outbreaks() == ["b 00:17:20 0 7 over 00:18:00"]
}

test "a question that has just doubled breaks out" {
  contents = "1000 c\n".repeat(4) + steady_views + "1031 c\n".repeat(8) + "1040 a\n"
  var screen = Screen.new(contents, Setup { outbreak: 3 })
  expect screen.outbreaks() == ["c 00:17:20 4 8 going on"]
}

test "an outbreak isn't over while a recent slice is empty" {
  var screen = Screen.new(spike + "1040 a\n1100 a\n", Setup { outbreak: 3 })
  expect screen.outbreaks() == ["b 00:17:20 0 3 going on"]
  append("1110 a\n")
  expect screen.outbreaks() == ["b 00:17:20 0 3 unclear"]
  append("1120 a\n")
  expect screen.outbreaks() == ["b 00:17:20 0 3 over 00:18:40"]
}

test "an outbreak is followed after its question has lost its counter" {
  var screen = Screen.new(spike + "1040 a\n", Setup { counters: 4, outbreak: 3 })
  expect screen.outbreaks() == ["b 00:17:20 0 3–4 going on"]
  append(views(1050, "c d e f g h") + "1060 a\n")
  expect screen.outbreaks() == ["b 00:17:20 0 3–5 unclear"]
  append("1070 a\n1080 a\n")
  expect screen.outbreaks() == ["b 00:17:20 0 3–5 over 00:18:00"]

  screen.press("op")
  expect screen.lines().any(line => line.starts_with("No counter is free"))
  expect screen_text.outbreak_rows(screen.lines()) == ["b 00:17:20 0 3–5 over 00:18:00"]
}

test "a rotation keeps the outbreaks only with --rotated" {
  is_rotated = each(true, false)
  var screen = Screen.new(spike + "1040 a\n", Setup { is_rotated, outbreak: 3 })
  rotate("1050 a\n")
  if is_rotated {
    expect screen.outbreaks() == ["b 00:17:20 0 3 going on"]
  } else {
    expect screen.outbreak_line() == "Outbreaks: 0 open, 0 new"
    expect screen.notes()[0].starts_with("The file was replaced")
  }
}

test "a replaced file's outbreaks are new, though the same ones were seen before" {
  var screen = Screen.new(spike + "1040 a\n", Setup { outbreak: 3 })
  _ = screen.outbreaks()
  rotate(spike + "1040 a\n")
  expect screen.outbreak_line() == "Outbreaks: 0 open, 0 new"
  expect screen.outbreak_line() == "Outbreaks: 1 open, 1 new"
}

test "the list has room for 100, and says so when some are left out" {
  var contents: Text = steady_views
  for number in 1..=101 { contents.add("1031 q{number.zero_pad(3)}\n".repeat(3)) }
  var screen = Screen.new(contents + "1040 a\n", Setup { outbreak: 3 })
  expect screen.outbreak_line() == "Outbreaks: 100 open, 100 new, some left out"
  screen.press("o")
  for number in 1..=101 {
    expect screen.selected_question() == "q{min(number, 100).zero_pad(3)}"
    screen.press(down)
  }
}

test "o goes back to the list that it left, and r goes from it to the rising list" {
  var screen = Screen.new(spike + views(1031, "qa qa qa qa") + "1040 a\n", Setup { outbreak: 3 })
  _ = screen.outbreaks()
  screen.press("r")
  rising = screen.lines()
  screen.press(each("", "r") + down)
  (before, selection) = (screen.lines(), screen.selection())
  screen.press("oo")
  expect screen.lines() == before and screen.selection() == selection
  screen.press("or")
  expect screen.lines() == rising
}

test "the selection stays with its outbreak, except on the top row, and none is new on screen" {
  var screen = Screen.new(spike + views(1031, "qa qa qa") + "1040 a\n", Setup { outbreak: 3 })
  (keys, expected) = each(("o", "b 00:17:50"), ("o" + down, "qa 00:17:20"))
  screen.press(keys)
  append("1050 a\n1060 a\n" + views(1061, "b b b b b b qa qa qa qa qa qa") + "1070 a\n")
  expect screen.outbreak_line() == "Outbreaks: 2 open, 0 new"
  expect screen.selection().words().list().join(" ").starts_with(expected)
  screen.press("o")
  expect screen.outbreak_line() == "Outbreaks: 2 open, 0 new"
}

// A view of `a` in each slice from 1000 to 1110, each followed by the others of its second.
fn twelve_slices(others_at: fn(Int) -> Text) -> Text {
  var contents = ""
  for second in 1000..=1110 by 10 { contents.add(views(second, "a") + others_at(second)) }
  contents
}

fn numbered(count: Size) -> List<Text> { List.filled_by(count, at => "q{(at + 1).zero_pad(3)}") }

// From 1030 on, q001 to q100 have 10 views in each slice. A surge has 500.
fn Screen.with_full_list(surges: [(Int, Str)]) -> Screen {
  contents = twelve_slices(second => {
    crowd = if second >= 1030 { numbered(100) } else { [] }
    crowd.map(question => burst(second, question, 10)).join("")
      + surges.filter(surge => surge.0 == second).map(surge => burst(second, surge.1, 500)).join("")
  })

  Screen.new(contents, Setup { outbreak: 10 })
}

fn crowd_rows(count: Size) -> List<Text> {
  numbered(count).map(question => "{question} 00:17:20 0 20 going on")
}

test "a full list pushes out an old outbreak, even before a later one that's over" {
  var screen = Screen.with_full_list([(1070, "X"), (1100, "Y")])
  expect screen.outbreak_line() == "Outbreaks: 99 open, 100 new, some left out"
  screen.session.resize((80, 120))
  rows = screen.outbreaks()
  expect rows[0] == "Y 00:18:30 0 500 going on" and rows[1..99] == crowd_rows(98)
  expect rows[99..] == ["X 00:18:00 0 500 over 00:18:20"]
}

test "a full list has no room while none of its outbreaks is over or old" {
  var screen = Screen.with_full_list([(1050, "X")])
  expect screen.outbreak_line() == "Outbreaks: 100 open, 100 new, some left out"
  screen.session.resize((80, 120))
  expect screen.outbreaks() == crowd_rows(100)
}

// From 1030 on, b has 10 views in each slice. It has 500 more at `surge`.
fn Screen.with_popular_question(surge: Int) -> Screen {
  contents = twelve_slices(second => {
    if second < 1030 {
      ""
    } else {
      burst(second, "b", if second == surge { 510 } else { 10 })
    }
  })

  Screen.new(contents, Setup { outbreak: 10 })
}

test "a question whose outbreak is old breaks out again, and a pin marks both rows" {
  var screen = Screen.with_popular_question(surge: 1070)
  expect screen.outbreak_line() == "Outbreaks: 1 open, 2 new"
  rows: List<Text> = ["b 00:17:20 0 520 going on", "b 00:18:00 20 520 over 00:18:20"]
  expect screen.outbreaks() == rows
  screen.press("opo")
  expect screen.outbreaks() == rows.map(row => "◆ {row}")
}

test "it doesn't before its outbreak is old" {
  var screen = Screen.with_popular_question(surge: 1050)
  expect screen.outbreak_line() == "Outbreaks: 1 open, 1 new"
  expect screen.outbreaks() == ["b 00:17:20 0 520 going on"]
}

// X has 500 views at 1060. If logging was down, there are none at all at 1040 and 1050.
fn surge_at_1060(was_down: Bool) -> Text {
  before: Text = if was_down { steady_views } else { steady_views + "1040 a\n1050 a\n" }
  before + "1060 a\n" + burst(1060, "X", 500) + "1070 a\n1080 a\n1090 a\n1100 a\n1110 a\n1120 a\n"
}

test "every list says that a gap may have hidden outbreaks, until the counts start again" {
  var screen = Screen.new(surge_at_1060(was_down: true), Setup { outbreak: 10 })
  screen.press(each("", "p") + each("", "r", "o"))
  expect screen.outbreak_line() == "Outbreaks: 0 open, 0 new"
  expect screen.gap_line() == "A gap in the file may have hidden outbreaks, up to 00:18:10."

  rotate("1130 a\n")
  expect screen.notes()[0].starts_with("The file was replaced") and screen.gap_line() is none
}

test "the line about a gap has the date once it's a day old" {
  (second, date) = each((1089, ""), (1090, "1970-01-01 "))
  contents = surge_at_1060(was_down: true) + "{86_400 + second} a\n"
  var screen = Screen.new(contents, Setup { outbreak: 3 })
  expect screen.gap_line() == "A gap in the file may have hidden outbreaks, up to {date}00:18:10."
}

test "nothing is said of a gap without --outbreak, or if there was none" {
  var without = Screen.new(surge_at_1060(was_down: true))
  expect not without.lines().join("").contains("gap")

  var screen = Screen.new(surge_at_1060(was_down: false), Setup { outbreak: 10 })
  expect screen.gap_line() is none and screen.outbreaks() == ["X 00:17:50 0 500 over 00:18:10"]
}

test "a check that's made while it's too early isn't one in a gap" {
  var screen = Screen.new("1001 a\n1030 a\n1040 a\n", Setup { outbreak: 3 })
  expect screen.gap_line() is none
  append("1050 a\n")
  expect screen.gap_line() == "A gap in the file may have hidden outbreaks, up to 00:17:30."
}
