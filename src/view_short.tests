// What `--short` does to the screen.
import random
import system { FakeDisk }
import ./drawn { BigBurst, Key, Limit, Question }
import ./plain_short
import ./screen {
  Screen, Setup, append, burst, down, npm_error, npm_setup, npm_views, steady_views, up, views,
}
import ./screen_text
import ./words { Notation }

with Fs, Disk, FileInfo, FileControl = FakeDisk.new()

fn three_bursts() -> Text {
  steady_views + burst(1031, "b", 12_000) + burst(1032, "c", 1500) + burst(1033, "d", 999)
}

test "--short writes both lists' counts briefly, and the panel's in full" {
  var screen = Screen.new(three_bursts(), Setup { notation: :short })
  rising: List<Text> = ["1 b 12k 0 ▲ +12k", "2 c 1.5k 0 ▲ +1.5k", "3 d 999 0 ▲ +999"]
  expect screen.rows() == rising + ["4 a 2 2 not rising"]
  expect screen_text.panel(screen.lines()).has("Rising: at least 12,000 now, at most 0 before.")
  screen.press("r")
  expect screen.rows() == rising
}

test "a pinned row keeps its full numbers, as all do without --short" {
  var screen = Screen.new(three_bursts(), Setup { notation: :short })
  before = screen.rows()
  screen.press("p")
  screen.catch_up()
  expect screen.rows()[..2] == ["◆ 1 b 12,000 0 ▲ +12,000", "2 c 1.5k 0 ▲ +1.5k"]
  screen.press("p")
  screen.catch_up()
  expect screen.rows() == before

  var full = Screen.new(three_bursts())
  expect full.rows()[..2] == ["1 b 12,000 0 ▲ +12,000", "2 c 1,500 0 ▲ +1,500"]
}

test "--short writes millions" {
  set_time_limit(120s)
  contents = burst(1000, "b", 200_000) + steady_views + burst(1031, "b", 1_200_000)
  var screen = Screen.new(contents, Setup { notation: :short })
  expect screen.rows()[0] == "1 b 1.2M 200k ▲ +1M"
}

// With one counter to a slice, `leader` takes c's.
fn crowded_views(leader: Str) -> Text {
  earlier = burst(1000, "a", 500) + burst(1010, "a", 500)
  earlier + burst(1020, "a", 2000) + burst(1030, "c", 2000) + burst(1030, leader, 30_000)
}

test "--short writes ranges, and the most for a question with no counter" {
  var screen = Screen.new(crowded_views("b"), Setup { counters: 4, notation: :short })
  expect screen.rows() == ["1 b 30k–32k 0 ▲ +30k", "2 a 2k–4k 1k ▲ +1k"]
  expect screen.lines().has("A question with no counter had at most 2k recent views.")
}

test "--short rounds each number the way that keeps it true" {
  contents =
    crowded_views("b") + burst(1000, "a", 61) + burst(1030, "c", 1) + burst(1030, "b", 1970)
  var full = Screen.new(contents, Setup { counters: 4 })
  expect full.rows() == ["1+ a 2,000–34,001 1,061 ▲ +939", "1+ b 1,970–33,971 0 ▲ +1,970"]
  expect screen_text.unlisted_ceiling(full.lines()) == 32_001

  var screen = Screen.new(contents, Setup { counters: 4, notation: :short })
  expect screen.rows() == ["1+ a 2k–35k 1,061 ▲ +939", "1+ b 1.9k–34k 0 ▲ +1.9k"]
  expect screen.lines().has("A question with no counter had at most 33k recent views.")
}

test "--short leaves a count in full unless it's shorter written briefly" {
  contents =
    steady_views + burst(1031, "b", 270_060) + burst(1031, "c", 12_000) + burst(1031, "d", 1250)
  var screen = Screen.new(contents, Setup { notation: :short })
  expect screen.rows()[..3] == ["1 b 270,060 0 ▲ +270k", "2 c 12k 0 ▲ +12k", "3 d 1,250 0 ▲ +1.2k"]
}

test "--short leaves the heading and the skipped lines in full" {
  var screen = Screen.new(steady_views + "oops\n".repeat(2000), Setup { notation: :short })
  expect screen.lines()[0].ends_with(" 4 of 10,000 counters")
  expect screen.notes() == ["Lines skipped: 2,000 not TIME QUESTION"]
}

// How many cells the top row gives to a title of x's, and to its bar.
fn room_in_top_row(notation: Notation) -> (Int, Int) {
  var screen = Screen.new(crowded_views("x".repeat(70)), Setup { counters: 4, notation })
  row = screen.render().text().lines()[3]
  (row.count("x"), row.count("━") + row.count("┄"))
}

test "the question and its bar get the room that --short saves" {
  (short, full) = (room_in_top_row(:short), room_in_top_row(:full))
  expect short.0 > full.0 and short.1 > full.1
}

test "--short writes an outbreak briefly, even once it's pinned, and its bar in full" {
  (before, peak, cells, bar) =
    each((2000, 25_000, "2k 25k", "4,000"), (2049, 25_999, "2,049 25,999", "4,098"))
  contents = burst(1000, "b", before) + steady_views + burst(1031, "b", peak) + "1040 a\n"
  var screen = Screen.new(contents, Setup { outbreak: 1000, notation: :short })
  screen.press("o")
  row = "b 00:17:20 {cells} going on"
  expect screen_text.outbreak_rows(screen.lines()) == [row]
  expect screen_text.panel(screen.lines())[1].ends_with("Its bar is {bar} recent views.")

  screen.press("p")
  screen.catch_up()
  expect screen_text.outbreak_rows(screen.lines()) == ["◆ {row}"]
}

test "--short still shortens an outbreak's narrow ranges" {
  var screen = Screen.new(npm_views(), Setup { ..npm_setup, notation: :short })
  screen.press("o")
  expect screen.lines()[3] == "{npm_error} 00:17:20 22k–23k 191k–192k over 00:17:40"
}

test "--short changes only the outbreak list's counts, whether Began is dated or left out" {
  (width, header) = each(
    (100, "Question Began Before Peak State"),
    (48, "Question Began Peak State"),
    (30, "Question Peak State"),
  )
  contents = burst(1000, "b", 2000) + steady_views + burst(1031, "b", 25_000) + "90000 a\n"
  setup = Setup { outbreak: 1000, size: (width, 24) }
  var full = Screen.new(contents, setup)
  var short = Screen.before_reading(Setup { ..setup, notation: :short })
  short.catch_up()
  full.press("o")
  short.press("o")

  lines = short.lines()
  expect lines.has(header) and lines.any(line => line.ends_with(" 25k going on"))
  expect lines == plain_short.shorten(full.lines())
}

type TwinStep = view(Question, BigBurst) | next_slice | press(Key) | press_o

// Two screens that follow the same file and get the same keys.
type Twins { full: Screen, short: Screen, latest: Int = 1030 }

fn Twins.new(limit: Limit) -> Twins {
  setup = Setup { counters: limit, outbreak: 500, size: (80, 120) }  // Every row fits.
  full = Screen.new(steady_views, setup)
  var short = Screen.before_reading(Setup { ..setup, notation: :short })
  short.catch_up()
  Twins { full, short }
}

fn Twins.press(edit self, keys: Str) {
  @full.press(keys)
  @short.press(keys)
}

// The questions whose rows are red.
fn Screen.red_questions(edit self) -> List<Text> {
  runs = @render().runs().flat_map(line => line.filter(run => run.style.color == :red))
  runs.flat_map(run => run.text.words().filter(word => word.starts_with("q")).map(word => "{word}"))
}

// Takes one step, compares the screens, and returns the short one.
fn Twins.run(edit self, step: TwinStep) -> List<Text> {
  match step {
    :view(question, count) => append(burst(@latest, "q{question}", count))
    :next_slice => {
      @latest += 10
      append(views(@latest, "a"))
    }
    :press(:down) => @press(down)
    :press(:up) => @press(up)
    :press(:pin) => @press("p")
    :press(:order) => @press("r")
    :press_o => @press("o")
  }

  @full.catch_up()
  @short.catch_up()
  lines = @short.lines()
  expect lines == plain_short.shorten(@full.lines())
  expect @short.red_questions() == @full.red_questions()
  lines
}

test "whatever is viewed and pressed, --short changes only how counts are written" (
  limit: Limit,
  steps: List<TwinStep>,
) {
  set_time_limit(120s)
  var twins = Twins.new(limit)
  for step in steps { _ = twins.run(step) }
}

test "--short changes only how counts are written on a long run, with big counts in every list" {
  set_time_limit(120s)
  var twins = Twins.new(12), rng = random.new(1), lines = List<Text>()
  for _ in 0..300 {
    lines += twins.run(match rng.below(12) {
      0..=1 => :next_slice
      2..=3 => :press(Key.all[rng.below(Key.all.size)])
      4 => :press_o
      else => :view(rng.below(6), 1 + rng.below(3000))
    })
  }

  for part in ["▲", "unclear", "going on", "over", "no counter had"] {
    expect lines.any(line => line.contains(part) and line.contains("k "))
  }

  expect lines.any(line => line.starts_with("◆") and line.contains(","))
}
