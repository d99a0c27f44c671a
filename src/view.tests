// A Session runs the view with no terminal.
import io
import system { FakeDisk }
import ./board { Settings }
import ./feed { Feed }

with Fs, Disk, FileInfo, FileControl = FakeDisk.new()

const path: Path = "views.log"
const down = "\x1b[B"

type Screen { app: App, session: ui.Session, now: Moment = Moment.from_seconds(20) }

// Each window is one slice of ten seconds.
fn Screen.new(counters_per_slice: Size, contents: Str, size: (Int, Int) = (80, 24)) -> Screen {
  io.save(path, contents)
  settings = Settings {
    max_counters: 2 * counters_per_slice,
    slice_length: 10s,
    slices_per_window: 1,
  }

  var screen = Screen { app: App.new(Feed.open(path, settings)), session: ui.Session.new(size) }
  _ = screen.render()
  screen
}

fn Screen.render(edit self) -> tui.Frame {
  @session.render((edit provider) => with ui.View = edit provider { show(edit @app, @now) })
}

// Lets one poll happen, and returns the lines on the screen, without bars or runs of spaces.
fn Screen.lines(edit self) -> List<Text> {
  @session.advance(poll_interval)
  @render()
    .text()
    .lines()
    .map(line => line.replace("━", "").replace("┄", "").words().list().join(" "))
}

fn Screen.press(edit self, keys: Str) {
  @session.send_keys(keys)
  _ = @render()
}

fn Screen.selection(edit self) -> Text { ui.highlighted_text(@render()) }

fn views(second: Int, questions: Str) -> Text {
  questions.words().map(question => "{second} {question}\n").join("")
}

fn append(text: Str) { io.open_to_write(path).add(text) }

test "rows show ranges, ranks and trends" {
  var screen = Screen.new(
    4,
    views(0, "b b b b c c c c") + views(15, "a a a a a a a a a c c c c x x y y b b b d"),
  )
  lines = screen.lines()
  expect lines[..7] == [
    "Rising Questions ● live 6 of 8 counters",
    "Recent 00:00:10–00:00:15, earlier 00:00:00–00:00:10, UTC 1970-01-01",
    "Rank Question Recent Earlier Trend",
    "1 a 9 0 ▲ +9",
    "2–3 c 4 4 not rising",
    "2–3 b 3–5 4 unclear",
    "3+ d 1–3 0 ▲ +1",
  ]
  expect lines.has("A question with no counter had at most 2 recent views.")
}

test "an empty file says what a line should be, and the first view has no trend yet" {
  var screen = Screen.new(4, "")
  expect screen.lines().any(line => line.starts_with("No views yet"))
  append(views(15, "a"))
  expect screen.lines().has("1 a 1 ? too early")
}

test "the selection stays with its question, except on the top row" {
  var screen = Screen.new(4, views(15, "one one one two two six"))
  _ = screen.lines()
  append(views(15, "two two"))
  _ = screen.lines()
  expect screen.selection().contains("two")

  screen.press(down)
  append(views(15, "six six six"))
  _ = screen.lines()
  expect screen.selection().contains("one")
}

test "the screen admits to old views, skipped lines, a new file and a failed read" {
  var screen = Screen.new(4, "15 a\noops\n")
  screen.now = Moment.from_seconds(200)
  lines = screen.lines()
  expect lines[0].contains("last view 3 min ago")
    and lines.has("Lines skipped: 1 not TIME QUESTION")

  io.save(path, "15 b\n")
  expect screen.lines().has("The file was replaced at 00:03:20 UTC, so counting started again.")

  Fs.denied = ["views.log"]
  expect screen.lines().any(line => line.starts_with("Can't read the file"))
  Fs.denied = []
  expect screen.lines().has("1 b 1 ? too early")
}

test "a question can't send codes to the terminal" {
  var screen = Screen.new(4, "15 a\x1b[2Jb\n")
  expect screen.lines().has("1 a\u{fffd}[2Jb 1 ? too early")
}

test "p pins the selected question, which is then exact and on top, and p again unpins it" {
  var screen = Screen.new(3, views(0, "b b x x y y z") + views(15, "a a a a a a b x y z b b"))
  before = screen.lines()
  expect before[3..5] == ["1 a 6 0–2 ▲ +4", "2 b 2–4 0–2 unclear"]

  screen.press(down + "p")
  expect screen.lines()[3] == "◆ 2 b 3 2 ▲ +1"
  expect screen.selection().contains("◆")

  screen.press("p")
  expect screen.lines() == before
}

test "a pin that has no counter is refused, with the reason" {
  var screen = Screen.new(2, views(15, "a a b"))
  _ = screen.lines()
  screen.press("p" + down + "p")
  lines = screen.lines()
  expect lines.count(line => line.contains("◆")) == 1
  expect lines.any(line => line.starts_with("No counter is free"))

  screen.session.advance(notice_time)
  expect not screen.lines().any(line => line.starts_with("No counter is free"))
}

test "r lists the rising questions by their gain, and r again lists them all" {
  var screen = Screen.new(4, views(0, "a a a a b b b") + views(15, "a a a a b b b b c c"))
  before = screen.lines()
  screen.press("r")
  expect screen.lines()[3..6] == ["3 c 2 0 ▲ +2", "1 b 4 3 ▲ +1", ""]

  screen.press("r")
  expect screen.lines() == before
}

test "the list of rising questions may be empty" {
  var screen = Screen.new(4, views(0, "a") + views(15, "a"))
  screen.press("rp")
  expect screen.lines().has("No question is surely rising.")
}

test "bars share one scale, and give way to the question on a narrow screen" {
  var screen = Screen.new(2, views(15, "a a a a a a a a b b c c"), size: (100, 24))
  _ = screen.lines()
  bars = screen.render().text().lines()[3..5].map(line => (line.count("━"), line.count("┄")))
  expect bars == [(17, 0), (4, 5)]

  screen.session.resize((60, 24))
  expect not screen.render().text().contains("━")
}

test "the panel explains the selected question, if there's room for it" {
  var screen = Screen.new(3, views(0, "b b x x y y z") + views(15, "a a a a a a b x y z b b"))
  expect screen.lines().any(line => line.contains("Rising: at least 6 now, at most 2 before."))
  expect screen.lines().any(line => line.contains("Rank 1, for certain."))

  screen.press(down + down)
  expect screen.lines().any(line => line.contains("Its two ranges overlap"))
  expect screen.lines().any(line => line.contains("Too close to call: rank 2 at best"))

  screen.session.resize((80, 12))
  expect not screen.lines().any(line => line.contains("Too close to call"))
}

test "a narrow screen leaves out the earlier count" {
  var screen = Screen.new(2, views(0, "x") + views(15, "segfault"), size: (40, 12))
  expect screen.lines().has("1 segfault 1 ▲ +1")
}

type Question = Int where 0 <= it < 6
type Second = Int where 0 <= it < 40
type Burst = Int where 1 <= it <= 400
type Key = down | up | pin | order
type Step = view(Second, Question, Burst) | press(Key)

table key_bytes(key: Key) -> Str {
  :down  => down
  :up    => "\x1b[A"
  :pin   => "p"
  :order => "r"
}

// Reads "5", "3–1,200" or "4+" back from the screen.
fn ends_of(cell: Str) -> (Int, Int) {
  digits = cell.replace(",", "").replace("+", "–{Int.max_value()}")
  (low, high) = digits.cut_text("–")
  (
    low.to_int() else panic("{cell} isn't a range"),
    (high else low).to_int() else panic("{cell} isn't a range"),
  )
}

fn shows(cell: Str, truth: Int) -> Bool { ends_of(cell).0 <= truth <= ends_of(cell).1 }

// Checks the text on the screen against a count of every view. It uses nothing of the board's.
fn expect_truthful(lines: [Text], seen: [(Second, Question, Burst)]) {
  recent_slice = seen.map(view => view.0 / 10).max() else return
  counts = [recent_slice, recent_slice - 1].map(slice => List.filled_by(6, question => {
    seen.filter(view => view.0 / 10 == slice and view.1 == question).sum(view => view.2)
  }))

  for question in 0..6 {
    (recent, earlier) = (counts[0][question], counts[1][question])
    line = lines.first_where(text => text.contains(" q{question} ") and not text.starts_with("╭"))
      else continue
    [rank, _, shown_recent, shown_earlier, trend, ..] =
      line.trim_prefix("◆").words().list() else panic("{line}")
    expect shows(rank, 1 + counts[0].count(other => other > recent))
    expect shows(shown_recent, recent)
    if line.ends_with("too early") { continue }

    expect shows(shown_earlier, earlier)
    expect (trend == "▲") == (ends_of(shown_recent).0 > ends_of(shown_earlier).1)
    if line.starts_with("◆") {
      expect ends_of(shown_recent) == (recent, recent)
        and ends_of(shown_earlier) == (earlier, earlier)
    }
  }
}

test "whatever is viewed and pressed, the screen tells the truth" (steps: List<Step>) {
  var screen = Screen.new(3, ""), seen = List<(Second, Question, Burst)>()
  for step in steps {
    match step {
      :view(second, question, burst) => {
        append("{second} q{question}\n".repeat(burst))
        seen.push((second, question, burst))
      }
      :press(key) => screen.press(key_bytes(key))
    }

    lines = screen.lines()
    expect_truthful(lines, seen)
    expect screen.app.snapshot.counters_in_use <= 6
  }
}

test "a screen of any size can be drawn" {
  size = (each(0, 1, 7, 30, 59, 76, 300), each(0, 1, 4, 19, 60))
  var screen = Screen.new(3, views(0, "x") + views(15, "a a b c 世界"), size: size)
  _ = screen.lines()
  screen.press(down + "prq")
  expect screen.session.has_quit()
}

test "a file isn't called empty before it has been read" {
  var screen = Screen.new(2, views(15, "a"))
  first_frame = screen.render().text()
  expect first_frame.contains("reading 0%") and not first_frame.contains("No views yet")
}
