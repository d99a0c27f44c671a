// Runs the real view on a fake file, with no terminal, for the tests of the screen.
import io
import extra/term_ui as ui
import extra/tui
import ./app { App }
import ./board { MinGain, Settings }
import ./feed { Feed }
import ./screen_text
import ./view
import ./words { Notation }

pub const path: Path = "views.log"
pub const old_path: Path = "views.log.1"
pub const down = "\x1b[B"
pub const up = "\x1b[A"
pub const end_key = "\x1b[F"

// The program's options, its terminal and its clock. Unless a test says otherwise, each window is
// two slices of ten seconds, every question has a counter, and no view is in the future.
pub data Setup {
  counters: Size = 10_000,
  slice: Duration = 10s,
  window: Size = 2,
  is_rotated: Bool = false,
  outbreak: MinGain? = none,
  notation: Notation = :full,
  size: (Int, Int) = (80, 24),
  now: Moment = Moment.from_seconds(1_800_000_000),
}

// The clock only moves when a test sets `now`.
pub data Screen { app: App, session: ui.Session, now: Moment }

// Starts the program on the file that's there, and stops at the first frame, before it reads any.
pub fn Screen.before_reading(setup: Setup = Setup {}) -> Screen {
  settings = Settings {
    max_counters: setup.counters,
    slice_length: setup.slice,
    slices_per_window: setup.window,
    outbreak_gain: setup.outbreak,
  }

  app = App.new(Feed.open(path, settings, is_rotated: setup.is_rotated), setup.notation)
  var screen = Screen { app, session: ui.Session.new(setup.size), now: setup.now }
  _ = screen.render()
  screen
}

// Starts the program on a file with these contents, and lets it read them all.
pub fn Screen.new(contents: Str, setup: Setup = Setup {}) -> Screen {
  save(contents)
  var screen = Screen.before_reading(setup)
  screen.catch_up()
  screen
}

pub fn Screen.render(edit self) -> tui.Frame {
  @session.render((edit provider) => with ui.View = edit provider { view.show(edit @app, @now) })
}

fn Screen.poll(edit self) -> tui.Frame {
  @session.advance(view.poll_interval)
  @render()
}

// Lets polls happen until any backlog or recount is over.
pub fn Screen.catch_up(edit self) {
  _ = @poll()
  while @app.percent_read() is not none { _ = @poll() }
}

pub fn Screen.press(edit self, keys: Str) {
  @session.send_keys(keys)
  _ = @render()
}

pub fn Screen.selection(edit self) -> Text { ui.highlighted_text(@render()) }

// The question has to begin with q.
pub fn Screen.selected_question(edit self) -> Text? {
  selection = @selection()
  try selection.words().first_where(word => word.starts_with("q"))
}

// Lets one poll happen, and returns the lines on the screen, without bars or runs of spaces. The
// methods below read those lines, so each lets a poll happen too.
pub fn Screen.lines(edit self) -> List<Text> {
  @poll()
    .text()
    .lines()
    .map(line => line.replace("━", "").replace("┄", "").words().list().join(" "))
}

// The rows of the table of questions.
pub fn Screen.rows(edit self) -> List<Text> { @lines()[3..3 + @app.row_count()] }

// The footnotes about skipped lines and a replaced file.
pub fn Screen.notes(edit self) -> List<Text> {
  @lines().filter(line => line.starts_with("Lines skipped") or line.contains("replaced"))
}

// Opens the outbreak list, reads its rows, and goes back.
pub fn Screen.outbreaks(edit self) -> List<Text> {
  @press("o")
  rows = screen_text.outbreak_rows(@lines())
  @press("o")
  rows
}

pub fn Screen.outbreak_line(edit self) -> Text? {
  @lines().first_where(line => line.starts_with("Outbreaks"))
}

// The line that's under the one that counts the outbreaks, if it's about a gap.
pub fn Screen.gap_line(edit self) -> Text? {
  lines = @lines()
  under = lines[(try lines.find_where(line => line.starts_with("Outbreaks"))) + 1]
  if under.starts_with("A gap") { under } else { none }
}

// A new file takes the log's name, and any old one is deleted.
pub fn save(contents: Str) { io.save(path, contents) }

pub fn append(text: Str) { io.open_to_write(path).add(text) }

pub fn rotate(contents: Str) {
  io.rename(path, old_path)
  save(contents)
}

// A line for each word of `questions`.
pub fn views(second: Int, questions: Str) -> Text {
  questions.words().map(question => "{second} {question}\n").join("")
}

pub fn burst(second: Int, question: Str, count: Size) -> Text {
  "{second} {question}\n".repeat(count)
}

// With the usual setup, this has one view in each slice of both windows.
pub const steady_views = "1000 a\n1010 a\n1020 a\n1030 a\n"

pub const npm_error = "npm ERR! 404 left-pad not found"
pub const npm_setup = Setup { counters: 4, outbreak: 1000 }

// With `npm_setup`, this has an outbreak that's over, whose counts four counters can't make exact.
pub fn npm_views() -> Text {
  "1000 a\n"
    + burst(1000, npm_error, 22_504)
    + "1010 a\n1020 a\n1030 a\n"
    + burst(1031, npm_error, 191_375)
    + "1040 a\n1050 a\n1060 a\n1070 a\n"
}

// With a gain of 3, b breaks out at the next check.
pub const spike = steady_views + views(1031, "b b b")
