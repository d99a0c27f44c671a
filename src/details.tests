import system { FakeDisk }
import ./drawn { Letter }
import ./screen { Screen, Setup, append, down, spike, steady_views, views }
import ./screen_text

with Fs, Disk, FileInfo, FileControl = FakeDisk.new()

test "the panel explains the selected question, if there's room for it" {
  contents = views(0, "b b x x y y z") + views(15, "a a a a a a b x y z b b")
  var screen = Screen.new(contents, Setup { counters: 6, window: 1 })
  expect screen.lines().any(line => line.contains("Rising: at least 6 now, at most 2 before."))
  expect screen.lines().any(line => line.contains("Rank 1, for certain."))

  screen.press(down + down)
  expect screen.lines().any(line => line.contains("Its two ranges overlap"))
  expect screen.lines().any(line => line.contains("Too close to call: rank 2 at best"))

  screen.session.resize((80, 12))
  expect not screen.lines().any(line => line.contains("Too close to call"))
}

fn Screen.panel_question(edit self) -> List<Text> {
  _ = @lines()
  screen_text.panel_question(@render().text())
}

test "the panel shows a long question whole, and both ends of a very long one" {
  address =
    "/questions/tagged/python/how-do-i-fix-modulenotfounderror-after-an-upgrade-no-module-named-"
  var screen = Screen.new(views(1000, "{address}numpy {address}yaml START{"x".repeat(60_000)}END"))
  rows = screen.rows()
  expect rows.size == 3 and rows.all(row => row.ends_with("… 1 ? too early"))

  for module_name in ["numpy", "yaml"] {
    expect screen.panel_question().join("") == address + module_name and screen.rows() == rows
    screen.press(down)
  }

  lines = screen.panel_question()
  expect lines.size == 4 and lines.join("").replace("x", "") == "START…END"
  expect screen.rows() == rows
}

type Repeats = Int where 1 <= it <= 200
type Runs = List<(Letter, Repeats)> where it.size <= 8  // A line over 64 KiB would be skipped.
type ScreenWidth = Int where 76 <= it <= 120

test "the panel shows all of a question that four lines can hold, and else all that they can" (
  runs: Runs,
  width: ScreenWidth,
) {
  question = "<" + runs.map(((letter, repeats)) => letter.sample.repeat(repeats)).join("|") + ">"
  var screen = Screen.new("15 {question}\n", Setup { counters: 4, window: 1, size: (width, 24) })
  lines = screen.panel_question()
  expect lines.size <= 4

  // A space can't be seen at the end of a line.
  (shown, whole) = (lines.join("").replace(" ", ""), question.replace(" ", ""))
  (start, some(end)) = shown.cut_text("…") else {
    expect shown == whole
    return
  }

  expect whole.starts_with(start) and whole.ends_with(end) and start.size + end.size < whole.size
  expect lines.size == 4 and start.starts_with("<") and end.ends_with(">")

  // The border and the padding take four columns. A line may lose one to a wide letter, or one at
  // each end to a space.
  expect tui.display_width(question) > 4 * (width - 5)
  expect lines.all(line => tui.display_width(line) >= width - 7)
}

test "a question loses nothing until it's one letter too long for four lines" {
  size = each(76, 77, 304, 305)
  var screen = Screen.new(views(15, "x".repeat(size)), Setup { counters: 4, window: 1 })
  lines = screen.panel_question()
  expect lines.size == min(size.ceil_div(76), 4)
  expect lines.join("").count("x") == if size == 305 { 303 } else { size }
}

// The bottom row of the panel's history, as runs of text, each with whether it's dim.
fn Screen.history_base(edit self) -> List<(Text, Bool)> {
  border = @lines().find_where(line => line.starts_with("╰")) else panic("there's no panel")
  @render()
    .runs()[border - 1]
    .filter(run => run.text.contains("█"))
    .map(run => (run.text.trim(), run.style.dim))
}

test "the panel draws the selected question's slices, and dims the earlier ones" {
  contents = views(0, "a") + views(10, "b") + views(20, "a b") + views(30, "a")
  var screen = Screen.new(contents, Setup { counters: 8, size: (96, 24) })
  slice = "█".repeat(8)
  expect screen.history_base() == [(slice, true), (slice.repeat(2), false)]

  screen.press(down)
  expect screen.history_base() == [(slice, true), (slice, false)]
}

test "a history that doesn't fit leaves out its oldest slices" {
  contents = views(0, "a") + views(38, "a") + views(39, "a")
  var screen = Screen.new(contents, Setup { counters: 80, slice: 1s, window: 20, size: (96, 24) })
  expect screen.history_base() == [("██", false)]
}

test "the panel gives the selected outbreak's bar, and its times with their dates" {
  contents = "1000 c\n".repeat(4) + spike + "1031 c\n".repeat(1200) + "1040 a\n"
  var screen = Screen.new(contents, Setup { outbreak: 3 })
  screen.press("o")
  expect screen_text.panel(screen.lines()) == [
    "b",
    "Began 1970-01-01 00:17:20 UTC. Its bar is 3 recent views.",
    "Going on: it surely reached its bar at the last check.",
  ]

  screen.press(down)
  append("1060 a\n1070 a\n")
  expect screen_text.panel(screen.lines()) == [
    "c",
    "Began 1970-01-01 00:17:20 UTC. Its bar is 8 recent views.",
    "Unclear: the last check couldn't tell whether it reached its bar.",
  ]

  append("1080 a\n")
  expect screen_text.panel(screen.lines()).last()
    == "Over 1970-01-01 00:18:00 UTC, when it was surely below its bar."
}

test "the outbreak panel shows a long question whole, and no question can send codes" {
  question = "<\x1b[2J{"x".repeat(290)}>"
  contents = steady_views + views(1031, "{question} ".repeat(3)) + "1040 a\n"
  var screen = Screen.new(contents, Setup { outbreak: 3 })
  screen.press("o")
  lines = screen.lines()
  expect lines[3].starts_with("<\u{fffd}[2Jx") and lines[3].ends_with("x… 00:17:20 0 3 going on")
  expect lines.join("")
    .replace(" ", "")
    .replace("│", "")
    .contains(question.replace("\x1b", "\u{fffd}"))
}
