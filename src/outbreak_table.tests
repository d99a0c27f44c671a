import system { FakeDisk }
import extra/tui
import ./drawn { BigBurst, Letter }
import ./screen {
  Screen, Setup, append, burst, down, end_key, npm_error, npm_setup, npm_views, spike, steady_views,
  views,
}
import ./screen_text
import ./words { Notation }

with Fs, Disk, FileInfo, FileControl = FakeDisk.new()

test "an outbreak's times have their dates once they're a day old" {
  contents = spike + "1040 a\n1050 a\n1060 a\n{86_400 + 1039} a\n"
  var screen = Screen.new(contents, Setup { outbreak: 3 })
  expect screen.outbreaks() == ["b 00:17:20 0 3 over 00:17:40"]
  append("{86_400 + 1060} a\n")
  expect screen.outbreaks() == ["b 1970-01-01 00:17:20 0 3 over 1970-01-01 00:17:40"]
}

test "the outbreak list can be drawn on a screen of any size" {
  var screen = Screen.new(spike + views(1031, "世界 世界 世界") + "1040 a\n", Setup { outbreak: 3 })
  screen.session.resize((each(0, 1, 7, 30, 59, 300), each(0, 1, 4, 19, 60)))
  screen.press("o" + down + "pq")
  expect screen.session.has_quit()
}

test "after a day, State gives up its time for the question, and then Began goes" {
  set_time_limit(120s)
  var screen = Screen.new(npm_views(), npm_setup)
  screen.press("o")
  counts = "22,504–22,505 191,375–191,376"
  expect screen.lines()[3] == "npm ERR! 404 left-pad n… 00:17:20 {counts} over 00:17:40"

  append("90000 a\n")
  for (width, header, row) in [
    (80, "Question Began", "npm ERR! 404 left-pa… 1970-01-01 00:17:20 {counts} over"),
    (60, "Question", "npm ERR! 404 left-pa… {counts} over"),
    (120, "Question Began", "{npm_error} 1970-01-01 00:17:20 {counts} over 1970-01-01 00:17:40"),
  ] {
    screen.session.resize((width, 24))
    lines = screen.lines()
    expect lines[2] == "{header} Before Peak State" and lines[3] == row
    panel = screen_text.panel(lines).join(" ")
    expect panel.contains("Began 1970-01-01 00:17:20 UTC")
    expect panel.contains("Over 1970-01-01 00:17:40 UTC")
  }
}

test "the room that --short saves can bring back the Began column, or State's time" {
  set_time_limit(120s)
  (notation, at_70, at_90) = each(
    (Notation.full, "Question Before Peak State", "over"),
    (Notation.short, "Question Began Before Peak State", "over 1970-01-01 00:17:40"),
  )
  var screen =
    Screen.new(npm_views() + "90000 a\n", Setup { ..npm_setup, notation, size: (70, 24) })
  screen.press("o")
  expect screen.lines()[2] == at_70
  if notation is :short {
    expect screen.lines()[3].ends_with(" 1970-01-01 00:17:20 22k–23k 191k–192k over")
  }

  screen.session.resize((90, 24))
  expect screen.lines()[3].ends_with(" {at_90}")
}

test "a long question takes State's time from every row, even while it's out of sight" {
  (last, state) =
    each(("z", "over 1970-01-01 00:17:40"), ("zzzzzzzzzzzzzzzzzzzzzzzzzzzzzz", "over"))
  var contents: Text = steady_views
  for number in 1..=30 { contents.add(burst(1031, "q{number.zero_pad(2)}", 10)) }
  contents.add(burst(1031, last, 10) + "1040 a\n1050 a\n1060 a\n90000 a\n")
  var screen = Screen.new(contents, Setup { outbreak: 10 })
  screen.press("o")
  lines = screen.lines()
  expect not lines.any(line => line.starts_with("z"))
  without_scroll_bar = lines[3].trim_suffix("┃").trim_end()
  expect without_scroll_bar == "q01 1970-01-01 00:17:20 0 10 {state}"

  screen.press(end_key)
  expect screen.selection().contains("z")
}

type TitleRepeats = Int where 1 <= it <= 30

// The cells of a row of the outbreak list, when there's room for them all.
data OutbreakCells { question: Text, began: Text, before: Text = "0", peak: Text, state: Text }

// The cells after the question.
fn OutbreakCells.others(self, width: Int, has_time: Bool, has_began: Bool) -> List<Text> {
  var cells = List<Text>()
  if has_began { cells.push(@began) }
  if width >= 60 { cells.push(@before) }
  cells + [@peak, if @state.starts_with("over") and not has_time { "over" } else { @state }]
}

// The rows in the first of the three layouts that cuts no question to under 20 columns, or else in
// the last.
fn rows_that_fit(rows: [OutbreakCells], width: Int) -> List<Text> {
  header = OutbreakCells {
    question: "",
    began: "Began",
    before: "Before",
    peak: "Peak",
    state: "State",
  }

  var shown = List<Text>()
  for (has_time, has_began) in [(true, true), (false, true), (false, false)] {
    others = rows.map(row => row.others(width, has_time, has_began))
    var room = width - 3  // The pin takes two columns, and the scroll bar one.
    for at, title in header.others(width, has_time, has_began) {
      room -= 1 + max(title.size, others.map(cells => cells[at].char_count()).max() else 0)
    }

    starts = rows.map(row => unicode.truncate(row.question, room))
    shown = List.filled_by(rows.size, at => "{starts[at]} {others[at].join(" ")}")
    cuts = starts.filter(start => not rows.any(row => row.question == start))
    if cuts.all(cut => tui.display_width(cut.trim_suffix("…")) >= 20) { break }
  }

  shown
}

test "at any width, the outbreak list gives up just what its questions need" (
  open_title: (Letter, TitleRepeats),
  over_title: (Letter, TitleRepeats),
  peak: BigBurst,
  is_day_later: Bool,
) {
  set_time_limit(120s)
  open = "1" + open_title.0.sample.repeat(open_title.1)
  over = over_title.0.sample.repeat(over_title.1) + "2"
  contents = steady_views
    + burst(1031, over, peak + 2)
    + "1040 a\n1050 a\n1060 a\n"
    + burst(1061, open, 3)
    + if is_day_later { "90000 a\n" } else { "1070 a\n" }
  date = if is_day_later { "1970-01-01 " } else { "" }
  rows = [
    OutbreakCells { question: open, began: "{date}00:17:50", peak: "3", state: "going on" },
    OutbreakCells {
      question: over,
      began: "{date}00:17:20",
      peak: (peak + 2).with_commas(),
      state: "over {date}00:17:40",
    },
  ]

  var screen = Screen.new(contents, Setup { outbreak: 3 })
  screen.press("o")
  for width in 20..=90 {
    screen.session.resize((width, 40))  // The panel has to leave room for both rows.
    expect screen.lines()[3..5] == rows_that_fit(rows, width)
  }
}
