// What the screen says of outbreaks: when they begin and end, the keys, a full list, and gaps.
import system { FakeDisk }
import ./screen { Screen, Setup, append, burst, down, end_key, rotate, spike, steady_views, views }
import ./screen_text

with Fs, Disk, FileInfo, FileControl = FakeDisk.new()

test "every list counts the outbreaks, even an empty one" {
  var screen = Screen.new("", Setup { outbreak: 3 })
  screen.press(each("", "r"))
  expect screen.outbreak_line() == "Outbreaks: 0 open, 0 new"
  append(spike)
  expect screen.outbreak_line() == "Outbreaks: 0 open, 0 new"
  append("1040 a\n")
  expect screen.outbreak_line() == "Outbreaks: 1 open, 1 new"
  append("1050 a\n1060 a\n")
  expect screen.outbreak_line() == "Outbreaks: 0 open, 1 new"
}

test "nothing is recorded without a doubling, after a gap, or for too small a gain" {
  contents = each(
    "1000 c\n".repeat(4) + steady_views + "1031 c\n".repeat(7) + "1040 a\n",
    "1000 a\n1020 a\n" + views(1030, "b b b") + "1040 a\n",
    steady_views + views(1031, "b b") + "1040 a\n",
  )
  var screen = Screen.new(contents, Setup { outbreak: 3 })
  expect screen.outbreak_line() == "Outbreaks: 0 open, 0 new"
}

test "without --outbreak there's no line, and o does nothing" {
  var screen = Screen.new(spike + "1040 a\n")
  before = screen.lines()
  screen.press("o")
  expect screen.lines() == before and not before.join("").lower_ascii().contains("outbreak")
}

test "an outbreak is recorded, goes on, ends, is pinned and breaks out anew" {
  var screen = Screen.new(spike, Setup { outbreak: 3 })
  screen.press("o")
  expect screen.lines().has("No outbreak recorded.")
  expect screen.outbreak_line() == "Outbreaks: 0 open, 0 new"
  screen.press("o")
  append("1040 a\n")
  expect screen.outbreak_line() == "Outbreaks: 1 open, 1 new"
  expect screen.outbreaks() == ["b 00:17:20 0 3 going on"]
  expect screen.outbreak_line() == "Outbreaks: 1 open, 0 new"

  append(views(1041, "b b b b") + "1050 a\n" + views(1051, "b b") + "1060 a\n1061 b\n1070 a\n")
  expect screen.lines().has("2 b 1 6 not rising")
  expect screen.outbreaks() == ["b 00:17:20 0 7 going on"]
  append("1080 a\n1090 a\n")
  over = "b 00:17:20 0 7 over 00:18:00"
  expect screen.outbreaks() == [over] and screen.rows() == ["1 a 2 2 not rising"]

  screen.press("op")
  expect screen_text.outbreak_rows(screen.lines()) == ["◆ {over}"]
  expect screen.lines().any(line => line.starts_with("p unpin"))
  screen.press("o")
  expect screen.outbreak_line() == "Outbreaks: 0 open, 0 new"
  expect screen.rows()[0] == "◆ 2 b 0 1 not rising"
  append(views(1091, "b b b b") + "1100 a\n")
  expect screen.outbreaks() == ["◆ b 00:18:20 1 4 going on", "◆ {over}"]
}

test "a backlog gives the outbreak that following the file did" {
  contents = spike
    + "1040 a\n"
    + views(1041, "b b b b")
    + "1050 a\n"
    + views(1051, "b b")
    + "1060 a\n1061 b\n1070 a\n1080 a\n1090 a\n"
  var screen = Screen.new(contents, Setup { outbreak: 3 })
  expect screen.outbreak_line() == "Outbreaks: 0 open, 1 new"
  expect screen.outbreaks() == ["b 00:17:20 0 7 over 00:18:00"]
}

test "a question that has just doubled breaks out" {
  contents = "1000 c\n".repeat(4) + steady_views + "1031 c\n".repeat(8) + "1040 a\n"
  var screen = Screen.new(contents, Setup { outbreak: 3 })
  expect screen.outbreaks() == ["c 00:17:20 4 8 going on"]
}

test "an outbreak isn't over while a recent slice is empty" {
  var screen = Screen.new(spike + "1040 a\n1100 a\n", Setup { outbreak: 3 })
  expect screen.outbreaks() == ["b 00:17:20 0 3 going on"]
  append("1110 a\n")
  expect screen.outbreaks() == ["b 00:17:20 0 3 unclear"]
  append("1120 a\n")
  expect screen.outbreaks() == ["b 00:17:20 0 3 over 00:18:40"]
}

test "an outbreak is followed after its question has lost its counter" {
  var screen = Screen.new(spike + "1040 a\n", Setup { counters: 4, outbreak: 3 })
  expect screen.outbreaks() == ["b 00:17:20 0 3–4 going on"]
  append(views(1050, "c d e f g h") + "1060 a\n")
  expect screen.outbreaks() == ["b 00:17:20 0 3–5 unclear"]
  append("1070 a\n1080 a\n")
  expect screen.outbreaks() == ["b 00:17:20 0 3–5 over 00:18:00"]

  screen.press("op")
  expect screen.lines().any(line => line.starts_with("No counter is free"))
  expect screen_text.outbreak_rows(screen.lines()) == ["b 00:17:20 0 3–5 over 00:18:00"]
}

test "a rotation keeps the outbreaks only with --rotated" {
  is_rotated = each(true, false)
  var screen = Screen.new(spike + "1040 a\n", Setup { is_rotated, outbreak: 3 })
  rotate("1050 a\n")
  if is_rotated {
    expect screen.outbreaks() == ["b 00:17:20 0 3 going on"]
  } else {
    expect screen.outbreak_line() == "Outbreaks: 0 open, 0 new"
    expect screen.notes()[0].starts_with("The file was replaced")
  }
}

test "a replaced file's outbreaks are new, though the same ones were seen before" {
  var screen = Screen.new(spike + "1040 a\n", Setup { outbreak: 3 })
  _ = screen.outbreaks()
  rotate(spike + "1040 a\n")
  expect screen.outbreak_line() == "Outbreaks: 0 open, 0 new"
  expect screen.outbreak_line() == "Outbreaks: 1 open, 1 new"
}

test "o goes back to the list that it left, and r goes from it to the rising list" {
  var screen = Screen.new(spike + views(1031, "qa qa qa qa") + "1040 a\n", Setup { outbreak: 3 })
  _ = screen.outbreaks()
  screen.press("r")
  rising = screen.lines()
  screen.press(each("", "r") + down)
  (before, selection) = (screen.lines(), screen.selection())
  screen.press("oo")
  expect screen.lines() == before and screen.selection() == selection
  screen.press("or")
  expect screen.lines() == rising
}

test "the selection stays with its outbreak, except on the top row, and none is new on screen" {
  var screen = Screen.new(spike + views(1031, "qa qa qa") + "1040 a\n", Setup { outbreak: 3 })
  (keys, expected) = each(("o", "b 00:17:50"), ("o" + down, "qa 00:17:20"))
  screen.press(keys)
  append("1050 a\n1060 a\n" + views(1061, "b b b b b b qa qa qa qa qa qa") + "1070 a\n")
  expect screen.outbreak_line() == "Outbreaks: 2 open, 0 new"
  expect screen.selection().words().list().join(" ").starts_with(expected)
  screen.press("o")
  expect screen.outbreak_line() == "Outbreaks: 2 open, 0 new"
}

// A view of `a` in each slice from 1000 to 1110, each followed by the others of its second.
fn twelve_slices(others_at: fn(Int) -> Text) -> Text {
  var contents = ""
  for second in 1000..=1110 by 10 { contents.add(views(second, "a") + others_at(second)) }
  contents
}

// From 1030 on, b has 10 views in each slice. It has 500 more at `surge`.
fn popular_question_views(surge: Int) -> Text {
  twelve_slices(second => {
    if second < 1030 {
      ""
    } else {
      burst(second, "b", if second == surge { 510 } else { 10 })
    }
  })
}

test "a question whose outbreak is old breaks out again, and a pin marks both rows" {
  var screen = Screen.new(popular_question_views(surge: 1070), Setup { outbreak: 10 })
  expect screen.outbreak_line() == "Outbreaks: 1 open, 2 new"
  rows: List<Text> = ["b 00:17:20 0 520 going on", "b 00:18:00 20 520 over 00:18:20"]
  expect screen.outbreaks() == rows
  screen.press("opo")
  expect screen.outbreaks() == rows.map(row => "◆ {row}")
}

test "a question doesn't break out again before its outbreak is old" {
  var screen = Screen.new(popular_question_views(surge: 1050), Setup { outbreak: 10 })
  expect screen.outbreak_line() == "Outbreaks: 1 open, 1 new"
  expect screen.outbreaks() == ["b 00:17:20 0 520 going on"]
}

test "the list has room for 100, and says so when some are left out" {
  var contents: Text = steady_views
  for number in 1..=101 { contents.add("1031 q{number.zero_pad(3)}\n".repeat(3)) }
  var screen = Screen.new(contents + "1040 a\n", Setup { outbreak: 3 })
  expect screen.outbreak_line() == "Outbreaks: 100 open, 100 new, some left out"
  screen.press("o")
  for number in 1..=101 {
    expect screen.selected_question() == "q{min(number, 100).zero_pad(3)}"
    screen.press(down)
  }
}

fn numbered(count: Size) -> List<Text> { List.filled_by(count, at => "q{(at + 1).zero_pad(3)}") }

// From 1030 on, q001 to q100 have 10 views in each slice. A surge has 500.
fn crowd_views(surges: [(Int, Str)]) -> Text {
  twelve_slices(second => {
    crowd = if second >= 1030 { numbered(100) } else { [] }
    crowd.map(question => burst(second, question, 10)).join("")
      + surges.filter(surge => surge.0 == second).map(surge => burst(second, surge.1, 500)).join("")
  })
}

fn crowd_rows(count: Size) -> List<Text> {
  numbered(count).map(question => "{question} 00:17:20 0 20 going on")
}

test "a full list pushes out an old outbreak, even before a later one that's over" {
  var screen = Screen.new(crowd_views([(1070, "X"), (1100, "Y")]), Setup { outbreak: 10 })
  expect screen.outbreak_line() == "Outbreaks: 99 open, 100 new, some left out"
  screen.session.resize((80, 120))
  rows = screen.outbreaks()
  expect rows[0] == "Y 00:18:30 0 500 going on" and rows[1..99] == crowd_rows(98)
  expect rows[99..] == ["X 00:18:00 0 500 over 00:18:20"]
}

test "a full list has no room while none of its outbreaks is over or old" {
  var screen = Screen.new(crowd_views([(1050, "X")]), Setup { outbreak: 10 })
  expect screen.outbreak_line() == "Outbreaks: 100 open, 100 new, some left out"
  screen.session.resize((80, 120))
  expect screen.outbreaks() == crowd_rows(100)
}

test "if the last outbreak is selected and pushed out, the selection goes to the new last row" {
  crowd = numbered(100).map(question => burst(1031, question, 10)).join("")
  var screen = Screen.new(steady_views + crowd + "1040 a\n1050 a\n1060 a\n", Setup { outbreak: 10 })
  screen.press("o" + end_key)
  expect screen.selected_question() == "q100"

  append(burst(1061, "X", 10) + "1070 a\n")
  expect screen.outbreak_line() == "Outbreaks: 1 open, 0 new, some left out"
  expect screen.selected_question() == "q099"
  screen.press(down)
  expect screen.selected_question() == "q099"
}

// X has 500 views at 1060. If logging was down, there are none at all at 1040 and 1050.
fn surge_at_1060(was_down: Bool) -> Text {
  before: Text = if was_down { steady_views } else { steady_views + "1040 a\n1050 a\n" }
  before + "1060 a\n" + burst(1060, "X", 500) + "1070 a\n1080 a\n1090 a\n1100 a\n1110 a\n1120 a\n"
}

test "every list says that a gap may have hidden outbreaks, until the counts start again" {
  var screen = Screen.new(surge_at_1060(was_down: true), Setup { outbreak: 10 })
  screen.press(each("", "p") + each("", "r", "o"))
  expect screen.outbreak_line() == "Outbreaks: 0 open, 0 new"
  expect screen.gap_line() == "A gap in the file may have hidden outbreaks, up to 00:18:10."

  rotate("1130 a\n")
  expect screen.notes()[0].starts_with("The file was replaced") and screen.gap_line() is none
}

test "the line about a gap has the date once it's a day old" {
  (second, date) = each((1089, ""), (1090, "1970-01-01 "))
  contents = surge_at_1060(was_down: true) + "{86_400 + second} a\n"
  var screen = Screen.new(contents, Setup { outbreak: 3 })
  expect screen.gap_line() == "A gap in the file may have hidden outbreaks, up to {date}00:18:10."
}

test "nothing is said of a gap without --outbreak, or if there was none" {
  var without = Screen.new(surge_at_1060(was_down: true))
  expect not without.lines().join("").contains("gap")

  var screen = Screen.new(surge_at_1060(was_down: false), Setup { outbreak: 10 })
  expect screen.gap_line() is none and screen.outbreaks() == ["X 00:17:50 0 500 over 00:18:10"]
}

test "a check that's made while it's too early isn't one in a gap" {
  var screen = Screen.new("1001 a\n1030 a\n1040 a\n", Setup { outbreak: 3 })
  expect screen.gap_line() is none
  append("1050 a\n")
  expect screen.gap_line() == "A gap in the file may have hidden outbreaks, up to 00:17:30."
}

test "the line about a gap waits for a check, and stays when a late view fills the gap" {
  var screen = Screen.new(steady_views + "1050 a\n1060 a\n", Setup { outbreak: 10 })
  expect screen.rows() == ["1 a 2 1 gap"] and screen.gap_line() is none

  line = "A gap in the file may have hidden outbreaks, up to 00:17:50."
  append("1070 a\n")
  expect screen.gap_line() == line
  append("1045 a\n")
  expect screen.rows() == ["1 a 2 2 not rising"] and screen.gap_line() == line
  append("1080 a\n")
  expect screen.gap_line() == line
}
