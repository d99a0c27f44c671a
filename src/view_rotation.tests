// What the screen shows when another file takes the log's name.
import io
import system { FakeDisk }
import ./screen {
  Screen, Setup, append, burst, down, old_path, path, rotate, save, steady_views, up,
}
import ./screen_text

with Fs, Disk, FileInfo, FileControl = FakeDisk.new()

test "a rotated log carries on, and pins are exact after its old files are gone" {
  var screen = Screen.new(steady_views, Setup { is_rotated: true })
  expect screen.rows() == ["1 a 2 2 not rising"]
  rotate("")
  io.append_lines(old_path, "1031 b\n")
  expect screen.rows() == ["1 a 2 2 not rising", "2 b 1 0 ▲ +1"]
  append("1032 b\n1033 b\n")
  expect screen.rows() == ["1 b 3 0 ▲ +3", "2 a 2 2 not rising"] and screen.notes() == []

  io.append_lines(old_path, "1034 b\n")
  io.remove(old_path)
  screen.press("p" + down + "p")
  expect screen.rows() == ["◆ 1 b 3 0 ▲ +3", "◆ 2 a 2 2 not rising"]

  rotate("1040 a\n")
  screen.press(up + "p")
  expect screen.rows() == ["◆ 2 a 2 2 not rising", "1 b 3 0 ▲ +3"] and screen.notes() == []
}

test "a rotation skips an unfinished line, and a file that's emptied still starts again" {
  var screen = Screen.new(steady_views, Setup { is_rotated: true, now: Moment.from_seconds(2000) })
  append("1031 b")
  rotate("1032 c\n")
  expect screen.rows() == ["1 a 2 2 not rising", "2 c 1 0 ▲ +1"]
  expect screen.notes() == ["Lines skipped: 1 not TIME QUESTION"]

  io.open_to_write(path).resize(0)
  append("1035 d\n")
  expect screen.notes() == ["The file was replaced at 00:33:20 UTC, so counting started again."]
  expect screen.rows() == ["1 d 1 ? too early"]

  rotate("1036 d\n")
  expect screen.rows() == ["1 d 2 ? too early"]
}

test "an old file that's cut short starts the counts again, once a pin needs it" {
  save(steady_views)
  var screen = Screen.before_reading(Setup { is_rotated: true, now: Moment.from_seconds(2000) })
  rotate("1032 a\n")
  _ = screen.lines()
  io.open_to_write(old_path).resize(each(0, steady_views.size - 1))
  expect screen.rows() == ["1 a 3 2 ▲ +1"] and screen.notes() == []

  screen.press("p")
  expect screen.notes() == ["The file was replaced at 00:33:20 UTC, so counting started again."]
  expect screen.rows() == ["◆ 1 a 1 ? too early"]
}

test "without --rotated, a rotation starts the counts again" {
  var screen = Screen.new(steady_views, Setup { now: Moment.from_seconds(2000) })
  rotate("1032 b\n1033 b\n")
  expect screen.notes() == ["The file was replaced at 00:33:20 UTC, so counting started again."]
  expect screen.rows() == ["1 b 2 ? too early"]

  screen.press("r")
  expect screen.lines().has("Too early to tell what's rising.")
}

test "--rotated, --outbreak and --short work together, even once the old file is deleted" {
  setup = Setup { is_rotated: true, outbreak: 1000, notation: :short }
  var screen = Screen.new(steady_views + burst(1031, "b", 12_000), setup)
  rotate("1040 a\n")
  io.remove(old_path)
  expect screen.rows()[0] == "1 b 12k 0 ▲ +12k"
  expect screen.outbreak_line() == "Outbreaks: 1 open, 1 new"

  screen.press("op")
  expect screen_text.outbreak_rows(screen.lines()) == ["◆ b 00:17:20 0 12k going on"]
  screen.press("o")
  expect screen.rows()[0] == "◆ 1 b 12,000 0 ▲ +12,000" and screen.notes() == []
}
