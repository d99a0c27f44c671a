// These tests run the real main on a fake terminal. Time is simulated, so waiting takes no time.
import sockets { FakeSignals }
import system { FakeDisk, FakeEnv, FakeLog, FakeStdin, FakeStdout }
import unix { FakeTerminal }
import extra/tui

fn disk_with_views() -> FakeDisk {
  var disk = FakeDisk.new()
  disk.files["views.log"] = copy "100 Why is it null?\n".bytes
  disk
}

with Env = FakeEnv { vars: Map(), arguments: ["views.log"] },
  Fs, Disk, FileInfo, FileControl = disk_with_views(),
  Log = FakeLog.new(),
  Signals = FakeSignals.new(),
  Stdin = FakeStdin { input: [], stays_open: true },
  Stdout, Console = FakeStdout.new(),
  Terminal = FakeTerminal.new()

test "q quits, and the terminal is put back" {
  // If the q were lost, the program would rightly keep running.
  run_as_written()
  Stdin.after(2s, "q")
  expect main() == 0 and Terminal.mode is :normal
  expect Stdout.out.contains("Why is it null?")
}

test "the options set the limit and the windows" {
  run_as_written()
  Env.arguments = ["views.log", "--counters", "77", "--slice", "7s", "--window", "3"]
  Stdin.after(2s, "q")
  expect main() == 0
  expect Stdout.out.contains("of 77 counters")
  expect Stdout.out.contains("Recent 00:01:24–00:01:40, earlier 00:01:03–00:01:24")
}

test "--outbreak sets the gain that an outbreak needs" {
  run_as_written()
  (gain, counts) = each(("3", "1 open, 1 new"), ("4", "0 open, 0 new"))
  Fs.files["views.log"] = copy "0 a\n30 b\n30 b\n30 b\n60 a\n".bytes
  Env.arguments = ["views.log", "--window", "1", "--outbreak", gain]
  Stdin.after(2s, "q")
  expect main() == 0
  var pane = tui.Pane.new(80, 24, 0)
  _ = pane.push(Stdout.out.cut_bytes("\x1b[?1049l").0)
  expect pane.frame(0).text().contains("Outbreaks: {counts}")
}

test "counts are short only with --short" {
  run_as_written()
  Fs.files["views.log"] = "100 a\n".repeat(1500).into_bytes()
  is_short = each(true, false)
  if is_short { Env.arguments = ["views.log", "--short"] }
  Stdin.after(2s, "q")
  expect main() == 0
  var pane = tui.Pane.new(80, 24, 0)
  _ = pane.push(Stdout.out.cut_bytes("\x1b[?1049l").0)
  expect pane.frame(0).text().lines()[3].contains(if is_short { " 1.5k " } else { " 1,500 " })
}

test "Ctrl-C isn't a success" {
  run_as_written()
  Stdin.after(1s, "\x03")
  expect main() == 130
}

test "the terminal is put back after SIGTERM" {
  run_as_written()  // If the signal were lost, the program would rightly keep running.
  Signals.after(1s, :term)
  _ = main()
  expect Terminal.mode is :normal and Signals.exit_signal == :term
}

test "it says so if there's no terminal" {
  Terminal.attached = false
  expect main() == 1 and Log.lines.any(line => line.contains("can't use the terminal"))
}

test "it says so if the file is missing" {
  Env.arguments = ["other.log"]
  expect main() == 1 and Log.lines.any(line => line.contains("no such file"))
}

test "settings that can't work are refused" {
  (option, value) = each(
    ("--counters", "19"),
    ("--counters", "-1"),
    ("--window", "0"),
    ("--window", "5001"),
    ("--slice", "0s"),
    ("--slice", "1500ms"),
    ("--outbreak", "0"),
    ("--outbreak", "-1"),
    ("--outbreak", "1.5"),
  )
  Env.arguments = ["views.log", option, value]
  expect main() == 2 and Log.lines.any(line => line.contains(option))
}
