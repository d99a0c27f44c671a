// The built program follows a real file as it grows and is rotated.
import exec
import io
import ./driver { Driver, Options }

fn check_restart() {
  io.save("views.log", "100 Why is it null?\n")
  var board = Driver.start()
  _ = board.wait_for("Why is it null?")

  io.append_lines("views.log", "101 How do I exit Vim?\n")
  _ = board.wait_for("How do I exit Vim?")

  io.rename("views.log", "old.log")
  io.save("views.log", "102 Merge or rebase?\n")
  if board.wait_for("Merge or rebase?").contains("Vim") { panic("it kept the old file's counts") }
  board.quit()
}

// Each new file takes the name by deleting the one before.
fn check_carrying_on() {
  io.save("views.log", "100 segfault\n")
  var board = Driver.start(Options { is_rotated: true })
  _ = board.wait_for("segfault")
  for file in 1..=5 {
    io.save("views.log", "{100 + file} segfault\n{100 + file} file{file}\n")
    _ = board.wait_for("file{file}")
  }

  board.press("p")
  screen = board.wait_for("◆")
  row = screen.lines()[3].replace("━", "").words().list().join(" ")
  if row != "◆ 1 segfault 6 ? too early" or screen.contains("replaced") {
    panic("it lost the old files' counts: {screen}")
  }

  board.quit()
}

// Each option shows on the screen, so none can have been left off the command line.
fn check_options_together() {
  io.save("views.log", "1000 a\n1010 a\n1020 a\n1030 a\n" + "1031 b\n".repeat(12_000))
  var board = Driver.start(Options {
    counters: 400,
    slice: 10s,
    window: 2,
    outbreak: 1000,
    is_rotated: true,
    is_short: true,
  })

  _ = board.wait_for("▲ +12k")
  io.save("views.log", "1040 a\n")
  screen = board.wait_for("Outbreaks: 1 open, 1 new")
  if not screen.contains("of 400 counters") or screen.contains("replaced") {
    panic("an option had no effect: {screen}")
  }

  board.quit()
}

fn check_help() {
  program = Env.get("PROGRAM") else panic("PROGRAM isn't set")
  if not exec.output("{program} --help").contains("--short") { panic("--help leaves out --short") }
}

fn main() {
  check_help()
  check_restart()
  check_carrying_on()
  check_options_together()
}
