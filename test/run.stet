// The built program follows a real file as it grows and is rotated.
import exec
import io
import ./driver { Driver }

fn check_restart() {
  io.save("views.log", "100 Why is it null?\n")
  var board = Driver.start()
  _ = board.wait_for("Why is it null?")

  io.append_lines("views.log", "101 How do I exit Vim?\n")
  _ = board.wait_for("How do I exit Vim?")

  io.rename("views.log", "old.log")
  io.save("views.log", "102 Merge or rebase?\n")
  if board.wait_for("Merge or rebase?").contains("Vim") { panic("it kept the old file's counts") }
  board.quit()
}

// Each new file takes the name by deleting the one before.
fn check_carrying_on() {
  io.save("views.log", "100 segfault\n")
  var board = Driver.start(is_rotated: true)
  _ = board.wait_for("segfault")
  for file in 1..=5 {
    io.save("views.log", "{100 + file} segfault\n{100 + file} file{file}\n")
    _ = board.wait_for("file{file}")
  }

  board.press("p")
  screen = board.wait_for("◆")
  row = screen.lines()[3].replace("━", "").words().list().join(" ")
  if row != "◆ 1 segfault 6 ? too early" or screen.contains("replaced") {
    panic("it lost the old files' counts: {screen}")
  }

  board.quit()
}

fn check_help() {
  program = Env.get("PROGRAM") else panic("PROGRAM isn't set")
  if not exec.output("{program} --help").contains("--short") { panic("--help leaves out --short") }
}

fn main() {
  check_help()
  check_restart()
  check_carrying_on()
}
