// The built program follows a real file as it grows and is rotated.
import io
import ./driver { Driver }

fn main() {
  io.save("views.log", "100 Why is it null?\n")
  var board = Driver.start()
  _ = board.wait_for("Why is it null?")

  io.append_lines("views.log", "101 How do I exit Vim?\n")
  _ = board.wait_for("How do I exit Vim?")

  io.rename("views.log", "old.log")
  io.save("views.log", "102 Merge or rebase?\n")
  if board.wait_for("Merge or rebase?").contains("Vim") { panic("it kept the old file's counts") }
  board.quit()
}
