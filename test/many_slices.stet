// The built program takes time for each view and each counter, but not for each of those in each
// slice.
import io
import ./driver { Driver, Options }

const seconds = 200_000
const counters = 400_000

// A run takes about a second. One whose work is multiplied by the slices takes minutes.
const time_allowed = 15s

// Each view is for the next question in turn.
fn write_views(questions: Int) {
  var log = ""
  for view in 0..2 * seconds { log.add("{view / 2} q{view % questions}\n") }
  io.save("views.log", log, durable: false)
}

// Reads the backlog, counts it again for a pin, and then follows the file.
fn check_speed(questions: Int, options: Options) {
  write_views(questions)
  start = Clock.monotonic()
  var board = Driver.start(options)
  _ = board.wait_for("Trend")
  board.press("p")
  _ = board.wait_for("◆")
  io.append_lines("views.log", "{seconds} q0\noops\n")
  _ = board.wait_for("Lines skipped")
  board.quit()
  taken = Clock.monotonic() - start
  if taken > time_allowed {
    panic("it took {taken} for {questions} questions, with {options}")
  }
}

fn main() {
  for window in [1, 5000, 50_000] {
    // The windows move on every second, or else they just cover the file.
    for slice in [1s, 1s * (seconds / (2 * window))] {
      for questions in [3, counters] { check_speed(questions, Options { counters, slice, window }) }
    }
  }
}
