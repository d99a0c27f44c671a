// The built program takes time for each view and each counter, but not for each of those in each
// slice.
import io
import ./driver { Driver, Sizes }

const seconds = 200_000
const counters = 400_000

// A run takes about a second. One whose work is multiplied by the slices takes minutes.
const time_allowed = 15s

fn write_views(questions: Int) {
  var log = ""
  for view in 0..2 * seconds { log.add("{view / 2} q{view % questions}\n") }
  io.save("views.log", log, durable: false)
}

fn check_speed(questions: Int, sizes: Sizes) {
  write_views(questions)
  start = Clock.monotonic()
  var board = Driver.start(sizes: sizes)
  _ = board.wait_for("Trend")
  board.quit()
  taken = Clock.monotonic() - start
  if taken > time_allowed {
    panic("it took {taken} for {questions} questions, with {sizes}")
  }
}

fn main() {
  check_speed(counters, Sizes { counters, slice: 20s, window: 5000 })
  check_speed(3, Sizes { counters, slice: 1s, window: 50_000 })
}
