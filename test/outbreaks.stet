// The built program remembers an outbreak in a busy log, and answers keys while it checks a
// backlog.
import io
import random
import ./driver { Driver, Options }

// A key takes well under a second. If it had to wait for the checks of one chunk of the file, it
// would take a minute.
const time_for_keys = 10s

// On 1,000 views a second, an error has 20 a second from minute 15. The log ends 12 minutes later.
fn check_memory_of_an_error() {
  var rng = random.new(1), log = ""
  for second in 0..=27 * 60 {
    for view in 0..1000 {
      number = F64(10_000_000).pow(rng.float()).to_int() else panic("it's at most ten million")
      log.add(
        if second >= 15 * 60 and view % 50 == 0 {
          "{second} error\n"
        } else {
          "{second} q{number}\n"
        }
      )
    }
  }

  io.save("views.log", log, durable: false)
  var board = Driver.start(Options { counters: 10_000, slice: 30s, window: 10, outbreak: 1000 })
  if not board.wait_for("Trend").contains("Outbreaks: 1 open, 1 new") {
    panic("it missed the error")
  }

  board.press("o")
  row = board.wait_for("Began").lines()[3].words().list()
  [question, began, before, peak, ..] = row else panic("{row} isn't an outbreak")

  // It has 600 views in each slice, and 6,000 in a window.
  (low, high) = peak.replace(",", "").cut_text("–")
  is_right = question == "error"
    and "00:16:00" <= began <= "00:16:30"
    and before.starts_with("0")
    and low.to_int() is some(least)
    and (high else low).to_int() is some(most)
    and 5900 <= least <= 6000 <= most <= 6100
    and row[4..].join(" ") == "going on"
  if not is_right { panic("it recorded {row}") }
  board.quit()
}

// Each line moves the windows on, and each check takes time for 200,000 slices.
fn check_keys_in_a_backlog() {
  var log = ""
  for second in 0..1_000_000 {
    log.add("{second} {if second < 200_000 { "a" } else { "b" }}\n")
  }

  io.save("views.log", log, durable: false)
  var board = Driver.start(Options { counters: 400_000, slice: 1s, window: 100_000, outbreak: 3 })
  _ = board.wait_for("Outbreaks: 1 open, 1 new")

  start = Clock.monotonic()
  board.press("o")
  _ = board.wait_for("going on")
  board.press("p")
  if not board.wait_for("◆").contains("reading") { panic("the backlog was over too soon") }
  board.quit()
  taken = Clock.monotonic() - start
  if taken > time_for_keys { panic("three keys took {taken}") }
}

fn main() {
  check_memory_of_an_error()
  check_keys_in_a_backlog()
}
