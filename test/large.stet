// Runs the built program on two million views, and checks its screen against exact counts.
import io
import random
import ./driver { Driver }

const seconds = 1000
const views_per_second = 2000

// The default windows are ten slices of 30 seconds, and the last slice begins at second 990.
const earlier_start = 420
const recent_start = 720

type Counts { earlier: Map<Text, Int> = Map(), recent: Map<Text, Int> = Map() }

fn write_views() -> Counts {
  var counts = Counts {}, rng = random.new(1), log = ""
  for second in 0..seconds {
    for _ in 0..views_per_second {
      number = F64(10_000_000).pow(rng.float()).to_int() else panic("it's at most ten million")
      question = if second > 900 and rng.chance(0.1) { "outage" } else { "q{number}" }
      log.add("{second} {question}\n")
      if second >= recent_start {
        counts.recent.increment(question)
      } else if second >= earlier_start {
        counts.earlier.increment(question)
      }
    }
  }

  io.save("views.log", log, durable: false)
  counts
}

// Whether a cell such as "5", "3–1,200" or "4+" allows for the true number.
fn allows(cell: Str, truth: Int) -> Bool {
  digits = cell.replace(",", "").replace("+", "–{Int.max_value()}")
  (low, high) = digits.cut_text("–")
  low.to_int() is some(least) and (high else low).to_int() is some(most) and least <= truth <= most
}

// Checks the first twenty rows, and returns them.
fn check_rows(screen: Str, counts: Counts) -> List<Text> {
  rows = screen.lines()[3..23].map(line => line.replace("━", "").replace("┄", ""))
  for row in rows {
    [rank, question, shown_recent, shown_earlier, trend, ..] =
      row.trim_prefix("◆").words().list() else panic("this isn't a row: {row}")
    recent = counts.recent.get(question) else 0
    earlier = counts.earlier.get(question) else 0
    place = 1 + counts.recent.count((_, other) => other > recent)
    is_true = allows(rank, place)
      and allows(shown_recent, recent)
      and allows(shown_earlier, earlier)
      and (trend != "▲" or recent > earlier)
    if not is_true {
      panic("it's rank {place}, with {recent} and {earlier} views: {row}")
    }
  }

  rows
}

fn has_exact_counts(row: Str) -> Bool {
  row.trim_prefix("◆").words().list()[2..4].all(cell => not cell.contains("–"))
}

fn main() {
  counts = write_views()
  var board = Driver.start()
  rows = check_rows(board.wait_for("10,000 of 10,000 counters"), counts)
  if not rows.any(row => row.contains("outage") and row.contains("▲")) {
    panic("it missed the outage")
  }

  if has_exact_counts(rows[15]) { panic("there's nothing for a pin to settle") }

  board.press("\x1b[B".repeat(15) + "p")
  pinned = check_rows(board.wait_for("◆"), counts)[0]
  if not has_exact_counts(pinned) { panic("the pin isn't exact: {pinned}") }
  board.quit()
}
