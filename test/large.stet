// Runs the built program on two million views, and checks its screen against exact counts.
import io
import random
import ./driver { Driver, Options }

const seconds = 1000
const views_per_second = 2000

// The default windows are ten slices of 30 seconds, and the last slice begins at second 990.
const earlier_start = 420
const recent_start = 720
const counters_per_slice = 500

const end_key = "\x1b[F"
const page_up_key = "\x1b[5~"

type Counts { earlier: Map<Text, Int> = Map(), recent: Map<Text, Int> = Map() }

fn write_views() -> Counts {
  var counts = Counts {}, rng = random.new(1), log = ""
  for second in 0..seconds {
    for _ in 0..views_per_second {
      number = F64(10_000_000).pow(rng.float()).to_int() else panic("it's at most ten million")
      question = if second > 900 and rng.chance(0.1) { "outage" } else { "q{number}" }
      log.add("{second} {question}\n")
      if second >= recent_start {
        counts.recent.increment(question)
      } else if second >= earlier_start {
        counts.earlier.increment(question)
      }
    }
  }

  io.save("views.log", log, durable: false)
  counts
}

// Reads a number such as "1,200" or "1.2k".
fn number(digits: Str) -> Int {
  if digits.strip_suffix("k") is some(thousands) {
    (whole, tenths) = thousands.cut('.')
    return number(whole) * 1000 + number(tenths else "0") * 100
  }

  digits.replace(",", "").to_int() else panic("{digits} isn't a number")
}

// Reads a cell such as "5", "3–1,200" or "4+".
fn ends_of(cell: Str) -> (Int, Int) {
  if cell.strip_suffix("+") is some(best) { return (number(best), Int.max_value()) }
  (low, high) = cell.cut_text("–")
  (number(low), number(high else low))
}

fn allows(cell: Str, truth: Int, max_width: Int = Int.max_value()) -> Bool {
  (low, high) = ends_of(cell)
  low <= truth <= high and high - low <= max_width
}

fn panel_title(screen: Str) -> Str { screen.cut_text("╭").1?.cut('\n').0 else "" }

// Leaves out the bars and the scroll bar.
fn rows_on(screen: Str) -> List<Text> {
  above_panel = screen.cut_text("╭").0.replace("━", "").replace("┄", "").replace("┃", "")
  above_panel.lines()[3..].map(line => line.words().list().join(" "))
}

// Pages through the whole list from its end. The top row is selected before and after.
fn read_list(edit board: Driver, top_screen: Str) -> List<Text> {
  var screen: Text = top_screen, key = end_key, rows = List<Text>()
  loop {
    board.press(key)
    screen = board.wait_until("move", shown => panel_title(shown) != panel_title(screen))
    rows = rows_on(screen).filter(row => not rows.has(row)) + rows
    if panel_title(screen) == panel_title(top_screen) { return rows }
    key = page_up_key
  }
}

// Checks every row, and the most that's allowed for a question with no row. Returns the rows.
fn check_list(edit board: Driver, screen: Str, counts: Counts, pins: Size) -> List<Text> {
  rows = read_list(edit board, screen)
  ascending = counts.recent.values().sorted()
  recent_doubt = ascending.sum() / (counters_per_slice - pins)
  earlier_doubt = counts.earlier.values().sum() / (counters_per_slice - pins)
  var listed = Set<Text>()
  for row in rows {
    cells = row.trim_prefix("◆").words().list()
    [rank, question, shown_recent, shown_earlier, _, ..] =
      cells else panic("this isn't a row: {row}")
    listed.add(question)
    recent = counts.recent.get(question) else 0
    earlier = counts.earlier.get(question) else 0
    place = 1 + ascending.size - ascending.partition_point(other => other <= recent)
    is_true = allows(rank, place)
      and allows(shown_recent, recent, recent_doubt)
      and allows(shown_earlier, earlier, earlier_doubt)
      and cells[4..].join(" ") == trend_for(ends_of(shown_recent), ends_of(shown_earlier))
    if not is_true {
      panic("it's rank {place}, with {recent} and {earlier} views: {row}")
    }
  }

  if listed.size != rows.size { panic("a question has two rows") }
  check_unlisted(screen, counts, listed, recent_doubt)
  rows
}

fn trend_for(recent: (Int, Int), earlier: (Int, Int)) -> Text {
  if recent.0 > earlier.1 { return "▲ +{(recent.0 - earlier.1).with_commas()}" }
  if recent.1 <= earlier.0 { "not rising" } else { "unclear" }
}

fn check_unlisted(screen: Str, counts: Counts, listed: Set<Text>, recent_doubt: Int) {
  footnote = screen.cut_text("A question with no counter had at most ").1
    else panic("it doesn't say how busy a question with no counter could be")
  ceiling = number(footnote.cut(' ').0)
  if ceiling > recent_doubt { panic("{ceiling} is more than the counters allow for") }
  for question, count in counts.recent {
    if count > ceiling and not listed.has(question) {
      panic("{question} has no row, but had {count} views, which is over {ceiling}")
    }
  }
}

fn has_exact_counts(row: Str) -> Bool {
  row.trim_prefix("◆").words().list()[2..4].all(cell => not cell.contains("–"))
}

// Below a million, a count is shorter written briefly unless it's exact and would have to be
// rounded.
fn is_brief(cell: Str, full: Str) -> Bool {
  (low, high) = ends_of(full)
  is_round = low % (if low < 10_000 { 100 } else { 1000 }) == 0
  if high < 1000 or (low == high and not is_round) { return cell == full }
  not cell.contains(",") and cell.char_count() < full.char_count()
}

// With --short, the rows are the same, and all that they say is still true.
fn check_short_list(counts: Counts, full_rows: [Text]) {
  var board = Driver.start(Options { is_short: true }, rows: 120)
  rows = read_list(edit board, board.wait_for("10,000 of 10,000 counters"))
  board.quit()
  if rows.size != full_rows.size { panic("it has {rows.size} rows with --short") }
  for at, row in rows {
    (cells, full) = (row.words().list(), full_rows[at].words().list())
    recent = counts.recent.get(cells[1]) else 0
    earlier = counts.earlier.get(cells[1]) else 0
    is_right = cells[..2] == full[..2]
      and cells[4] == full[4]
      and is_brief(cells[2], full[2])
      and is_brief(cells[3], full[3])
      and not cells[4..].any(cell => cell.contains(","))
      and allows(cells[2], recent)
      and allows(cells[3], earlier)
      and (cells[4] != "▲" or number(cells[5]) <= recent - earlier)
    if not is_right { panic("with --short, {full_rows[at]} became {row}") }
  }
}

fn main() {
  counts = write_views()
  var board = Driver.start(rows: 120)
  screen = board.wait_for("10,000 of 10,000 counters")
  rows = check_list(edit board, screen, counts, pins: 0)
  if not rows.any(row => row.contains("outage") and row.contains("▲")) {
    panic("it missed the outage")
  }

  if has_exact_counts(rows[15]) { panic("there's nothing for a pin to settle") }

  board.press("\x1b[B".repeat(15) + "p")
  recounted = board.wait_for("◆")
  pinned = check_list(edit board, recounted, counts, pins: 1)[0]
  if not has_exact_counts(pinned) { panic("the pin isn't exact: {pinned}") }
  board.quit()

  check_short_list(counts, rows)
}
