// A model of the board for tests, which keeps every view, and says what the screen has to show.
// It's written from SPEC.md, README.md and NOTES.md, and uses nothing of the program's.
import time
import ./screen_text { Ends, ShownRow }

pub const slice_seconds = 10

data Burst { second: Int, question: Text, views: Int }

pub type PlainCount {
  pub readonly limit: Size,
  pub readonly slices_per_window: Size,
  pins: Set<Text> = Set(),
  bursts: List<Burst> = [],
  too_old: Int = 0,
  in_the_future: Int = 0,
}

pub fn PlainCount.new(limit: Size, slices_per_window: Size) -> PlainCount {
  PlainCount { limit, slices_per_window }
}

pub fn PlainCount.add(edit self, second: Int, question: Str, views: Int, now: Int) {
  if second > now + 60 {
    @in_the_future += views
  } else if not @bursts.is_empty() and second < @earlier_start() {
    @too_old += views
  } else {
    @bursts.push(Burst { second, question, views })
  }
}

pub fn PlainCount.toggle_pin(edit self, question: Str) {
  if @pins.has(question) {
    _ = @pins.swap_remove(question)
  } else if @shared_counters() > 1 {
    @pins.add(question)
  }
}

fn PlainCount.shared_counters(self) -> Int { @limit / (2 * @slices_per_window) - @pins.size }

fn PlainCount.latest(self) -> Int { @bursts.map(burst => burst.second).max() else 0 }

fn PlainCount.recent_start(self) -> Int {
  (@latest() / slice_seconds + 1 - @slices_per_window) * slice_seconds
}

fn PlainCount.earlier_start(self) -> Int { @recent_start() - @slices_per_window * slice_seconds }

// The true counts in the window that begins at `start`.
fn PlainCount.counts_from(self, start: Int) -> Map<Text, Int> {
  var counts = Map<Text, Int>()
  for burst in @bursts {
    if start <= burst.second < start + @slices_per_window * slice_seconds {
      counts.get_or_insert(burst.question, 0) += burst.views
    }
  }

  counts
}

fn PlainCount.is_too_early(self) -> Bool { @bursts[0].second > @earlier_start() }

fn PlainCount.has_gap(self) -> Bool {
  filled = Set.of(@bursts.map(burst => burst.second / slice_seconds))
  for slice in @earlier_start() / slice_seconds..@recent_start() / slice_seconds {
    if not filled.has(slice) { return true }
  }

  false
}

// How wide a range may be in a window that has these counts.
fn PlainCount.most_doubt(self, counts: Map<Text, Int>) -> Int {
  counts.values().sum() / @shared_counters()
}

// `lines` is a screen that lists all the questions, and has room for them.
pub fn PlainCount.expect_shown(self, lines: [Text]) {
  rows = screen_text.rows(lines)
  listed = Set.of(rows.map(row => row.question))
  expect listed.size == rows.size and listed.has_all(@pins)
  for row in rows { @expect_row(row) }

  ceiling = screen_text.unlisted_ceiling(lines)
  recent = @counts_from(@recent_start())
  expect ceiling <= @most_doubt(recent)
  for question, count in recent { expect listed.has(question) or count <= ceiling }
  for row in rows { expect_rank_is_tight(row, rows, ceiling) }

  [in_use, _, limit, _] = lines[0].words().list().last_items(4) else panic("{lines[0]}")
  expect rows.size <= screen_text.number(in_use) <= @limit and screen_text.number(limit) == @limit
  @expect_times(lines[1])
  @expect_skipped(lines)
}

fn PlainCount.expect_row(self, row: ShownRow) {
  (recents, earliers) = (@counts_from(@recent_start()), @counts_from(@earlier_start()))
  (recent, earlier) = (recents.get(row.question) else 0, earliers.get(row.question) else 0)
  expect row.is_pinned == @pins.has(row.question)
  expect row.rank.holds(1 + recents.count((_, other) => other > recent))
  expect_range(row.recent, recent, if row.is_pinned { 0 } else { @most_doubt(recents) })

  if @is_too_early() {
    expect row.trend == "too early" and row.earlier is none
    return
  }

  shown_earlier = row.earlier else panic("{row.question} has no earlier count")
  expect_range(shown_earlier, earlier, if row.is_pinned { 0 } else { @most_doubt(earliers) })
  gain = row.recent.low - shown_earlier.high
  if @has_gap() {
    expect row.trend == "gap"
  } else if gain > 0 {
    expect row.trend == "▲ +{gain.with_commas()}" and recent - earlier >= gain
  } else if row.recent.high <= shown_earlier.low {
    expect row.trend == "not rising" and recent <= earlier
  } else {
    expect row.trend == "unclear"
  }
}

fn expect_range(shown: Ends, truth: Int, most_doubt: Int) {
  expect shown.low >= 0 and shown.holds(truth) and shown.high - shown.low <= most_doubt
}

// A rank allows just the places that the ranges on the screen do.
fn expect_rank_is_tight(row: ShownRow, rows: [ShownRow], ceiling: Int) {
  others = rows.filter(other => other.question != row.question).map(other => other.recent)
  expect row.rank.low == 1 + others.count(other => other.low > row.recent.high)
  expect row.rank.high
    == if ceiling > row.recent.low {
      screen_text.no_worst_rank
    } else {
      1 + others.count(other => other.high > row.recent.low)
    }
}

fn clock(second: Int) -> Text { time.format(Moment.from_seconds(second))[11..19] }

fn PlainCount.expect_times(self, line: Str) {
  if @bursts.is_empty() { return }
  (start, split, end) = (clock(@earlier_start()), clock(@recent_start()), clock(@latest()))
  expect line.starts_with("Recent {split}–{end}, earlier {start}–{split},")
}

fn PlainCount.expect_skipped(self, lines: [Text]) {
  shown = lines.filter_map(line => line.strip_prefix("Lines skipped:")).join("")
  for (count, reason) in [(@too_old, "too old"), (@in_the_future, "in the future")] {
    expect if count == 0 {
      not shown.contains(reason)
    } else {
      shown.contains(" {count.with_commas()} {reason}")
    }
  }
}

// What the screen has to say in place of a rising list that has no rows.
pub fn PlainCount.empty_list_sentence(self) -> Str {
  if @bursts.is_empty() {
    "No views yet. Each line of the file should be like this:"
  } else if @is_too_early() {
    "Too early to tell what's rising."
  } else if @has_gap() {
    "Can't tell what's rising: the earlier window has a gap."
  } else {
    "No question is surely rising."
  }
}

// What the panel has to say about a row, whose own numbers are checked against the true counts.
pub fn panel_for(row: ShownRow) -> List<Text> {
  rank = if row.rank.low == row.rank.high {
    "Rank {row.rank.low}, for certain."
  } else if row.rank.high == screen_text.no_worst_rank {
    "Too close to call: rank {row.rank.low} at best, and a question with no counter may be ahead."
  } else {
    "Too close to call: rank {row.rank.low} at best, {row.rank.high} at worst."
  }

  [row.question, trend_sentence(row), rank]
}

fn trend_sentence(row: ShownRow) -> Text {
  now = row.recent
  before = row.earlier
    else return "No trend yet: the file doesn't go back to the start of the earlier window."
  if row.trend == "gap" {
    "No trend: the file has no views for part of the earlier window."
  } else if now.low > before.high {
    "Rising: at least {now.low.with_commas()} now, at most {before.high.with_commas()} before."
  } else if now.high <= before.low {
    "Not rising: at most {now.high.with_commas()} now, at least {before.low.with_commas()} before."
  } else {
    "Its two ranges overlap. Pin it to settle the trend."
  }
}
