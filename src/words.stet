// How counts, ranks, trends and times are written.
import time
import ./board { Coverage }
import ./chart { Row, Trend }
import ./feed { Times }
import ./outbreak { Outbreak, State }
import ./ranks { Rank }
import ./short_count
import ./summary { Range }
import ./tally { Skipped }

// Whether a count is written like 12,000 or like 12k.
pub type Notation = full | short

// A bound is only ever rounded away from the true count, which could otherwise be outside it. One
// bound by itself is never longer for that.
fn lower_bound(count: Int, notation: Notation) -> Text {
  if notation is :short { short_count.rounded_down(count) } else { count.with_commas() }
}

fn upper_bound(count: Int, notation: Notation) -> Text {
  if notation is :short { short_count.rounded_up(count) } else { count.with_commas() }
}

// An exact count that has to be rounded becomes a range, which can be longer than it is in full.
pub fn range(count: Range, notation: Notation) -> Text {
  (asked_for, full) = (bounds(count, notation), bounds(count, :full))
  if asked_for.char_count() < full.char_count() { asked_for } else { full }
}

fn bounds(count: Range, notation: Notation) -> Text {
  (low, high) = (lower_bound(count.low, notation), upper_bound(count.high, notation))
  if low == high { low } else { "{low}–{high}" }
}

pub fn rank(place: Rank) -> Text {
  worst = place.worst else return "{place.best}+"
  if worst == place.best { "{worst}" } else { "{place.best}–{worst}" }
}

pub fn trend(change: Trend, notation: Notation) -> Text {
  match change {
    :rising(gain) => "▲ +{lower_bound(gain, notation)}"
    :not_rising => "not rising"
    :too_close => "unclear"
    :too_early => "too early"
    :gap => "gap"
  }
}

pub fn rank_sentence(place: Rank) -> Text {
  worst = place.worst
    else return "Too close to call: rank {place.best} at best, and a question with no counter may be ahead."
  if worst == place.best { return "Rank {worst}, for certain." }
  "Too close to call: rank {place.best} at best, {worst} at worst."
}

pub fn trend_sentence(row: Row) -> Text {
  (recent, earlier) = (row.recent, row.earlier)
  match row.trend {
    :rising(_) => "Rising: at least {recent.low.with_commas()} now, at most {earlier.high.with_commas()} before."
    :not_rising => "Not rising: at most {recent.high.with_commas()} now, at least {earlier.low.with_commas()} before."
    :too_close => "Its two ranges overlap. Pin it to settle the trend."
    :too_early => "No trend yet: the file doesn't go back to the start of the earlier window."
    :gap => "No trend: the file has no views for part of the earlier window."
  }
}

pub fn unlisted_sentence(ceiling: Int, notation: Notation) -> Text {
  views = if ceiling == 1 { "view" } else { "views" }
  "A question with no counter had at most {upper_bound(ceiling, notation)} recent {views}."
}

// What it means that the rising list is empty.
pub table none_rising(coverage: Coverage) -> Str {
  :too_early => "Too early to tell what's rising."
  :gap       => "Can't tell what's rising: the earlier window has a gap."
  :whole     => "No question is surely rising."
}

fn clock(moment: Moment) -> Text { time.format(moment)[11..19] }

fn dated(moment: Moment) -> Text { "{time.date(moment)} {clock(moment)}" }

// A time of day only says when something was if that's less than a day before.
fn needs_date(moment: Moment, seen_from: Moment) -> Bool {
  not 0 <= seen_from.seconds() - moment.seconds() < 24h.seconds()
}

// With nothing to see it from, a time always has its date.
pub fn when(moment: Moment, seen_from: Moment?) -> Text {
  if seen_from is some(later) and not needs_date(moment, later) {
    clock(moment)
  } else {
    dated(moment)
  }
}

pub table state(of_outbreak: State) -> Str {
  :going_on => "going on"
  :unclear  => "unclear"
  :over(_)  => "over"
}

pub fn state_and_time(of_outbreak: State, seen_from: Moment?) -> Text {
  :over(moment) = of_outbreak else return state(of_outbreak)
  "{state(of_outbreak)} {when(moment, seen_from)}"
}

pub fn gap_sentence(last_gap_check: Moment, seen_from: Moment?) -> Text {
  "A gap in the file may have hidden outbreaks, up to {when(last_gap_check, seen_from)}."
}

pub fn began_sentence(entry: Outbreak) -> Text {
  bar = entry.bar.with_noun("recent view", "recent views")
  "Began {dated(entry.began)} UTC. Its bar is {bar}."
}

pub fn state_sentence(of_outbreak: State) -> Text {
  match of_outbreak {
    :going_on => "Going on: it surely reached its bar at the last check."
    :unclear => "Unclear: the last check couldn't tell whether it reached its bar."
    :over(moment) => "Over {dated(moment)} UTC, when it was surely below its bar."
  }
}

// The heading's lines about the two windows.
pub fn windows(times: Times) -> List<Text> {
  Times { earlier_start: start, recent_start: split, latest_view: end } = times
  if needs_date(start, end) {
    return ["Recent {dated(split)}–{dated(end)},", "earlier {dated(start)}–{dated(split)}, UTC"]
  }

  recent = "Recent {clock(split)}–{clock(end)}"
  ["{recent}, earlier {clock(start)}–{clock(split)}, UTC {time.date(end)}"]
}

pub fn replaced(moment: Moment, now: Moment) -> Text {
  "The file was replaced at {when(moment, now)} UTC, so counting started again."
}

// Rounds down to the largest unit that fits twice.
pub fn age(length: Duration) -> Text {
  for (unit, name) in [(24h, "days"), (1h, "h"), (1m, "min")] {
    if length >= unit * 2 { return "{(length / unit).with_commas()} {name}" }
  }

  "{length.seconds()} s"
}

// Returns none if no line was skipped.
pub fn skipped(lines: Skipped) -> Text? {
  reasons = [
    (lines.unreadable, "not TIME QUESTION"),
    (lines.too_old, "too old"),
    (lines.in_the_future, "in the future"),
  ].filter_map(((count, reason)) => if count > 0 { "{count.with_commas()} {reason}" } else { none })
  if reasons.is_empty() { none } else { "Lines skipped: {reasons.join(", ")}" }
}

expect range(Range { low: 999, high: 1001 }, :full) == "999–1,001"
expect range(Range { low: 7, high: 7 }, :full) == "7"
expect range(Range { low: 900, high: 1100 }, :short) == "900–1.1k"
expect range(Range { low: 22_504, high: 22_505 }, :short) == "22k–23k"
expect range(Range { low: 1_234_567, high: 1_234_567 }, :short) == "1,234,567"
expect range(Range { low: 12_345_678, high: 12_345_678 }, :short) == "12M–13M"
expect trend(:rising(168_870), :short) == "▲ +168k"
expect unlisted_sentence(1, each(Notation.all)).ends_with("at most 1 recent view.")
expect rank(Rank { best: 2, worst: 2 }) == "2" and rank(Rank { best: 2, worst: 4 }) == "2–4"
expect rank(Rank { best: 9, worst: none }) == "9+"
expect age(119s) == "119 s" and age(2m) == "2 min" and age(50h) == "2 days"
expect skipped(Skipped {}) is none

expect skipped(Skipped { too_old: 2, in_the_future: 1 })
  == "Lines skipped: 2 too old, 1 in the future"
