// A model of the outbreaks for tests, which keeps every view. It's written from the rules' words,
// and uses nothing of the program's. Its counts are exact, so it's for a board with counters to
// spare.
import time

const slice_seconds = 10

data Entry {
  question: Text,
  began: Int,
  before: Int,
  bar: Int,
  peak: Int,
  state: Text,
  is_new: Bool,
}

fn Entry.is_over(self) -> Bool { @state.starts_with("over") }

pub type PlainOutbreaks {
  slices_per_window: Size,
  min_gain: Int,
  first_second: Int? = none,
  last_slice: Int = 0,
  views: Map<Int, Map<Text, Int>> = Map(),
  entries: List<Entry> = [],
  checks_in_gaps: List<Int> = [],
  pub readonly pushed_out: Int = 0,
  pub readonly pushed_out_open: Int = 0,
  pub readonly not_recorded: Int = 0,
}

pub fn PlainOutbreaks.new(slices_per_window: Size, min_gain: Int) -> PlainOutbreaks {
  PlainOutbreaks { slices_per_window, min_gain }
}

pub fn PlainOutbreaks.add(edit self, second: Int, question: Str, views: Int) {
  slice = second / slice_seconds
  if slice > @last_slice {
    if @first_second is some(first) { @check(first) }
    @last_slice = slice
  }

  if @first_second is none { @first_second = second }
  @views.get_or_insert(slice, Map()).get_or_insert(question, 0) += views
}

// These two are about the window that begins at the slice `start`.
fn PlainOutbreaks.counts(self, start: Int) -> Map<Text, Int> {
  var counts = Map<Text, Int>()
  for slice in start..start + @slices_per_window {
    in_slice = @views.get(slice) else continue
    for question, views in in_slice { counts.get_or_insert(question, 0) += views }
  }

  counts
}

fn PlainOutbreaks.is_full(self, start: Int) -> Bool {
  @views.count((slice, _) => start <= slice < start + @slices_per_window) == @slices_per_window
}

fn PlainOutbreaks.check(edit self, first_second: Int) {
  now = (@last_slice + 1) * slice_seconds
  recent_start = @last_slice + 1 - @slices_per_window
  earlier_start = recent_start - @slices_per_window
  (recents, earliers) = (@counts(recent_start), @counts(earlier_start))
  is_recent_full = @is_full(recent_start)
  young = @entries.filter(entry => not entry.is_over() and not @is_old(entry, now))
  held_back = Set.of(young.map(entry => entry.question))
  for edit entry in @entries {
    if entry.is_over() { continue }
    recent = recents.get(entry.question) else 0
    entry.peak = max(entry.peak, recent)
    entry.state = "unclear"
    if recent >= entry.bar { entry.state = "going on" }
    if recent < entry.bar and is_recent_full { entry.state = "over {clock(now)}" }
  }

  if first_second > earlier_start * slice_seconds { return }
  if not @is_full(earlier_start) { return @checks_in_gaps.push(now) }
  by_gain =
    recents.map((question, recent) => ((earliers.get(question) else 0) - recent, copy question))
  for (loss, question) in by_gain.sorted() {
    before = earliers.get(question) else 0
    (peak, bar) = (before - loss, max(2 * before, before + @min_gain))
    if peak >= bar and not held_back.has(question) {
      @record(Entry { question, began: now, before, bar, peak, state: "going on", is_new: true })
    }
  }
}

fn PlainOutbreaks.in_order(self) -> List<Entry> {
  @entries.sorted_by(entry => (entry.is_over(), -entry.began, entry.question[..]))
}

fn PlainOutbreaks.record(edit self, take entry: Entry) {
  @entries = @in_order()
  if @entries.size < 100 { return @entries.push(entry) }

  may_go = @entries.filter(other => other.is_over() or @is_old(other, now: entry.began))
  first_began = may_go.map(other => other.began).min()
  goes = may_go.last_where(other => other.began == first_began) else {
    @not_recorded += 1
    return
  }

  @pushed_out += 1
  if not goes.is_over() { @pushed_out_open += 1 }
  @entries.retain(other => other != goes)
  @entries.push(entry)
}

fn PlainOutbreaks.is_old(self, entry: Entry, now: Int) -> Bool {
  now >= entry.began + 2 * @slices_per_window * slice_seconds
}

pub fn PlainOutbreaks.has_question_open_twice(self) -> Bool {
  open = @entries.filter(entry => not entry.is_over()).map(entry => entry.question)
  Set.of(open).size < open.size
}

fn clock(second: Int) -> Text { time.format(Moment.from_seconds(second))[11..19] }

pub fn PlainOutbreaks.line(self) -> Text {
  (open, new) =
    (@entries.count(entry => not entry.is_over()), @entries.count(entry => entry.is_new))
  ending = if @pushed_out + @not_recorded > 0 { ", some left out" } else { "" }
  "Outbreaks: {open} open, {new} new{ending}"
}

pub fn PlainOutbreaks.gap_line(self) -> Text? {
  "A gap in the file may have hidden outbreaks, up to {clock(try @checks_in_gaps.max())}."
}

// Returns the rows without their pins. After this, none is new.
pub fn PlainOutbreaks.look(edit self) -> List<Text> {
  for edit entry in @entries { entry.is_new = false }
  @in_order().map(entry => {
    counts = "{entry.before.with_commas()} {entry.peak.with_commas()}"
    "{entry.question} {clock(entry.began)} {counts} {entry.state}"
  })
}
