// The counters for the latest slices of time: a recent window, and the earlier one before it.
//
// Time comes from the views. The slice of the latest view is the last one of the recent window.
import ./merged { Merged }
import ./summary
import ./time_slice { TimeSlice }

pub type SliceLength = Duration
  where it >= 1s and it.micros() % 1_000_000 == 0,
    "must be a whole number of seconds, and at least 1s"

pub type WindowSize = Int where it >= 1

// The views that a question has to gain to break out.
pub type MinGain = Int where it >= 1

pub data Settings {
  max_counters: Size,
  slice_length: SliceLength,
  slices_per_window: WindowSize,
  // If it's none, no outbreaks are looked for.
  outbreak_gain: MinGain? = none,
} where slices_per_window <= max_counters / 2

pub fn Settings.slice_count(self) -> Size { 2 * @slices_per_window }

// Each slice gets an equal share of the limit.
pub fn Settings.counters_per_slice(self) -> Size {
  claim result >= 1 and result * 2 * @slices_per_window <= @max_counters
  claim result == @max_counters / (2 * @slices_per_window)

  @max_counters / @slice_count()
}

// A pin takes a counter in every slice, and one has to be left for all the other questions.
pub fn Settings.max_pins(self) -> Size { @counters_per_slice() - 1 }

// Slices are numbered from the start of 1970.
pub fn Settings.slice_at(self, time: Moment) -> Int {
  claim result * @slice_length.micros() <= time.micros() < (result + 1) * @slice_length.micros()

  time.micros().floor_div(@slice_length.micros())
}

pub type Window = earlier | recent

// How much of the earlier window the views cover. Unless it's `whole`, a question could have had
// any number of views that the file doesn't show.
pub type Coverage =
  // The first view came after the window began.
  | too_early
  // One of its slices has no view of any question.
  | gap
  | whole

pub spec data View { time: Moment, slice: Int, question: Text }

// An empty board stands before any time that a view can have.
pub const before_all_slices = -(1 << 60)

pub type Board {
  pub readonly settings: Settings,
  // The questions that are counted exactly. They can't change, since their past would be unknown.
  pub readonly pins: Set<Text>,
  // The oldest comes first, and its number is `first_slice`.
  pub readonly slices: Deque<TimeSlice>,
  pub readonly first_slice: Int = before_all_slices,
  // The time of the file's first view. After a recount, that view may not be among this board's.
  pub readonly start: Moment? = none,
  pub readonly latest: Moment? = none,
  // Every view that was added. It exists only in proofs, where it defines the true counts.
  pub readonly views: ProofOnly<List<View>> = proof_only([]),
}
  claim @slices.size == @settings.slice_count()
  claim @pins.size <= @settings.max_pins()
  claim every slice in @slices.items() { slice.is_for(@settings.counters_per_slice(), @pins) }
  claim every view in @views { @latest is some(latest) and view.time <= latest }
  claim if @latest is some(latest) {
    any view in @views { view.time == latest }
  }
  claim every view in @views { view.slice < @first_slice + @slices.size }
  claim every at in 0..@slices.size {
    every question: Text {
      @slices[at].views.count_of(question)
        == count_in(@views, question, @first_slice + at, @first_slice + at + 1)
    }
  }
  claim every at in 0..@slices.size {
    @slices[at].views.size == total_in(@views, @first_slice + at, @first_slice + at + 1)
  }

// The true number of views of a question in the slices `from..to`.
pub spec fn count_in(views: [View], question: Str, from: Int, to: Int) -> Int {
  views.count(view => view.question == question and from <= view.slice < to)
}

// The same, for all questions together.
pub spec fn total_in(views: [View], from: Int, to: Int) -> Int {
  views.count(view => from <= view.slice < to)
}

pub spec fn Board.first_slice_of(self, window: Window) -> Int {
  match window {
    :earlier => @first_slice
    :recent => @first_slice + @settings.slices_per_window
  }
}

pub spec fn Board.true_count(self, question: Str, window: Window) -> Int {
  from = @first_slice_of(window)
  count_in(@views, question, from, from + @settings.slices_per_window)
}

// The counters that each slice has for the questions that aren't pinned.
pub spec fn Board.shared_counters(self) -> Int {
  claim result >= 1

  @settings.max_counters / (2 * @settings.slices_per_window) - @pins.size
}

// The widest that a range may be: the window's views, divided by a slice's shared counters.
pub spec fn Board.most_doubt(self, window: Window) -> Int {
  from = @first_slice_of(window)
  total_in(@views, from, from + @settings.slices_per_window) / @shared_counters()
}

// Whether the first view was no later than the start of the earlier window.
pub spec fn Board.has_history(self) -> Bool {
  @start is some(start) and start.micros() <= @first_slice * @settings.slice_length.micros()
}

pub spec fn Board.has_gap(self) -> Bool {
  any slice in @first_slice_of(:earlier)..@first_slice_of(:recent) {
    total_in(@views, slice, slice + 1) == 0
  }
}

pub spec fn Board.has_recent_gap(self) -> Bool {
  any slice in @first_slice_of(:recent)..@first_slice + @slices.size {
    total_in(@views, slice, slice + 1) == 0
  }
}

pub spec fn Board.can_judge_trends(self) -> Bool { @has_history() and not @has_gap() }

pub fn Board.new(settings: Settings, pins: Set<Text> = Set(), start: Moment? = none) -> Board {
  require pins.size <= settings.max_pins()
  claim result.settings == settings and result.pins == pins and result.views.is_empty()
  claim result.first_slice == before_all_slices and result.start == start

  empty = TimeSlice.new(settings.counters_per_slice(), pins)
  Board { settings, pins, start, slices: Deque.of(List.filled(settings.slice_count(), empty)) }
}

pub fn Board.last_slice(self) -> Int { @first_slice + @slices.size - 1 }

// Whether a view would move the windows on. The first one only puts them in place.
pub fn Board.is_moved_by(self, time: Moment) -> Bool {
  @latest is not none and @settings.slice_at(time) > @last_slice()
}

// Returns false if the view is too old for either window.
pub fn Board.add(edit self, time: Moment, question: Str) -> Bool {
  claim @views == old @views + [View { time, slice: @settings.slice_at(time), question }]
  claim @last_slice() == max((old self).last_slice(), @settings.slice_at(time))
  claim result == (@settings.slice_at(time) >= @first_slice)
  claim @start == ((old @start) else time)
  claim @settings == old @settings and identical(@pins, old @pins)

  slice = @settings.slice_at(time)
  if slice > @last_slice() { @advance(slice - @last_slice()) }

  is_in_time = slice >= @first_slice
  if is_in_time { @slices[slice - @first_slice].add(question) }
  if @start is none { @start = time }
  @latest = max(time, @latest else time)
  @views = proof_only(@views + [View { time, slice, question }])
  is_in_time
}

// Drops the oldest slices, and adds as many empty ones.
fn Board.advance(edit self, steps: Int) {
  require steps >= 1
  claim identical(self, Board {
    ..old self,
    slices: @slices,
    first_slice: old @first_slice + steps,
  })

  empty = TimeSlice.new(@settings.counters_per_slice(), @pins)
  shift(edit @slices, min(steps, @slices.size), empty)
  @first_slice += steps
}

// This takes time for each step, and none for the slices that stay.
fn shift(edit slices: Deque<TimeSlice>, steps: Size, empty: TimeSlice) {
  require steps <= slices.size
  claim is_shifted(slices.items(), (old slices).items(), steps, empty)

  for done in 0..steps {
    invariant is_shifted(slices.items(), (old slices).items(), done, empty)

    _ = slices.pop_front()
    slices.push_back(empty)
  }
}

spec fn is_shifted(after: [TimeSlice], before: [TimeSlice], steps: Int, empty: TimeSlice) -> Bool {
  after.size == before.size
    and every at, slice in after { identical(slice, before.get(at + steps) else empty) }
}

// The positions of a window's slices.
pub fn Board.positions(self, window: Window) -> (Size, Size) {
  match window {
    :earlier => (0, @settings.slices_per_window)
    :recent => (@settings.slices_per_window, @slices.size)
  }
}

// Adds up what the window's slices know.
pub fn Board.merge(self, window: Window) -> Merged {
  claim every question: Text { result.brackets(question, @true_count(question, window)) }
  claim 0 <= result.ceiling <= @most_doubt(window)
  claim every pin in @pins { result.has(pin) and result.low(pin) == result.high(pin) }

  (start, end) = @positions(window)
  spec from = @first_slice + start
  var total = Merged.new()
  for at in start..end {
    invariant total.ceiling == @slices.items()[start..at].sum(slice => slice.others.ceiling)
    invariant every question: Text {
      total.brackets(question, count_in(@views, question, from, @first_slice + at))
    }

    invariant every pin in @pins {
      (at == start or total.has(pin)) and total.low(pin) == total.high(pin)
    }

    prove every question: Text {
      count_in(@views, question, from, @first_slice + at + 1)
        == count_in(@views, question, from, @first_slice + at)
          + @slices[at].views.count_of(question)
    } by {
      counts_add_up(@views, question, from, @first_slice + at, @first_slice + at + 1)
    }

    total.add(@slices[at])
  }

  proof ceilings_are_low(self, window)
  total
}

// An empty board's windows begin at the earliest Moment that there is.
pub fn Board.window_start(self, window: Window) -> Moment {
  Moment.epoch() + @settings.slice_length * (@first_slice + @positions(window).0)
}

// The end of the recent window's last slice.
pub fn Board.end(self) -> Moment {
  Moment.epoch() + @settings.slice_length * (@last_slice() + 1)
}

pub fn Board.coverage(self) -> Coverage {
  claim (result is :too_early) == not @has_history()
  claim (result is :whole) == @can_judge_trends()

  start = @start else return :too_early
  if start.micros().ceil_div(@settings.slice_length.micros()) > @first_slice { return :too_early }
  if @has_empty_slice(:earlier) { :gap } else { :whole }
}

// Whether a slice of the window has no view of any question.
pub fn Board.has_empty_slice(self, window: Window) -> Bool {
  claim result == match window {
    :earlier => @has_gap()
    :recent => @has_recent_gap()
  }

  (start, end) = @positions(window)
  for at in start..end {
    if @slices[at].is_empty { return true }
  }

  false
}

pub fn Board.counters_in_use(self) -> Int {
  claim result == @slices.items().sum(slice => slice.pinned.size + slice.others.counters.size)
  claim result <= @settings.max_counters

  @slices.map(slice => slice.counters_in_use()).sum()
}

proof fn counts_add_up(views: [View], question: Str, from: Int, middle: Int, to: Int) {
  require from <= middle <= to
  claim count_in(views, question, from, middle) + count_in(views, question, middle, to)
    == count_in(views, question, from, to)
}

proof fn ceilings_are_low(board: Board, window: Window) {
  spec start = board.first_slice_of(window) - board.first_slice
  spec end = start + board.settings.slices_per_window
  claim 0
    <= board.slices.items()[start..end].sum(slice => slice.others.ceiling)
    <= board.most_doubt(window)

  ceilings_add_up(board, start, end)
}

proof fn ceilings_add_up(board: Board, start: Int, end: Int) {
  require 0 <= start <= end <= board.slices.size
  claim board.slices.items()[start..end].sum(slice => slice.others.ceiling)
      * board.shared_counters()
    <= total_in(board.views, board.first_slice + start, board.first_slice + end)
  decreases end

  if start < end {
    ceilings_add_up(board, start, end - 1)
    summary.doubt_is_small(board.slices[end - 1].others)
    totals_add_up(
      board.views,
      board.first_slice + start,
      board.first_slice + end - 1,
      board.first_slice + end,
    )
  }
}

proof fn totals_add_up(views: [View], from: Int, middle: Int, to: Int) {
  require from <= middle <= to
  claim total_in(views, from, middle) + total_in(views, middle, to) == total_in(views, from, to)
}
