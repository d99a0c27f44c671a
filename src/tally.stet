// Puts a file's lines on a board, keeps count of those that can't go there, and knows how much of
// the file has to be read again to fill the board anew.
part tally_proof

import ./board { Board, Settings, View, before_all_slices }
import ./clock_check { ClockCheck }
import ./follower { Line }
import ./outbreak_list { OutbreakList }
import ./page_view { PageView }
import ./reading { Entry, Reading, counted_views }

pub data Skipped { unreadable: Size = 0, too_old: Size = 0, in_the_future: Size = 0 }

// The line that moved the board on to a slice, and what had been skipped before it. No earlier line
// is in that slice or a later one.
data Mark { slice: Int, offset: Size, skipped: Skipped, entry: ProofOnly<Position> }

spec data Position { at: Int }

pub type Tally {
  pub readonly board: Board,
  pub readonly skipped: Skipped = Skipped {},
  // A recount leaves these as they are.
  pub readonly outbreaks: OutbreakList = OutbreakList.new(),
  // The marks of the board's slices. A recount begins at the first.
  marks: Deque<Mark> = Deque(),
  clock_check: ClockCheck = ClockCheck.new(),
  // The views of the lines that begin before this offset have been dealt with.
  next_offset: Size = 0,
  pub readonly reading: ProofOnly<Reading> =
    proof_only(Reading { entries: [], start: 0, next: 0, peak: 0, is_in_step: true }),
}
  // These tie the real fields to the reading. What they add up to is claimed by `is_recounting`.
  claim if @reading.is_in_step {
    offsets_agree(@reading, @next_offset, @clock_check.checked_to)
  }
  claim if @reading.is_in_step {
    @board.views == counted_views(@reading.entries[@reading.start..@reading.next])
  }
  claim if @reading.is_in_step {
    @board.start == counted_views(@reading.entries).first()?.time
  }
  claim if @reading.is_in_step { slices_are_right(@reading.entries, @board.settings) }
  claim if @reading.is_in_step { marks_agree(@marks.items(), @reading) }
  claim if @reading.is_in_step {
    answers_are_kept(@reading.entries, first_mark_at(@marks.items()), @clock_check)
  }
  claim if @reading.is_in_step { windows_agree(@board, @marks.items(), @reading) }

pub fn Tally.new(settings: Settings, pins: Set<Text> = Set()) -> Tally {
  claim result.board.settings == settings and result.board.pins == pins
  claim result.reading.entries.is_empty() and result.reading.is_in_step

  Tally { board: Board.new(settings, pins) }
}

// `line` is none if it was too long to read. Returns true if it made a check for outbreaks, which
// takes far longer than counting a view.
pub fn Tally.add_line(edit self, line: Line?, now: Moment) -> Bool {
  claim @board.settings == old @board.settings and identical(@board.pins, old @board.pins)
  claim result == (@outbreaks.check_count > old @outbreaks.check_count)

  // Every line that parses is in the reading, and no other is.
  claim if line is some(read) and page_view.parse(read.bytes) is some(view) {
    @reading == (old @reading).after(entry_for(read.offset, view, now, @board.settings))
  } else {
    @reading == old @reading
  }

  // A line makes a check just if it's the first reading of a view that moves the windows on. The
  // board then has all the views before it, however many recounts there have been.
  claim if @reading.is_in_step {
    if @board.settings.outbreak_gain is not none and moves_on(old @reading, @reading, old @board) {
      @outbreaks.follows(old @outbreaks, old @board) and (old @reading).is_on(old @board)
    } else {
      identical(@outbreaks, old @outbreaks)
    }
  }

  if line is some(Line { offset, bytes }) and page_view.parse(bytes) is some(view) {
    has_checked = @check_before(offset, view.time, now)
    @add_view(offset, view, now)
    return has_checked
  }

  is_blank = line is some(Line { bytes, .. }) and bytes.trim().is_empty()
  if not is_blank { @skipped.unreadable += 1 }
  false
}

// A view counts unless it's more than a minute ahead of the clock when it's first read.
pub spec fn entry_for(offset: Int, view: PageView, now: Moment, settings: Settings) -> Entry {
  Entry {
    offset,
    view: View { time: view.time, slice: settings.slice_at(view.time), question: view.question },
    is_counted: view.time.micros() - now.micros() <= 60_000_000,
  }
}

// Whether the reading has gained a counted view that's after the board's windows, and isn't its
// first.
spec fn moves_on(before: Reading, after: Reading, board: Board) -> Bool {
  after.entries.get(before.entries.size) is some(entry)
    and entry.is_counted
    and not board.views.is_empty()
    and entry.view.slice >= board.first_slice + board.slices.size
}

// Makes a check if this view is about to move the windows on, and returns whether it did. A view
// that's read again has had its check.
fn Tally.check_before(edit self, offset: Size, time: Moment, now: Moment) -> Bool {
  min_gain = @board.settings.outbreak_gain else return false
  is_due = @is_first_reading(offset)
    and @board.is_moved_by(time)
    and not clock_check.is_too_far_ahead(time, now)
  if not is_due { return false }

  proof recount_is_whole(self)
  @outbreaks.check(@board, min_gain)
  true
}

// Every view goes to the clock check, in the file's order, and a rewind doesn't reset that. So
// `checked_to` is also the furthest that the views have ever been read.
fn Tally.is_first_reading(self, offset: Size) -> Bool { offset >= @clock_check.checked_to }

// Puts a view on the board, or counts it as skipped.
fn Tally.add_view(edit self, offset: Size, view: PageView, now: Moment) {
  claim @board.settings == old @board.settings and identical(@board.pins, old @board.pins)
  claim @reading == (old @reading).after(entry_for(offset, view, now, @board.settings))
  claim identical(@outbreaks, old @outbreaks)

  if @clock_check.is_ahead(offset, view.time, now) {
    @skipped.in_the_future += 1
  } else if not @board.add(view.time, view.question) {
    @skipped.too_old += 1
  } else if needs_mark(@marks, @board) {
    spec count = @marks.size
    add_mark(edit @marks, @board, offset, @skipped, proof_only(Position { at: @reading.next }))
    prove if @reading.is_in_step and @marks.size <= count {
      are_before(@reading.entries, @marks[0].entry.at, @board.first_slice)
    }

    @clock_check.forget_before(@marks[0].offset)
  }

  @next_offset = offset + 1
  @reading = proof_only(@reading.after(entry_for(offset, view, now, @board.settings)))
}

// Whether the board has moved on to a slice that has no mark yet.
fn needs_mark(marks: Deque<Mark>, board: Board) -> Bool {
  last = marks.last() else return true
  last.slice < board.last_slice()
}

// Marks the board's last slice, and drops the marks of those that have left its windows.
fn add_mark(
  edit marks: Deque<Mark>,
  board: Board,
  offset: Size,
  skipped: Skipped,
  entry: ProofOnly<Position>,
) {
  marks.push_back(Mark { slice: board.last_slice(), offset, skipped, entry })
  drop_old_marks(edit marks, board.first_slice)
}

fn drop_old_marks(edit marks: Deque<Mark>, first_slice: Int) {
  claim marks.size <= (old marks).size
    and identical(marks.items(), (old marks).items()[(old marks).size - marks.size..])
  claim marks.size == (old marks).size
    or (old marks)[(old marks).size - marks.size - 1].slice < first_slice

  while marks.first() is some(mark) and mark.slice < first_slice { _ = marks.pop_front() }
}

// Whether some of the views that a rewind took off the board have yet to be added again.
pub fn Tally.is_recounting(self) -> Bool {
  claim if @reading.is_in_step { result == (@reading.next < @reading.entries.size) }

  // However many recounts there have been, the board is then as if there had been none.
  claim if @reading.is_in_step and not result { @reading.is_on(@board) } by {
    recount_is_whole(self)
  }

  @next_offset < @clock_check.checked_to
}

// No line before this offset will be needed again.
pub fn Tally.recount_start(self) -> Size { @marks.first()?.offset else 0 }

// Empties the board and changes its pins. Returns the offset from which to add the lines again.
pub fn Tally.rewind(edit self, pins: Set<Text>) -> Size {
  claim @board.settings == old @board.settings and @board.pins == pins
  claim @reading.entries == old @reading.entries and @reading.is_in_step == old @reading.is_in_step
  claim identical(@outbreaks, old @outbreaks)

  // The views that are due again are just those from that offset on.
  claim if @reading.is_in_step {
    every at, entry in @reading.entries { (at >= @reading.next) == (entry.offset >= result) }
  }

  @next_offset = @recount_start()
  first = copy @marks.first()
  spec start = first_mark_at(@marks.items())
  @board = Board.new(@board.settings, pins, @board.start)
  @marks.clear()
  if first is some(mark) { @marks.push_back(mark) }
  @skipped = first?.skipped else Skipped {}
  @reading = proof_only(Reading { ..@reading, start, next: start })
  @next_offset
}
