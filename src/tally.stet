// Puts a file's lines on a board, keeps count of those that can't go there, and knows how much of
// the file has to be read again to fill the board anew.
part tally_proof

import ./board { Board, Settings, View, before_all_slices }
import ./clock_check { ClockCheck }
import ./follower { Line }
import ./outbreak_list { OutbreakList }
import ./page_view { PageView }
import ./reading { Entry, Reading, counted_views }

pub data Skipped { unreadable: Size = 0, too_old: Size = 0, in_the_future: Size = 0 }

// The line that moved the board on to a slice, and what had been skipped before it. No earlier line
// is in that slice or a later one.
data Mark { slice: Int, offset: Size, skipped: Skipped, entry: ProofOnly<Position> }

spec data Position { at: Int }

pub type Tally {
  pub readonly board: Board,
  pub readonly skipped: Skipped = Skipped {},
  // A recount leaves these as they are.
  pub readonly outbreaks: OutbreakList = OutbreakList.new(),
  // The marks of the board's slices. A recount begins at the first.
  marks: Deque<Mark> = Deque(),
  clock_check: ClockCheck = ClockCheck.new(),
  // The views of the lines that begin before this offset have been dealt with.
  next_offset: Size = 0,
  pub readonly reading: ProofOnly<Reading> =
    proof_only(Reading { entries: [], start: 0, next: 0, peak: 0, is_in_step: true }),
}
  // These tie the real fields to the reading. What they add up to is claimed by `is_recounting`.
  claim if @reading.is_in_step {
    offsets_agree(@reading, @next_offset, @clock_check.checked_to)
  }
  claim if @reading.is_in_step {
    @board.views == counted_views(@reading.entries[@reading.start..@reading.next])
  }
  claim if @reading.is_in_step {
    @board.start == counted_views(@reading.entries).first()?.time
  }
  claim if @reading.is_in_step { slices_are_right(@reading.entries, @board.settings) }
  claim if @reading.is_in_step { marks_agree(@marks.items(), @reading) }
  claim if @reading.is_in_step {
    answers_are_kept(@reading.entries, first_mark_at(@marks.items()), @clock_check)
  }
  claim if @reading.is_in_step { windows_agree(@board, @marks.items(), @reading) }

pub fn Tally.new(settings: Settings, pins: Set<Text> = Set()) -> Tally {
  claim result.board.settings == settings and result.board.pins == pins
  claim result.reading.entries.is_empty() and result.reading.is_in_step

  Tally { board: Board.new(settings, pins) }
}

// `line` is none if it was too long to read.
pub fn Tally.add_line(edit self, line: Line?, now: Moment) {
  claim @board.settings == old @board.settings and identical(@board.pins, old @board.pins)

  // Every line that parses is in the reading, and no other is.
  claim if line is some(read) and page_view.parse(read.bytes) is some(view) {
    @reading == (old @reading).after(entry_for(read.offset, view, now, @board.settings))
  } else {
    @reading == old @reading
  }

  // A line makes a check just if it's the first reading of a view that moves the windows on. The
  // board then has all the views before it, however many recounts there have been.
  claim if @reading.is_in_step {
    if @board.settings.outbreak_gain is not none and moves_on(old @reading, @reading, old @board) {
      @outbreaks.follows(old @outbreaks, old @board) and (old @reading).is_on(old @board)
    } else {
      identical(@outbreaks, old @outbreaks)
    }
  }

  some(Line { offset, bytes }) = line else return @skip_unreadable()
  if page_view.parse(bytes) is some(view) {
    @add_view(offset, view, now)
  } else if not bytes.trim().is_empty() {
    @skip_unreadable()
  }
}

// A view counts unless it's more than a minute ahead of the clock when it's first read.
pub spec fn entry_for(offset: Int, view: PageView, now: Moment, settings: Settings) -> Entry {
  Entry {
    offset,
    view: View { time: view.time, slice: settings.slice_at(view.time), question: view.question },
    is_counted: view.time.micros() - now.micros() <= 60_000_000,
  }
}

// Whether the reading has gained a counted view that's after the board's windows, and isn't its
// first.
spec fn moves_on(before: Reading, after: Reading, board: Board) -> Bool {
  after.entries.get(before.entries.size) is some(entry)
    and entry.is_counted
    and not board.views.is_empty()
    and entry.view.slice >= board.first_slice + board.slices.size
}

fn Tally.skip_unreadable(edit self) { @skipped.unreadable += 1 }

fn Tally.add_view(edit self, offset: Size, view: PageView, now: Moment) {
  claim @board.settings == old @board.settings and identical(@board.pins, old @board.pins)
  claim @reading == (old @reading).after(entry_for(offset, view, now, @board.settings))
  claim if @reading.is_in_step {
    if @board.settings.outbreak_gain is not none and moves_on(old @reading, @reading, old @board) {
      @outbreaks.follows(old @outbreaks, old @board) and (old @reading).is_on(old @board)
    } else {
      identical(@outbreaks, old @outbreaks)
    }
  }

  proof recount_is_whole(self)
  is_first_reading = offset >= @clock_check.checked_to
  is_ahead = @clock_check.is_ahead(offset, view.time, now)

  // A view that's read again has had its check.
  if @board.settings.outbreak_gain is some(min_gain)
      and is_first_reading
      and not is_ahead
      and @board.is_moved_by(view.time) {
    @outbreaks.check(@board, min_gain)
  }

  if is_ahead {
    @skipped.in_the_future += 1
  } else if not @board.add(view.time, view.question) {
    @skipped.too_old += 1
  } else if not (@marks.last() is some(last) and last.slice >= @board.last_slice()) {
    @marks.push_back(Mark {
      slice: @board.last_slice(),
      offset,
      skipped: @skipped,
      entry: proof_only(Position { at: @reading.next }),
    })

    spec count = @marks.size
    drop_old_marks(edit @marks, @board.first_slice)
    prove if @reading.is_in_step and @marks.size < count {
      are_before(@reading.entries, @marks[0].entry.at, @board.first_slice)
    }

    @clock_check.forget_before(@marks[0].offset)
  }

  @next_offset = offset + 1
  @reading = proof_only(@reading.after(entry_for(offset, view, now, @board.settings)))
}

fn drop_old_marks(edit marks: Deque<Mark>, first_slice: Int) {
  claim marks.size <= (old marks).size
    and identical(marks.items(), (old marks).items()[(old marks).size - marks.size..])
  claim marks.size == (old marks).size
    or (old marks)[(old marks).size - marks.size - 1].slice < first_slice

  while marks.first() is some(mark) and mark.slice < first_slice { _ = marks.pop_front() }
}

// Whether some of the views that a rewind took off the board have yet to be added again.
pub fn Tally.is_recounting(self) -> Bool {
  claim if @reading.is_in_step { result == (@reading.next < @reading.entries.size) }

  // However many recounts there have been, the board is then as if there had been none.
  claim if @reading.is_in_step and not result { @reading.is_on(@board) } by {
    recount_is_whole(self)
  }

  @next_offset < @clock_check.checked_to
}

// No line before this offset will be needed again.
pub fn Tally.recount_start(self) -> Size { @marks.first()?.offset else 0 }

// Empties the board and changes its pins. Returns the offset from which to add the lines again.
pub fn Tally.rewind(edit self, pins: Set<Text>) -> Size {
  claim @board.settings == old @board.settings and @board.pins == pins
  claim @reading.entries == old @reading.entries and @reading.is_in_step == old @reading.is_in_step
  claim identical(@outbreaks, old @outbreaks)

  // The views that are due again are just those from that offset on.
  claim if @reading.is_in_step {
    every at, entry in @reading.entries { (at >= @reading.next) == (entry.offset >= result) }
  }

  @next_offset = @recount_start()
  first = copy @marks.first()
  spec start = first_mark_at(@marks.items())
  @board = Board.new(@board.settings, pins, @board.start)
  @marks.clear()
  if first is some(mark) { @marks.push_back(mark) }
  @skipped = first?.skipped else Skipped {}
  @reading = proof_only(Reading { ..@reading, start, next: start })
  @next_offset
}
