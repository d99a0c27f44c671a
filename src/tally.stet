// Puts a file's lines on a board, keeps count of those that can't go there, and knows how much of
// the file has to be read again to fill the board anew.
import ./board { Board, Settings }
import ./clock_check { ClockCheck }
import ./follower { Line }
import ./page_view

pub data Skipped { unreadable: Size = 0, too_old: Size = 0, in_the_future: Size = 0 }

// The line that moved the board on to a slice, and what had been skipped before it. No earlier line
// is in that slice or a later one.
data Mark { slice: Int, offset: Size, skipped: Skipped }

pub type Tally {
  pub readonly board: Board,
  pub readonly skipped: Skipped = Skipped {},
  // The marks of the board's slices, and the last one from before them. A recount begins there, so
  // that it too finds that the file covers the earlier window.
  marks: Deque<Mark> = Deque(),
  clock_check: ClockCheck = ClockCheck.new(),
}

pub fn Tally.new(settings: Settings, pins: Set<Text> = Set()) -> Tally {
  Tally { board: Board.new(settings, pins) }
}

// `line` is none if it was too long to read.
pub fn Tally.add_line(edit self, line: Line?, now: Moment) {
  some(Line { offset, bytes }) = line else return @skip_unreadable()
  if bytes.trim().is_empty() { return }
  view = page_view.parse(bytes) else return @skip_unreadable()

  if @clock_check.is_ahead(offset, view.time, now) {
    @skipped.in_the_future += 1
  } else if @board.add(view.time, view.question) {
    @mark_if_moved(offset)
  } else {
    @skipped.too_old += 1
  }
}

fn Tally.skip_unreadable(edit self) { @skipped.unreadable += 1 }

fn Tally.mark_if_moved(edit self, offset: Size) {
  if @marks.last() is some(last) and last.slice >= @board.last_slice() { return }
  @marks.push_back(Mark { slice: @board.last_slice(), offset, skipped: @skipped })
  while @marks.size >= 2 and @marks[1].slice < @board.first_slice { _ = @marks.pop_front() }
  @clock_check.forget_before(@marks[0].offset)
}

// Empties the board and changes its pins. Returns the offset from which to add the lines again.
pub fn Tally.rewind(edit self, pins: Set<Text>) -> Size {
  first = copy @marks.first()
  self = Tally { board: Board.new(@board.settings, pins), clock_check: @clock_check }
  mark = first else return 0
  @skipped = mark.skipped
  @marks.push_back(mark)
  mark.offset
}
