// Puts a file's lines on a board, and keeps count of those that can't go there.
import ./board { Board, Settings }
import ./page_view

// The board moves on to the time of the latest view, so one that's dated years ahead would empty it
// and make all the others too old. This allows for clocks that differ a little.
const max_clock_lead = 1m

pub data Skipped { unreadable: Size = 0, too_old: Size = 0, in_the_future: Size = 0 }

pub type Tally { pub readonly board: Board, pub readonly skipped: Skipped = Skipped {} }

pub fn Tally.new(settings: Settings) -> Tally { Tally { board: Board.new(settings) } }

// `line` is none if it was too long to read.
pub fn Tally.add_line(edit self, line: [u8]?, now: Moment) {
  if line is some(bytes) and bytes.trim().is_empty() { return }
  view = page_view.parse(line else []) else {
    @skipped.unreadable += 1
    return
  }

  if view.time > now + max_clock_lead {
    @skipped.in_the_future += 1
  } else if not @board.add(view.time, view.question) {
    @skipped.too_old += 1
  }
}
