// A record of every view in the file, as it was when its line was first read. It exists only in
// proofs, where it says what a recount has to put back.
import ./board { Board, View, Window, count_in, total_in }

// A view that was ahead of the clock isn't counted.
pub spec data Entry { offset: Int, view: View, is_counted: Bool }

pub spec data Reading {
  entries: List<Entry>,
  // The board has been given the entries in `start..next`. A recount moves both back.
  start: Int,
  next: Int,
  // The position of a counted entry whose slice is the latest, if any is counted.
  peak: Int,
  // Whether the lines have come in the file's order, and each recount has had the same ones again.
  // If they haven't, the file has changed, and nothing is claimed.
  is_in_step: Bool,
}

pub spec fn counted_views(entries: [Entry]) -> [View] {
  entries.filter(entry => entry.is_counted).map(entry => entry.view)
}

// Whether this view comes next: the one that's due again, or else one further on in the file.
pub spec fn Reading.expects(self, offset: Int, view: View) -> Bool {
  match @entries.get(@next) {
    some(entry) => entry.offset == offset and entry.view == view
    none => @entries.is_empty() or @entries[@entries.size - 1].offset < offset
  }
}

// A view that's read again leaves its entry as it was.
pub spec fn Reading.after(self, entry: Entry) -> Reading {
  is_new = @next >= @entries.size
  is_latest = not (@entries.get(@peak) is some(peak)
    and peak.is_counted
    and peak.view.slice >= entry.view.slice)
  Reading {
    entries: if is_new { @entries + [entry] } else { @entries },
    start: @start,
    next: @next + 1,
    peak: if is_new and entry.is_counted and is_latest { @next } else { @peak },
    is_in_step: @is_in_step and @expects(entry.offset, entry.view),
  }
}

// Whether a board has the windows, the true counts and the gaps that all the counted views would
// give it.
pub spec fn Reading.is_on(self, board: Board) -> Bool {
  views = counted_views(@entries)
  (every question: Text {
    every window: Window {
      board.true_count(question, window) == count_in(
        views,
        question,
        board.first_slice_of(window),
        board.first_slice_of(window) + board.settings.slices_per_window,
      )
    }
  })
    and (every slice in board.first_slice..board.first_slice + board.slices.size {
      total_in(board.views, slice, slice + 1) == total_in(views, slice, slice + 1)
    })
    and (every view in views { view.slice < board.first_slice + board.slices.size })
    and (views.is_empty()
      or any view in views { view.slice == board.first_slice + board.slices.size - 1 })
    and board.has_history()
      == (views.first() is some(first)
        and first.time.micros() <= board.first_slice * board.settings.slice_length.micros())
}
