// Why a recount puts the same views back: what a Tally keeps true from one line to the next.
part of tally

// The entries are in the file's order, and the real offsets agree with the reading's position.
spec fn offsets_agree(reading: Reading, next_offset: Int, checked_to: Int) -> Bool {
  entries = reading.entries
  0 <= reading.start <= reading.next <= entries.size
    and (every j in 0..entries.size {
      every i in 0..j { entries[i].offset < entries[j].offset }
    })
    and (every at, entry in entries {
      0 <= entry.offset < checked_to and (at < reading.next) == (entry.offset < next_offset)
    })
    and 0 <= next_offset <= checked_to
    and checked_to == if entries.is_empty() { 0 } else { entries[entries.size - 1].offset + 1 }
}

// The entries that a recount could reach would be counted or skipped just as they were.
spec fn answers_are_kept(entries: [Entry], from: Int, check: ClockCheck) -> Bool {
  every at, entry in entries {
    at < from or check.recalls_ahead(entry.offset, entry.view.time) == not entry.is_counted
  }
}

spec fn slices_are_right(entries: [Entry], settings: Settings) -> Bool {
  every entry in entries {
    entry.view.slice * settings.slice_length.micros()
      <= entry.view.time.micros()
      < (entry.view.slice + 1) * settings.slice_length.micros()
  }
}

// Every counted entry before `end` is in a slice before `limit`.
spec fn are_before(entries: [Entry], end: Int, limit: Int) -> Bool {
  every at, entry in entries {
    at >= end or not entry.is_counted or entry.view.slice < limit
  }
}

spec fn none_counted(entries: [Entry], end: Int) -> Bool {
  every at, entry in entries { at >= end or not entry.is_counted }
}

spec fn is_mark_of(mark: Mark, entries: [Entry]) -> Bool {
  entries.get(mark.entry.at) is some(entry)
    and entry.is_counted
    and entry.offset == mark.offset
    and entry.view.slice == mark.slice
    and are_before(entries, mark.entry.at, mark.slice)
}

spec fn marks_agree(marks: [Mark], reading: Reading) -> Bool {
  (every mark in marks {
    is_mark_of(mark, reading.entries) and reading.start <= mark.entry.at <= reading.next
  })
    and (every j in 0..marks.size {
      every i in 0..j { marks[i].entry.at < marks[j].entry.at }
    })
    and every j in 1..marks.size {
      are_before(reading.entries, marks[j].entry.at, marks[j - 1].slice + 1)
    }
}

// The board is back at the latest slice once it has passed the peak. Neither the place where it
// began, nor the one where the next recount would, leaves out a view of the windows that end there.
spec fn windows_agree(board: Board, marks: [Mark], reading: Reading) -> Bool {
  entries = reading.entries
  if marks.is_empty() {
    return none_counted(entries, entries.size) and board.first_slice == before_all_slices
  }

  peak = entries.get(reading.peak) else return false
  last_slice = board.first_slice + board.slices.size - 1
  final_first_slice = peak.view.slice - board.slices.size + 1
  peak.is_counted
    and are_before(entries, entries.size, peak.view.slice + 1)
    and are_before(entries, reading.next, marks[marks.size - 1].slice + 1)
    and last_slice <= marks[marks.size - 1].slice
    and (reading.peak >= reading.next or last_slice == peak.view.slice)
    and are_before(entries, reading.start, final_first_slice)
    and are_before(entries, marks[0].entry.at, final_first_slice)
}

spec fn first_mark_at(marks: [Mark]) -> Int { marks.first()?.entry.at else 0 }

proof fn recount_is_whole(tally: Tally) {
  spec reading = tally.reading
  claim if reading.is_in_step and reading.next == reading.entries.size {
    reading.is_on(tally.board)
  }

  if reading.is_in_step and reading.next == reading.entries.size {
    spec left_out = counted_views(reading.entries[..reading.start])
    prove counted_views(reading.entries) == left_out + tally.board.views
    prove every view in left_out { view.slice < tally.board.first_slice }
  }
}
