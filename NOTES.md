# Notes

There's no open question about the spec.

## Rules that must always hold
1. A question's true count is always within the range that I'm shown.
2. A question is called rising only when its lowest possible recent count beats its highest possible
   earlier count.
3. The board never has more counters than the limit that I chose, whatever I pin.
4. I'm never shown a rank as certain when it's too close to call.
5. A question that I pinned is counted exactly.
6. A busy question can't be missing from the board without my being told how busy it could be.
7. No question is called rising against an earlier window that has an empty slice.
8. With `--rotated`, my counts, ranks and trends are those that one unbroken file of the same lines
   would give, whenever I pin. So are my outbreaks, given the same pins at each check.
9. An outbreak is recorded only if its question truly doubled and gained `--outbreak` views, and is
   called over only if its true count was below the bar. Before holds its true earlier count, and
   Peak the highest true count at its checks.
10. Pinning never adds, removes or changes a recorded outbreak. With no pins, the same views give the
    same outbreaks, however fast they arrive.
11. `--short` changes only how numbers are written, and never makes a count longer. The rows, their
    order and ranks, which of them are rising or red, and the outbreaks are the same as without it.
12. An outbreak is never refused room while the list has one that's over or old.
13. If a gap could have kept an outbreak from being recorded, I'm told. That waits for a check while
    trends are `gap`, so it can be up to a window after logging came back.

## Other rules
These are the ones that neither SPEC.md nor README.md gives.

### Lines and time
- Blank lines are ignored, and a last line doesn't count until its line break arrives.
- A line is skipped if it has no valid time or no question, isn't UTF-8, or is over 64 KiB, which
  keeps memory fixed. A view that's out of order counts in its own slice, and is skipped if that's
  before both windows. A skipped line is in no count and fills no gap.
- Two questions are the same only if their text is, apart from the white space around it, which
  includes no-break spaces.
- Slices are aligned to the start of 1970, and anything finer than a microsecond is dropped from a
  time. The recent window includes the slice that's still filling, so it's a little shorter than the
  earlier one. That's why no question is called falling.
- Time comes from the file and not the clock, so an old log shows its last two windows. After ten
  seconds with no newer view, the heading says how old the last one is.
- Times are shown in UTC, each with its date if they go back a day or more. In the outbreak list and
  the line about a gap, a time has its date unless it's in the 24 hours up to the heading's last view.

### The file
- A pin counts the past by reading the file again, so the input can't be a pipe.
- If the file can't be opened at the start, the exit code is 1. If a later read fails, the screen
  says so, and it's tried again.
- The file counts as rewritten if the last 256 bytes that were read are gone or changed, even during
  a recount. An edit further back is only noticed if it keeps a recount from getting back to the last
  view.
- With `--rotated`, an old file ends where it did when a newer one was first seen to have a whole
  line, and an unfinished last line there is skipped as not TIME QUESTION. It's let go once the
  windows' first line is in a later file. If it gets the name back before then, the counts start
  again, since it would surely repeat its views.

### The lists
- The limit is shared equally among the slices of both windows, so it has to be at least twice
  `--window`. A pin takes one counter from each slice, and is refused if it would take the last.
- Pins come first, and the rows are otherwise ordered by their lowest recent count. Questions that
  tie share a rank. Pins outlast a replaced file, but not the program.
- As rows move, the selection stays with its question, or in the outbreak list with its outbreak,
  except on the top row. The outbreak list opens at its top row, and `o` goes back to the list and
  the question that I left.
- A question is the panel's title if it fits there. Otherwise it's wrapped inside, at any letter. One
  that's too long for four lines keeps two from its start and two from its end, with a "…" between,
  in both panels.
- While a backlog is read, or the views are counted again for a pin, the last chart stays on show.
  Outbreaks are shown as they're recorded, so in a backlog they're ahead of the chart, and their
  states are those of the last check so far.

### Outbreaks
- A question can't break out at the check that calls its last outbreak over, unless that one is old
  by then. One that found no room can at any later check.
- A question's further outbreak is new, and has its own row, Before, bar and Peak. The old one carries
  on by its own bar, and each counts as open until it's over.
- The newest outbreak is the one that began last, whenever it ended. Outbreaks use no counters.
- Of those that are over or old, the one that began first is pushed out, or on a tie the one listed
  last. A check settles the states before it makes room, so on a tie, one that it has just called over
  goes before an open one.
- Nothing is new while the outbreak list is on screen, and nor is an outbreak that was pushed out
  unseen.
- "Some left out" and the line about a gap stay until the counts start again. That line stays even if
  a late view fills the gap, since no check is made again.
- Where a question would be cut to under 20 columns, State leaves out its time, in every row. If that
  isn't enough, the Began column goes too, and the panel still gives both. The 20 don't include the
  "…". A question that fits whole needs no more, and one that's scrolled out of sight counts too.

### Short counts
- `--short` applies to Recent, Earlier, Trend, Before, Peak and the line about a question with no
  counter, and nowhere else. The question and its bar get the room that's saved, which can also bring
  back State's time or the Began column.
- A range's low end and a gain are rounded down, and a range's high end and the most for a question
  with no counter up, each to the nearest count that can be written. The unit and the decimal come
  after that, so 9,950 goes up to `10k`, and 999,001 to `1M`. There's no unit above `B`.
- A row on the board has its full numbers just while it has its ◆, so they change when the recount
  is over. An outbreak is written short even if its question is pinned.
