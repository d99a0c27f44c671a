# Notes

## Open questions
- Should the line about a gap come sooner? As the ticket says, it waits for a check while trends are
  `gap`. An outage that's shorter than a window is at first only in the recent one, so rule 13 is met
  up to a window after logging came back, and until then the list can look all clear.

## Rules that must always hold
1. A question's true count is always within the range that I'm shown.
2. A question is called rising only when its lowest possible recent count beats its highest possible
   earlier count.
3. The board never has more counters than the limit that I chose, whatever I pin.
4. I'm never shown a rank as certain when it's too close to call.
5. A question that I pinned is counted exactly.
6. A busy question can't be missing from the board without my being told how busy it could be.
7. No question is called rising against an earlier window that has an empty slice.
8. With `--rotated`, my counts, ranks and trends are those that one unbroken file of the same lines
   would give, whenever I pin. So are my outbreaks, given the same pins at each check.
9. An outbreak is recorded only if its question truly doubled and gained `--outbreak` views, and is
   called over only if its true count was below the bar. Before holds its true earlier count, and
   Peak the highest true count at its checks.
10. Pinning never adds, removes or changes a recorded outbreak. With no pins, the same views give the
    same outbreaks, however fast they arrive.
11. `--short` changes only how numbers are written. The rows, their order and ranks, which of them are
    rising or red, and the outbreaks are the same as without it.
12. An outbreak is never refused room while the list has one that's over or old.
13. If a gap could have kept an outbreak from being recorded, I'm told.
14. `--short` never writes a count longer than it is in full.

## Other rules
- Time comes from the file and not the clock, so an old log shows its last two windows. After ten
  seconds with no newer view, the heading says how old the last one is. Times are shown in UTC,
  each with its date if they go back a day or more.
- Slices are aligned to the start of 1970. The recent window includes the slice that's still
  filling, so it's a little shorter than the earlier one. That's why no question is called falling.
- A skipped line doesn't fill a gap, and "too early" comes before `gap`.
- A view that's out of order counts in its own slice. If that's before both windows, it's skipped.
- A view that's dated more than a minute ahead of this computer's clock is skipped, since it would
  push every real view off the board. That's settled when its line is first read, so a pin neither
  brings it back once its time has come, nor drops a counted view after the clock is put back.
- A line is also skipped if it has no valid time or no question, isn't UTF-8, or is over 64 KiB,
  which keeps memory fixed. The screen counts skipped lines by reason, and no count includes them.
- Anything finer than a microsecond is dropped from a time.
- Blank lines are ignored. A last line doesn't count until its line break arrives.
- Two questions are the same only if their text is, apart from the white space around it, which
  includes no-break spaces.
- A pin counts the past by reading the file again, so the input can't be a pipe.
- The limit is shared equally among the slices of both windows, so it has to be at least twice
  `--window`. A pin takes one counter from each slice, and is refused if it would take the last.
- Pins come first in the list. They outlast a replaced file, but not the program.
- Rows are ordered by their lowest recent count. Questions that tie share a rank.
- The selection stays with its question as rows move, except on the top row.
- A question is the panel's title if it fits there. Otherwise it's wrapped inside, at any letter. One
  that's too long for four lines keeps two from its start and two from its end, in both panels.
- While a backlog is read, or the views are counted again for a pin, the last chart stays on show.
- The file counts as replaced if another takes its name, without `--rotated`, or if the last 256
  bytes that were read are gone or changed, even during a recount. An edit further back is only
  noticed if it keeps a recount from getting back to the last view.
- With `--rotated`, an old file ends where it did when a newer one was first seen to have a whole
  line. An unfinished last line there is skipped as not TIME QUESTION, and what's added never counts.
- An old file that's cut short or rewritten only counts as replaced when a pin needs it, and then
  empties the outbreak list too. It's let go once the windows' first line is in a later file.
- An old file that's still open and gets the name back counts as a replacement, since it would surely
  repeat its views.
- If the file can't be opened at the start, the exit code is 1. If a later read fails, the screen
  says so, and it's tried again.
- A view makes one check however far it moves the windows, and a skipped line makes none.
- A question can't break out at the check that calls its last outbreak over, unless that one is old
  by then. One that found no room can at any later check.
- A check settles the states before it makes room, so on a tie, one that it has just called over is
  pushed out before an open one.
- The newest outbreak is the one that began last, whenever it ended.
- Outbreaks are shown as they're recorded, so in a backlog they're ahead of the chart, and their
  states are those of the last check so far. Keys are answered between checks.
- Nothing is new while the outbreak list is on screen, and nor is an outbreak that was pushed out
  unseen. A replaced file also clears "some left out".
- The outbreak list opens at its top row, and its selection stays with an outbreak, not a question.
  `o` goes back to the list and the question that I left.
- A time in the outbreak list, or in the line about a gap, has its date unless it's in the 24 hours up
  to the heading's last view.
- The line about a gap stays even if a late view fills the gap, since no check is made again.
- The 20 columns that a cut question keeps in the outbreak list don't include its "…". A question
  that fits whole needs no more, and one that's scrolled out of sight counts too.
- The room that `--short` saves in the outbreak list can bring back State's time or the Began column.
- `--short` rounds a range's low end and a gain down, and a range's high end and the most for a
  question with no counter up, each to the nearest count that it can write.
- A count gets its unit and its decimal after it's rounded, so 9,950 goes up to `10k`, and 999,001 to
  `1M`. There's no unit above `B`.
- With `--short`, a row on the board has its full numbers just while it has its ◆, so they change when
  the recount is over. An outbreak is written short even if its question is pinned.
