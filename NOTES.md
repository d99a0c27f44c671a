# Notes

## Open questions
- **What does a line of the file look like?** The spec doesn't say. Here it's a time and then a
  question, so a web server's own log has to be converted first.
- **Does a pin count exactly from now on, or for the past too?** Here it's for the past too: the
  board reads its part of the file again. So the input has to be a file, and can't be a pipe.
- **Should counts survive a log rotation?** Here they don't. A replaced file may repeat or drop
  views, and the board couldn't then promise its ranges, so it starts again from the new file.
  With the defaults, nothing can then be called rising for ten minutes, and `r` lists no outage that
  begins in them. The alternative is to trust the new file to carry on from the old.
- **Is the limit on counters for each slice, or for the whole board?** Here it's for the whole
  board, pins included.
- **Should one view move the windows?** Here the latest does, if it's at most a minute ahead of the
  clock. So with `--slice 1s`, a server whose clock is 45 seconds fast gets all the others' views
  skipped as too old, and one wrong date does that to an old log. The screen counts those lines. The
  alternative is an option for how far ahead a view may be, or windows that follow the clock.
- **Can lines be edited after they're written?** Here they're taken not to be. After an edit in place
  that's over 256 bytes back, the ranges are for the old text, with no warning, until a pin counts
  the new. The alternative is to keep reading both windows' lines again, to check them.

## Rules that must always hold
1. A question's true count is always within the range that I'm shown.
2. A question is called rising only when its lowest possible recent count beats its highest possible
   earlier count.
3. The board never has more counters than the limit that I chose, whatever I pin.
4. I'm never shown a rank as certain when it's too close to call.
5. A question that I pinned is counted exactly.
6. A busy question can't be missing from the board without my being told how busy it could be.
7. No question is called rising against an earlier window that has an empty slice.

## Other rules
- Time comes from the file and not the clock, so an old log shows its last two windows. After ten
  seconds with no newer view, the heading says how old the last one is. Times are shown in UTC,
  each with its date if they go back a day or more.
- Slices are aligned to the start of 1970. The recent window includes the slice that's still
  filling, so it's a little shorter than the earlier one. That's why no question is called falling.
- A skipped line doesn't fill a gap, and "too early" comes before `gap`.
- A view that's out of order counts in its own slice. If that's before both windows, it's skipped.
- A view that's dated more than a minute ahead of this computer's clock is skipped, since it would
  push every real view off the board. That's settled when its line is first read, so a pin neither
  brings it back once its time has come, nor drops a counted view after the clock is put back.
- A line is also skipped if it has no valid time or no question, isn't UTF-8, or is over 64 KiB,
  which keeps memory fixed. The screen counts skipped lines by reason, and no count includes them.
- Anything finer than a microsecond is dropped from a time.
- Blank lines are ignored. A last line doesn't count until its line break arrives.
- Two questions are the same only if their text is, apart from the white space around it, which
  includes no-break spaces.
- The limit is shared equally among the slices of both windows, so it has to be at least twice
  `--window`. A pin takes one counter from each slice, and is refused if it would take the last.
- Pins come first in the list. They outlast a replaced file, but not the program.
- Rows are ordered by their lowest recent count. Questions that tie share a rank.
- The selection stays with its question as rows move, except on the top row.
- A question is the panel's title if it fits there. Otherwise it's wrapped inside, at any letter. One
  that's too long for four lines keeps two from its start and two from its end.
- While a backlog is read, or the views are counted again for a pin, the last chart stays on show.
- The file counts as replaced if another takes its name, or if the last 256 bytes that were read are
  gone or changed, even during a recount. An edit further back is only noticed if it keeps a recount
  from getting back to the last view.
- If the file can't be opened at the start, the exit code is 1. If a later read fails, the screen
  says so, and it's tried again.
