# Rising Questions Board

A live chart of a question site's busiest pages, for noticing when thousands of people suddenly hit
the same error. It follows a file of page views with a fixed number of counters, shows each count as
a range, and admits when ranks are too close to call.

    Rising Questions  ● live                                 2,000 of 2,000 counters
    Recent 09:01:30–09:06:06, earlier 08:56:30–09:01:30, UTC 2027-01-07
      Rank Question                                   Recent     Earlier Trend
    ◆   9+ How do I sort a dict by va… ━                 552         608 not rising
         1 npm ERR! 404 left-pad not … ━━━━━━━━━ 6,602–6,908 2,932–3,444 ▲ +3,158
         2 SSL: certificate has expir… ━━━━━━━   5,039–5,407       0–726 ▲ +4,313
         3 How do I undo my last comm… ━━━━            3,242 3,621–3,623 not rising

## Running it
Build the board, and a command that makes up traffic for it:

    stet build src/main.stet -o tmp/rising
    stet build src/traffic/main.stet -o tmp/traffic

    touch tmp/views.log
    tmp/traffic --seconds 600 > tmp/views.log &
    tmp/rising tmp/views.log --counters 2000

Each line of the file is a time, in RFC 3339 or Unix seconds, and then an id, a path or a title:

    2027-01-05T12:00:00Z How do I exit Vim?
    1799150401.250 /questions/11828270

| Option | Default | Meaning |
|-|-|-|
| `--counters N` | 10000 | The most counters to use, for all slices and pins together |
| `--slice TIME` | 30s | The length of a time slice, in whole seconds |
| `--window N` | 10 | The latest N slices are *recent*, and the N before them are *earlier* |
| `--rotated` | off | A file that takes the log's name carries on from the one before |
| `--outbreak N` | off | Remember each question that doubles and gains at least N views |
| `--short` | off | Write big counts briefly, as in `1.5k` or `12M` |

If another file takes the log's name, the counts start again. With `--rotated` they carry on instead,
and the board follows the old file until the new one has a whole line. A file that's cut short or
rewritten in place starts the counts again either way, and so does an old one when a pin needs it.

| Key | Action |
|-|-|
| ↑ ↓ PgUp PgDn Home End | Select a question, to see it and its history in the panel. One that takes over four lines loses its middle (…) |
| p | Pin or unpin it. A pinned question (◆) is counted exactly, for the past too |
| r | List only the rising and pinned questions, biggest gain first, or list all again |
| o | With `--outbreak`, show the outbreak list, or go back. The other keys work there too |
| q | Quit |

## Reading it
- **Rank** `3` is certain, `3–5` is too close to call, and `9+` means ninth at best, since a question
  with no counter may be ahead. The last lines say how many views such a question could have.
- **Trend** `▲ +40` means at least 40 more views than before. It's red if the count has surely
  doubled. `unclear` means that the ranges overlap, and `too early` that the file doesn't go back to
  the start of the earlier window. Every trend is `gap` while a slice of the earlier window has no
  view of any question, as after logging was down. A late view can fill it.
- If `r` lists nothing, it says whether that's because no question is surely rising, or because it's
  too early or there's a gap.
- Bars are solid up to the lowest possible count, and dotted or shaded up to the highest.

## Short counts
With `--short`, counts from 1,000 are in thousands (`k`), millions (`M`) or billions (`B`), with one
decimal below ten of the unit. The question and its bar get any room that's saved. Each number is
rounded the way that keeps it true, so a range only widens, and an exact count can become one. A count
or a range stays in full unless writing it short takes fewer characters:

| In full | Short |
|-|-|
| `12,000` | `12k` |
| `270,060` | `270,060`, since `270k–271k` would be longer |
| `12,345,678` | `12M–13M` |
| `900–1,050` | `900–1.1k` |
| `▲ +168,870` | `▲ +168k` |
| `at most 11,474 recent views` | `at most 12k recent views` |

That goes for Recent, Earlier and Trend, for an outbreak's Before and Peak, and for the line about a
question with no counter. A pinned row on the board keeps its full numbers, as do the panels and the
rest of the screen. Ranks, trends, bars and outbreaks still come from the full numbers, so two short
ranges can overlap where a rank is certain, or a question is rising.

## Outbreaks
With `--outbreak N`, nobody has to watch. Every list has a line such as "Outbreaks: 1 open, 2 new".
*Open* ones aren't over, and *new* ones were recorded since you last had this list on screen:

      Question                                 Began    Before   Peak State
      npm ERR! 404 left-pad not found          13:40:30   0–30 14,350 going on
    ◆ git: host key has changed                13:36:30   0–30 16,972 over 13:41:30

Just before a view moves the windows on, the board makes a *check* of them, in a backlog too. Its
time is the end of the recent window's last slice. A question breaks out at a check if it's rising by
at least N and has surely doubled, unless it has an open outbreak that isn't old.
- **Before** is its earlier range then. Its *bar*, which the panel gives, is the top of that range,
  doubled or plus N, whichever is more.
- **Peak** runs from the highest low end to the highest high end of its recent ranges at its checks.
- **State** is `going on` if its recent count surely reached the bar at the last check. It's `over`,
  for good, once that's surely below the bar and no slice of the recent window is empty. Otherwise
  it's `unclear`. A pin makes the counts of later checks exact, and revises no earlier one.

Where a question would be cut to under 20 columns, State leaves out its time, in every row. If that
isn't enough, the Began column goes too. The panel still gives both.

An open outbreak is *old* at a check that's two windows or more after its Began, which is ten minutes
by default. Its question can then break out again. The further outbreak is new, and has its own row,
Before, bar and Peak. The old one carries on by its own bar, and each counts as open until it's over.

The list holds 100 outbreaks, which use no counters. Open ones come first, and then the newest. When
it's full, a further one pushes out the one that began first, of those that are over or old, so **an
open outbreak can be pushed out.** On a tie, the one listed last goes. If none is over or old, the
further one isn't recorded. Either way, the line then ends with ", some left out". Whatever starts
the counts again also empties the list.

No outbreak begins while trends are `gap`. Once a check has been made while they are, every list also
says "A gap in the file may have hidden outbreaks, up to 13:52:30.", with the time of the latest such
check. That stays until the counts start again.

**It costs speed.** A check takes time for every counter in use and every slice, which is about a
millisecond with the default settings. A backlog has a check for each slice that it covers, so the
cost is greatest with few views to a slice, or many slices to a window. These were timed by hand:

| Backlog | Options | Without it | With it |
|-|-|-|-|
| 20 million views, 1,000 a second | | 1.6 s | 2.1 s |
| A day, at 20 views a second | | 0.1 s | 2 to 3 s |
| 55 hours, at 2 views a second | `--slice 1s --window 500` | 0.05 s | 13 to 23 s |
| 2 million views, in 40 slices | `--counters 1000000` | 0.4 s | 4 to 8 s |

Keys are answered between checks. With a million counters, one can wait most of a second.

## Limits
- An outbreak is recorded up to a slice late, since a check waits for a view of a later slice.
- An outbreak that begins around a gap can be missed, since none begins while trends are `gap` or
  "too early". The line about a gap comes only once that has reached the earlier window, which can be
  a window after logging came back.
- Outbreaks aren't saved, so a restart finds only those that are still in the file.
- A break in the log that empties no slice isn't noticed, so steady questions can rise after it.
- A site that's quiet for a whole slice looks like a gap, so it needs a longer `--slice`.
- The latest view moves the windows, if it's at most a minute ahead of the clock. So with short
  slices, one server whose clock is fast can get all the others' views skipped as too old, and one
  wrong date does that to an old log. The screen counts those lines.
- Lines are taken never to be edited. After an edit in place that's over 256 bytes back, the ranges
  are for the old text, with no warning, until a pin counts the new.
- `--rotated` trusts the new file not to repeat the old. Files that were rotated before the board
  started aren't read. Nor is one that both gets and loses the name between two looks, which are a
  quarter of a second apart unless the board is busy or suspended.
- An old file is kept open for pins while the windows need it, so deleting it frees no space until
  then. The system's limit on open files has to allow for them all.

## What's proved
A *true count* here is a count of the views that the board has been given so far. Getting those from
the file, and getting the results onto the screen, are only tested. No proof rules out a panic or a
hang.

**The chart,** for any settings, any pins, and any views in any order:
- Each row's recent and earlier ranges hold its question's true counts. A question with no row has no
  more recent views than the most that's stated for a question with no counter.
- A question is called rising only if its lowest recent count beats its highest earlier one, and it
  has then gained at least the stated amount. One that's called "not rising" hasn't gained.
- No question is called rising while a slice of the earlier window has no views.
- The board's counters, pins included, are within the limit after every view. The limit doesn't cover
  the totals that the chart adds up from them, which take memory too.
- A row's true place is within its rank.
- Every pinned question has a row, and its counts are exact.
- The list has each row once. After `r`, it has just the rising and the pinned ones.

**How precise the chart is.** A window's *doubt* is its views divided by the counters that one slice
has left after the pins. With the default settings and no pins, that's one view in 500.
- No range is wider than its window's doubt, and the most that's stated for a question with no
  counter is within the recent window's doubt.
- A trend is "too early" exactly when the first view came after the start of the earlier window.
  Otherwise it's "gap" exactly when a slice of that window has no views.
- At any other time, a trend is "unclear" only if its two ranges overlap. A question that has gained
  more than both windows' doubts together always has a row, and is called rising.
- A rank is as narrow as the ranges allow. It's certain if the row's recent count is more than twice
  the doubt away from zero, and from every other question's.

**Short counts.** The points above are about the full numbers. For `--short`, it's proved that
rounding down or up gives the nearest count on that side that can be written briefly. That each
number is rounded the right way and spelled right, so that a short range still holds the true count,
is only tested. That no count is written longer than it is in full is only tested too.

**Pins and the clock.** A pin or an unpin reads the windows' lines again, which is a *recount*.
However the clock moves, and even if pins change during a recount:
- A view is skipped as in the future exactly when it's over a minute ahead as it's first read.
- After a recount, the board has the same windows, true counts, gaps and "too early" as it would
  have had without one. No chart is made in the middle of a recount.
- A pin is refused only if it would leave a slice no counter for the other questions. Pinning or
  unpinning one question changes no other pin.

**Outbreaks.** Each check goes by the true counts at that moment, so it leaves out views that arrive
late.
- An outbreak is recorded only if its question doubled and gained N, and never while it's too early
  or there's a gap. Before holds its earlier count then, and Peak its highest count at its checks.
- It's `going on` only if its count reached the bar at its last check. It's `over` only if its count
  was below the bar and no recent slice was empty, and it then never changes. That it's called over
  as soon as it can be is only tested.
- Every open outbreak gets every check. The list never has more than 100. A check removes one only if
  it's old or has fallen below its bar, and the list is then marked "some left out". Which of those
  goes, and that none does before the list is full, are only tested.
- An outbreak is refused room only if the list has 100, none of which is over or old. The list is
  then marked "some left out".
- Unless it's refused room, a question always gets a new outbreak if it would break out even with both
  windows' doubts against it, and any that it already has are over or old.
- A check that's made while trends are `gap` sets the time for the line about a gap, and no other
  check changes that time. That an empty slice always leads to such a check, if the log goes on, is
  only tested.
- Each view that moves the windows on makes one check, and no other line changes an outbreak or that
  time. Nor does a pin, and its recount repeats no check, skips none, and changes no true count.

**The proofs about pins, the clock and checks stop where the file changes.** They assume that lines
are read in order, and that a recount gets the same lines again. That's only tested, and an edit that
isn't noticed (see Limits) makes it false. When a file counts as replaced is only tested too. The
counts then start again and the outbreak list is emptied, and a pin can bring that about, by finding
that an old file has been cut short.

## What's checked as it runs
If a recount reaches the end of the file without getting back to the last view, the board starts
again and says that the file was replaced.

## What's only tested
- **From the file to the views:** parsing a line, following the file, noticing a new one, going back
  to the right offset, and carrying on after a failed read. So are the counts of skipped lines.
- **Rotations:** joining the files, and letting old ones go. A generated test compares a rotated log
  with an unbroken one while pins change.
- **The rest of the outbreak rules:** their times and order, which get room first, that an open one
  holds its question back until it's old, that ranges and states are no vaguer than they have to be,
  the list and its panel, and the "Outbreaks" line and the one about a gap. Generated tests compare
  those lines and the list with a plain count, and check that the same views give the same outbreaks
  however they're read, rotated and recounted. Another checks which times the list leaves out, on
  screens of 20 to 90 columns.
- **From the chart to the screen:** the options, the keys, the order of the rows, showing the latest
  chart, the windows' times in the heading, what `r` says of an empty list, wrapping a long question,
  and all other text, bars and colors.
- **`--short` on the screen:** a generated test gives the same file and keys to a screen with it and
  one without, and checks that only the counts differ, each rounded the way that keeps it true.
- **Speed:** test/many_slices.stet times a backlog, a pin and an update, with up to 100,000 slices.
  test/outbreaks.stet times the keys while a backlog is checked.

A generated test compares the rows, the panel's sentences, the heading's numbers and the footnotes
with a plain count of every view, while pins change and the clock moves. test/large.stet checks
every row of the built program, and the stated most for all other questions, on two million views.
It checks the rows again with `--short`.

By hand, with the default settings, a file of 20 million views took 2.4 seconds and 8 MB of memory.
Each update takes time for every counter in use: with a million, a key can wait about a second.
