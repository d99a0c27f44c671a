# Rising Questions Board

This terminal program helps the moderators of a question site notice when thousands of people
suddenly hit the same error. It follows a file of page views, lists the busiest questions, and says
which of them are rising. It can also remember each *outbreak*, so that nobody has to watch.

A site has too many questions to count them all, so the board uses a fixed number of counters. It
shows each count as a range that holds the true one, and admits when ranks are too close to call.

## Try it
From the project's folder, build the board, write a small log, and open it:

    stet build src/main.stet -o tmp/rising

    seq 1000 10 1030 | sed 's/$/ How do I exit Vim?/' > tmp/sample.log
    yes '1031 npm ERR! 404 left-pad not found' | head -n 500 >> tmp/sample.log
    echo '1040 How do I exit Vim?' >> tmp/sample.log

    tmp/rising tmp/sample.log --slice 10s --window 2 --outbreak 100

Under the title, you'll see that the npm error has gone from no views to 500:

    Recent 00:17:10–00:17:20, earlier 00:16:50–00:17:10, UTC 1970-01-01
      Rank Question                                       Recent Earlier Trend
         1 npm ERR! 404 left-pad not found   ━━━━━━━━━━━━    500       0 ▲ +500
         2 How do I exit Vim?                                  2       2 not rising

The foot of the screen says "Outbreaks: 1 open, 1 new". Press `o` to see that outbreak, and `q` to
quit.

      Question                                        Began    Before Peak State
      npm ERR! 404 left-pad not found                 00:17:20      0  500 going on

To watch a busy site live, use the project's second command, which makes up ten minutes of traffic:

    stet build src/traffic/main.stet -o tmp/traffic
    touch tmp/views.log
    tmp/traffic --seconds 600 > tmp/views.log &
    tmp/rising tmp/views.log --counters 2000 --outbreak 1000

## Using it
Each line of the file is a time, in RFC 3339 or Unix seconds, and then an id, a path or a title:

    2027-01-05T12:00:00Z How do I exit Vim?
    1799150401.250 /questions/11828270

The board cuts time into *slices*, and compares two *windows* of them. The recent window ends with
the latest view, and the earlier window comes just before it. By default, each is five minutes long.
A line that can't be counted is skipped, and the screen says how many were and why.

| Option | Default | Meaning |
|-|-|-|
| `--counters N` | 10000 | Use at most N counters, for all slices and pins together. |
| `--slice TIME` | 30s | Make each slice this long, in whole seconds. |
| `--window N` | 10 | Put N slices in each window. |
| `--outbreak N` | off | Remember each question that doubles and gains at least N views. |
| `--rotated` | off | Carry on counting when another file takes the log's name. |
| `--short` | off | Write big counts briefly, as in `1.5k` or `12M`. |

| Key | Action |
|-|-|
| ↑ ↓ PgUp PgDn Home End | Select a question, to see it and its history in the panel. |
| p | Pin or unpin the question. A pinned one (◆) is counted exactly, for the past too. |
| r | List only the rising and pinned questions, biggest gain first, or list them all again. |
| o | With `--outbreak`, show the outbreak list, or go back. The other keys work there too. |
| q | Quit. |

### Reading the board
A count such as `3,112–3,544` means that the true one is in that range. Its bar is solid up to the
low end, and dotted or shaded up to the high end. A question with no counter has no row, so the foot
of the screen says how many views such a question could have.

A rank of `3` is certain, and `3–5` is too close to call. `9+` means ninth at best, since a question
with no counter may be ahead.

| Trend | Meaning |
|-|-|
| `▲ +40` | It has at least 40 more views than before. It's red if the count has surely doubled. |
| `not rising` | It has no more views than before. |
| `unclear` | The two ranges overlap. A pin settles it. |
| `too early` | The file doesn't go back to the start of the earlier window. |
| `gap` | It isn't too early, but a slice of the earlier window has no views at all, as after logging was down. A late view can fill it. |

If `r` lists nothing, it says whether no question is surely rising, or it's too early, or there's a
gap.

### Outbreaks
Each time a view is about to move the windows on, the board makes one *check* of them, even in a
backlog. A question breaks out at a check if it has surely doubled and gained at least `--outbreak`
views. Every list then counts the outbreaks that are *open*, which means not over, and those that are
*new* since you last saw the outbreak list. That list has these columns:

- **Began** is the time of that check, which is the end of the recent window's last slice.
- **Before** is the question's earlier range then. The outbreak's *bar*, which the panel gives, is the
  top of that range, either doubled or plus `--outbreak`, whichever is more.
- **Peak** runs from the highest low end to the highest high end of its recent ranges at its checks.
- **State** is `going on` if its recent count surely reached the bar at the last check. It's `over`,
  for good, once that count is surely below the bar and no recent slice is empty. Otherwise it's
  `unclear`. A pin makes the counts of later checks exact, and revises no earlier one.

A question with an open outbreak can't break out again until that one is *old*, which is two windows
after it began. The list holds 100 outbreaks, with the open ones first and then the newest. When it's
full, one that's over or old makes room for a new one, so **an open outbreak can be pushed out.** If
none is over or old, the new one isn't recorded. Either way, the screen says "some left out".

No outbreak begins while trends are `too early` or `gap`. After a check in a gap, every list says "A
gap in the file may have hidden outbreaks", up to the time of the latest such check.

### When the log is rotated
If another file takes the log's name, the counts start again, and the outbreak list is emptied. With
`--rotated` they carry on instead, and the board follows the old file until the new one has a whole
line. A file that's cut short or rewritten in place starts the counts again either way, and so does
an old one when a pin needs it.

### Short counts
With `--short`, counts from 1,000 are in thousands (`k`), millions (`M`) or billions (`B`), with one
decimal below ten of the unit. Each number is rounded the way that keeps it true, so `900–1,050`
becomes `900–1.1k`, `12,345,678` becomes `12M–13M`, and `▲ +168,870` becomes `▲ +168k`. A count stays
in full unless the short form has fewer characters, so `270,060` doesn't become `270k–271k`.

Pinned rows on the board and the panels keep their full numbers. Ranks, trends, bars and outbreaks
still come from the full numbers, so two short ranges can overlap where a rank is certain, or a
question is rising.

## Speed
Looking for outbreaks costs time, since a check visits every counter in use and every slice. A
backlog has a check for each slice that it covers, so the cost is greatest with few views to a slice,
or many slices to a window. These are the times until the first chart. They were all taken by hand on
one machine, on logs in Unix seconds whose questions were drawn from ten million.

| Backlog | Options | Without `--outbreak` | With it |
|-|-|-|-|
| 20 million views, at 1,000 a second | | 3.7 s | 4.9 s |
| A day, at 20 views a second | | 0.3 s | 4.6 s |
| 55 hours, at 2 views a second | `--slice 1s --window 500` | 0.1 s | about a minute |
| 2 million views, in 40 slices | `--counters 1000000` | 0.6 s | 3.5 s |

The first of those took under 6 MB of memory. Keys are answered between checks and updates, each of
which can take about a second with a million counters.

## Limits
**A gap in the log can mislead.**
- An outage in the recent window can make a rising question read "not rising".
- A break that empties no slice isn't noticed, so steady questions can rise after it.
- An outbreak that begins around a gap can be missed. The line that warns of this can come up to a
  window after logging came back, and until then the list can look all clear.
- A site that's quiet for a whole slice looks like a gap, so it needs a longer `--slice`.

**The board trusts the file's lines.**
- A cut first line that begins with a number is taken for a view in 1970. That can end "too early"
  and show a false rise.
- The latest view moves the windows, if it's at most a minute ahead of the clock. So with short
  slices, one server whose clock is fast can get all the others' views skipped as too old, and one
  wrong date does that to an old log. The screen counts those lines.
- An edit in place that's over 256 bytes back isn't noticed. The ranges are then for the old text,
  until a pin counts the new.

**`--rotated` can miss or repeat views.**
- Once the new file has a whole line, lines that are still written to an old one are dropped, with no
  note.
- It trusts the new file not to repeat the old.
- It doesn't read files that were rotated before the board started. Nor does it read one that both
  gets and loses the name between two looks, which are a quarter of a second apart unless the board
  is busy or suspended.
- An old file is kept open while the windows need it, so deleting it frees no space until then. The
  system's limit on open files has to allow for them all, since the board doesn't recover from running
  out.

**Some things are shown late, or not kept.**
- The panel's history has only the latest slices that fit, which is 26 on 80 columns.
- An outbreak is recorded up to a slice late, since a check waits for a view of a later slice.
- Outbreaks aren't saved, so a restart finds only those that are still in the file.

## What's proved
The proofs are about the counting, for any settings, any pins, and any views in any order. They start
from the views that the board has been given so far, and a *true count* is a count of those. Reading
the file and drawing the screen are only tested, and no proof rules out a panic or a hang.

**The chart tells the truth.**
- Every range holds the true count, and every rank holds the true place. A question with no row has
  no more recent views than the chart says that it could have.
- A question is called rising only if its lowest recent count beats its highest earlier one, and it
  has then gained at least the stated amount. One that's called "not rising" hasn't gained.
- Trends are `too early` and `gap` exactly when the table above says, and nothing is rising then.
- Every pinned question has a row, and its counts are exact.
- The list has each row once. After `r`, it has just the rising and the pinned ones.
- The counters, pins included, never exceed the limit. The totals that the chart adds up from them
  take memory too, and aren't part of that limit.

**There's a limit to how vague it gets.** A window's *doubt* is its views divided by the counters
that one slice has left after the pins. By default, that's one view in 500.
- No range is wider than its window's doubt. The most that's stated for a question with no row is
  within the recent window's doubt.
- A trend is `unclear` only if its ranges overlap. Unless it's too early or there's a gap, a question
  that gains more than both doubts together is always called rising.
- A rank is as narrow as the ranges allow. It's certain if the count is more than twice the doubt away
  from zero, and from every other question's.

**Outbreaks are real, and a clear one isn't missed.** A check goes by the true counts at that moment,
so it leaves out views that arrive later.
- An outbreak is recorded only if its question doubled and gained enough, and never while it's too
  early or there's a gap. Before holds its earlier count, and Peak its highest count at its checks.
- It's `going on` only if it reached its bar at its last check. It's `over` only if it was below its
  bar with no recent slice empty, and it then never changes.
- A question that would break out even with both doubts against it gets an outbreak, unless it has an
  open one that isn't old, or the list has no room.
- The list never has more than 100, and refuses an outbreak only when it has 100 and none is over or
  old. A check drops one only if that's old or has fallen below its bar. Either way, the list is
  marked "some left out".
- Each view that moves the windows on makes one check, which every open outbreak gets. No other line
  changes an outbreak. Just the checks that are made in a gap set the time in the line about a gap.

**Pinning loses no view, and counts none twice.** A pin or an unpin reads the windows' lines again,
which is a *recount*. These hold however the clock moves, and even if pins change during one.
- Afterward, the board has the windows, true counts, gaps and "too early" that it would have had
  anyway. No chart is made in the middle of a recount.
- A view is skipped as in the future exactly when it's over a minute ahead of the clock as it's first
  read, so a pin neither brings one back nor drops one.
- A pin changes no recorded outbreak and no other pin, and its recount repeats no check and skips none.
- A pin is refused only if it would leave a slice no counter for the other questions.

The proofs about recounts, the clock and when checks are made assume that lines are read in order, and
that a recount gets the same lines again. An edit that isn't noticed makes that false. One case is
checked as the program runs: if a recount doesn't get back to the last view, the counts start again.

**`--short` rounds to the nearest count** that can be written briefly, on the side that it's asked for.

## What's only tested
- **Reading the file.** That includes parsing and skipping lines, following the file, going back for a
  recount, carrying on after a failed read, and noticing that the file was replaced, which a pin can
  bring about. A generated test compares a rotated log with an unbroken one while pins change.
- **The screen.** That includes the options, the keys, the order of the rows, showing the latest
  chart, and all text, times, bars, colors and layout. A generated test compares the screen with a
  plain count of every view, and test/large.stet checks every row of the built program on two million
  views.
- **The other rules for outbreaks.** Those are their times and order, which get room first, which is
  pushed out, and that none is before the list is full. They're also that an open one holds its
  question back until it's old, that ranges and states are as sharp as they can be, and that an empty
  slice always leads to the line about a gap if the log goes on. Generated tests compare the list with
  a plain count, and check that the same views give the same outbreaks however they're read.
- **Short counts on the screen.** Tests check that each number is rounded to the side that keeps it
  true, is spelled right and is never longer, and that `--short` changes nothing else.
- **Speed.** test/many_slices.stet times a backlog, a pin and an update with up to 100,000 slices, and
  test/outbreaks.stet times the keys while a backlog is checked.

To run the proofs and the tests, use `stet prove --thorough` and `stet test --thorough --scripts`.
NOTES.md has the finer rules, and AGENTS.md says where things are in the code.
