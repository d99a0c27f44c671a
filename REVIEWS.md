# Reviews

## 2027-01-07, at 7524aeb
One bug, in the layout. I saw no wrong count, rank, trend or outbreak, and no panic or hang.

Below, commas separate a file's lines, and the screen is 80 columns wide. The options are
`--slice 10s --window 2` unless others are given. "The steady file" is `1000 a`, `1010 a`, `1020 a`,
`1030 a`.

### Bug: a day later, the outbreak list no longer says what broke out
**Input.** Add `--counters 4 --outbreak 1000`. Q is `npm ERR! 404 left-pad not found`. The file is
`1000 a`, `1000 Q` 22,504 times, `1010 a`, `1020 a`, `1030 a`, `1031 Q` 191,375 times, `1040 a`,
`1050 a`, `1060 a`, `1070 a`. Press `o`, and then add `90000 a`, which is a day later.

**Right answer.** The row still shows enough of Q to recognize it, as it did with 23 letters before
the last line. The list is there to tell someone who was away what broke out. 80 columns is the
tickets' screen, and counts of this size are the owner's own, from the `--short` ticket.

**What it did.** One letter is left:

      Q… Began                      Before            Peak State
      n… 1970-01-01 00:17:20 22,504–22,505 191,375–191,376 over 1970-01-01 00:17:40

It happens with the default counters too, and to every row. On an unbroken log of 32 hours at 100
views a second, with `--slice 6m --outbreak 10000` and the default window, each row had 7 letters, and
`/questions/1` and `/questions/30` both read `/questi…`. At 60 columns, a similar log had no letters.
The panel still names the selected outbreak, and `--short` gives 13 letters in both 80-column cases.

### For the owner to decide
README.md or NOTES.md names each of these. I tried them, and they could hurt a user.
1. **`--rotated` silently drops what's still written to the old file.** Start on the steady file,
   rotate to `1031 b`, and add `1032 late` 5,000 times to the old file. There's no row, no skipped
   line and no note. A server whose workers reopen the log at different times would do this. Should
   the screen say that an old file has grown?
2. **`--rotated` silently counts a copy twice.** After a `sed -i` that changed nothing, 11 and 12
   views became 22 and 24, and ▲ +5 became ▲ +10.
3. **An outage that leaves a trickle of views makes false outbreaks.** With the default slices and
   `--outbreak 100`, ten questions each had a view a second. For four minutes, only one second in 30
   was logged. All ten then had an outbreak, and read 300, 68, ▲ +232.
4. **`--short` can take room away, and blur the ranks** (the open question in NOTES.md). An exact
   1,234 is `1.2k–1.3k`. One outbreak list had 16 letters of each question without the option, and 11
   with it. Exact counts of 1,250 and 1,240 both read `1.2k–1.3k`, with certain ranks 1 and 2, and
   1,250 against 1,210 reads `1.2k–1.3k`, `1.2k–1.3k`, ▲ +40.
5. **Outbreaks that are in no file any more are lost when the counts start again.** That includes a
   log that's rotated by copying and emptying it, even with `--rotated`, and a pin that finds an old
   file emptied. The note says only that counting started again.
6. **One fast clock hides everyone else.** After one view 50 seconds ahead, 100 views dated now were
   all skipped as too old. The heading said "live", and the footnote counted them.
7. **An edit in place isn't noticed.** After the first 50 of b's 100 lines were changed to c, b stayed
   at 100 with no warning. A pin then made it 50, also with none.

### What I tried
All of it was on the built program, in a real terminal.
- 48 random runs against an independent count, with late views, gaps, lines written in two parts,
  rotations that delete the old file, pins, few counters, and `--short` on and off. About 4,900 rows
  and 1,050 outbreaks held their true counts, as did the ranks, the trends and the footnote.
- `--short` on both sides of 1,000, 10,000 and a million, and with a pin.
- Times with offsets, long fractions, a leap second and no zone. Questions with terminal codes, NULs,
  emoji and right-to-left marks. The 64 KiB limit includes the line break.
- A file reached through a link, a link that's moved, and a pipe that takes the log's name.
- Extreme options, screens down to 1 by 1, a stop of 65 seconds, and closing the terminal.
- 10,000 questions of 60,000 letters each, which took 3 seconds to read, 4 to pin, and 2 GB.

## 2027-01-07, at 17483a7
The same code, looking where the review above didn't. I found no new bug. That review's bug and its
seven questions still stand.

Below, the screen is 80 by 24, times are Unix seconds, and the options are the defaults unless others
are given. A span such as 0–3000 leaves out its last second.

### For the owner to decide
I saw each of these, and they could hurt a user. The worst come first. README.md or NOTES.md gives
the rule behind each, except 4.
1. **A surge straight after an outage leaves no trace.** With `--outbreak 100`, `a` has a view a second
   in 0–3000, except in 1200–1560, and X has 100 a second in 1560–1860. The list says "No outbreak
   recorded." Without the outage, X is there with a peak of 30,000. That's just when people would hit
   an error. Should the list say that there was a time when it couldn't tell?
2. **A morning's rise in traffic can fill the list, and shut out a real outbreak.** With
   `--slice 6m --outbreak 100`, 120 questions go from 1 view in ten seconds to 3, and stay there. Six
   hours later, 100 of them are still `going on`, each with a peak of 1,080. X had 180,000 views in
   half an hour meanwhile, and was never recorded. The line already ended with "some left out".
3. **A question that stays popular hides its own next outbreak.** With `--outbreak 100`, `a` has a view
   a second throughout, and X from 900. Look at the list, and go back. X then has 500 a second in
   6000–6300. Afterward the line still reads "1 open, 0 new", and only the old row's Peak has changed.
4. **The panel's history can be blank for the top question.** With `--window 120`, which is an hour,
   `a` has a view a second in 0–7200, and X has 100 a second in 4000–6000. X's row reads 200,000 and
   ▲ +200,000, but its history is empty, since only the last 26 of the 240 slices are drawn. That
   starts at `--window 14`. A test shows that it's deliberate, but the screen, README.md and NOTES.md
   don't mention it. Should slices be added together to fit? `--slice 6m` shows the whole surge.
5. **A cut first line can turn "too early" into a false rise.** `a` has 10 views a second in
   1799150428–1799151000, and is "too early". Put the end of a line first, as `tail -c` can leave it:
   `404 left-pad not found`. That's taken for a view in 1970, and `a` reads 3,000, 2,720, ▲ +280, with
   no line skipped. With `--window 1 --outbreak 100`, `a` has an outbreak.
6. **An outage in the recent window reads as "not rising".** `a` goes from 1 view a second to 4 at 900,
   the file ends at 1200, and 930–1170 is missing. The row reads 240, 300, not rising, and `r` says "No
   question is surely rising." Only the holes in the history show that four minutes of five are gone.
7. **`--rotated` says nothing of a file that it missed.** With `--slice 10s --window 2`, `a` has 10
   views a second in 1000–1040. The log was rotated at 1012 and 1019 while the board was suspended.
   The row then read 200, 130, ▲ +70, with no note.
8. **`--outbreak` can delay the first chart by minutes.** With `--window 120`, a log of 30 days at 2
   views a second took 1 second without `--outbreak 1000`, and 125 with it.
9. **`p` on the top row doesn't undo itself.** With `b` above `c`, select `c` and press `p` three
   times. That pins `c`, unpins it, and pins `b`.
10. **Running out of open files is for good.** With `--rotated` and a limit of 24 files, the board
    stalled after 14 files in one window, and said why. It says "still trying", but a later file that
    would have let all the old ones go was never read.

### What I tried
All of it was on the built program, in a real terminal.
- 30 random runs against an independent count of about 1,600 rows and of the skipped lines. They mixed
  lines on both sides of 64 KiB, CRLF, byte-order marks, bad UTF-8, blank lines, late and future views,
  rotations in the middle of a line, and repeated pins, with `--outbreak` and up to 40,000 slices.
- A pin past 5 GB into a file. The log's folder replaced, a link to its folder moved, the log deleted,
  and a folder in its place, each with and without `--rotated`.
- `-`, `/dev/stdin`, the screen sent into the log itself, options before the file, and odd file names.
- The years 0 and 1, Unix milliseconds, and a space in place of the `T`, which is skipped and counted.
- Hindi, Thai, Arabic, Japanese and Korean titles, and random mixes of wide, joined and zero-width
  letters, in both lists and panels, down to 3 columns.
- The mouse, paging and resizing on a live log, a held key with a million counters, Ctrl-Z and `fg`,
  and four signals, each of which put the terminal back.
- `traffic` with extreme options and a full disk.
