# Reviews

## 2027-01-07, at 7524aeb
One bug, in the layout. I saw no wrong count, rank, trend or outbreak, and no panic or hang.

Below, commas separate a file's lines, and the screen is 80 columns wide. The options are
`--slice 10s --window 2` unless others are given. "The steady file" is `1000 a`, `1010 a`, `1020 a`,
`1030 a`.

### Bug: a day later, the outbreak list no longer says what broke out
**Input.** Add `--counters 4 --outbreak 1000`. Q is `npm ERR! 404 left-pad not found`. The file is
`1000 a`, `1000 Q` 22,504 times, `1010 a`, `1020 a`, `1030 a`, `1031 Q` 191,375 times, `1040 a`,
`1050 a`, `1060 a`, `1070 a`. Press `o`, and then add `90000 a`, which is a day later.

**Right answer.** The row still shows enough of Q to recognize it, as it did with 23 letters before
the last line. The list is there to tell someone who was away what broke out. 80 columns is the
tickets' screen, and counts of this size are the owner's own, from the `--short` ticket.

**What it did.** One letter is left:

      Q… Began                      Before            Peak State
      n… 1970-01-01 00:17:20 22,504–22,505 191,375–191,376 over 1970-01-01 00:17:40

It happens with the default counters too, and to every row. On an unbroken log of 32 hours at 100
views a second, with `--slice 6m --outbreak 10000` and the default window, each row had 7 letters, and
`/questions/1` and `/questions/30` both read `/questi…`. At 60 columns, a similar log had no letters.
The panel still names the selected outbreak, and `--short` gives 13 letters in both 80-column cases.

### For the owner to decide
README.md or NOTES.md names each of these. I tried them, and they could hurt a user.
1. **`--rotated` silently drops what's still written to the old file.** Start on the steady file,
   rotate to `1031 b`, and add `1032 late` 5,000 times to the old file. There's no row, no skipped
   line and no note. A server whose workers reopen the log at different times would do this. Should
   the screen say that an old file has grown?
2. **`--rotated` silently counts a copy twice.** After a `sed -i` that changed nothing, 11 and 12
   views became 22 and 24, and ▲ +5 became ▲ +10.
3. **An outage that leaves a trickle of views makes false outbreaks.** With the default slices and
   `--outbreak 100`, ten questions each had a view a second. For four minutes, only one second in 30
   was logged. All ten then had an outbreak, and read 300, 68, ▲ +232.
4. **`--short` can take room away, and blur the ranks** (the open question in NOTES.md). An exact
   1,234 is `1.2k–1.3k`. One outbreak list had 16 letters of each question without the option, and 11
   with it. Exact counts of 1,250 and 1,240 both read `1.2k–1.3k`, with certain ranks 1 and 2, and
   1,250 against 1,210 reads `1.2k–1.3k`, `1.2k–1.3k`, ▲ +40.
5. **Outbreaks that are in no file any more are lost when the counts start again.** That includes a
   log that's rotated by copying and emptying it, even with `--rotated`, and a pin that finds an old
   file emptied. The note says only that counting started again.
6. **One fast clock hides everyone else.** After one view 50 seconds ahead, 100 views dated now were
   all skipped as too old. The heading said "live", and the footnote counted them.
7. **An edit in place isn't noticed.** After the first 50 of b's 100 lines were changed to c, b stayed
   at 100 with no warning. A pin then made it 50, also with none.

### What I tried
All of it was on the built program, in a real terminal.
- 48 random runs against an independent count, with late views, gaps, lines written in two parts,
  rotations that delete the old file, pins, few counters, and `--short` on and off. About 4,900 rows
  and 1,050 outbreaks held their true counts, as did the ranks, the trends and the footnote.
- `--short` on both sides of 1,000, 10,000 and a million, and with a pin.
- Times with offsets, long fractions, a leap second and no zone. Questions with terminal codes, NULs,
  emoji and right-to-left marks. The 64 KiB limit includes the line break.
- A file reached through a link, a link that's moved, and a pipe that takes the log's name.
- Extreme options, screens down to 1 by 1, a stop of 65 seconds, and closing the terminal.
- 10,000 questions of 60,000 letters each, which took 3 seconds to read, 4 to pin, and 2 GB.
