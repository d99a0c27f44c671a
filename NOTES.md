# Notes

## Open questions
- **What does a line of the file look like?** The spec doesn't say. Here it's a time and then a
  question, so a web server's own log has to be converted first.
- **Does a pin count exactly from now on, or for the past too?** Here it's for the past too: the
  board reads its part of the file again. So the input has to be a file, and can't be a pipe.
- **Should counts survive a log rotation?** Here they don't. A replaced file may repeat or drop
  views, and the board couldn't then promise its ranges, so it starts again from the new file.
- **Is the limit on counters for each slice, or for the whole board?** Here it's for the whole
  board, pins included.

## Rules that must always hold
1. A question's true count is always within the range that I'm shown.
2. A question is called rising only when its lowest possible recent count beats its highest possible
   earlier count.
3. The board never has more counters than the limit that I chose, whatever I pin.
4. I'm never shown a rank as certain when it's too close to call.
5. A question that I pinned is counted exactly.
6. A busy question can't be missing from the board without my being told how busy it could be.
