# Notes

## Rules that must always hold
1. Blocks made always equal blocks collected, discarded and in stock, so a cancellation never changes the
   stock.
2. Every row of a log is counted once, whichever way its date is written, or the log is refused. A line
   inside a remark isn't a row.
3. Whenever the logs make the stock negative, I'm told, even on a day that I've checked. It's never hidden
   or rounded up to zero.
4. The oldest ice goes first, to the earliest request. What's left of an order that's partly filled or
   partly canceled keeps its place.
5. At every minute, each block of an order is exactly one of credited, canceled or still owed. A block
   that's canceled, however much later, is never credited.
6. A wait is blamed on shortage only for the time when there was too little ice for that order.
7. Every shortage is found, and traced back to when the stock began falling, however long the store then
   stood empty.
8. The days add up exactly to the season's totals and to the orders' waits.
9. Neither a flag nor `--checked` ever changes a total, a wait or its blame.
10. No flag that's dated after the `--checked` day is left out, nor that of a wait that hadn't ended by then.
11. However I scroll and zoom, the cursor is on the screen, and its numbers are exact for its minute.
12. If the readout lists any crew while one is short of ice, it lists the first that's short.

## Other rules

### Reading the logs
- Times are local, and count to the minute. Seconds are dropped.
- A row has 0 to 4,294,967,295 blocks. A request for 0 isn't an order.
- One unreadable row, a file that's named twice, or logs with no rows at all stop the program with a
  message and exit code 1.
- Cells may be separated by commas, semicolons, tabs or bars, and the heading decides which. No two
  columns may have the same name, and each row needs a cell for every column, even if it's empty.
- A heading of several lines is refused if it holds a row's time and event, as a remark is.
- A ditto mark that runs on is reported at its row's first line, unless an earlier row has a fault. Any
  blank beside the mark counts as a space, such as a no-break space.

### The stock and the queue
- A minute's rows take effect together, so the stock is only judged at the end of the minute. Its
  cancellations come after its requests and collections.
- Requests of the same minute in different files line up as the files are named.
- Discards use up the oldest ice, as collections do.
- Blocks collected with no open request count as wanted on the spot, and never fill a later order.
  That goes too if the only blocks that were owed are canceled later.
- After a negative stock, the next blocks made first make up for the missing ones.

### Cancellations
- A crew can't cancel the same blocks twice, and its name is matched ignoring case. In working out what it
  has left to cancel, its collections use up its own earliest requests, and never one from a later minute.
- For a lost sale, it doesn't matter who took the ice. If Ama waits with her ice there, Kofi comes later and
  takes it, and she then cancels from an empty store, that sale is lost.
- If an order is short by even one block, all that it cancels in that minute is lost. A cancellation's
  excess is in neither Canceled nor Lost.

### Waits and shortages
- A wait ends when all of the order's blocks are credited or canceled.
- A wait or a shortage that's still open is counted up to the last row of the logs.
- A wait during a negative stock is blamed on shortage.
- If the stock wasn't falling before a shortage, the viewer says so, and traces nothing.
- A trace never goes back past the first minute of the logs, even if the stock is negative by its end.

### Flags
- In judging whether a crew came out even over a minute, only orders in its own name count, and not unnamed
  or unrequested blocks.
- A file's flag for repeats is on the first written, if several are earliest. Every row that matches is
  counted, even if they all match one row of the earlier file.
- After the negative stocks, the other flags are listed together, by time, and then in the rows' order.
- A flag that stays on a checked day counts in the list's "Flags (4)", and not in its "1 checked".

### The screen
- The columns of figures, in the lists and the readout, grow to fit. If there's no room, a crew's name or
  the word "doubtful" is cut first. In the list of flags it's the file's name, which Enter shows in full.
- The readout lists the waits that ended last, in that order, and below them the crews that are waiting. If
  those don't all fit, and the first that's short of ice would be left out, it takes the last row, even if
  that's the only one.
- A canceled row brings the "Canceled" column even if it cancels nothing. The list of days always has it.
- The readout shows one flag of the cursor's minute: the one that was chosen in the list, or else the first.
- When a line of the readout wraps, the chart gives up a row for it, down to six rows.
- From a million blocks, the chart's axis shows three digits, as in 1.23e6. The readout is always exact.
- A label on the chart is left out if it would hide a curve.
- A morning is 04:00 to noon. If the logs start or end within it, the window slides to stay inside them.
  So does a day's, after Enter in the list of days.
