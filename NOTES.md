# Notes

## Open questions
- Should every remark of several lines be refused? For now they load, as you asked, and that leaves a gap in
  rule 1. If one row ends in `"Ama`, and the next is mistyped and ends in a quote mark, it can't be told
  from a remark's second line, so it isn't counted.
- Should `--checked` keep a collection's flag that a later day's canceled row raised? For now it doesn't,
  since you named only the "Did a crew leave?" flags. On Monday, Ama requests 10, and 10 are collected with
  no name. If she cancels on Tuesday, Monday gets "No request for 10 blocks collected", which is left out.

## Rules that must always hold
1. Blocks made always equal blocks collected, discarded and in stock. Every row of a log is counted once,
   or the log is refused.
2. Whenever the logs make the stock negative, I'm told. It's never hidden or rounded up to zero, so its
   flag stays even on a day that I've checked.
3. The oldest ice goes first, to the earliest request, but never to blocks that are canceled, even later.
   What's left of an order that's partly filled or partly canceled keeps its place.
4. A wait is blamed on shortage only for the time when there was too little ice for that order.
5. Every shortage is found, and traced back to when the stock began falling, however long the store then
   stood empty.
6. However I scroll and zoom, the cursor is on the screen, and its numbers are exact for its minute.
7. No flag, checked or not, changes a total, a wait or its blame.
8. A log gives the same figures whichever way its dates are written.
9. At every minute, each block of an order is exactly one of credited, canceled or still owed.
10. A cancellation never changes the stock.
11. The days add up exactly to the season's totals and to the orders' waits.
12. `--checked` never changes a total, a wait or its blame.
13. No flag that's dated after the `--checked` day is left out, nor that of a wait that hadn't ended by then.
14. If the readout lists any crew while one is short of ice, it lists the first that's short.

## Other rules
- Times are local, and count to the minute. Seconds are dropped.
- A minute's rows take effect together, so the stock is only judged at the end of the minute. Its
  cancellations come after its requests and collections.
- A crew can cancel only what it has requested by then, and has neither collected nor canceled. That goes
  by the names on the rows, ignoring case, with blank as one name. For this, a crew's collections use up its
  own earliest requests, and never one from a later minute.
- A cancellation takes from the crew's latest request first. Any excess changes nothing, and is flagged.
- Until they're canceled, blocks are owed like any others, and count in waits, blame and shortages. A wait
  ends when all of the order's blocks are credited or canceled.
- Canceled blocks are lost if their order would be short of ice at the end of that minute, were it not for
  that minute's cancellations. It doesn't matter who took the ice: if Ama waits with her ice there, Kofi
  comes later and takes it, and she then cancels from an empty store, that's a lost sale.
- If an order is short by even one block, all that it cancels in that minute is lost. A cancellation's
  excess is in neither Canceled nor Lost.
- Requests of the same minute line up as they're written, and across files, as the files are named.
- Ice that's owed to earlier crews isn't there for a later order. With 10 blocks in stock and two orders of
  10, the second crew is short of ice and the first isn't.
- Blocks collected out of turn are credited to the front of the line. In judging whether a crew came
  out even over a minute, only orders in its own name count, and not unnamed or unrequested blocks.
- A file's flag for repeats is on the first written, if several are earliest. Every row that matches is
  counted, even if they all match one row of the earlier file.
- After the negative stocks, the other flags are listed together, by time, and then in the rows' order.
- A flag that stays on a checked day counts in the list's "Flags (4)", and not in its "1 checked".
- Discards use up the oldest ice, as collections do.
- Blocks collected with no open request count as wanted on the spot, and are flagged. They never fill a
  later order. That goes too if the only blocks that were owed are canceled later.
- After a negative stock, the next blocks made first make up for the missing ones.
- A wait during a negative stock is blamed on shortage, and that shortage is marked as doubtful.
- A shortage lasts as long as some waiting order is short of ice. An empty store with nobody waiting
  isn't one.
- If the stock wasn't falling before a shortage, the viewer says so, and traces nothing.
- A trace never goes back past the first minute of the logs, even if the stock is negative by its end.
- A wait or a shortage that's still open is counted up to the last row of the logs.
- A row has 0 to 4,294,967,295 blocks. A request for 0 isn't an order.
- One unreadable row, a file that's named twice, or logs with no rows at all stop the program with a
  message and exit code 1.
- Cells may be separated by commas, semicolons, tabs or bars, and the heading decides which. No two
  columns may have the same name, and each row needs a cell for every column, even if it's empty.
- A cell of several lines that holds a time and an event is refused too, even in the heading. That's how
  two stray quote marks would swallow the rows between them.
- A ditto mark that runs on is reported at its row's first line, unless an earlier row has a fault. Any
  blank beside the mark counts as a space, such as a no-break space.
- The columns of figures, in the lists and the readout, grow to fit. If there's no room, a crew's name or
  the word "doubtful" is cut first. In the list of flags it's the file's name, which Enter shows in full.
- The readout lists the waits that ended last, in that order, and below them the crews that are waiting.
  Those start from the front of the line. If they don't all fit, and the first that's short of ice would be
  left out, it takes the last row, even if that's the only one.
- A canceled row brings the "Canceled" column even if it cancels nothing. The list of days always has it.
- The readout shows one flag of the cursor's minute: the one that was chosen in the list, or else the first.
- When a line of the readout wraps, the chart gives up a row for it, down to six rows.
- From a million blocks, the chart's axis shows three digits, as in 1.23e6. The readout is always exact.
- A label on the chart is left out if it would hide a curve.
- A morning is 04:00 to noon. If the logs start or end within it, the window slides to stay inside them.
  So does a day's, after Enter in the list of days.
