# Notes

## Open questions
- **Does ice that's owed to earlier crews count as ice for a later order?** I assumed not. With 10
  blocks in stock and two orders of 10, the second crew is short of ice and the first isn't.
- **What if a crew collects out of turn?** The spec matches ice to the earliest request, so the
  blocks are credited to the crew at the front, whoever the row names. The row is flagged.
- **What if a crew gives up and sails?** The spec has no such event, so the order stays open and takes
  the next blocks collected. The manager has to lower that request in the log to what the crew took.
- **When did stock "begin falling", given that it rises with every batch?** I took the top of the whole
  slide, and not the last batch. The trace goes back to each higher stock that was still held within
  36 hours before the lower one was reached, which spans one daily cycle.

## Rules that must always hold
1. Blocks made always equal blocks collected, discarded and in stock, and every row is counted once.
2. Whenever the logs make the stock negative, I'm told. It's never hidden or rounded up to zero.
3. The oldest ice goes first, to the earliest request. A partly filled order keeps its place.
4. A wait is blamed on shortage only for the time when there was too little ice for that order.
5. Every shortage is found, and traced back to when the stock began falling.
6. However I scroll and zoom, the cursor is on the screen, and its numbers are exact for its minute.
