# Reviews

## 7 January 2027, at 07c25cb

**No bug found.** There are some gaps below for the owner to decide.

### What I tried

All of it was on the built program, in a terminal.

- 200 random logs with many ties, mixed names, both forms of date and a `--checked` day. The orders, the
  days, the shortages' starts and the flags on orders, collections and cancellations all matched a
  block-by-block model of my own.
- 120 random keys on each of those, resizing between 1 by 1 and 200 by 60. Nothing panicked.
- Odd files: a byte-order mark, CR LF, bare CR, UTF-16, ditto marks, blank columns, "PM", a time zone, years
  0 and 9999, and names with Ɔ and ɛ, wide letters, line breaks or escapes. Also a log that's cut short,
  pasted twice, linked, piped in or replaced while it's open.
- A million rows, with and without cancellations. They load in under 2 seconds, and the lists open at once.

### For the owner to decide

I saw each of these, and the worst come first. Most follow a rule in README.md or NOTES.md. Times are on
Mon 3 Aug 2026 unless a day is given.

1. **`--checked` hides flags that you've never seen.** 02:00 made 20; 20:00 Ama requests 10. There are no
   flags. Add 4 Aug 06:00 made 10, and run with `--checked 2026-08-03`. Ama has now had her ice there for
   10 hours, and is still waiting, but `f` says "There are no flags after Mon 3 Aug." Should a flag stay if
   it takes a later day's row to raise it?
2. **A cancellation can undo an old order that was filled.** 02:00 made 30; 05:00 Ama requests 10; 05:10
   collected 10, with no name. 4 Aug: 05:00 "Amma" requests 10; 06:00 Ama cancels 10. Monday's order, filled
   in ten minutes, now shows 0/10 and a wait of 1d 1h 00m, and Tuesday's stays open. The canceled row has no
   flag. Monday gets two, which `--checked 2026-08-03` hides. Should a row that cuts so old an order be
   flagged?
3. **One old negative stock keeps the title bar from showing what's new.** 02:00 made 10; 05:00 discarded
   11; 06:00 made 20. 5 Aug: 05:00 Yaw collects 2. The bar says just "Negative stock: press f", whether
   `--checked` is 4 Aug, which leaves Yaw's flag, or 5 Aug. That's the trouble that the option was meant to
   end, and its ticket excepts only repeats. This bears on the open question in NOTES.md.
4. **A request that's written a minute late makes up a shortage.** 02:00 made 10; 05:00 Ama collects 10;
   05:01 Ama requests 10. 4 Aug: 02:00 made 10. There's a shortage of 20h 59m, which isn't marked doubtful.
   The one hint is "No request for 10 blocks collected", which README.md's list of flags doesn't explain.
5. **Some slips in a log change the figures with no flag.** Should any of these get one?
   - `2026-08-03 02:00,made,1,200` is read as 1 block, with a crew called "200".
   - A file with no crew column that's cut off inside its last number, `made,12` for 120, is read as 12.
   - Rows pasted twice into one file count twice.
   - One batch dated month first, `08/04/2026` in an August log, makes the oldest ice 118 days old.
6. **Without names, the wrong order is cut, with no flag.** 02:00 made 10; 04:00 requested 30; 04:30
   requested 10; 06:00 canceled 30; 06:15 collected 10. The orders show 10/30 and 0/10, though it was
   surely the first crew that left.
7. **A trace can miss a fall, or name one that's long over.** If 101 blocks fall to 1 on Monday, and 5 are
   made on Thursday, a shortage that morning says "The stock wasn't falling". If 100 are discarded on
   Monday, and the store stands empty until 90 are made on 20 Aug, an order for 95 is traced back 17 days.
   Both follow the rule that you chose.
8. **The list of days can outgrow 80 columns.** Take a year in which, each day, 40 crews request 10 at
   04:00, 30 blocks are canceled at 05:00, and 370 are made at 06:00 and collected at 08:00. The total of
   "Ice there" is cut to "1125d 10h …", and 84 columns show it whole. In a year with crews that left and
   have no canceled rows, the days' own figures were cut too. The mark "…" showed each time.
