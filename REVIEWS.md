# Reviews

## 7 January 2027, again, at 14ee5d5

**One bug, a small one.** This review looked where the one below didn't, and the program is the same.

### What I tried

All of it was on the built program, in a terminal.

- 9,000 random keys on 150 random logs, checking each screen against a minute-by-minute model of my own: the
  readout, the rulers' figures, the cursor's place on both axes, the strips' marks under it, and where `n`,
  `p`, `b`, `,` and `.` go. Also the list of orders as it scrolls, and the shortages' figures and traces.
  All matched.
- Keys sent in one burst, Ctrl-Z and `fg`, Ctrl-C, and running with no terminal.
- Some 35 odd files, with quotes and ditto marks in different columns, blank lines, remarks of several
  lines, two logs joined by `cat`, and accents typed in two ways.
- A line of 96,000 waiting orders, where the keys answer at once, and a file for each day. 365 files load
  in 0.2 seconds, 1,100 in 1.6, and 3,650 in 20.

### The bug

**A mistyped row under a ditto mark is dropped, with no message or flag.**

    time,event,blocks,crew,note
    2026-08-03 02:00,made,30,,big machine
    2026-08-03 03:00,made,30,,"
    2026-08-03 04.00,made,30,,"

- **The right answer** is a message and exit code 1. NOTES.md says that every row is counted once, and that
  one unreadable row stops the program. Either slip alone is refused: the ditto marks if the time is 04:00,
  and the time if the note is written out.
- **The program** opens with "60 made", where the log has 90, and `f` says "There are no flags." It does the
  same if the last row has `4:00 PM` for its time, or `mde` for its event. Add a request for 80 at 05:00 and
  a batch at 07:00, and it reports a shortage of 2h 00m that never happened.

It takes a log that's typed by hand, since a spreadsheet would escape the marks.

### For the owner to decide

I saw each of these, and the worst come first. The first three follow a rule in README.md or NOTES.md.
Times are on Mon 3 Aug 2026 unless a day is given.

1. **A crew that leaves an empty store can make up a shortage every day after, with no flag.** No crew is
   named. 05:00 requested 10, and that crew sails with no canceled row. On each of 4, 5 and 6 Aug: 02:00 made
   10; 05:00 requested 10; 05:10 collected 10. Those crews waited ten minutes, but the orders of Monday to
   Wednesday each show 1d 0h 10m, and each brings a shortage of 21 hours. Only 3h 10m of a wait is "Ice
   there", so "Did a crew leave?" is never asked. Should a wait of a day be flagged, whatever its blame?
2. **A batch that wasn't logged makes up later shortages, and they aren't marked doubtful.** 02:00 made 10;
   04:00 Ama requests 30; 04:10 Ama collects 30. 4 Aug: 02:00 made 25; 04:00 Kofi requests 10; 06:00 made 10,
   and Kofi collects 10. The flag says that the stock is -20 "until Tue 4 Aug 02:00", as if the trouble ended
   then. Yet Kofi's 2 hours are blamed on shortage, with 25 fresh blocks in the store. With the missing 20
   logged at 03:00, there are no shortages. Should those after a negative stock be doubtful too?
3. **Correcting a request with a canceled row can count as a lost sale.** 02:00 made 50; 05:00 Ama requests
   100, a slip for 10, and cancels 90; 05:10 Ama collects 10. The day has 90 lost. README.md could say to
   mend such a slip in the request itself.
4. **A crew with two orders counts as two crews.** 02:00 made 5; 04:00 Ama requests 10; 04:30 Ama requests
   5; 06:30 made 10; 06:40 Ama collects 15. She was short for 2h 30m, but the readout says "2 waiting", and
   "Crews lost" and the day's "Ice short" are 4h 30m. Also, neither README.md nor the help says what "Crews
   lost" means. It's a time, and has nothing to do with the days' "Lost".
5. **The readout can leave out the crew that's short.** Run `--demo` at 80 by 24, and press `p` twice. It
   says "3 waiting", and lists the two whose ice is there. Black Stars, whose order began the shortage,
   doesn't fit, and the readout can't be scrolled. It shows with 30 rows.
6. **A wrong year in `--checked` hides new flags, and the screen doesn't show the year.** 02:00 made 20;
   05:00 Yaw collects 2. With `--checked 2027-08-02`, `f` says "There are no flags after Mon 2 Aug.", though
   Yaw's is on 3 Aug. The ticket allows a date after the logs, and gives that wording.

## 7 January 2027, at 07c25cb

**No bug found.** There are some gaps below for the owner to decide.

### What I tried

All of it was on the built program, in a terminal.

- 200 random logs with many ties, mixed names, both forms of date and a `--checked` day. The orders, the
  days, the shortages' starts and the flags on orders, collections and cancellations all matched a
  block-by-block model of my own.
- 120 random keys on each of those, resizing between 1 by 1 and 200 by 60. Nothing panicked.
- Odd files: a byte-order mark, CR LF, bare CR, UTF-16, ditto marks, blank columns, "PM", a time zone, years
  0 and 9999, and names with Ɔ and ɛ, wide letters, line breaks or escapes. Also a log that's cut short,
  pasted twice, linked, piped in or replaced while it's open.
- A million rows, with and without cancellations. They load in under 2 seconds, and the lists open at once.

### For the owner to decide

I saw each of these, and the worst come first. Most follow a rule in README.md or NOTES.md. Times are on
Mon 3 Aug 2026 unless a day is given.

1. **`--checked` hides flags that you've never seen.** 02:00 made 20; 20:00 Ama requests 10. There are no
   flags. Add 4 Aug 06:00 made 10, and run with `--checked 2026-08-03`. Ama has now had her ice there for
   10 hours, and is still waiting, but `f` says "There are no flags after Mon 3 Aug." Should a flag stay if
   it takes a later day's row to raise it?
2. **A cancellation can undo an old order that was filled.** 02:00 made 30; 05:00 Ama requests 10; 05:10
   collected 10, with no name. 4 Aug: 05:00 "Amma" requests 10; 06:00 Ama cancels 10. Monday's order, filled
   in ten minutes, now shows 0/10 and a wait of 1d 1h 00m, and Tuesday's stays open. The canceled row has no
   flag. Monday gets two, which `--checked 2026-08-03` hides. Should a row that cuts so old an order be
   flagged?
3. **One old negative stock keeps the title bar from showing what's new.** 02:00 made 10; 05:00 discarded
   11; 06:00 made 20. 5 Aug: 05:00 Yaw collects 2. The bar says just "Negative stock: press f", whether
   `--checked` is 4 Aug, which leaves Yaw's flag, or 5 Aug. That's the trouble that the option was meant to
   end, and its ticket excepts only repeats. This bears on the open question in NOTES.md.
4. **A request that's written a minute late makes up a shortage.** 02:00 made 10; 05:00 Ama collects 10;
   05:01 Ama requests 10. 4 Aug: 02:00 made 10. There's a shortage of 20h 59m, which isn't marked doubtful.
   The one hint is "No request for 10 blocks collected", which README.md's list of flags doesn't explain.
5. **Some slips in a log change the figures with no flag.** Should any of these get one?
   - `2026-08-03 02:00,made,1,200` is read as 1 block, with a crew called "200".
   - A file with no crew column that's cut off inside its last number, `made,12` for 120, is read as 12.
   - Rows pasted twice into one file count twice.
   - One batch dated month first, `08/04/2026` in an August log, makes the oldest ice 118 days old.
6. **Without names, the wrong order is cut, with no flag.** 02:00 made 10; 04:00 requested 30; 04:30
   requested 10; 06:00 canceled 30; 06:15 collected 10. The orders show 10/30 and 0/10, though it was
   surely the first crew that left.
7. **A trace can miss a fall, or name one that's long over.** If 101 blocks fall to 1 on Monday, and 5 are
   made on Thursday, a shortage that morning says "The stock wasn't falling". If 100 are discarded on
   Monday, and the store stands empty until 90 are made on 20 Aug, an order for 95 is traced back 17 days.
   Both follow the rule that you chose.
8. **The list of days can outgrow 80 columns.** Take a year in which, each day, 40 crews request 10 at
   04:00, 30 blocks are canceled at 05:00, and 370 are made at 06:00 and collected at 08:00. The total of
   "Ice there" is cut to "1125d 10h …", and 84 columns show it whole. In a year with crews that left and
   have no canceled rows, the days' own figures were cut too. The mark "…" showed each time.
