# Ice Made and Taken

A terminal viewer for a harbor ice house's logs. It draws the running totals of blocks made and blocks
taken. The gap upward is the stock, and the gap across is the age of the oldest ice. Tab swaps in blocks
requested and collected or canceled, where the gap across is the crews' wait.

    Ice Made and Taken  17 Aug – 24 Aug 2026                Negative stock: press f
    ⠒⠒ made  ⠒⠒ taken  ░ stock  ▒ short
           │               ┊╌ stock falling ╌╌╌╌╌╌╌╌╌╌╌╌╌╌╌╌╌╌╌╌╌╌╌╌╮         ⢀⣀⣤⠤⠤⠴
           │               ┊                                        ╎▒▒⢀⣀⣤⣤⣖⣚⣩⠟⠁
      8,000┤               ┊                                   ⣀⣠⠤⠴⠒⢲⠞⠉⠉
           │               ┊                            ⣀⣠⢤⡴⠒⠛⠛⠓⠒⠒⠒⠚⠉
           │               ┊                   ⢀⣀⡤⠤⠖⠚⠉⠉⠉⠁⢀⡞         ╎
           │               ┊            ⢀⣀⣠⠤⠖⠚⠉⠉⣠⠏⠉⠉⠉⠉⠉⠉⠉⠉          ╎
      7,500┤  315 in stock ┊    ⣀⣠⠤⠴⠒⠋⠉⠉⠉░⣀⣀⣀⣀⣀⡴⠃                   ╎
           │         ⢀⣀⣀⣀⡤⠤┃⠴⠒⠚⠉⠁░░░░⢠⠞⠉⠉⠉⠁                         ╎
           │   ⣀⣠⠤⠴⠒⠋⠉░░░░░┃⣠⠤⠤⠤⠤⠤⠤⠤⠴⠋                              ╎
      7,000┤◀━ 1d 15h 50m ━●⠁                                       ╎
           └──┴18 Aug───┴19 Aug───┴20 Aug────┴21 Aug───┴22 Aug───┴23 Aug───┴24 Aug──
        324      ▁▁▃▃▄▅▅▇▇█▄▂▃▃▄▄▅▇▇▇▂   ▂▁▃▃▄▆▂       ▁▁
      stock ▅▅▆▆██████████████████████▇▇████████▆▄▄▄▆▇▇███▂ ▁▁▃▃▄▆▆▆▄   ▁▁▂▂▄▄▁
      waits               ···       ····      ····       ··▲       ·▲▲▲▲     ·▲▲▲▲▲▲
    Wed 19 Aug 05:50  Stock 315  Oldest ice 1d 15h 50m  Nobody waiting
    7,328 made = 6,230 collected + 783 discarded + 315 in stock
    Shortage 8 of 13: Sun 23 Aug 07:45 for 6h 15m, up to 89 blocks short
    Falling since Wed 19 Aug 05:50 from 324: +768 made -991 collected -40 discarded
    Crew                         Asked Blocks Canceled    Waited Ice short Ice there
    Nhyira            Mon 17 Aug 09:25    7/7        0       50m       35m       15m
    Still One God     Wed 19 Aug 05:35    9/9        0       15m        0m       15m
    ? help  ←→ move  ↑↓ zoom  n p shortage  b trace  Tab swap  s o f d lists  q quit

## Running it

    stet build
    tmp/main --demo         # a made-up season
    tmp/main example.csv    # one short morning
    tmp/main --checked 2026-08-04 log.csv    # without the flags that you've already checked

Name as many logs as you have, and they're merged by time. The program only reads them. It needs a UTF-8
terminal, and is laid out for 80 by 24 or more.

| Keys | What they do |
|-|-|
| ← → or `h` `l` | Move the cursor |
| ↑ ↓ or `+` `-` | Zoom in and out, down to an hour |
| `1` to `5` | Show the season, a month, a week, a day, or that day's morning |
| PgUp PgDn or `[` `]` | Scroll half a screen |
| Home End or `g` `G` | Go to the start or the end of the logs |
| `,` `.` | Go to the previous or next row of the logs |
| `p` `n` | Go to the previous or next shortage |
| `b` | Trace a shortage back to when the stock began falling, and return |
| Tab | Swap the ice's curves and the boats' |
| `s` `o` `f` `d` | List the shortages, orders, flags or days. Enter goes to one, and Esc goes back |
| `?` `q` | Help, and quit |

## The logs

A log is a CSV file in UTF-8, as a spreadsheet saves it. The rows may be in any order.

    time,event,blocks,crew
    2026-08-03 22:00,made,20,
    2026-08-04 04:00,requested,12,Yaw
    2026-08-04 04:30,collected,12,Yaw
    2026-08-04 04:45,discarded,2,

The events are `made`, `requested`, `collected`, `discarded` and `canceled` (or `cancelled`). `crew` is
optional, and other columns are ignored. The store starts empty, so write any opening stock as a `made`
row. NOTES.md has the finer rules.

A date may also have slashes, as in 04/08/2026 or 4/8/2026, and one file may have both forms. It's always
day first, with a four-digit year. Month first is never read: 08/13/2026 is refused, and 08/04/2026 is
taken as 8 April.

Don't type ditto marks. In a CSV file, a quote mark (") opens a cell that runs to the next one, and
swallows any rows between them. So a log is refused if a quote mark that's alone in its cell, but for
spaces, opens a cell that runs on to another line. **A real remark of several lines is refused too if it
begins with a line break or the separator,** so begin it with a word. Other remarks of several lines load,
unless they hold a row's time and event. So close each quote that you open: a mistyped row between `"Ama`
and a later quote mark in that column is taken for part of the remark.

## Crews that give up

When a crew sails without all its ice, add a `canceled` row for the blocks that it no longer wants, at the
minute that it left:

    2026-08-04 06:00,canceled,4,Ama

Until then those blocks are owed like any others, so the crew's wait and any shortage stay on record. No
collection is credited to them, even an earlier one. If the logs have such a row, the orders get a
"Canceled" column, and the boats' lower curve counts canceled blocks too.

A cancellation takes from its crew's latest request first, and only what that crew hasn't collected. This
goes by the names on the rows, so write the name on the request, the collections and the cancellation.
All the rows with no name count as one crew's, so **without names the wrong order may be cut.**

## The days

`d` lists every day from the first row's to the last's, above a line of season totals. Enter shows a day
on the chart.

- **Lost** is the part of **Canceled** whose order was short of ice when the crew gave up.
- **Ice short** and **Ice there** add up all the crews' waiting in that day. A wait is split at midnight.

## Traces

The stock rises with every batch, so a shortage is traced to the top of the whole slide. The trace goes
back to the latest higher stock, if that was still held within 36 hours before the lower one was reached,
and then on from there in the same way. At every step, the minutes in which the stock is zero or less
don't count toward the 36 hours, so the trace reaches back across a breakdown of any length.

That only holds for an empty store. If even one block stays in it for more than 36 hours, and a batch then
lifts the stock, the fall has ended there, and the next shortage may have none.

## Flags

The title bar says when there's something to check, and `f` lists it, with any negative stock first. If a
negative stock isn't the only flag, the bar counts them all, as in "Negative stock, 2 flags: f". A flag
never changes a total, a wait or its blame.

- **"Collected by Kofi, credited to Ama."** Blocks always go to the front of the line, whoever took them,
  and only pass over those that are canceled. Crews that are served in one minute may be written in any
  order: a row isn't flagged if, over that whole minute, its crew is credited with at least as many blocks
  as it collected.
- **"Ice there 8h or more. Did a crew leave?"** is on the request's row of any order, filled or still open,
  whose "Ice there" time is that long. Time short of ice doesn't count. A crew that sails without all its
  ice keeps its place, and is credited with the next crews' blocks, so their waits look too long as well.
  It may be an earlier crew that left than the one that's flagged. To correct the log, start at the first
  such flag, and look at that order and the ones before it. Add a `canceled` row for the blocks that the
  crew left without, at the time that it left, and load the log again.
- **"Waited 16h or more. Did a crew leave?"** is on the request's row of any other order that has waited
  that long, whatever the blame, and whether it's filled, canceled or still open. A crew that leaves an
  empty store keeps its place too, and can make up a long wait and a shortage on every day after. Correct
  the log in the same way. **A crew that left can go unnoticed if no wait reaches either limit.**
- **"No order for 3 canceled blocks"** means that the row cancels more than its crew was still waiting for,
  going by the names. The excess changes nothing. Check how the name is spelled.
- **"3 rows repeat an earlier file"** may mean that two logs overlap. A row repeats if a file named earlier
  has a row with the same minute, event, blocks and crew, ignoring the name's case. Each file with such
  rows gets one flag, on the earliest of them. They still count, since two machines may log alike, so
  delete them if they're copies. Equal rows within one file aren't repeats.

## Flags that you've checked

A flag stays even if the log is right. `--checked DATE` says that you've been through the logs up to the
end of that day. Flags whose "When" is that day or earlier are then left out of the list, the title bar's
count and the readout, and the list's title says how many, as in "Flags (4), 1 checked". Write DATE as in
the logs, with no time: 2026-08-04 or 4/8/2026. It may be before or after the logs.

Either "Did a crew leave?" flag is left out only if that order's wait ended on the checked day or earlier.
An order that's still open keeps its flag, whatever date you give. The flag's "When" is still the request's.

Two kinds of flag always stay: rows that repeat an earlier file, since a new file may overlap days that
you've checked, and a negative stock, which is never hidden. The option works with `--demo` too, but the
demo's only flag is a negative stock.

**New or edited rows can raise a flag on a day that you've checked, so now and then run without
`--checked`.** For example, a `canceled` row this morning can leave last night's collection with no request,
and that flag is dated last night.

## What's proved

These rules hold for any logs, at every minute. The proofs have three limits:

- They start at the rows that were read, and stop at the figures. Reading the logs and the `--checked`
  date is only tested, and so is putting the right figure on the screen.
- They take as given how many blocks each `canceled` row cancels, and from which of its crew's requests.
  It's only tested that a row cancels all that it should, takes the latest request first, and spares what
  the crew has collected. What's owed, the waits, the shortages and the lost sales all rest on that.
- They don't rule out a crash.

The rules:

- **Totals.** No row is lost or counted twice. Blocks made, requested, collected and discarded are the sums
  of the rows so far, and blocks made equal blocks collected, discarded and in stock. What's owed is exact,
  even when ice is collected with no request.
- **Cancellations** never change the stock. A row cancels no more than it says, and only from requests that
  its own crew had made by then. No order loses more than it asked for.
- **Negative stock.** Each stretch of it has one flag, with its exact start, end and lowest figure, and
  there are no false ones. The flag names a row that took ice in the stretch's first minute. Which row, if
  there are several, is only tested.
- **Long waits.** A request has the 8-hour flag just when its order's "Ice there" is that long, and otherwise
  the 16-hour flag just when its whole wait is. It's only tested that a flag isn't listed twice.
- **Checked days.** `--checked` changes no total, wait or blame. It leaves out exactly the flags of waits
  that had ended by then, and the other flags dated that day or earlier, except repeats and negative
  stocks. The rest keep their order, and the count of those left out is exact.
- **The line.** Every request for ice has a place, in time order, and as written within a minute. An order
  is credited with nothing before it's placed, or until the orders ahead have all that they don't cancel.
  So a wait goes by who is credited, which may not be who took the ice.
- **Orders.** Each block of an order is exactly one of credited, canceled or still owed, and one that's
  canceled is never credited. A crew is waiting just while its order is owed some blocks, and those blocks
  add up to the total that's owed.
- **The ice's age.** The oldest ice is the earliest batch that hasn't all gone.
- **Blame.** "Ice short" is exactly the minutes of a wait in which the stock couldn't cover the rest of that
  order and those ahead of it. "Ice there" is exactly the rest of the wait.
- **Lost sales.** Canceled blocks are lost just when their order would have been short of ice, had nobody
  canceled in that minute. So none is lost if there was enough ice for everyone.
- **The days** run from the first row's to the last's. Each figure is exact for its day, Lost is part of
  Canceled, and the days add up to the season's totals and to the orders' waits.
- **Shortages.** A shortage lasts exactly while some waiting order is short. They're in time order, and
  none is empty, split or repeated. Each one's "Short by" and "Crews lost" are exact, and it's doubtful
  just when the stock is negative during it.
- **Traces.** A trace goes back exactly as far as the 36-hour rule above says, to a stock that isn't
  reached again before the shortage. It never stops short of a higher stock when only an empty store lies
  between them. The blocks made, collected and discarded during the fall match the rows.
- **The readout's crews.** If there's a row for any crew, the first that's short of ice is chosen, and the
  waiting crews above the last row are the front of the line. That those rows fit the screen is only tested.
- **The cursor** stays within the logs and within the stretch of time that's shown, and each minute of
  that stretch falls in one of the chart's columns.

## What's only tested

A slow model moves one block and one minute at a time. It's compared with the program on generated logs,
some of 25 minutes, some of five days with crews named, and some with a crowd at midnight. That checks the
figures above a second way, and is the main check on these:

- Which requests a cancellation cuts, and by how much.
- The flags for a collection that's out of turn or has no request, for a cancellation with no order, and
  for rows that repeat an earlier file, and the order of those flags.
- The text of the readout and of the four lists, and which shortage the readout explains.
- The colors of the crews in the readout, and how many blocks each of the chart's shades covers.
- The figures on the rulers, and the strips' marks for a wait, a shortage and a negative stock.
- Where `n` and `b` go, and which flag Enter shows.

Reading and merging the files, both forms of date, writing times, the curves, the stock's bars, the title
bar, what the screens say of checked flags and the other keys have their own tests, and no proofs. A script
runs the built program on logs of 200,000 rows. Nothing checks the other colors.
