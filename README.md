# Ice Made and Taken

Why do crews wait for ice on some days, while it melts on others? This program helps the manager of a harbor
ice house to find out. It reads your logs of the blocks that were made, requested, collected and discarded,
and draws them in a terminal. You can see how long the ice sat and the crews waited, whether a wait was for
want of ice, and when the stock began to fall before each shortage.

## A first morning

The log example.csv has one short morning. Twenty blocks are made on Monday night. On Tuesday, Yaw, Ama and
Kofi ask for 27 between them, and the next batch comes at 07:00. To open it, run these two commands in this
folder. You need a UTF-8 terminal of 80 by 24 or more.

    stet build
    tmp/main example.csv

**Press `p`** to go to the previous shortage. A shortage is a stretch of time in which some crew is waiting
and there's too little ice for its order. At 80 by 24, that one key gives this screen:

    Ice Made and Taken  3 Aug – 4 Aug 2026
    ⠒⠒ made  ⠒⠒ taken  ░ stock  ▒ short
         50┤                                stock falling ╭╌╌╌┊             ⢸⠉⠉⠉⠉
           │                                              ╎   ┊             ⢸░░░░
         40┤                                              ╎   ┊             ⢸░░░░
           │                                              ╎   ┊             ⢸░░░░
         30┤                                              ╎   ┊      ▒▒▒▒▒▒▒⢸░░░⡏
         20┤⣀⣀⣀⣀⣀⣀⣀⣀⣀⣀⣀⣀⣀⣀⣀⣀⣀⣀⣀⣀⣀⣀⣀⣀⣀⣀⣀⣀⣀⣀⣀⣀⣀⣀⣀⣀⣀⣀⣀⣀⣀⣀⣀⣀⣀⣀⣀⣀⣀⣀┃⣀⣀⣀⣀⣀⣀⣀⣀⣀⣀⣀⣀⣀⣸⣀⣸⠉⠁
           │⡇░░░░░░░░░░░░░░░░░░░░░░░░░░░░░░░░░░░░░ 6 in stock ┃⢸
         10┤━━━━━━━━━━━━━━━━━━━━━━ 7h 00m ━━━━━━━━━━━━━━━━━━━━●⠉
           │⡇░░░░░░░░░░░░░░░░░░░░░░░░░░░░░░░░░░░░░░░░░░░░░⢸   ┊
          0┤⣇⣀⣀⣀⣀⣀⣀⣀⣀⣀⣀⣀⣀⣀⣀⣀⣀⣀⣀⣀⣀⣀⣀⣀⣀⣀⣀⣀⣀⣀⣀⣀⣀⣀⣀⣀⣀⣀⣀⣀⣀⣀⣀⣀⣀⣀⣸   ┊
           └┴22:00────────┴4 Aug────────┴02:00─────────┴04:00────────┴06:00─────────
         30 ▃▃▃▃▃▃▃▃▃▃▃▃▃▃▃▃▃▃▃▃▃▃▃▃▃▃▃▃▃▃▃▃▃▃▃▃▃▃▃▃▃▃▃▃▃▃                   █▆▆▄
      stock ██████████████████████████████████████████████▅▅▄▄▄              ████
      waits                                            ····   ▲▲▲▲▲▲▲▲▲▲▲▲▲▲▲····
    Tue 4 Aug 05:00  Stock 6  Oldest ice 7h 00m  1 waiting, up to 0m
    20 made = 12 collected + 2 discarded + 6 in stock
    Shortage 1 of 1: Tue 4 Aug 05:00 for 2h 00m, up to 9 blocks short
    Falling since Tue 4 Aug 04:30 from 20: +0 made -12 collected -2 discarded
    Crew                         Asked    Blocks      Waited   Ice short   Ice there
    Yaw                Tue 4 Aug 04:00     12/12         30m          0m         30m
    Ama                Tue 4 Aug 05:00      0/10          0m          0m          0m
    ? help  ←→ move  ↑↓ zoom  n p shortage  b trace  Tab swap  s o f d lists  q quit

The upper curve counts the blocks made so far, and the lower one counts those taken, whether they were
collected or discarded. The cursor is the ●. From there, the gap upward is the stock, which is 6 blocks, and
the gap across is the age of the oldest ice, which is 7 hours. Below the chart, the "stock" strip shows the
stock as bars. The "waits" strip has ▲ where a crew was short of ice, and · where one waited with enough.
The lines under the strips are the readout, which gives the figures for the cursor's minute. It says that
the shortage began at 05:00, when Ama asked for 10 blocks, and lasted two hours.

**Press `b`** to go back to when the stock began falling. The readout now says "Tue 4 Aug 04:30" and
"Stock 8". The store had held 20 blocks all night. Then Yaw collected 12, and 2 were discarded, and none
were made before Ama came.

**Press `o`** to list the orders. "Blocks" is how many the order got, out of those that it asked for.

    Crew                                    Asked Blocks Waited Ice short Ice there
    Yaw                           Tue 4 Aug 04:00  12/12    30m        0m       30m
    Ama                           Tue 4 Aug 05:00  10/10 2h 15m    2h 00m       15m
    Kofi                          Tue 4 Aug 06:00    5/5 1h 30m    1h 00m       30m

- **Ice short** is the part of a wait in which the stock couldn't cover the rest of that order and the
  orders ahead of it in the queue. Only this part is blamed on shortage.
- **Ice there** is the rest of the wait, which may have gone on loading, paying or turning up.

**Press `s`** to list the shortages.

              Began Lasted Short by Crews lost   Falling since From
    Tue 4 Aug 05:00 2h 00m        9     3h 00m Tue 4 Aug 04:30   20

- **Short by** is the most blocks that were lacking at once, and **From** is the stock before it fell.
- **Crews lost** is a time. It adds up the "Ice short" of all the orders during the shortage, which here is
  two hours for Ama and one for Kofi. It isn't a number of crews, and it isn't the days' "Lost".
- A shortage is marked **doubtful** if the logs make the stock negative at some time during it. That can't
  really happen, so the ice may have been there and not written down. This one isn't doubtful.

**Press `d`** to list the days.

    Day        Made Collected Discarded Canceled Lost Ice short Ice there
    Mon 3 Aug    20         0         0        0    0        0m        0m
    Tue 4 Aug    30        27         2        0    0    3h 00m    1h 15m

So there was enough ice in all, but it came at the wrong time. The first batch sat for six and a half hours
before any was collected, and the second came two hours after Ama needed it. **Press `q`** to quit.

## Your own season

    tmp/main plant.csv sales.csv             # your own logs
    tmp/main --checked 2026-08-04 log.csv    # without the flags that you've already checked
    tmp/main --demo                          # a made-up season, to practice on

Name as many logs as you have, and they're merged by time. The program only reads them. First press `f` for
the flags, which are rows that may be mistakes, since one mistake can spoil every figure after it. Then
press `d`, and compare the days that have much "Discarded" with those that have much "Ice short". Press
Enter on a day to see it on the chart, `n` for the next shortage, and `b` for where that began.

| Keys | What they do |
|-|-|
| ← → or `h` `l` | Move the cursor |
| ↑ ↓ or `+` `-` | Zoom in and out, down to an hour |
| `1` to `5` | Show the season, a month, a week, a day, or that day's morning |
| PgUp PgDn or `[` `]` | Scroll half a screen |
| Home End or `g` `G` | Go to the start or the end of the logs |
| `,` `.` | Go to the previous or next row of the logs |
| `p` `n` | Go to the previous or next shortage |
| `b` | Trace a shortage back to when the stock began falling, and return |
| Tab or `c` | Swap the ice's curves and the boats' |
| `s` `o` `f` `d` | List the shortages, orders, flags or days. Enter goes to one, and Esc goes back |
| `?` `q` | Show the help, and quit |

The boats' curves count the blocks requested, and those collected or canceled. There the gap upward is the
ice that's owed, and the gap across is how long the first crew in the queue has waited.

## The logs

A log is a CSV file in UTF-8, as a spreadsheet saves it. The rows may be in any order.

    time,event,blocks,crew
    2026-08-03 22:00,made,20,
    2026-08-04 04:00,requested,12,Yaw
    2026-08-04 04:30,collected,12,Yaw
    2026-08-04 04:45,discarded,2,

The events are `made`, `requested`, `collected`, `discarded` and `canceled` (or `cancelled`). `crew` is
optional, and other columns are ignored. The store starts empty, so write any opening stock as a `made`
row. NOTES.md has the finer rules.

**Write numbers without commas.** A row that ends in `made,1,200` is read as 1 block for a crew called
"200", and nothing flags it.

A date may also have slashes, as in 04/08/2026 or 4/8/2026, and one file may have both forms. It's always
day first, with a four-digit year. Month first is never read: 08/13/2026 is refused, and 08/04/2026 is
taken as 8 April.

Don't type ditto marks. In a CSV file, a quote mark (") opens a cell that runs to the next one, and
swallows any rows between them. So a log is refused if a quote mark that's alone in its cell, but for
spaces, opens a cell that runs on to another line. **A real remark of several lines is refused too if it
begins with a line break or the separator,** so begin it with a word. Other remarks of several lines load,
unless they hold a row's time and event. So close each quote that you open: a mistyped row between `"Ama`
and a later quote mark in that column is taken for part of the remark.

## Crews that give up

When a crew sails without all its ice, add a `canceled` row for the blocks that it no longer wants, at the
minute that it left:

    2026-08-04 06:00,canceled,4,Ama

Until then those blocks are owed like any others, so the crew's wait and any shortage stay on record. No
collection is credited to them, even an earlier one. If the logs have such a row, the orders get a
"Canceled" column, and the boats' lower curve counts canceled blocks too.

A cancellation takes from its crew's latest request first, and only what that crew hasn't collected. This
goes by the names on the rows, so write the name on the request, the collections and the cancellation.
All the rows with no name count as one crew's, so **without names the wrong order may be cut.**

**A missing or misspelled name can make a cancellation cut an old order.** Say that Ama's collection on
Monday has no name, and her request on Tuesday is written "Amma". If Ama then cancels, it's Monday's order
that's cut, though it was filled, and Tuesday's stays open.

**Mend a mistyped request in its own row,** since a canceled row can count as a lost sale. If 100 was typed
for 10 with 50 in stock, canceling 90 shows as 90 blocks lost.

## The days and the waits

`d` lists every day from the first row's to the last's, above a line of season totals. Enter shows a day
on the chart.

- **Lost** counts the blocks of lost sales. It's the part of **Canceled** whose order was short of ice when
  the crew gave up.
- **Ice short** and **Ice there** add up all the crews' waiting in that day. A wait is split at midnight.

**Waits count by order, so a crew with two orders counts twice.** That goes for the days, for "Crews lost"
and for the readout, where "2 waiting" may be one crew.

## Traces

The stock rises with every batch, so a shortage is traced to the top of the whole slide. The trace goes
back to the latest higher stock, if that was still held within 36 hours before the lower one was reached,
and then on from there in the same way. At every step, the minutes in which the stock is zero or less
don't count toward the 36 hours, so the trace reaches back across a breakdown of any length.

That only holds for an empty store. If even one block stays in it for more than 36 hours, and a batch then
lifts the stock, the fall has ended there, and the next shortage may have none.

## Flags

The title bar says when there's something to check, and `f` lists it, with any negative stock first. If a
negative stock isn't the only flag, the bar counts them all, as in "Negative stock, 2 flags: f". A flag
never changes a total, a wait or its blame.

- **"Stock is -20 at worst, until Tue 4 Aug 02:00"** means that the logs have more ice gone than was made,
  as when a batch wasn't logged. **After such a batch, the stock stays too low even once it's above zero.**
  Later shortages may be false, and they aren't marked doubtful. Add the batch to the log.
- **"No request for 10 blocks collected"** means that no order was waiting for those blocks. A request
  that's timed after its collection raises this flag, even if it's only a minute late. That request then
  waits for ice that has already gone, and **can make up a shortage.** Correct its time.
- **"Collected by Kofi, credited to Ama."** Blocks always go to the front of the queue, whoever took them,
  and only pass over those that are canceled. Crews that are served in one minute may be written in any
  order: a row isn't flagged if, over that whole minute, its crew is credited with at least as many blocks
  as it collected.
- **"Ice there 8h or more. Did a crew leave?"** is on the request's row of any order, filled or still open,
  whose "Ice there" time is that long. Time short of ice doesn't count. A crew that sails without all its
  ice keeps its place, and is credited with the next crews' blocks, so their waits look too long as well.
  It may be an earlier crew that left than the one that's flagged. To correct the log, start at the first
  such flag, and look at that order and the ones before it. Add a `canceled` row for the blocks that the
  crew left without, at the time that it left, and load the log again.
- **"Waited 16h or more. Did a crew leave?"** is on the request's row of any other order that has waited
  that long, whatever the blame, and whether it's filled, canceled or still open. A crew that leaves an
  empty store keeps its place too, and can make up a long wait and a shortage on every day after. Correct
  the log in the same way. **A crew that left can go unnoticed if no wait reaches either limit.**
- **"No order for 3 canceled blocks"** means that the row cancels more than its crew was still waiting for,
  going by the names. The excess changes nothing. Check how the name is spelled.
- **"3 rows repeat an earlier file"** may mean that two logs overlap. A row repeats if a file named earlier
  has a row with the same minute, event, blocks and crew, ignoring the name's case. Each file with such
  rows gets one flag, on the earliest of them. They still count, since two machines may log alike, so
  delete them if they're copies. Equal rows within one file aren't repeats.

## Flags that you've checked

A flag stays even if the log is right. `--checked DATE` says that you've been through the logs up to the
end of that day. Flags whose "When" is that day or earlier are then left out of the list, the title bar's
count and the readout, and the list's title says how many, as in "Flags (4), 1 checked". Write DATE as in
the logs, with no time: 2026-08-04 or 4/8/2026. It may be before or after the logs.

Either "Did a crew leave?" flag is left out only if that order's wait ended on the checked day or earlier.
An order that's still open keeps its flag, whatever date you give. The flag's "When" is still the request's.

Two kinds of flag always stay: rows that repeat an earlier file, since a new file may overlap days that
you've checked, and a negative stock, which is never hidden. The option works with `--demo` too, but the
demo's only flag is a negative stock.

**New or edited rows can raise a flag on a day that you've checked, so now and then run without
`--checked`.** For example, a `canceled` row this morning can leave last night's collection with no request,
and that flag is dated last night.

## What's proved

The compiler proves that the rules below hold for any logs, at every minute, where a test only tries some
logs. The proofs have three limits:

- They start at the rows that were read, and stop at the figures. Reading the logs and the `--checked`
  date is only tested, and so is putting the right figure on the screen.
- They take as given how many blocks each `canceled` row cancels, and from which of its crew's requests.
  It's only tested that a row cancels all that it should, takes the latest request first, and spares what
  the crew has collected. What's owed, the waits, the shortages and the lost sales all rest on that.
- They don't rule out a crash.

These are the rules:

- **Totals.** No row is lost or counted twice. Blocks made, requested, collected and discarded are the sums
  of the rows so far, and blocks made equal blocks collected, discarded and in stock. What's owed is exact,
  even when ice is collected with no request.
- **Cancellations** never change the stock. A row cancels no more than it says, and only from requests that
  its own crew had made by then. No order loses more than it asked for.
- **Negative stock.** Each stretch of it has one flag, with its exact start, end and lowest figure, and
  there are no false ones. The flag names a row that took ice in the stretch's first minute. Which row, if
  there are several, is only tested.
- **Long waits.** A request has the 8-hour flag just when its order's "Ice there" is that long, and otherwise
  the 16-hour flag just when its whole wait is. It's only tested that a flag isn't listed twice.
- **Checked days.** `--checked` changes no total, wait or blame. It leaves out exactly the flags of waits
  that had ended by then, and the other flags dated that day or earlier, except repeats and negative
  stocks. The rest keep their order, and the count of those left out is exact.
- **The queue.** Every request for ice has a place, in time order, and as written within a minute. An order
  is credited with nothing before it's placed, or until the orders ahead have all that they don't cancel.
  So a wait goes by who is credited, which may not be who took the ice.
- **Orders.** Each block of an order is exactly one of credited, canceled or still owed, and one that's
  canceled is never credited. A crew is waiting just while its order is owed some blocks, and those blocks
  add up to the total that's owed.
- **The ice's age.** The oldest ice is the earliest batch that hasn't all gone.
- **Blame.** "Ice short" is exactly the minutes of a wait in which the stock couldn't cover the rest of that
  order and those ahead of it. "Ice there" is exactly the rest of the wait.
- **Lost sales.** Canceled blocks are lost just when their order would have been short of ice, had nobody
  canceled in that minute. So none is lost if there was enough ice for everyone.
- **The days** run from the first row's to the last's. Each figure is exact for its day, Lost is part of
  Canceled, and the days add up to the season's totals and to the orders' waits.
- **Shortages.** A shortage lasts exactly while some waiting order is short. They're in time order, and
  none is empty, split or repeated. Each one's "Short by" and "Crews lost" are exact, and it's doubtful
  just when the stock is negative during it.
- **Traces.** A trace goes back exactly as far as the 36-hour rule above says, to a stock that isn't
  reached again before the shortage. It never stops short of a higher stock when only an empty store lies
  between them. The blocks made, collected and discarded during the fall match the rows.
- **The readout's crews.** If there's a row for any crew, the first that's short of ice is chosen, and the
  waiting crews above the last row are the front of the queue. That those rows fit the screen is only tested.
- **The cursor** stays within the logs and within the stretch of time that's shown, and each minute of
  that stretch falls in one of the chart's columns.

## What's only tested

A slow model moves one block and one minute at a time. It's compared with the program on generated logs,
some of 25 minutes, some of five days with crews named, and some with a crowd at midnight. That checks the
figures above a second way, and is the main check on the following:

- Which requests a cancellation cuts, and by how much.
- The flags for a collection that's out of turn or has no request, for a cancellation with no order, and
  for rows that repeat an earlier file, and the order of those flags.
- The text of the readout and of the four lists, and which shortage the readout explains.
- The colors of the crews in the readout, and how many blocks each of the chart's shades covers.
- The figures on the rulers, and the strips' marks for a wait, a shortage and a negative stock.
- Where `n` and `b` go, and which flag Enter shows.

Reading and merging the files, both forms of date, writing times, the curves, the stock's bars, the title
bar, what the screens say of checked flags and the other keys have their own tests, and no proofs. So does
the walk through example.csv above. A script runs the built program on logs of 200,000 rows. Nothing checks
the other colors.
