# Ice Made and Taken

A terminal viewer for a harbor ice house's logs. It draws the running totals of blocks made and blocks
taken. The gap upward is the stock, and the gap across is the age of the oldest ice. Tab swaps in blocks
requested and collected, where the gap across is the crews' wait.

    Ice Made and Taken  12 Aug – 19 Aug 2026                Negative stock: press f
    ⠒⠒ made  ⠒⠒ taken  ░ stock  ▒ short
           │                   ┊╌ stock falling ╌╌╌╌╌╌╌╌╌╌╌╌╌╌╌╌╮           ⢀⣀⣠⠤⠤⠴⠒⠚
           │                   ┊                                ╎   ⣀⣠⠤⠴⠒⠒⠒⠋⠉░░░░░░⢀
      7,000┤                   ┊                           ⢀⣀⡤⠤⣶⠞⠋⠉⠉⠉⠉⠉⠉⠉⠉⠉⠉⠉⠉⠉⠉⠉⠉⠉⠉
           │                   ┊                 ⣀⣀⣀⣠⢤⡴⠒⠛⠛⠛⠛⠒⠒⠚⠁╎
           │                   ┊        ⢀⣀⣀⣀⡤⠴⠒⣚⣉⣁⣀⣀⡴⠋          ╎
      6,500┤                   ┊⣀⣠⠤⠤⠤⠖⠒⠋⠉░⣠⠞⠉⠉⠉⠁                ╎
           │           ⢀⣀⡤⠤⠖⠒⠒⠚┃⠁⣠⠖⠒⠒⠒⠒⠒⠒⠚⠁                     ╎
           │   ━━━ 1d 14h 45m ━●⠴⠃                              ╎
      6,000┤⠉⠉⠉⠁░░░░░⢀⡴⠋⠉⠉⠉⠉⠉⠉⠉⠉ 314 in stock                   ╎
           │⡴⠋⠉⠉⠉⠉⠉⠉⠉⠉         ┊                                ╎
           └───────┴13 Aug───┴14 Aug───┴15 Aug────┴16 Aug───┴17 Aug───┴18 Aug────┴──
        296 ▃▂▃▃▄▆▆▇▇▇▄▂▄▄▅▅▇██▇▆     ▁▁▃▂        ▁▁                        ▂▃▃▄▄▆█▇
      stock █████████████████████▇▆▆███████▅▄▅▆▆████▇▃ ▁▁▃▄▄▆▆▅▁   ▁▁▃▅▅▆▆██████████
      waits ··       ···       ····      ····       ··▲       ··▲▲▲                ·
    Fri 14 Aug 04:45  Stock 314  Oldest ice 1d 14h 45m  2 waiting, up to 5m
    6,336 made = 5,282 collected + 740 discarded + 314 in stock
    Shortage 8 of 15: Mon 17 Aug 08:45 for 5h 15m, up to 53 blocks short
    Falling since Fri 14 Aug 04:45 from 328: +608 made -912 collected -20 discarded
    Crew                         Asked    Blocks      Waited   Ice short   Ice there
    Nhyira            Fri 14 Aug 04:40      0/15          5m          0m          5m
    Still One God     Fri 14 Aug 04:45      0/10          0m          0m          0m
    ? help  ←→ move  ↑↓ zoom  n p shortage  b trace  Tab curves  s o f lists  q quit

## Running it

    stet build
    tmp/main --demo         # a made-up season
    tmp/main example.csv    # one short morning

Name as many logs as you have, and they're merged by time. The program only reads them. It needs a UTF-8
terminal, and is laid out for 80 by 24 or more.

| Keys | What they do |
|-|-|
| ← → or `h` `l` | Move the cursor |
| ↑ ↓ or `+` `-` | Zoom in and out, down to an hour |
| `1` to `5` | Show the season, a month, a week, a day, or that day's morning |
| PgUp PgDn or `[` `]` | Scroll half a screen |
| Home End or `g` `G` | Go to the start or the end of the logs |
| `,` `.` | Go to the previous or next row of the logs |
| `p` `n` | Go to the previous or next shortage |
| `b` | Trace a shortage back to when the stock began falling, and return |
| Tab | Swap the ice's curves and the boats' |
| `s` `o` `f` | List the shortages, orders or flags. Enter goes to one, and Esc goes back |
| `?` `q` | Help, and quit |

## The logs

A log is a CSV file in UTF-8, as a spreadsheet saves it. The rows may be in any order.

    time,event,blocks,crew
    2026-08-03 22:00,made,20,
    2026-08-04 04:00,requested,12,Yaw
    2026-08-04 04:30,collected,12,Yaw
    2026-08-04 04:45,discarded,2,

`crew` is optional, and other columns are ignored. The store starts empty, so write any opening stock as
a `made` row. NOTES.md has the finer rules.

## What's proved

These hold for any rows, once they've been read.

- At every minute, the totals equal the sums of the rows so far, and blocks made equal blocks collected,
  discarded and in stock.
- Every stretch of negative stock is found, and nothing else is taken for one. Turning each into a flag
  is only tested.
- Every request for ice has a place in line, in time order, and no order is credited with a block until
  all those before it are full. The oldest ice is the earliest batch that hasn't all gone.
- The part of a wait that's blamed on shortage is exactly the minutes in which the stock couldn't cover
  the rest of that order and those ahead of it. Counting the blocks ahead of an order, and finding when it
  was filled, are only tested.
- Every stretch in which crews are owed more than the stock is found. Working out what's owed, when ice
  is collected with no request, is only tested.
- A trace goes back through an unbroken run of drops, and to a stock that isn't reached again before the
  shortage. How far it goes past a rise is only tested.
- The cursor stays within the logs, and within the stretch of time that's shown.

## What's only tested

The line, the ice's age, the blame, the shortages and the negative-stock flags are also compared, on
generated logs, with a slow model that moves one block at a time. Reading the files, the other flags, the
drawing, the readout and the keys have tests and no proofs. A script runs the built program on a log of
200,000 rows. Arithmetic overflow is checked at run time.
