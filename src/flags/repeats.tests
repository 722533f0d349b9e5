import ../helpers { season_of }
import ../log
import ../screens { Screen }
import ../season { Season }

test "rows that repeat an earlier file are flagged and still count, but not within one file" {
  first = """
    time,event,blocks,crew
    2026-08-03 02:00,made,20,
    2026-08-03 05:00,requested,10,Ama
    2026-08-03 05:10,collected,10,Ama
    """
  second = "{first.replace("Ama", "AMA")}\n2026-08-04 02:00,made,20,"
  screen = Screen(Season.new(log.parse("a.csv", first) + log.parse("b.csv", second)))
  at_end = screen.lines()
  expect at_end[0].ends_with(" 1 flag: press f")
  expect at_end.has("60 made = 20 collected + 0 discarded + 40 in stock")
  expect screen.after("f\r").lines().has("3 rows repeat an earlier file (b.csv, line 2)")

  expect Screen(season_of(first + second.trim_prefix("time,event,blocks,crew")))
    .listed("f")
    .is_empty()
}
