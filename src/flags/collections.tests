import ../helpers { august, collected, made, requested, season_of }
import ../screens { Screen }
import ../season { Season }

test "crews served together aren't flagged, unless one takes more than it's credited with" {
  until_ama = """
    time,event,blocks,crew
    2026-08-03 00:00,made,20,
    2026-08-03 04:00,requested,10,Ama
    2026-08-03 04:05,requested,10,Kofi
    2026-08-03 04:30,collected,10,Kofi
    """
  expect Screen(season_of("{until_ama}\n2026-08-03 04:30,collected,10,Ama"))
    .after("f")
    .contains("There are no flags.")

  shown = Screen(season_of("{until_ama}\n2026-08-03 04:30,collected,5,Ama")).after("f\r")
  expect shown.contains("1 flag: press f")
  expect shown.contains("Collected by Kofi, credited to Ama (log.csv, line 5)")
}

test "a crew that's passed over isn't said to have jumped the line" {
  entries = [
    made(0, 10),
    requested(1, 5, "Ama"),
    requested(2, 5, "Kofi"),
    collected(3, 5, "Kofi"),
    collected(4, 5, "Ama"),
  ]

  [kofi, ama] = Screen(Season.new(entries)).listed("f") else panic("both collections are flagged")
  expect kofi.contains("Collected by Kofi, credited to Ama")
  expect ama.contains("Collected by Ama, credited to Kofi")
}

test "a request that's timed after its collection is flagged, and makes up a shortage" {
  season = august([
    "02:00,made,10,",
    "05:00,collected,10,Ama",
    "05:01,requested,10,Ama",
    "04 02:00,made,10,",
  ])

  screen = Screen(season)
  expect screen.listed("f") == [
    "Mon 3 Aug 05:00 3 No request for 10 blocks collected (log.csv)",
    "Mon 3 Aug 05:01 4 Waited 16h or more. Did a crew leave? (log.csv)",
  ]
  expect screen.listed("s") == ["Mon 3 Aug 05:01 20h 59m 10 20h 59m Mon 3 Aug 05:00 10"]
}
