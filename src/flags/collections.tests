import ../clock { hour }
import ../flags { Problem }
import ../helpers {
  LongLog, Name, RowBlocks, august, collected, flags_of, flags_of_model, long_entries, made,
  requested, season_of,
}
import ../screens { Screen }
import ../season { Season }

test "blocks that nobody requested are flagged" {
  expect flags_of([made(0, 20), requested(1, 5), collected(2, 8), requested(3, 3)])
    == [(collected(2, 8), :unrequested(3))]
}

test "a crew that collects out of turn is flagged, and a missing name or a capital isn't" {
  queue = [made(0, 20), requested(1, 5, "Ama"), requested(2, 5, "Kofi")]
  expect flags_of(queue + [collected(3, 5, "Kofi")]).map(((_, problem)) => problem)
    == [:out_of_turn("Ama")]
  expect flags_of(queue + [collected(3, 5, "AMA"), collected(4, 5)]).is_empty()
}

test "crews that are served in full in one minute may be written in any order" (
  crews: List<(Name, RowBlocks, u8)>,
) {
  asked = crews.map(((name, blocks, _)) => requested(1, blocks, name.text))
  served =
    crews.sorted_by(crew => crew.2).map(((name, blocks, _)) => collected(2, blocks, name.text))
  expect flags_of([made(0, 1_000_000)] + asked + served).is_empty()
}

test "a crew's rows of one minute are added up, and other minutes don't count" {
  queue = [made(0, 30), requested(1, 5, "Ama"), requested(2, 5, "Kofi"), requested(2, 5, "Yaw")]
  jumped = [(collected(3, 5, "Kofi"), Problem.out_of_turn("Ama"))]
  expect flags_of(queue + [collected(3, 5, "Kofi"), collected(3, 5, "KOFI")]) == jumped
  expect flags_of(queue + [collected(3, 5, "Kofi"), collected(4, 5)]) == jumped
  expect flags_of(queue + [collected(3, 5, "Kofi"), collected(3, 5)]).is_empty()
}

test "when all the rows fall in three minutes, the flags are still the model's" (rows: LongLog) {
  entries = long_entries(rows).map(entry => Entry { ..entry, time: entry.time % hour })
  expect flags_of(entries) == flags_of_model(entries)
}

test "crews served together aren't flagged, unless one takes more than it's credited with" {
  until_ama = """
    time,event,blocks,crew
    2026-08-03 00:00,made,20,
    2026-08-03 04:00,requested,10,Ama
    2026-08-03 04:05,requested,10,Kofi
    2026-08-03 04:30,collected,10,Kofi
    """
  expect Screen(season_of("{until_ama}\n2026-08-03 04:30,collected,10,Ama"))
    .after("f")
    .contains("There are no flags.")

  shown = Screen(season_of("{until_ama}\n2026-08-03 04:30,collected,5,Ama")).after("f\r")
  expect shown.contains("1 flag: press f")
  expect shown.contains("Collected by Kofi, credited to Ama (log.csv, line 5)")
}

test "a crew that's passed over isn't said to have jumped the line" {
  entries = [
    made(0, 10),
    requested(1, 5, "Ama"),
    requested(2, 5, "Kofi"),
    collected(3, 5, "Kofi"),
    collected(4, 5, "Ama"),
  ]

  [kofi, ama] = Screen(Season.new(entries)).listed("f") else panic("both collections are flagged")
  expect kofi.contains("Collected by Kofi, credited to Ama")
  expect ama.contains("Collected by Ama, credited to Kofi")
}

test "a request that's timed after its collection is flagged, and makes up a shortage" {
  season = august([
    "02:00,made,10,",
    "05:00,collected,10,Ama",
    "05:01,requested,10,Ama",
    "04 02:00,made,10,",
  ])

  screen = Screen(season)
  expect screen.listed("f") == [
    "Mon 3 Aug 05:00 3 No request for 10 blocks collected (log.csv)",
    "Mon 3 Aug 05:01 4 Waited 16h or more. Did a crew leave? (log.csv)",
  ]
  expect screen.listed("s") == ["Mon 3 Aug 05:01 20h 59m 10 20h 59m Mon 3 Aug 05:00 10"]
}
