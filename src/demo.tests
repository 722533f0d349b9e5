import ./days { Figure }
import ./screens { Screen }
import ./season { Season }

test "the demo has a fall of several days, and one negative stock" {
  shown = Season.new(entries())
  expect shown.shortages.any(each => each.fall is some(fall) and each.start - fall.began > 2 * day)
  expect shown.flags.size == 1 and shown.flags[0].problem is :negative_stock(_, some(_))
}

test "crews give up in the demo, most for want of ice, and its days fit 80 columns" {
  shown = Season.new(entries())
  expect Figure.canceled.in_all(shown)
    > Figure.lost.in_all(shown)
    > Figure.canceled.in_all(shown) / 2

  screen = Screen(shown, (80, 96))
  lines = screen.after("d").lines()
  expect lines[2].starts_with("Wed 1 Jul") and lines[94].starts_with("All")
  expect not lines.any(line => line.contains("…"))
}

test "at the start of a shortage, the readout has the crew that's short" {
  (number, headline, first, last) = each(
    (12, "Sun 13 Sep 04:25", "Travel And See", "Black Stars"),
    (8, "Sun 23 Aug 07:45", "Gye Nyame", "Onipa Nua"),
    (10, "", "Black Stars", "Psalm 23"),
  )

  screen = Screen(Season.new(entries()))
  lines = screen.after("p".repeat(14 - number)).lines()
  expect lines[16].starts_with(headline) and lines[18].starts_with("Shortage {number} of 13")
  expect lines[21].starts_with(first) and lines[22].starts_with(last)
  if number == 12 {
    expect lines[16].contains("3 waiting") and lines[22].contains(" 0/14 ")
  }
}
