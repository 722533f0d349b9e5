import ./app { App }
import ./days { Figure }
import ./helpers { screen_lines }
import ./season { Season }

test "the demo has a fall of several days, and one negative stock" {
  shown = Season.new(entries())
  expect shown.shortages.any(each => each.fall is some(fall) and each.start - fall.began > 2 * day)
  expect shown.flags.size == 1 and shown.flags[0].problem is :negative_stock(_, some(_))
}

test "crews give up in the demo, most for want of ice, and its days fit 80 columns" {
  shown = Season.new(entries())
  expect Figure.canceled.in_all(shown)
    > Figure.lost.in_all(shown)
    > Figure.canceled.in_all(shown) / 2

  var app = App.new(shown)
  lines = screen_lines(edit app, shown, (80, 96), "d")
  expect lines[2].starts_with("Wed 1 Jul") and lines[94].starts_with("All")
  expect not lines.any(line => line.contains("…"))
}
