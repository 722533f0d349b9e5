import ./season { Season }

test "the demo has a fall of several days, and one negative stock" {
  shown = Season.new(entries())
  expect shown.shortages.any(each => each.fall is some(fall) and each.start - fall.began > 2 * day)
  expect shown.flags.size == 1 and shown.flags[0].problem is :negative_stock(_, some(_))
}
