fn season() -> Window { Window.new(5 * hour + 10, 100 * day + 7) }

test "it zooms from a season down to an hour and back, around the cursor" {
  var window = season(), spans = List<Int>()
  window.jump_to(50 * day)
  for _ in 0..11 {
    window.zoom_in()
    spans.push(window.span / hour)
  }

  expect spans == [2160, 720, 336, 168, 72, 24, 12, 6, 3, 1, 1]
  expect window.cursor == 50 * day and window.start == 50 * day - 30
  for _ in 0..11 { window.zoom_out() }
  expect window.start == 5 * hour and window.end() == 100 * day + hour
}

test "the cursor moves to round times, and pushes the window along at its edge" {
  var window = season()
  window.jump_to(day + 2)
  window.zoom_to(6 * hour)
  window.nudge(:forward)
  expect window.cursor == day + 5
  for _ in 0..100 { window.nudge(:back) }
  expect window.cursor == day - 495 and window.start == window.cursor
}

test "scrolling moves half a screen, and stops at the end of the logs" {
  var window = season()
  window.jump_to(99 * day)
  window.zoom_to(day)
  window.scroll(:forward)
  expect window.start == 99 * day and window.cursor == 99 * day + 12 * hour
  for _ in 0..3 { window.scroll(:forward) }
  expect window.end() == 100 * day + hour and window.cursor == window.last
}

test "a stretch that's framed is all on the screen" (a: u32, b: u32) {
  var window = season()
  (one, other) = (window.first + a % (99 * day), window.first + b % (99 * day))
  window.frame(min(one, other), max(one, other))
  expect window.start <= min(one, other) == window.cursor and max(one, other) < window.end()
}

test "a log of one minute still has a window" {
  var window = Window.new(-7, -7)
  window.zoom_in()
  window.nudge(each(Direction.all))
  window.scroll(each(Direction.all))
  expect (window.start, window.span, window.cursor) == (-hour, hour, -7)
}

test "a morning runs from 04:00 to noon" {
  (hour_before, minute_after) = each((7, 7 * hour), (1, 4 * hour), (21, 12 * hour - 1))
  var window = season()
  window.jump_to(9 * day + hour_before * hour)
  window.show_morning()
  expect (window.start, window.end()) == (9 * day + 4 * hour, 9 * day + 12 * hour)
  expect window.cursor == 9 * day + minute_after
}
