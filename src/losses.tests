import ./days { Figure }
import ./helpers { canceled, collected, made, requested }
import ./log { Entry }
import ./season { Season }

fn lost_in(entries: [Entry]) -> Int { Figure.lost.in_all(Season.new(copy entries)) }

test "a sale is lost if the crew ahead had the ice, even if that crew cancels in the same minute" {
  queue = [made(0, 10), requested(1, 10, "Ama"), requested(2, 7, "Kofi"), canceled(5, 10, "Ama")]
  expect lost_in(queue + [canceled(5, 7, "Kofi")]) == 7
  expect lost_in(queue + [canceled(6, 7, "Kofi")]) == 0
}

test "ice that's made in the minute of a cancellation counts, and one block too few loses them all" {
  queue = [requested(1, 10), canceled(5, 4)]
  expect lost_in(queue + [made(5, 10)]) == 0 and lost_in(queue + [made(5, 9)]) == 4
}

test "a sale is lost if the crew behind took the ice" {
  queue = [made(0, 10), requested(1, 10, "Ama"), requested(2, 10, "Kofi")]
  expect lost_in(queue + [collected(3, 10, "Kofi"), canceled(4, 10, "Ama")]) == 10
}
