// Lemmas for the claims on the sums.
part of sums

proof fn zeros_add_to_zero(sums: Sums, end: Size) {
  require every part in sums.parts { part == 0 }
  claim sums.sum_before(end) == 0
  decreases end

  if Size.of(min(end, sums.parts.size) - 1) is some(last) {
    zeros_add_to_zero(sums, first_in_part(last))
  }
}

// A sum is made of parts that don't overlap, so no more than one of them has this place.
proof fn adds_once(before: Sums, after: Sums, place: Size, amount: Int, end: Size) {
  require place < before.parts.size == after.parts.size
  require every i in 0..after.parts.size {
    after.parts[i] == before.parts[i] + if is_in_part(place, i) { amount } else { 0 }
  }

  claim after.sum_before(end) == before.sum_before(end) + if place < end { amount } else { 0 }
  decreases end

  if end > 0 {
    adds_once(before, after, place, amount, first_in_part(min(end, after.parts.size) - 1))
  }
}
