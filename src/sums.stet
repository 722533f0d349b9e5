// A list of numbers that can be changed, and added up to any place, each in logarithmic time. It's
// a Fenwick tree.
part proofs/sums

// Each part is the sum of the numbers from `first_in_part` up to and including its own place.
pub type Sums { pub readonly parts: List<Int> }

fn first_in_part(place: Size) -> Size {
  claim result <= place

  place & (place + 1)
}

spec fn is_in_part(place: Size, part: Size) -> Bool { first_in_part(part) <= place <= part }

// The next part that has this place in it too.
fn next_part(part: Size, place: Size) -> Int {
  proved require is_in_part(place, part)
  claim result > part
  claim every later: Size {
    if part < later <= result { is_in_part(place, later) == (later == result) }
  }

  part | (part + 1)
}

// The sum of the numbers before this place, which may be past the end.
pub spec fn Sums.sum_before(self, place: Int) -> Int {
  decreases max(min(place, @parts.size), 0)

  last = Size.of(min(place, @parts.size) - 1) else return 0
  @parts[last] + @sum_before(first_in_part(last))
}

// The numbers start at 0.
pub fn Sums.new(size: Size) -> Sums {
  claim result.parts.size == size
  claim every end: Size { result.sum_before(end) == 0 } by { zeros_add_to_zero(result, end) }

  Sums { parts: List.filled(size, 0) }
}

pub fn Sums.add(edit self, place: Size, amount: Int) {
  require place < @parts.size
  claim @parts.size == old @parts.size
  claim every end: Size {
    @sum_before(end) == (old self).sum_before(end) + if place < end { amount } else { 0 }
  } by {
    adds_once(old self, self, place, amount, end)
  }

  var part: Int = place
  while part < @parts.size {
    invariant every i in 0..@parts.size {
      @parts[i] == (old @parts)[i] + if i < part and is_in_part(place, i) { amount } else { 0 }
    }

    @parts[part] += amount
    part = next_part(part, place)
  }
}

pub fn Sums.before(self, place: Size) -> Int {
  claim result == @sum_before(place)

  var total = 0, end = min(place, @parts.size)
  while end > 0 {
    // Each part takes the sum back to where an earlier one ends.
    invariant 0 <= end <= @parts.size and total + @sum_before(end) == @sum_before(place)

    total += @parts[end - 1]
    end = first_in_part(end - 1)
  }

  total
}

test "the sums are those of a plain list" (size: u8, changes: List<(u8, i32)>) {
  var sums = Sums.new(size), plain = List.filled(size, 0)
  for (place, amount) in changes.filter(change => change.0 < size) {
    sums.add(place, amount)
    plain[place] += amount
  }

  for place in 0..size + Int(3) { expect sums.before(place) == plain.first_items(place).sum() }
}
