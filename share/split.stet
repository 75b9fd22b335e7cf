// Spreads a reduction over the makers who volunteered for it. The server settles a sale with this,
// and the page uses it to show a maker what her answer would mean before she sends it.

// No quilt costs more than a million dollars.
pub type Cents = Int where 0 <= it <= 100_000_000

pub const max_makers = 50

// Returns how much comes off each maker's share, or none if they haven't volunteered enough.
pub fn spread(gap: Cents, volunteered: [Cents]) -> List<Int>? {
  require volunteered.size <= max_makers
  claim (result is none) == (volunteered.sum() < gap)
  claim if result is some(parts) { parts.size == volunteered.size and parts.sum() == gap }

  // Nobody gives more than she volunteered, and nobody gains from another's concession.
  claim if result is some(parts) {
    every i in 0..parts.size { 0 <= parts[i] <= volunteered[i] }
  }

  // Each part is less than a cent from gap × volunteered ÷ total.
  claim if result is some(parts) and gap > 0 {
    every i in 0..parts.size {
      -volunteered.sum() < gap * volunteered[i] - parts[i] * volunteered.sum() < volunteered.sum()
    }
  }

  // An odd cent comes from whoever was rounded down the most, and in a tie, from the first. So
  // nobody is spared a whole cent more than another is, and only a later maker is spared just that.
  claim if result is some(parts) and gap > 0 {
    every i in 0..parts.size {
      every j in 0..parts.size {
        spared_i = gap * volunteered[i] - parts[i] * volunteered.sum()
        spared_j = gap * volunteered[j] - parts[j] * volunteered.sum()
        spared_j - spared_i < volunteered.sum()
          or (spared_j - spared_i == volunteered.sum() and i < j)
      }
    }
  }

  total = volunteered.sum()
  if total < gap { return none }
  if gap == 0 { return List.filled(volunteered.size, 0) }

  // Each maker's exact part is rounded down. What that leaves is counted in `total`ths of a cent.
  var parts = List<Int>(), remainders = List<Int>()
  for at, amount in volunteered {
    invariant parts.size == at and remainders.size == at
    invariant parts.sum() * total + remainders.sum() == gap * volunteered[..at].sum()
    invariant every i in 0..at {
      0 <= remainders[i] < total
        and 0 <= parts[i]
        and parts[i] * total + remainders[i] == gap * volunteered[i]
    }

    parts.push(gap * amount / total)
    remainders.push(gap * amount % total)
  }

  // The odd cents come from those whose parts were rounded down the most.
  while parts.sum() < gap {
    invariant parts.size == volunteered.size and remainders.size == volunteered.size
    invariant parts.sum() <= gap and remainders.sum() == (gap - parts.sum()) * total
    invariant every i in 0..parts.size {
      -total < remainders[i] < total
        and 0 <= parts[i]
        and parts[i] * total + remainders[i] == gap * volunteered[i]
    }

    invariant every i in 0..parts.size {
      every j in 0..parts.size {
        remainders[j] - remainders[i] < total or (remainders[j] - remainders[i] == total and i < j)
      }
    }

    next = first_largest(remainders)
    parts[next] += 1
    remainders[next] -= total
  }

  parts
}

fn first_largest(numbers: [Int]) -> Size {
  require numbers.size > 0
  claim result < numbers.size and every number in numbers { number <= numbers[result] }
  claim every i in 0..result { numbers[i] < numbers[result] }

  var largest: Size = 0
  for at, number in numbers {
    if number > numbers[largest] { largest = at }
  }

  largest
}
