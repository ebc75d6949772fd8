// Which amounts may stand next to each other in a series.

import ./specs/turns { Point, is_close, is_no_further, is_preferred }

pub type Percent = Int where it >= 0

// Whether two amounts are equal, or have the same sign and differ by at most `max_change` percent
// of the one that's nearer to zero.
pub fn are_close(a: Int, b: Int, max_change: Percent) -> Bool {
  claim result == is_close(a, b, max_change)

  if a == b { return true }

  // No product of two Ints is too large for an i128.
  (low, high) = (i128(min(a, b)), i128(max(a, b)))
  if low <= 0 <= high { return false }
  nearer_to_zero = if low > 0 { low } else { -high }
  (high - low) * 100 <= nearer_to_zero * max_change
}

// The amounts that a turn will take. A chain that's growing wants the nearest to its last member's.
// For an item that joins later, any amount will do that's close to both of its neighbors'.
pub type Wanted = nearest_to(Int) | close_to(Int, Int)

pub spec fn Wanted.allows(self, amount: Int, max_change: Int) -> Bool {
  match self {
    :nearest_to(last) => is_close(last, amount, max_change)
    :close_to(a, b) => is_close(a, amount, max_change) and is_close(b, amount, max_change)
  }
}

pub spec fn Wanted.prefers(self, point: Point, other: Point, expected: Moment) -> Bool {
  match self {
    :nearest_to(last) => is_preferred(point, other, last, expected)
    :close_to(_, _) => is_no_further(point, other, expected)
  }
}

// Returns how far `amount` is from what's wanted, or none if it won't do at all.
pub fn Wanted.gap_to(self, amount: Int, max_change: Percent) -> Int? {
  claim (result is not none) == @allows(amount, max_change)
  claim if result is some(gap) {
    gap == if self is :nearest_to(last) { (amount - last).abs() } else { 0 }
  }

  match self {
    :nearest_to(last) if are_close(last, amount, max_change) => (amount - last).abs()
    :close_to(a, b) if are_close(a, amount, max_change) and are_close(b, amount, max_change) => 0
    else => none
  }
}

// No other amount could be nearer to what's wanted.
pub fn Wanted.is_exactly(self, amount: Int) -> Bool {
  match self {
    :nearest_to(last) => amount == last
    :close_to(a, b) => amount == a and amount == b
  }
}
